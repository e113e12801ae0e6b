import shading { vec2 }
import ./fixtures { main_line, sample_chart, spot_at }
import ./terrain

test "track that's drawn nearly to a light reaches it" {
  var railway = Railway(sample_chart())
  lay_through(edit railway, sample_chart(), [vec2(0, 10), vec2(23, 11)])
  expect railway == main_line([])
}

test "a drag that ends on the lantern stops at the tower's foot" {
  var railway = Railway(sample_chart())
  var stroke = Stroke(railway, 0)
  for point in [vec2(20, 10), vec2(24, 7), vec2(25, 7.5)] {
    stroke.follow(edit railway, sample_chart(), point)
  }

  expect railway == main_line([])
}

test "track stops at the shore" {
  chart = sample_chart()
  var railway = Railway(chart)
  head = lay_toward(edit railway, chart, 0, vec2(0, 2)).head
  expect 0 < terrain.inland(chart.terrain, railway.posts[head].at.miles()) < 1.5
}

test "going back rubs out the stroke, and no older track" {
  var railway = main_line([7])
  var stroke = Stroke(railway, 18)
  stroke.follow(edit railway, sample_chart(), vec2(18, 15.5))
  expect railway.posts[stroke.head].at == spot_at(18, 15)
  stroke.follow(edit railway, sample_chart(), vec2(18, 12.2))
  expect railway.posts.size == 27
  stroke.follow(edit railway, sample_chart(), vec2(17.4, 9.8))
  expect railway == main_line([7])
}

test "a scribble uses up the rails, and goes no further" {
  var railway = Railway(sample_chart())
  zigzag = List.filled_by(20, k => vec2(F32(30 + k % 2 * 30), F32(k)))
  lay_through(edit railway, sample_chart(), zigzag)
  expect railway.posts.size == 401
}

test "any drag leaves unbroken track on dry land" (points: List<(i8, i8)>) {
  chart = sample_chart()
  var railway = main_line([7])
  var stroke = Stroke(railway, 3)
  for (x, y) in points { stroke.follow(edit railway, chart, vec2(F32(x), F32(y)) / 4) }
  expect railway.posts[..25] == main_line([7]).posts
  for post in railway.posts {
    expect terrain.inland(chart.terrain, post.at.miles()) > 0
    expect post.at.distance(railway.posts[post.parent].at.miles()) < 1.03
  }
}
