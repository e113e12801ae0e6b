import ./atlas
import ./fixtures { forked_line, long_line, main_line, sample_chart, smoothly }

fn dragged(railway: Railway, points: [Vec2]) -> Railway {
  post = post_under(railway, points[0], 1.3) else panic("nothing is there")
  var drag = Drag(railway, post, points[0])
  for point in points[1..] { drag.follow(sample_chart(), point) }
  drag.draft
}

test "a press finds a building by its picture, or else the nearest track" {
  railway = main_line([7])
  expect post_under(railway, vec2(7.7, 10), 1.3) == 7
  expect post_under(railway, vec2(8, 10), 1.3) == 8
  expect post_under(railway, vec2(24, 7), 1.3) == 24
  expect post_under(railway, vec2(16, 7), 1.3) is none
}

test "a depot slides along the track, even when there's none to spare" {
  expect dragged(main_line([7, 15, 20]), [vec2(7, 9), vec2(9, 8.5)]) == main_line([9, 15, 20])
}

test "a sliding depot stops short of another, and keeps to the track if the hand wanders" {
  expect dragged(main_line([7, 15]), [vec2(7, 10), vec2(14, 10), vec2(15, 16)])
    == main_line([14, 15])
}

test "pulling away from a depot leaves it there and draws a branch" {
  expect dragged(main_line([12]), [vec2(12, 10), vec2(12.8, 11), vec2(12, 15)]) == forked_line([12])
}

test "a drag from bare track draws a branch" {
  expect dragged(main_line([7]), [vec2(12, 10), vec2(12, 14)]) == forked_line([7])
}

const three_sisters = atlas.all[3]
const crown_island = atlas.all[5]

fn drawn_from_the_mine(chart: Chart, corners: [(F32, F32)]) -> Railway {
  var drag = Drag(Railway(chart), mine, chart.mine.miles())
  for point in smoothly([chart.mine.miles()] + corners.map(((x, y)) => vec2(x, y))) {
    drag.follow(chart, point)
  }

  drag.draft
}

// One drag lays one line, so the lights come in the order that a train would call at them.
fn lights_on(railway: Railway, chart: Chart) -> List<Text> {
  railway.posts.filter_map(post => chart.lights.first_where(it => it.at == post.at)?.name)
}

test "a drag goes on from one light to the next, round a sharp corner" {
  sisters = drawn_from_the_mine(three_sisters, [(30, 10), (46, 5), (43, 12), (47, 16), (55, 16)])
  expect lights_on(sisters, three_sisters) == ["Faith", "Hope"]
  island = drawn_from_the_mine(crown_island, [(11, 28), (12, 18), (4, 13)])
  expect lights_on(island, crown_island) == ["Puffin", "West Maiden"]
}

test "a drag that goes straight back from a light rubs it out" {
  line = drawn_from_the_mine(three_sisters, [(30, 10), (46, 5), (38, 7.5)])
  expect lights_on(line, three_sisters) == []
  expect line.posts[line.posts.size - 1].at.distance(vec2(38, 7.5)) < 1
}

// Drags from the end of a long line's first nineteen miles, which is near the south shore.
fn dragged_on(line: Railway, point: Vec2) -> Drag {
  var drag = Drag(line, 19, line.posts[19].at.miles())
  drag.follow(atlas.all[0], point)
  drag
}

test "a drag wants rails just when it would have laid more with plenty to spare" {
  // These are on open land, in the sea, and at Seal Rock, whose last mile is a short one.
  point = each(vec2(25, 22), vec2(19.5, 38), vec2(38, 27))
  wanted = dragged_on(long_line(20), point).draft.posts.size - 21
  spare = each(0, wanted - 1, wanted, wanted + 1)
  drag = dragged_on(long_line(400 - spare), point)
  expect drag.has_wanted_rails == (spare < wanted)
  expect drag.draft.posts.size == 401 - max(spare - wanted, 0)
}
