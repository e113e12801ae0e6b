import ./atlas
import ./fixtures { forked_line, long_line, main_line, numbers_in, parts, sample_chart, smoothly }
import ./numbered

fn dragged(railway: Railway, points: [Vec2]) -> Railway {
  post = post_held(railway, points[0], 1.3) else panic("nothing is there")
  var drag = Drag(railway, post, points[0])
  for point in points[1..] { drag.follow(sample_chart(), point) }
  drag.draft
}

test "a drag finds a building by its picture, or else the nearest track" {
  railway = main_line([7])
  expect post_held(railway, vec2(7.7, 10), 1.3) == 7
  expect post_held(railway, vec2(8, 10), 1.3) == 8
  expect post_held(railway, vec2(24, 7), 1.3) == 24
  expect post_held(railway, vec2(16, 7), 1.3) is none
}

test "a tap means the nearest post, but a depot takes one from bare track that has no ring" {
  railway = main_line([7])
  expect post_tapped(railway, vec2(7.7, 10), 1.3, []) == 7
  expect post_tapped(railway, vec2(7.7, 10), 1.3, [8]) == 8
  expect post_tapped(railway, vec2(7.8, 10), 1.3, []) == 8
  expect post_tapped(railway, vec2(0.6, 10), 1.3, []) == 1
  expect post_tapped(railway, vec2(23.4, 10), 1.3, []) == 23

  // These are on the depot's roof and at the top of the tower, out of any milepost's reach.
  expect post_tapped(railway, vec2(7, 8.2), 1.3, []) == 7
  expect post_tapped(railway, vec2(24, 7), 1.3, []) is none
}

test "a drag finds a light or the mine up to three miles above its foot, and a depot 1.3" {
  for (x, height, post) in [(F32(0), F32(3), 0), (24, 3, 24), (7, 1.3, 7)] {
    // With a reach of a mile, a picture is in reach from three fifths of one.
    top = 10 - height - 0.6
    expect post_held(main_line([7]), vec2(x, top + 0.01), 1) == post
    expect post_held(main_line([7]), vec2(x, top - 0.01), 1) is none
  }
}

test "a depot slides along the track, even when there's none to spare" {
  expect dragged(main_line([7, 15, 20]), [vec2(7, 9), vec2(9, 8.5)]) == main_line([9, 15, 20])
}

test "a sliding depot stops short of another, and keeps to the track if the hand wanders" {
  expect dragged(main_line([7, 15]), [vec2(7, 10), vec2(14, 10), vec2(15, 16)])
    == main_line([14, 15])
}

test "pulling away from a depot leaves it there and draws a branch" {
  expect dragged(main_line([12]), [vec2(12, 10), vec2(12.8, 11), vec2(12, 15)]) == forked_line([12])
}

test "a drag from bare track draws a branch" {
  expect dragged(main_line([7]), [vec2(12, 10), vec2(12, 14)]) == forked_line([7])
}

const three_sisters = atlas.all[3]
const crown_island = atlas.all[5]

fn drawn_from_the_mine(chart: Chart, corners: [(F32, F32)]) -> Railway {
  var drag = Drag(Railway(chart), mine, chart.mine.miles())
  for point in smoothly([chart.mine.miles()] + corners.map(((x, y)) => vec2(x, y))) {
    drag.follow(chart, point)
  }

  drag.draft
}

// One drag lays one line, so the lights come in the order that a train would call at them.
fn lights_on(railway: Railway, chart: Chart) -> List<Text> {
  railway.posts.filter_map(post => chart.lights.first_where(it => it.at == post.at)?.name)
}

test "a drag goes on from one light to the next, round a sharp corner" {
  sisters = drawn_from_the_mine(three_sisters, [(30, 10), (46, 5), (43, 12), (47, 16), (55, 16)])
  expect lights_on(sisters, three_sisters) == ["Faith", "Hope"]
  island = drawn_from_the_mine(crown_island, [(11, 28), (12, 18), (4, 13)])
  expect lights_on(island, crown_island) == ["Puffin", "West Maiden"]
}

test "a drag that goes straight back from a light rubs it out" {
  line = drawn_from_the_mine(three_sisters, [(30, 10), (46, 5), (38, 7.5)])
  expect lights_on(line, three_sisters) == []
  expect line.posts[line.posts.size - 1].at.distance(vec2(38, 7.5)) < 1
}

// Drags from the end of a long line's first nineteen miles, which is near the south shore.
fn dragged_on(line: Railway, point: Vec2) -> Drag {
  var drag = Drag(line, 19, line.posts[19].at.miles())
  drag.follow(atlas.all[0], point)
  drag
}

test "a drag wants rails just when it would have laid more with plenty to spare" {
  // These are on open land, in the sea, and at Seal Rock, whose last mile is a short one.
  point = each(vec2(25, 22), vec2(19.5, 38), vec2(38, 27))
  wanted = dragged_on(long_line(20), point).draft.posts.size - 21
  spare = each(0, wanted - 1, wanted, wanted + 1)
  drag = dragged_on(long_line(400 - spare), point)
  expect drag.has_wanted_rails == (spare < wanted)
  expect drag.draft.posts.size == 401 - max(spare - wanted, 0)
}

// From a desk's to the smallest phone's, where sixteen pixels are four miles.
const reaches: [F32; 3] = [1.3, 2.7, 4]

// Each depot is tried as it stands, and then as a ring with all the others standing.
fn expect_every_depot_in_reach(railway: Railway) {
  for number, post in railway.posts {
    if not post.has_depot { continue }
    var without = copy railway
    without.close_depot(number)
    for reach in reaches {
      expect post_tapped(railway, post.at.miles(), reach, []) == number
      expect post_held(railway, post.at.miles(), reach) == number
      expect post_tapped(without, post.at.miles(), reach, [number]) == number
    }
  }
}

test "on all 999 charts, each of the surveyor's depots and rings can be tapped on its middle" {
  set_time_limit(10m)  // Each run finds the surveyor's railway on many charts.
  for number in numbers_in(each(0..parts)) {
    his = numbered.surveyors_railway(numbered.chart(number))
    expect_every_depot_in_reach(his)

    // The cursor goes by half miles, so it can't always be on the very middle.
    for post, it in his.posts {
      corner = (it.at.miles() * 2).map(shading.floor) / 2
      steps = [vec2(0, 0), vec2(0.5, 0), vec2(0, 0.5), vec2(0.5, 0.5)]
      expect not it.has_depot or steps.any(step => post_tapped(his, corner + step, 1.3, []) == post)
    }
  }
}

// The end of a short branch, in half miles from the foot of the mine or of a light.
data Detour { is_by_the_mine: Bool, east: i8, south: i8 }
type Detours = List<Detour> where it.size <= 5

test "however track winds round the buildings, any depot or ring can be tapped on its middle" (
  detours: Detours,
  neighbor: u8,
) {
  set_time_limit(2m)  // It tries a depot on every post.
  var railway = main_line([])
  for detour in detours {
    from = if detour.is_by_the_mine { mine } else { 24 }
    foot = railway.posts[from].at.miles()
    var drag = Drag(railway, from, foot)
    drag.follow(sample_chart(), foot + vec2(F32(detour.east % 9), F32(detour.south % 9)) / 2)
    railway = drag.draft
  }

  _ = railway.open_depot(neighbor % railway.posts.size)
  for post in 0..railway.posts.size {
    var with_depot = copy railway
    if with_depot.open_depot(post) { expect_every_depot_in_reach(with_depot) }
  }
}
