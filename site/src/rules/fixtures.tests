// Charts and railways for any test, and ways to run them.
import shading { Vec2, vec2 }
import ./atlas
import ./charts { Chart, Light, Sketch }
import ./drafting { Number, last_number }
import ./laying
import ./numbered
import ./railway { Railway }
import ./spot { Spot }
import ./surveyor { survey }
import ./terrain { Patch }
import ./traffic { Traffic, ticks_per_night }

pub fn spot_at(x: Int, y: Int) -> Spot { Spot.near(vec2(F32(x), F32(y))) }

// ## A small chart, on which the sums are easy to do by hand

// The mine is at (0, 10), with a lake to its north and hills to its south.
pub fn sample_chart() -> Chart {
  Chart {
    name: "Sample",
    advice: "",
    mine: spot_at(0, 10),
    lights: [
      Light { name: "East", at: spot_at(24, 10), lamp: 6 },
      Light { name: "South", at: spot_at(12, 15), lamp: 5 },
    ],
    terrain: [
      Patch { kind: :water, from: vec2(0, 2), to: vec2(0, 2), radius: 4 },
      Patch { kind: :hills, from: vec2(0, 20), to: vec2(0, 20), radius: 5 },
    ],
    capacity: 24,
    depots: 3,
    output: 400,
    par: 300,
  }
}

// Lays track due east or south, and returns its last post.
pub fn lay_straight(edit railway: Railway, from: Size, east: Int = 0, south: Int = 0) -> Size {
  var post = from
  for _ in 0..east + south {
    step = if east > 0 { vec2(1, 0) } else { vec2(0, 1) }
    next = Spot.near(railway.posts[post].at.miles() + step)
    post = railway.lay(sample_chart(), post, next) else panic("the way is blocked")
  }

  post
}

// A line to the east light. Its posts' numbers are their distances from the mine.
pub fn main_line(depots: [Size]) -> Railway {
  var railway = Railway(sample_chart())
  _ = lay_straight(edit railway, 0, east: 24)
  for post in depots { expect railway.open_depot(post) }
  railway
}

// The same with a branch from post 12 to the south light, whose posts are 25 to 29.
pub fn forked_line(depots: [Size]) -> Railway {
  var railway = main_line([])
  _ = lay_straight(edit railway, 12, south: 5)
  for post in depots { expect railway.open_depot(post) }
  railway
}

// ## The seven

pub const gull_point = atlas.all[0]

// Gull Point's opening railway with one more depot. At post 60 that solves it, on 2,168 a night.
pub fn opening_with_depot(post: Size) -> Railway {
  var line = laying.build(gull_point, gull_point.opening)
  expect line.open_depot(post)
  line
}

// Track that's good enough for three stars on each real chart, once the surveyor has placed its
// depots.
pub fn good_track(number: Size) -> List<List<(F32, F32)>> {
  match number {
    0 => gull_point.opening.lines
    1 => [[(7, 22), (31, 24.5), (39, 24), (50, 14), (55, 9)]]
    2 => [[(7, 12), (21, 19.5), (41.5, 17.5), (52.5, 16.5), (56, 17)]]
    3 => [
      [(6, 16), (23, 20), (36, 17), (55, 16)],
      [(36, 17), (42, 9), (46, 5)],
      [(36, 17), (41, 23), (45, 27)],
    ]
    4 => [[(12, 17), (21, 22), (25, 20), (32, 16), (47, 9)], [(31, 17), (36, 21), (46, 25)]]
    5 => [
      [(25, 17), (18, 21), (16, 18), (4, 13)],
      [(18.5, 22), (14.5, 24.5), (11, 28)],
      [(25, 17), (36.5, 4.5), (39, 5)],
      [(28, 20.5), (37, 20), (45.5, 20.5), (50, 17), (59, 12)],
      [(47.5, 26), (44.5, 20), (52, 27)],
    ]
    else => [
      [(6, 27), (25, 24), (40, 21.5), (41, 18.5), (43, 15), (37, 8), (24, 8)],
      [(50, 20.5), (49.5, 17), (53, 16)],
    ]
  }
}

// That track, with the surveyor's depots.
pub fn good_railway(number: Size) -> Railway {
  (chart, lines) = (atlas.all[number], good_track(number))
  best = survey(laying.build(chart, Sketch { lines }), chart.capacity) else panic("no survey")
  laying.build(chart, Sketch { lines, depots: best.depots })
}

// So many miles on Gull Point. Nineteen run from the mine toward the south shore, and end at
// (19.4, 29.5). The rest wind to and fro in the north-west.
pub fn long_line(miles: Size) -> Railway {
  winding = List.filled_by(24, k => (F32(2 + k % 2 * 20), 14 - F32(k) / 2))
  var railway =
    laying.build(gull_point, Sketch { lines: [[(5, 17), (20, 30)], [(5, 17)] + winding] })
  expect railway.posts.size == 401
  railway.lift(gull_point, miles + 1)
  railway
}

// ## The numbered charts

// A test of all 999 takes `each(0..parts)` in turn, so that no one run is long.
pub const parts = 9

pub fn numbers_in(part: Size) -> List<Number> {
  size = last_number / parts
  List.filled_by(size, i => Number(part * size + i + 1))
}

test "the parts have each number once" {
  expect List.filled_by(parts, numbers_in).flat_map(it => it)
    == List.filled_by(999, i => Number(i + 1))
}

// On Chart 1, depot C of the surveyor's railway stands at this post, which is at (26, 17). Each
// post after it is a mile farther east.
pub const home_of_c = 15

// His railway there, with C at some post or taken back.
pub fn with_c_at(post: Size?) -> Railway {
  var line = numbered.surveyors_railway(numbered.chart(1))
  line.close_depot(home_of_c)
  if post is some(it) { expect line.open_depot(it) }
  line
}

// ## Moving and running

// The points after the first that a hand passes on its way round some corners.
pub fn smoothly(corners: [Vec2], longest_step: F32 = 0.8) -> List<Vec2> {
  var points = List<Vec2>()
  for number in 1..corners.size {
    (from, to) = (corners[number - 1], corners[number])
    steps = ((to - from).length() / longest_step).ceil().to_int_clamped()
    for step in 1..=steps { points.push(from.mix(to, F32(step) / F32(steps))) }
  }

  points
}

pub fn run_nights(edit traffic: Traffic, nights: Int) {
  for _ in 0..nights * ticks_per_night { traffic.tick() }
}

// Runs a night, and returns how many lumps were burned in it, or none if a light ever went out.
pub fn burned_in_a_lit_night(edit traffic: Traffic, lights: Size) -> Int? {
  before = traffic.coal.burned
  for _ in 0..ticks_per_night {
    traffic.tick()
    for light in 0..lights {
      if not traffic.is_lit(light) { return none }
    }
  }

  traffic.coal.burned - before
}
