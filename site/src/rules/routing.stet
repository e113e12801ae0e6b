// Finds the surveyor's own railway: a good line to every light, with the best depots for it. The
// line is found on a grid of whole miles, and then pulled straight.
import shading { Vec2, vec2 }
import ./charts { Chart, Sketch }
import ./laying
import ./plan { Lumps }
import ./railway { Railway }
import ./surveyor { Survey, survey }
import ./terrain

const columns = 65
const rows = 33

// How many miles the line keeps from the water. That's a little more than a milepost must.
const from_water: F32 = 0.35

// A mile costs one of these for being laid at all, since it uses up depots, and ten more if every
// lamp depends on it. So the first favors short ways to the lights, and the last a shared trunk.
const costs_of_laying: [F32; 3] = [2, 7, 40]

// Returns none if no line that he finds can supply every light.
pub fn surveyors_sketch(chart: Chart) -> Sketch? {
  burns = List.filled_by(columns * rows, cell => burn_near(chart, place_of(cell)))
  var best: Sketch? = none, least: Lumps? = none
  for cost_of_laying in costs_of_laying {
    lines = lines_to_lights(chart, burns, cost_of_laying) else continue
    found = full_survey(chart, laying.build(chart, Sketch { lines })) else continue
    if least is some(earlier) and earlier <= found.drawn { continue }
    (best, least) = (Sketch { lines, depots: found.depots }, found.drawn)
  }

  best
}

// Returns none if the track misses a light, or if there are too few depots for it.
pub fn full_survey(chart: Chart, track: Railway) -> Survey? {
  if chart.lights.any(light => track.post_at(light.at) is none) { return none }
  survey(track, chart.capacity)
}

fn place_of(cell: Int) -> Vec2 { vec2(F32(cell % columns), F32(cell / columns)) }

fn cell_at(point: Vec2) -> Int {
  point.y.round().to_int_clamped() * columns + point.x.round().to_int_clamped()
}

// What a mile burns about here, or none if it's too near the water.
fn burn_near(chart: Chart, point: Vec2) -> F32? {
  if terrain.inland(chart.terrain, point) < from_water { return none }
  if terrain.upland(chart.terrain, point) > 0 { 2 } else { 1 }
}

// ## The cheapest tree

// How the track goes on from a cell toward some lights. A set of lights has a bit for each.
type Onward = arrive | step(cell: Int) | fork(lights: Int)
data Way { cost: F32, onward: Onward }

// The cheapest way from each cell to one set of lights.
type Ways = List<Way?>

// A way to several lights runs to some cell and forks there, so the smaller sets are done first.
fn lines_to_lights(chart: Chart, burns: [F32?], cost_of_laying: F32) -> List<List<(F32, F32)>>? {
  all_lamps = chart.lights.sum(light => light.lamp)
  var by_set: List<Ways> = [[]]
  for set in 1..(1 << chart.lights.size) {
    var ways = forks(by_set, set), lamps = 0
    for number, light in chart.lights {
      if set == 1 << number {
        ways[cell_at(light.at.miles())] = Way { cost: 0, onward: :arrive }
      }

      if set & (1 << number) != 0 { lamps += light.lamp }
    }

    spread(edit ways, burns, cost_of_laying + 10 * F32(lamps) / F32(all_lamps))
    by_set.push(ways)
  }

  var lines = List<List<(F32, F32)>>()
  var branches: List<(Int, Int)> = [(by_set.size - 1, cell_at(chart.mine.miles()))]
  while branches.pop() is some((set, start)) {
    var cell = start, points: List<Vec2> = [place_of(start)]
    while (try by_set[set][cell]).onward is :step(next) {
      cell = next
      points.push(place_of(next))
    }

    if points.size > 1 {
      lines.push(straightened(chart, points).map(it => (it.x, it.y)))
    }

    if by_set[set][cell]?.onward is some(:fork(part)) {
      branches.extend([(part, cell), (set - part, cell)])
    }
  }

  lines
}

// The cheapest ways that fork at once.
fn forks(by_set: [Ways], set: Int) -> Ways {
  var ways: Ways = List.filled(columns * rows, none)
  for part in 1..=set / 2 {
    if part & set != part { continue }
    for cell, edit way in ways {
      (some(one), some(other)) = (by_set[part][cell], by_set[set - part][cell]) else continue
      _ = improve(edit way, Way { cost: one.cost + other.cost, onward: :fork(part) })
    }
  }

  ways
}

fn improve(edit way: Way?, other: Way) -> Bool {
  if way is some(known) and known.cost <= other.cost { return false }
  way = other
  true
}

// A king's moves and a knight's, so that no heading costs much more than it should.
const steps: [(Int, Int); 16] = [
  (1, 0), (2, 1), (1, 1), (1, 2), (0, 1), (-1, 2), (-1, 1), (-2, 1), (-1, 0), (-2, -1), (-1, -1),
  (-1, -2), (0, -1), (1, -2), (1, -1), (2, -1),
]

// Extends the ways to every cell that can reach one, by Dijkstra's method.
fn spread(edit ways: Ways, burns: [F32?], cost_of_a_lump: F32) {
  var waiting = Heap<(F32, Int)>()
  for cell, way in ways {
    if way is some(known) { waiting.push((known.cost, cell), (a, b) => a < b) }
  }

  while waiting.pop((a, b) => a < b) is some((cost, cell)) {
    if ways[cell]?.cost != cost { continue }
    here = burns[cell] else continue
    for (east, south) in steps {
      (column, row) = (cell % columns + east, cell / columns + south)
      if not (0 <= column < columns and 0 <= row < rows) { continue }
      next = row * columns + column
      there = burns[next] else continue
      burn = F32(east * east + south * south).sqrt() * (here + there) / 2
      way = Way { cost: cost + burn * cost_of_a_lump, onward: :step(cell) }
      if improve(edit ways[next], way) { waiting.push((way.cost, next), (a, b) => a < b) }
    }
  }
}

// ## Pulling it straight

// Leaves out each corner that can be cut without burning more.
fn straightened(chart: Chart, points: [Vec2]) -> List<Vec2> {
  var kept: List<Vec2> = [points[0]]
  for number in 1..points.size - 1 {
    (from, corner, to) = (kept[kept.size - 1], points[number], points[number + 1])
    if burn_between(chart, from, to) is some(cut)
        and burn_between(chart, from, corner) is some(inward)
        and burn_between(chart, corner, to) is some(outward)
        and cut <= inward + outward + 0.2 {
      continue
    }

    kept.push(corner)
  }

  kept + [points[points.size - 1]]
}

fn burn_between(chart: Chart, from: Vec2, to: Vec2) -> F32? {
  miles = (to - from).length()
  samples = (miles * 2).ceil().to_int_clamped()
  var total: F32 = 0
  for taken in 0..samples {
    total += try burn_near(chart, from.mix(to, (F32(taken) + 0.5) / F32(samples)))
  }

  total * miles / F32(samples)
}
