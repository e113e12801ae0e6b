// Looks over a chart's land and water. The page doesn't use this.
import math { pi }
import shading { Vec2, direction, vec2 }
import ../rules/charts { Chart, footing }
import ../rules/railway { longest_mile }
import ../rules/terrain

// Every half mile of the chart, and of its margin.
const columns = 153
const rows = 89

fn place_of(cell: Int) -> Vec2 { vec2(F32(cell % columns), F32(cell / columns)) / 2 - 6 }

fn is_on_chart(point: Vec2) -> Bool { point.max(Vec2.zero()).min(charts.size) == point }

fn square_miles(points: [Vec2]) -> Int { points.size / 4 }

// The points in each separate body of water.
fn waters(chart: Chart) -> List<List<Vec2>> {
  var is_left =
    List.filled_by(columns * rows, cell => terrain.inland(chart.terrain, place_of(cell)) <= 0)
  var found = List<List<Vec2>>()
  for start in 0..is_left.size {
    var body = List<Vec2>(), waiting: List<Int> = [start]
    while waiting.pop() is some(cell) {
      if is_left.get(cell) != true { continue }
      is_left[cell] = false
      body.push(place_of(cell))
      waiting.extend([cell - columns, cell + columns])
      if cell % columns > 0 { waiting.push(cell - 1) }
      if cell % columns < columns - 1 { waiting.push(cell + 1) }
    }

    if not body.is_empty() { found.push(body) }
  }

  found
}

// Whether a lake and some hills are in sight, and the sea is within three miles of each light.
pub fn has_its_scenery(chart: Chart) -> Bool {
  bodies = waters(chart)
  sea = bodies.filter(body => square_miles(body) > 250).flat_map(body => body)
  hills = List.filled_by(columns * rows, place_of).filter(point => {
    is_on_chart(point)
      and terrain.upland(chart.terrain, point) > 0
      and terrain.inland(chart.terrain, point) > 0
  })

  square_miles(hills) >= 30
    and bodies.any(body => 12 <= square_miles(body) <= 150 and body.all(is_on_chart))
    and chart.lights.all(light => sea.any(point => light.at.distance(point) <= 3))
}

// The shore is searched on a grid, so land that's this near the water counts as wet.
const nearly_wet: F32 = 0.02

// Only a mile's posts are checked as it's laid, so a chart must have no inlet that it could span.
// A mile that crosses water crosses the shore, so this tries miles through each point of that.
pub fn has_an_inlet_to_span(chart: Chart) -> Bool {
  for column in -24..=280 {
    for row in -24..=152 {
      middle = vec2(F32(column), F32(row)) / 4
      if terrain.inland(chart.terrain, middle).abs() > 0.6 { continue }
      for k in 0..25 {
        point = middle + vec2(F32(k % 5 - 2), F32(k / 5 - 2)) / 20
        is_shore = -0.05 <= terrain.inland(chart.terrain, point) <= nearly_wet
        if is_shore and can_be_spanned(chart, point) { return true }
      }
    }
  }

  false
}

fn can_be_spanned(chart: Chart, wet: Vec2) -> Bool {
  // Most ways out to sea find nothing, and do so quickly, so those are tried first.
  (east, south) = (wet + vec2(0.1, 0), wet + vec2(0, 0.1))
  uphill = vec2(terrain.inland(chart.terrain, east), terrain.inland(chart.terrain, south))
    - terrain.inland(chart.terrain, wet)
  for turn in 0..36 {
    across = direction(F32(turn) * pi / 36)
    heading = if across.dot(uphill) > 0 { across * -1 } else { across }
    ahead = miles_to_footing(chart, wet, heading, longest_mile) else continue
    if miles_to_footing(chart, wet, heading * -1, longest_mile - ahead) is not none { return true }
  }

  false
}

// How far it is to land that could take a post, or none if that's beyond some reach. `inland`
// changes by less than four in a mile, so these steps miss none.
fn miles_to_footing(chart: Chart, from: Vec2, heading: Vec2, reach: F32) -> F32? {
  var walked: F32 = 0
  while walked <= reach {
    lacking = footing - terrain.inland(chart.terrain, from + heading * walked)
    if lacking < 0.01 { return walked }
    walked += lacking / 4
  }

  none
}
