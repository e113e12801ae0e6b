import shading { Vec2, direction }
import ./fixtures { burned_in_a_lit_night, good_railway, run_nights }
import ./plan { Stage, work }
import ./surveyor { survey }
import ./terrain
import ./traffic { Traffic, ticks_per_night }
import ./verdict { judge }

test "every chart can be solved for three stars, and its lights then stay lit at the planned cost" {
  number = each(0..all.size)
  (chart, railway) = (all[number], good_railway(number))
  best = survey(railway, chart.capacity) else panic("no survey")
  expect judge(chart, railway) == :solved(3)

  var traffic = Traffic(chart, railway)
  run_nights(edit traffic, 10)
  for _ in 0..10 {
    expect burned_in_a_lit_night(edit traffic, chart.lights.size) == best.drawn
  }
}

test "no light can be supplied by a single round trip, even as the crow flies" {
  for chart in all {
    expect chart.lights.all(
      light => 2 * light.at.distance(chart.mine.miles()) > F32(chart.capacity)
    )
  }
}

test "no two charts share a name in the logbook, and no two lights share a spot" {
  expect Set.of(all.map(chart => chart.name)).size == all.size
  for chart in all {
    expect Set.of(chart.lights.map(light => light.at)).size == chart.lights.size
  }
}

test "the pool in the south of The Fens has no corner for a mile to cut" {
  fens = all[4]
  (from, to) = (Spot { x: 4000, y: 2990 }, Spot { x: 3900, y: 2999 })
  expect fens.can_bear_track(from) and fens.can_bear_track(to)
  expect terrain.inland(fens.terrain, from.miles().mix(to.miles(), 0.5)) > 0
}

// The points that are just in the water, on a grid of twentieths of a mile.
fn waterline(chart: Chart) -> List<Vec2> {
  var found = List<Vec2>()
  for column in -24..=280 {
    for row in -24..=152 {
      middle = vec2(F32(column), F32(row)) / 4
      if terrain.inland(chart.terrain, middle).abs() > 0.5 { continue }
      square = List.filled_by(25, k => middle + vec2(F32(k % 5 - 2), F32(k / 5 - 2)) / 20)
      found.append(square.filter(point => -0.05 < terrain.inland(chart.terrain, point) <= 0))
    }
  }

  found
}

// Only a mile's posts are checked as it's laid, so the charts must have no inlet that it could
// span. A mile that crosses water crosses the waterline, so this tries miles through each point.
test "a mile between two posts on the shore doesn't cross water" {
  set_time_limit(2m)  // It searches the whole waterline.
  chart = all[each(0..all.size)]
  shore = waterline(chart)
  expect shore.size > 1000
  for wet in shore {
    for turn in 0..36 {
      mile = direction(F32(turn) * 0.0873) * 1.02
      if not [wet - mile, wet + mile].all(end => chart.can_bear_track(Spot.near(end))) { continue }
      for part in 1..50 {
        from = wet - mile * (F32(part) / 50)
        ends = [Spot.near(from), Spot.near(from + mile)]
        expect not ends.all(end => chart.can_bear_track(end))
      }
    }
  }
}

// The timetable does each thing at most once in a tick, so it couldn't keep up with more.
test "no lamp, and no stage that the mine can afford, needs coal more than once a tick" {
  for chart in all {
    expect chart.output <= chart.capacity * ticks_per_night
    expect chart.lights.all(light => light.lamp <= ticks_per_night)
  }
}

test "the most wasteful chain of stages doesn't overflow the sum" {
  for chart in all {
    longest = Stage { from: 0, to: 1, burn: (chart.capacity - 1) / 2 }
    var wanted = chart.lights.sum(light => light.lamp)
    for _ in 0..chart.depots + chart.lights.size {
      wanted = work(longest, chart.capacity, wanted).drawn
    }

    expect wanted > chart.output
  }
}
