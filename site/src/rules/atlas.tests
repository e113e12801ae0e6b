import ./fixtures { burned_in_a_lit_night, good_track, run_nights }
import ./laying
import ./plan { Stage, work }
import ./surveyor { survey }
import ./traffic { Traffic, ticks_per_night }
import ./verdict { judge }

test "every chart can be solved for three stars, and its lights then stay lit at the planned cost" {
  number = each(0..all.size)
  (chart, lines) = (all[number], good_track(number))
  best = survey(laying.build(chart, Sketch { lines }), chart.capacity) else panic("no survey")
  railway = laying.build(chart, Sketch { lines, depots: best.depots })
  expect judge(chart, railway) == :solved(3)

  var traffic = Traffic(chart, railway)
  run_nights(edit traffic, 10)
  for _ in 0..10 {
    expect burned_in_a_lit_night(edit traffic, chart.lights.size) == best.drawn
  }
}

test "no light can be supplied by a single round trip, even as the crow flies" {
  for chart in all {
    expect chart.lights.all(
      light => 2 * light.at.distance(chart.mine.miles()) > F32(chart.capacity)
    )
  }
}

test "no two charts share a name in the logbook, and no two lights share a spot" {
  expect Set.of(all.map(chart => chart.name)).size == all.size
  for chart in all {
    expect Set.of(chart.lights.map(light => light.at)).size == chart.lights.size
  }
}

// The timetable does each thing at most once in a tick, so it couldn't keep up with more.
test "no lamp, and no stage that the mine can afford, needs coal more than once a tick" {
  for chart in all {
    expect chart.output <= chart.capacity * ticks_per_night
    expect chart.lights.all(light => light.lamp <= ticks_per_night)
  }
}

test "the most wasteful chain of stages doesn't overflow the sum" {
  for chart in all {
    longest = Stage { from: 0, to: 1, burn: (chart.capacity - 1) / 2 }
    var wanted = chart.lights.sum(light => light.lamp)
    for _ in 0..chart.depots + chart.lights.size {
      wanted = work(longest, chart.capacity, wanted).drawn
    }

    expect wanted > chart.output
  }
}
