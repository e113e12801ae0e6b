import ./fixtures { burned_in_a_lit_night, run_nights }
import ./laying
import ./plan { Stage, work }
import ./surveyor { survey }
import ./traffic { Traffic }
import ./verdict { judge }

// Track that's good enough for three stars on each chart, once the surveyor has placed its depots.
fn good_track(number: Size) -> List<List<Point>> {
  match number {
    0 => all[0].opening.lines
    1 => [[(7, 22), (31, 24.5), (39, 24), (50, 14), (55, 9)]]
    2 => [[(7, 12), (21, 19.5), (41.5, 17.5), (52.5, 16.5), (56, 17)]]
    3 => [
      [(6, 16), (23, 20), (36, 17), (55, 16)],
      [(36, 17), (42, 9), (46, 5)],
      [(36, 17), (41, 23), (45, 27)],
    ]
    4 => [[(12, 17), (21, 22), (25, 20), (32, 16), (47, 9)], [(31, 17), (36, 21), (46, 25)]]
    5 => [
      [(25, 17), (18, 21), (16, 18), (4, 13)],
      [(18.5, 22), (14.5, 24.5), (11, 28)],
      [(25, 17), (36.5, 4.5), (39, 5)],
      [(28, 20.5), (37, 20), (45.5, 20.5), (50, 17), (59, 12)],
      [(47.5, 26), (44.5, 20), (52, 27)],
    ]
    else => [
      [(6, 27), (25, 24), (40, 21.5), (41, 18.5), (43, 15), (37, 8), (24, 8)],
      [(50, 20.5), (49.5, 17), (53, 16)],
    ]
  }
}

test "every chart can be solved for three stars, and its lights then stay lit at the planned cost" {
  number = each(0..all.size)
  (chart, lines) = (all[number], good_track(number))
  best = survey(laying.build(chart, Sketch { lines }), chart.capacity) else panic("no survey")
  railway = laying.build(chart, Sketch { lines, depots: best.depots })
  expect judge(chart, railway) == :solved(3)

  var traffic = Traffic(chart, railway)
  run_nights(edit traffic, 10)
  for _ in 0..10 {
    expect burned_in_a_lit_night(edit traffic, chart.lights.size) == best.drawn
  }
}

test "no light can be supplied by a single round trip, even as the crow flies" {
  for chart in all {
    expect chart.lights.all(
      light => 2 * light.at.distance(chart.mine.miles()) > F32(chart.capacity)
    )
  }
}

test "no two charts share a name in the logbook, and no two lights share a spot" {
  expect Set.of(all.map(chart => chart.name)).size == all.size
  for chart in all {
    expect Set.of(chart.lights.map(light => light.at)).size == chart.lights.size
  }
}

test "the most wasteful chain of stages doesn't overflow the sum" {
  for chart in all {
    longest = Stage { from: 0, to: 1, burn: (chart.capacity - 1) / 2 }
    var wanted = chart.lights.sum(light => light.lamp)
    for _ in 0..chart.depots + chart.lights.size {
      wanted = work(longest, chart.capacity, wanted).drawn
    }

    expect wanted > chart.output
  }
}
