import ./charts { Chart, Light, Sketch }
import ./fixtures { forked_line, lay_straight, main_line, sample_chart, spot_at }
import ./laying
import ./plan { drawn_from }

// What a railway needs from the mine, or none if something that's wanted can't be delivered.
fn needs(railway: Railway, capacity: Lumps) -> Lumps? {
  lines = railway.plan(capacity)
  if lines.any(line => line.is_impossible() and line.wanted > 0) { return none }
  drawn_from(lines, mine)
}

fn least_by_trying_all(railway: Railway, capacity: Lumps, first: Size) -> Lumps? {
  var found: List<Lumps?> = [needs(railway, capacity)]
  if railway.spare_depots() == 0 { return found[0] }
  for post in first..railway.posts.size {
    var tried = copy railway
    if tried.open_depot(post) { found.push(least_by_trying_all(tried, capacity, post + 1)) }
  }

  found.filter_map(it => it).min()
}

test "the surveyor does as well as trying every placing, and the depots give that figure" {
  capacity = each(12, 15, 20, 24, 61)
  best = survey(forked_line([2]), capacity)
  expect best?.drawn == least_by_trying_all(forked_line([]), capacity, 1)
  if best is some(found) {
    expect needs(forked_line(found.depots), capacity) == found.drawn
  }
}

type Junction = Size where 1 <= it <= 16
type Capacity = Lumps where 8 <= it <= 40

// The branch is hilly if it's near the mine, and the track runs on through its first light.
test "it does as well on drawn railways" (
  junction: Junction,
  capacity: Capacity,
  lamps: (u8, u8, u8),
) {
  lights = [
    Light { name: "Near", at: spot_at(junction, 15), lamp: 1 + Int(lamps.0) },
    Light { name: "Far", at: spot_at(junction, 21), lamp: 1 + Int(lamps.1) },
    Light { name: "East", at: spot_at(17, 10), lamp: 1 + Int(lamps.2) },
  ]
  chart = Chart { ..sample_chart(), lights, depots: 2 }
  lines: List<List<(F32, F32)>> = [
    [(0, 10), (17, 10)],
    [(F32(junction), 10), (F32(junction), 15), (F32(junction), 21)],
  ]
  railway = laying.build(chart, Sketch { lines })
  expect railway.posts.count(post => post.lamp > 0) == 3

  best = survey(railway, capacity)
  expect best?.drawn == least_by_trying_all(railway, capacity, 1)
  if best is some(found) {
    expect needs(laying.build(chart, Sketch { lines, depots: found.depots }), capacity)
      == found.drawn
  }
}

test "track that leads to no light is ignored" {
  var railway = main_line([])
  _ = lay_straight(edit railway, 20, south: 20)
  expect survey(railway, 24) == survey(main_line([]), 24)
  expect survey(Railway(sample_chart()), 24) is none
}
