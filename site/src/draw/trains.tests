import ../rules/coal { Coal, Route }
import ../rules/fixtures { spot_at }

test "a train is drawn going out on one side of its loop, and coming home on the other" {
  var coal = Coal()
  coal.dig(spot_at(0, 0), 24)
  expect coal.dispatch(Route { spots: List.filled_by(11, x => spot_at(x, 0)), lane: 1 }, 24)
  var seen = List<Vec2>()
  for _ in 0..20 {
    seen.push(place([], coal.trains[0], progress(coal.trains[0])))
    for _ in 0..ticks_per_leg { coal.run_trains() }
  }

  for (legs, expected) in [(3, vec2(3, 0.27)), (10, vec2(10, 0)), (13, vec2(7, -0.27))] {
    expect (seen[legs] - expected).length() < 0.01
  }
}
