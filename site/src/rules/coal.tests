fn spot(mile: Int) -> Spot { Spot { x: 100 * mile, y: 0 } }

fn route(from: Int, to: Int) -> Route {
  Route { spots: List.filled_by(to - from + 1, k => spot(from + k)) }
}

fn Coal.run_legs(edit self, legs: Int) {
  for _ in 0..legs * ticks_per_leg { @run_trains() }
}

test "a train burns a lump a leg, leaves what it can spare, and comes home empty" {
  var coal = Coal()
  coal.dig(spot(0), 30)
  expect coal.dispatch(route(0, 9), 24)
  coal.run_legs(8)
  expect coal.tally() == Tally { mined: 30, stored: 6, carried: 16, burned: 8 }
  coal.run_legs(1)
  expect coal.heap(spot(9)) == 6 and coal.trains[0].is_homeward()
  coal.run_legs(9)
  expect coal.trains.is_empty()
  expect coal.tally() == Tally { mined: 30, stored: 12, carried: 0, burned: 18 }
}

test "no train leaves with too little for the round trip, or with coal that isn't there" {
  var coal = Coal()
  coal.dig(spot(0), 20)
  expect not coal.dispatch(route(0, 9), 17)
  expect not coal.dispatch(route(0, 9), 21)
  expect not coal.dispatch(route(1, 2), 2)
  expect coal.trains.is_empty() and coal.heap(spot(0)) == 20
}

test "a heap burns until it's gone" {
  var coal = Coal()
  coal.dig(spot(3), 1)
  expect coal.burn(spot(3))
  expect not coal.burn(spot(3))
  expect coal.heaps.is_empty() and coal.burned == 1
}

test "trains that reach a heap on the same tick all unload" {
  var coal = Coal()
  coal.dig(spot(0), 30)
  for _ in 0..3 { expect coal.dispatch(route(0, 2), 10) }
  coal.run_legs(2)
  expect coal.heap(spot(2)) == 18
}
