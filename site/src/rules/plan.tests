fn stage_burning(burn: Lumps) -> Stage { Stage { from: 0, to: 1, burn } }

test "a stage is impossible once the round trip takes the whole load" {
  expect not work(stage_burning(11), 24, 5).is_impossible()
  expect work(stage_burning(12), 24, 5).is_impossible()
  expect work(stage_burning(13), 24, 5).is_impossible()
}

test "one lump too many costs a whole round trip" {
  expect work(stage_burning(8), 24, 16).drawn == 48
  expect work(stage_burning(8), 24, 17).drawn == 65
}

test "the traffic thickens toward the mine" {
  plan = work_backward(
    [
      Stage { from: 2, to: 3, burn: 9, lamp: 6 },
      Stage { from: 1, to: 2, burn: 8 },
      Stage { from: 0, to: 1, burn: 7 },
    ],
    24,
  )
  expect plan.map(line => line.shuttles) == [1, 3, 8]
  expect drawn_from(plan, 0) == 184
}

test "a junction supplies each branch that can be worked, and no other" {
  plan = work_backward(
    [
      Stage { from: 1, to: 4, burn: 12, lamp: 6 },
      Stage { from: 1, to: 3, burn: 9, lamp: 6 },
      Stage { from: 1, to: 2, burn: 2, lamp: 5 },
      Stage { from: 0, to: 1, burn: 7 },
    ],
    24,
  )
  expect plan.map(line => line.drawn) == [0, 24, 9, 89]
}

test "the sum agrees with sending trains until there's enough" (burn: u8, spare: u8, wanted: u8) {
  capacity = 2 * Int(burn) + Int(spare) + 1
  var loads = List<Int>(), missing = Int(wanted)
  while missing > 0 {
    left = min(missing, Int(spare) + 1)
    loads.push(left + 2 * Int(burn))
    missing -= left
  }

  line = work(stage_burning(burn), capacity, wanted)
  expect List.filled_by(line.shuttles, shuttle => line.load(shuttle)) == loads
  expect line.drawn == loads.sum()
}
