import ./fixtures {
  burned_in_a_lit_night, forked_line, main_line, run_nights, sample_chart, spot_at,
}

test "a settled night burns just what the plan said, and the light never goes out" {
  var traffic = Traffic(sample_chart(), main_line([7, 15]))
  expect not traffic.is_lit(0)
  run_nights(edit traffic, 6)
  for _ in 0..30 { expect burned_in_a_lit_night(edit traffic, 1) == 184 }
  expect traffic.coal.tally().stored < 150
}

type Offset = Int where 0 <= it <= 3

test "a mine with nothing to spare still keeps both lights" (a: Offset, b: Offset, c: Offset) {
  line = forked_line([5 + a, 11 + b, 16 + c])
  needed = line.plan(24).last()?.drawn else panic("there's no stage")
  var traffic = Traffic(Chart { ..sample_chart(), output: needed }, line)
  if line.plan(24).any(working => working.is_impossible()) { return }
  run_nights(edit traffic, 12)
  for _ in 0..3 { expect burned_in_a_lit_night(edit traffic, 2) == needed }
}

test "no train runs an impossible stage, or supplies one" {
  var traffic = Traffic(sample_chart(), main_line([6, 12]))
  run_nights(edit traffic, 3)
  expect traffic.coal.burned == 0 and not traffic.is_lit(0)
}

test "a mine that's asked for too much raises its limit, and the light gutters" {
  var traffic = Traffic(Chart { ..sample_chart(), output: 100 }, main_line([7, 15]))
  run_nights(edit traffic, 10)
  expect traffic.coal.mined == 1000
  expect burned_in_a_lit_night(edit traffic, 1) is none
    or burned_in_a_lit_night(edit traffic, 1) is none
}

test "when the track is lifted under them, trains get home and the heaps smolder away" {
  var traffic = Traffic(sample_chart(), main_line([7, 15]))
  run_nights(edit traffic, 4)
  expect traffic.withdrawn_routes().is_empty()
  traffic.reschedule(Railway(sample_chart()))
  expect traffic.coal.trains.size > 2
  expect traffic.coal.trains.all(train => traffic.withdrawn_routes().has(train.route))
  run_nights(edit traffic, 3)
  tally = traffic.coal.tally()
  expect traffic.coal.trains.is_empty() and not traffic.is_lit(0)
  expect tally.stored == traffic.coal.heap(spot_at(0, 10))
}

test "a change that alters no stage sends no extra train" {
  var traffic = Traffic(sample_chart(), main_line([7, 15]))
  run_nights(edit traffic, 3)
  var rescheduled = copy traffic
  rescheduled.reschedule(main_line([7, 15]))
  expect rescheduled == traffic
}
