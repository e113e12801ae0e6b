import ./fixtures { forked_line, main_line, sample_chart }

test "a railway is judged by its worst fault" {
  chart = sample_chart()
  expect judge(chart, main_line([7, 15])) == :unreached("South")
  expect judge(chart, forked_line([12, 18])) == :cut_off("East")
  expect judge(chart, forked_line([5, 15])) == :cut_off("South")
  expect judge(chart, forked_line([11, 20])) == :overdrawn
  expect judge(chart, forked_line([6, 12, 18])) == :solved(3)
}

test "meeting a target exactly earns its star" {
  stars = [401, 400, 334, 333, 301, 300].map(needed => stars_for(sample_chart(), needed))
  expect stars == [0, 1, 1, 2, 2, 3]
}

test "a par that's beyond the mine earns no star for an overdrawn railway" {
  expect judge(Chart { ..sample_chart(), output: 200 }, forked_line([6, 12, 18])) == :overdrawn
}
