test "every draft keeps to the figures that a numbered chart may have" (
  number: Number,
  attempt: u8,
) {
  chart = draft(number, attempt) else return
  expect chart == draft(number, attempt) and chart.name == "Chart {number}"
  expect chart.lights.size == [4, 1, 2, 3][number % 4]
  expect 24 <= chart.capacity <= 42 and 5 <= chart.depots <= 9
  for index, light in chart.lights {
    expect 1 <= light.lamp <= 9 and 2 * light.at.distance(chart.mine.miles()) > F32(chart.capacity)
    for other in chart.lights[..index] {
      expect other.name != light.name and other.at.distance(light.at.miles()) >= 8
    }
  }
}

test "some attempts find room for four lights, and each of those has another coast" {
  drafts = List.filled_by(100, attempt => draft(4, attempt)).filter_map(it => it)
  expect drafts.size > 1
  expect drafts[1..].all(it => it.terrain[0] != drafts[0].terrain[0])
}
