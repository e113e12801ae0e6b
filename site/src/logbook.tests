import ./rules/fixtures { forked_line, main_line, sample_chart }

test "the latest railway is read back, with the best bill of any that lit every light" {
  chart = Chart { ..sample_chart(), output: 1000 }
  var book = Logbook()
  book.record(chart, main_line([7, 15]))
  expect book.best(chart) is none

  // These need 237, 251 and 186, but the last leaves a light dark.
  for line in [forked_line([6, 12, 18]), forked_line([5, 12, 18]), main_line([6, 12, 18])] {
    book.record(chart, line)
  }

  reread = json.decode<Logbook>(json.encode(book))
  expect reread.railway(chart) == main_line([6, 12, 18]) and reread.best(chart) == 237
}

test "an entry that breaks the rules isn't loaded" {
  var book = Logbook()
  book.record(sample_chart(), main_line([7, 15]))
  expect book.railway(Chart { ..sample_chart(), depots: 1 }) is none
  book.entries["Sample"] = Entry {
    miles: [Mile { x: Int.max_value(), y: 0, parent: 0, has_depot: false }],
  }

  expect book.railway(sample_chart()) is none
}
