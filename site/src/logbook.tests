import ./rules/fixtures { forked_line, lay_straight, main_line, sample_chart }
import ./rules/surveyor

test "the latest railway is read back, with the best bill of any that lit every light" {
  chart = Chart { ..sample_chart(), output: 1000 }
  var book = Logbook()
  book.record(chart, main_line([7, 15]))
  expect book.best(chart) is none

  // These need 237, 251 and 186, but the last leaves a light dark.
  for line in [forked_line([6, 12, 18]), forked_line([5, 12, 18]), main_line([6, 12, 18])] {
    book.record(chart, line)
  }

  reread = json.decode<Logbook>(json.encode(book))
  expect reread.railway(chart) == main_line([6, 12, 18]) and reread.best(chart) == 237
  expect reread.best_railway(chart) == forked_line([6, 12, 18])
}

test "an entry that breaks the rules isn't loaded" {
  var book = Logbook()
  book.record(sample_chart(), main_line([7, 15]))
  expect book.railway(Chart { ..sample_chart(), depots: 1 }) is none
  book.entries["Sample"] = Entry {
    miles: [Mile { x: Int.max_value(), y: 0, parent: 0, has_depot: false }],
  }

  expect book.railway(sample_chart()) is none
}

const roomy = Chart { ..sample_chart(), output: 1000 }

// Two railways that need 237, one that needs 251, and one that leaves a light dark.
type Line = good | tied | worse | unsolved
type Lines = List<Line> where it.size <= 5

fn Line.built(self) -> Railway {
  var line = match self {
    :good | :tied => forked_line([6, 12, 18])
    :worse => forked_line([5, 12, 18])
    :unsolved => main_line([6, 12, 18])
  }

  if self == :tied { _ = lay_straight(edit line, 3, south: 2) }
  line
}

table figure_of(line: Line) -> Int? {
  :good or :tied => 237
  :worse         => 251
  :unsolved      => none
}

test "the best is the first to earn the least, counting an older save's figure and railway" (
  saved: Line,
  later: Lines,
) {
  set_time_limit(2m)  // A drawn case can save and load many times.
  older_figure = each(230, 237, 251, 260)
  var book = Logbook()
  book.entries["Sample"] = Entry { miles: miles_of(saved.built()), best: older_figure }
  var played: List<Line> = []
  for line in [saved] + later {
    if not played.is_empty() { book.record(roomy, line.built()) }
    played.push(line)
    book = json.decode<Logbook>(json.encode(book))
    least = min(played.filter_map(figure_of).min() else older_figure, older_figure)
    expect book.best(roomy) == least
    expect book.best_railway(roomy)
      == played.first_where(it => figure_of(it) == least).map(it => it.built())
  }
}

test "a best railway isn't offered if the chart has changed under it, but its figure stays" {
  var book = Logbook()
  for line in [Line.good, :unsolved] { book.record(roomy, line.built()) }

  // It doesn't fit, doesn't solve the chart, needs more, and needs less.
  edited = each(
    Chart { ..roomy, depots: 2 },
    Chart { ..roomy, output: 236 },
    Chart { ..roomy, capacity: 23 },
    Chart { ..roomy, capacity: 30 },
  )
  expect book.best_railway(edited) is none and book.best(edited) == 237
  book.record(edited, Railway(edited))
  expect book.best_railway(edited) is none and book.best_railway(roomy) == Line.good.built()
}

// It needs 183, which is the least that this track can.
fn finest() -> Railway {
  forked_line(surveyor.survey(forked_line([]), roomy.capacity)?.depots else [])
}

test "once the surveyor's railway has been laid, only beating it changes the best" (
  earlier: Lines,
  later: Lines,
) {
  set_time_limit(2m)  // A drawn case can save and load many times.
  var book = Logbook()
  for line in earlier { book.record(roomy, line.built()) }
  (figure, best) = (book.best(roomy), book.best_railway(roomy))
  expect book.bill_to_beat(roomy) is none

  book.record(roomy, Line.good.built(), is_surveyors: true)
  for line in [Line.good] + later {
    book = json.decode<Logbook>(json.encode(book))
    expect book.best(roomy) == figure and book.best_railway(roomy) == best
    book.record(roomy, line.built())
  }

  book.record(roomy, finest())
  expect book.best(roomy) == 183 and book.best_railway(roomy) == finest()
  expect book.bill_to_beat(roomy) == 237
}

test "a railway that's better than my best, but not than the surveyor's, doesn't count" {
  var book = Logbook()
  book.record(roomy, Line.worse.built())
  book.record(roomy, finest(), is_surveyors: true)
  book.record(roomy, Line.good.built())
  expect book.best(roomy) == 251 and book.best_railway(roomy) == Line.worse.built()
}

test "the surveyor's railway isn't taken for the best of a figure that has none" {
  var book = Logbook()
  book.entries["Sample"] = Entry { best: 251 }
  book.record(roomy, Line.good.built(), is_surveyors: true)
  expect book.best(roomy) == 251 and book.best_railway(roomy) is none
}
