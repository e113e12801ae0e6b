import ./fixtures { forked_line, lay_straight, main_line, sample_chart, spot_at }

fn along_the_line(from: Int, to: Int) -> Slide {
  Slide { from: spot_at(from, 10), to: spot_at(to, 10) }
}

test "a slide moves just one depot, however far, and even past another" {
  expect slide_between(main_line([7, 15]), main_line([7, 16])) == along_the_line(15, 16)
  expect slide_between(main_line([7, 15]), main_line([15, 23])) == along_the_line(7, 23)
  others: List<List<Size>> = [[7, 15], [7], [7, 15, 20], [8, 16], [7, 16, 20], [8]]
  for depots in others {
    expect slide_between(main_line([7, 15]), main_line(depots)) is none
  }
}

test "a change that lays or lifts track as well is no slide" {
  expect slide_between(main_line([7, 15]), forked_line([7, 16])) is none
  expect slide_between(forked_line([7, 15]), main_line([7, 16])) is none
}

test "track that was laid in another order is the same track" {
  var branch_first = Railway(sample_chart())
  fork = lay_straight(edit branch_first, mine, east: 12)
  _ = lay_straight(edit branch_first, fork, south: 5)
  _ = lay_straight(edit branch_first, fork, east: 12)
  expect branch_first.open_depot(21)
  expect slide_between(forked_line([15]), branch_first) == along_the_line(15, 16)
}

// The fetches that there are after some changes, each as the miles east of its two ends.
fn fetches_over(railways: [Railway]) -> List<(Int, Int)> {
  var fetches = List<Route>()
  for i in 1..railways.size {
    fetches = fetches_after(fetches, railways[i - 1], railways[i])
  }

  fetches.map(fetch => (fetch.start().x / 100, fetch.end().x / 100))
}

// The same after the depot at 15 has slid to 18, and then some more changes.
fn fetches_after_a_slide(railways: List<Railway>) -> List<(Int, Int)> {
  fetches_over([main_line([7, 15]), main_line([7, 18])] + railways)
}

test "each fetch follows its own depot" {
  expect fetches_after_a_slide([]) == [(15, 18)]
  expect fetches_after_a_slide([main_line([7, 13])]) == [(15, 13), (18, 13)]
  expect fetches_after_a_slide([main_line([16, 18])]) == [(15, 18), (7, 16)]
}

test "a fetch goes on through changes that leave its depot and its track alone" {
  var shortened = main_line([7, 18])
  shortened.lift(sample_chart(), 19)
  changed = each(shortened, forked_line([7, 18]), main_line([7, 16, 18]), main_line([18]))
  expect fetches_after_a_slide([changed]) == [(15, 18)]
}

test "a fetch stops for good if its depot is taken back, or moves without sliding" {
  changed = each(main_line([7]), main_line([8, 19]), forked_line([7, 19]))
  expect fetches_after_a_slide([changed, main_line([7, 18])]).is_empty()
}

test "a fetch stops if the track between is lifted, though its depot stands" {
  var lifted = main_line([7, 15])
  lifted.lift(sample_chart(), 17)
  expect fetches_over([main_line([7, 18]), main_line([7, 15]), lifted]).is_empty()
}

test "a fetch stops if other track takes the place of the track between" {
  var bent = Railway(sample_chart())
  corner = lay_straight(edit bent, mine, east: 16)
  aside = bent.lay(sample_chart(), corner, Spot { x: 1700, y: 1010 }) else panic("it's blocked")
  end = bent.lay(sample_chart(), aside, spot_at(18, 10)) else panic("it's blocked")
  expect bent.open_depot(7) and bent.open_depot(end)
  expect fetches_after_a_slide([bent]).is_empty()
}

test "a depot that comes to stand on the old place keeps the heap there" {
  expect fetches_after_a_slide([main_line([7, 15, 18]), main_line([7, 18])]).is_empty()
  expect fetches_after_a_slide([main_line([15, 18])]) == [(7, 15)]
  expect fetches_after_a_slide([main_line([7, 15])]) == [(18, 15)]
}
