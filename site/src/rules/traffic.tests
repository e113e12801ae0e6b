import ./fixtures {
  burned_in_a_lit_night, forked_line, main_line, run_nights, sample_chart, spot_at, with_c_at,
}
import ./numbered
import ./verdict { bill }

test "a settled night burns just what the plan said, and the light never goes out" {
  var traffic = Traffic(sample_chart(), main_line([7, 15]))
  expect not traffic.is_lit(0)
  run_nights(edit traffic, 6)
  for _ in 0..30 { expect burned_in_a_lit_night(edit traffic, 1) == 184 }
  expect traffic.coal.tally().stored < 150
}

type Offset = Int where 0 <= it <= 3

test "a mine with nothing to spare still keeps both lights" (a: Offset, b: Offset, c: Offset) {
  line = forked_line([5 + a, 11 + b, 16 + c])
  needed = line.plan(24).last()?.drawn else panic("there's no stage")
  var traffic = Traffic(Chart { ..sample_chart(), output: needed }, line)
  if line.plan(24).any(working => working.is_impossible()) { return }
  run_nights(edit traffic, 12)
  for _ in 0..3 { expect burned_in_a_lit_night(edit traffic, 2) == needed }
}

test "no train runs an impossible stage, or supplies one" {
  var traffic = Traffic(sample_chart(), main_line([6, 12]))
  run_nights(edit traffic, 3)
  expect traffic.coal.burned == 0 and not traffic.is_lit(0)
}

test "a mine that's asked for too much raises its limit, and the light gutters" {
  var traffic = Traffic(Chart { ..sample_chart(), output: 100 }, main_line([7, 15]))
  run_nights(edit traffic, 10)
  expect traffic.coal.mined == 1000
  expect burned_in_a_lit_night(edit traffic, 1) is none
    or burned_in_a_lit_night(edit traffic, 1) is none
}

test "when the track is lifted under them, trains get home and the heaps smolder away" {
  var traffic = Traffic(sample_chart(), main_line([7, 15]))
  run_nights(edit traffic, 4)
  expect traffic.withdrawn_routes().is_empty()
  traffic.reschedule(Railway(sample_chart()))
  expect traffic.coal.trains.size > 2
  expect traffic.coal.trains.all(train => traffic.withdrawn_routes().has(train.route))
  run_nights(edit traffic, 3)
  tally = traffic.coal.tally()
  expect traffic.coal.trains.is_empty() and not traffic.is_lit(0)
  expect tally.stored == traffic.coal.heap(spot_at(0, 10))
}

test "a change that alters no stage sends no extra train" {
  var traffic = Traffic(sample_chart(), main_line([7, 15]))
  run_nights(edit traffic, 3)
  var rescheduled = copy traffic
  rescheduled.reschedule(main_line([7, 15]))
  expect rescheduled == traffic
}

// ## Fetching

const home = fixtures.home_of_c

fn Traffic.spot(self, post: Size) -> Spot { @railway.posts[post].at }

fn Traffic.suppose(edit self, post: Size, lumps: Lumps) {
  while @coal.burn(@spot(post)) {}
  @coal.dig(@spot(post), lumps)
}

fn Traffic.cargoes_for(self, post: Size) -> List<Int> {
  @coal.trains
    .filter(train => train.route.end() == @spot(post) and not train.is_homeward())
    .map(train => train.coal - train.legs_to_home())
}

// It has settled with C at home, where the heap is so big. Two full trains are on their way there
// from B.
fn settled_with(lumps: Lumps) -> Traffic {
  var traffic = Traffic(numbered.chart(1), with_c_at(home))
  run_nights(edit traffic, 12)
  while traffic.cargoes_for(home) != [16] { traffic.tick() }
  while traffic.cargoes_for(home) != [16, 16] { traffic.tick() }
  traffic.suppose(home, lumps)
  traffic
}

// Returns the new bill.
fn Traffic.move_c(edit self, post: Size?) -> ignorable Int {
  @reschedule(with_c_at(post))
  bill(@chart, @railway)
}

// What happens at an old place in two nights. Each train is given as its load, and what it brings
// to the depot. Those in `at_once` leave in the first tick.
data Fetched { at_once: List<(Int, Int)> = [], later: List<(Int, Int)> = [], smoldered: Int = 0 }

fn Traffic.watch(edit self, from: Size, to: Size) -> Fetched {
  var seen = Fetched { smoldered: @coal.heap(@spot(from)) + @cargoes_for(from).sum() }
  for tick in 0..2 * ticks_per_night {
    @tick()
    for train in @coal.trains {
      if train.route.start() != @spot(from) or train.legs_run > 0 or train.ticks > 0 { continue }
      expect train.route.end() == @spot(to)
      edit trains = if tick == 0 { seen.at_once } else { seen.later }
      trains.push((train.coal, train.coal - train.legs_to_home()))
      seen.smoldered -= train.coal
    }
  }

  expect @coal.heap(@spot(from)) == 0 and @fetches.is_empty()
  seen
}

test "a heap follows its depot a mile, none smolders, and the railway settles to its new bill" {
  var traffic = settled_with(20)
  expect bill(traffic.chart, traffic.railway) == 883 and traffic.move_c(home + 1) == 895
  expect traffic.abandoned_heaps().is_empty()
  expect traffic.watch(home, home + 1)
    == Fetched { at_once: [(20, 18)], later: [(16, 14), (16, 14)] }
  run_nights(edit traffic, 10)
  for _ in 0..3 { expect burned_in_a_lit_night(edit traffic, 1) == 895 }
}

test "a train that fetches burns a lump a leg, and the rest joins the depot's heap" {
  // The light is out of reach, so no other train runs.
  var traffic = Traffic(sample_chart(), main_line([3]))
  run_nights(edit traffic, 1)
  traffic.suppose(3, 20)
  traffic.reschedule(main_line([4]))
  run_nights(edit traffic, 1)
  expect traffic.coal.heap(spot_at(4, 10)) == 18 and traffic.coal.burned == 2
}

test "a heap that's too big for one train takes two, even toward the mine" {
  var traffic = settled_with(40)
  expect traffic.move_c(home - 2) == 961
  expect traffic.watch(home, home - 2)
    == Fetched { at_once: [(26, 22), (14, 10)], later: [(16, 12), (16, 12)] }
}

test "what a train that was already out unloads at the old place is fetched too" {
  var traffic = settled_with(0)
  expect traffic.move_c(home + 1) == 895
  expect traffic.watch(home, home + 1) == Fetched { later: [(16, 14), (16, 14)] }
}

test "sliding back fetches the heap back" {
  var traffic = settled_with(20)
  expect traffic.move_c(home + 1) == 895
  run_nights(edit traffic, 12)
  traffic.suppose(home + 1, 12)
  expect traffic.move_c(home) == 883
  fetched = traffic.watch(home + 1, home)
  expect fetched.at_once == [(12, 10)] and fetched.smoldered == 0
}

test "after two slides in a pause, the heap goes straight to the newest place" {
  var traffic = settled_with(20)
  expect traffic.move_c(home + 1) == 895 and traffic.move_c(home + 2) == 961
  expect traffic.watch(home, home + 2)
    == Fetched { at_once: [(20, 16)], later: [(16, 12), (16, 12)] }
}

test "slides that are undone in a pause fetch nothing" {
  var traffic = settled_with(20)
  for post in [home + 1, home + 2, home + 1, home] { traffic.move_c(post) }
  expect traffic.coal.heap(traffic.spot(home)) == 20
  traffic.tick()
  expect traffic.fetches.is_empty() and traffic.withdrawn_routes().is_empty()
}

test "the heap smolders if its depot is taken back, after a slide or in place of one" {
  var traffic = settled_with(20)
  if each(true, false) {
    traffic.move_c(home + 1)
    traffic.move_c(none)
  } else {
    traffic.move_c(none)
    traffic.move_c(home + 1)
  }

  expect traffic.abandoned_heaps().has(traffic.spot(home))
  expect traffic.watch(home, home + 1) == Fetched { smoldered: 20 + 16 + 16 }
}

test "what a train is fetching when its depot slides again is taken on by another" {
  var traffic = settled_with(20)
  traffic.move_c(home + 1)
  traffic.tick()
  traffic.move_c(home + 3)
  expect traffic.watch(home + 1, home + 3).later.first() == (18, 14)
}

test "lumps that are too few for a trip wait for the next train, and smolder after the last" {
  var traffic = settled_with(28)
  traffic.move_c(home + 1)
  expect traffic.watch(home, home + 1)
    == Fetched { at_once: [(26, 24)], later: [(18, 16), (16, 14)] }

  traffic = settled_with(2)
  traffic.move_c(home + 8)
  expect traffic.watch(home, home + 8) == Fetched { later: [(18, 2)], smoldered: 16 }
}

test "a heap smolders if a full train couldn't bring any of it" {
  var traffic = settled_with(60)
  traffic.move_c(home + 12)
  expect traffic.abandoned_heaps().is_empty()
  traffic.move_c(home - 13)
  expect traffic.abandoned_heaps() == [traffic.spot(home)]
  expect traffic.watch(home, home - 13) == Fetched { smoldered: 60 + 16 + 16 }
}

// The same as `with_c_at`, with one more mile from the milepost that's two miles west of C's home.
fn with_a_spur(c: Size, miles_south: Int) -> Railway {
  var line = with_c_at(c)
  fork = line.post_at(Spot { x: 2396, y: 1702 }) else panic("there's no milepost there")
  end = Spot { x: 2396, y: 1702 + 100 * miles_south }
  expect line.lay(numbered.chart(1), fork, end) is not none
  line
}

test "a change that moves a depot is no slide if it also turns one mile from north to south" {
  var traffic = Traffic(numbered.chart(1), with_a_spur(home, -1))
  run_nights(edit traffic, 12)
  while traffic.coal.heap(traffic.spot(home)) < 16 { traffic.tick() }
  expect traffic.spot(home) == Spot { x: 2596, y: 1701 }
  expect traffic.spot(home + 1) == Spot { x: 2696, y: 1700 }

  is_turned = each(true, false)
  traffic.reschedule(with_a_spur(home + 1, if is_turned { 1 } else { -1 }))
  expect bill(traffic.chart, traffic.railway) == 895
  fetched = traffic.watch(home, home + 1)
  if is_turned {
    expect fetched.at_once.is_empty() and fetched.later.is_empty() and fetched.smoldered >= 16
  } else {
    expect not fetched.at_once.is_empty() and fetched.smoldered == 0
  }
}
