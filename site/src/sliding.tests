// Each way of sliding a depot on the page sets trains fetching its coal, and nothing else does.
import shading { vec2 }
import test_tabs { BrowserTab, css, wait }
import ./helpers/places { click_at, drag_through, steer }
import ./helpers/saves { save }
import ./helpers/tabs { bill, ledger, open_number, open_with_gpu }
import ./rules/fixtures { run_nights, with_c_at }
import ./rules/numbered
import ./rules/railway { Railway }
import ./rules/traffic { Traffic, ticks_per_night }

with test_tabs

// A page that's paused on Chart 1, beside a copy of its traffic that the test runs itself.
// rules/traffic.tests says what that does, lump by lump. Depot C starts at post 15.
type Twins { tab: BrowserTab, traffic: Traffic }

fn Twins.new() -> Twins {
  tab = open_with_gpu()
  tab.press("p")
  save(tab, numbered.chart(1), [with_c_at(15)])
  open_number(tab, "1")
  expect bill(tab) == "883"

  // The page runs a railway for six nights before it's shown.
  var traffic = Traffic(numbered.chart(1), with_c_at(15))
  run_nights(edit traffic, 6)
  Twins { tab, traffic }
}

// Whether some traffic comes to a ledger within a night. It stops there.
fn comes_to(edit running: Traffic, figures: [Int]) -> Bool {
  for _ in 0..ticks_per_night {
    running.tick()
    tally = running.coal.tally()
    if figures == [tally.mined, tally.stored, tally.carried, tally.burned] { return true }
  }

  false
}

// Plays on for a while. The page has to do as if C had stood at each of some posts in turn, and not
// as if it had stood at the others.
fn Twins.go_on(edit self, like: [Size?], unlike: [Size?]) {
  var other = copy @traffic
  for post in like { @traffic.reschedule(with_c_at(post)) }
  for post in unlike { other.reschedule(with_c_at(post)) }
  @tab.press("p")
  wait(3s)
  @tab.press("p")
  expect comes_to(edit @traffic, ledger(@tab)) and not comes_to(edit other, ledger(@tab))
}

fn Twins.expect_a_fetch(edit self, to: Size, figure: Str) {
  expect bill(@tab) == figure
  @go_on([to], [none, to])
}

test "coal is fetched after a slide by drag, Undo, Redo, restoring, another tab or the keys" {
  set_time_limit(20m)
  var twins = Twins()
  tab = copy twins.tab
  drag_through(tab, [vec2(26, 17), vec2(27.9, 17.2), vec2(27, 17)])
  twins.expect_a_fetch(16, "895")
  tab.click("Undo")
  twins.expect_a_fetch(15, "883")
  tab.click("Redo")
  twins.expect_a_fetch(16, "895")
  tab.click(css(".restore"))
  twins.expect_a_fetch(15, "883")
  save(tab, numbered.chart(1), [with_c_at(13)])
  twins.expect_a_fetch(13, "961")

  // From the mine at (12, 22) to C at (24, 17), and then three miles on.
  tab.press("b")
  steer(tab, 24, -10)
  tab.press("space")
  steer(tab, 6, 0)
  tab.press("space")
  twins.expect_a_fetch(16, "895")
}

test "nothing is fetched after a drag that's called off, or that ends where it began" {
  set_time_limit(20m)
  var twins = Twins()
  tab = copy twins.tab
  drag_through(tab, [vec2(26, 17), vec2(27.9, 17.2), vec2(26, 17)])
  tab.press("b")
  steer(tab, 28, -10)
  tab.press("space")
  steer(tab, 2, 0)
  expect bill(tab) == "895"

  // The trains take no notice of a drag that's under way.
  twins.go_on([], [16])
  tab.press("escape")
  expect bill(tab) == "883"
  twins.go_on([], [16])
}

test "in a pause, a heap waits for its depot's last slide, and smolders if that's taken back" {
  set_time_limit(20m)
  var twins = Twins()
  tab = copy twins.tab
  drag_through(tab, [vec2(26, 17), vec2(27, 17)])
  drag_through(tab, [vec2(27, 17), vec2(27.9, 17.2)])
  twins.expect_a_fetch(17, "961")
  drag_through(tab, [vec2(27.9, 17.2), vec2(27, 17)])
  click_at(tab, vec2(27, 17))
  click_at(tab, vec2(27, 17))
  twins.go_on([16, none, 16], [16])
}
