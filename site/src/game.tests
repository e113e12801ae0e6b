// Plays drawn games on the page itself. After each event, game.stet's own claim is tested too.
import random
import shading { vec2 }
import test_tabs { BrowserTab, css, open_tab, wait }
import ./helpers/places { click_at, drag_smoothly, drag_through, point_at, steer }
import ./helpers/saves { older_logbook, open_on, open_with, save, saved_logbook, saved_railway }
import ./helpers/tabs { ledger, open_number, open_with_gpu }
import ./rules/atlas
import ./rules/fixtures { long_line, spot_at }
import ./rules/numbered
import ./rules/surveyor { survey }
import ./rules/terrain

with test_tabs

const gull_point = atlas.all[0]

// What a reload would bring back, even before anything has been saved.
fn railway_in(tab: BrowserTab) -> Railway {
  saved_logbook(tab, gull_point).railway(gull_point)
    else laying.build(gull_point, gull_point.opening)
}

fn place(line: Railway, post: Size) -> Vec2 { line.posts[post].at.miles() }

type Move =
  | tap
  | slide
  | branch
  | lift
  | undo
  | redo
  | undo_in_a_drag
  | restore
  | reload
  | visit_another_chart

// A player, and what they'd expect the page to remember.
type Player {
  tab: BrowserTab,
  line: Railway,
  earlier: List<Railway> = [],
  later: List<Railway> = [],
  best: Railway? = none,
}

// Whatever the pointer did is a step that can be undone.
fn Player.stroke(edit self, points: [Vec2]) {
  drag_through(@tab, points)
  built = railway_in(@tab)
  if built == @line { return }
  @earlier.push(replace(edit @line, built))
  @later.clear()
}

fn Player.undo(edit self) {
  @tab.press("ctrl+z")
  if @earlier.pop() is some(before) { @later.push(replace(edit @line, before)) }
}

fn Player.forget_history(edit self) {
  @earlier.clear()
  @later.clear()
}

fn Player.make(edit self, move: Move, edit rng: random.Rng) {
  track = place(@line, rng.below(@line.posts.size))
  anywhere = vec2(F32(4.0 + 50.0 * rng.float()), F32(8.0 + 18.0 * rng.float()))
  match move {
    :tap => @stroke([track])
    :slide => {
      depot = @line.posts.find_last_where(post => post.has_depot) else return
      @stroke([place(@line, depot), track])
    }
    :branch => @stroke([track, anywhere])
    :lift => {
      @tab.click("Lift track")
      @stroke([track])
    }
    :undo => @undo()
    :redo => {
      @tab.press("ctrl+shift+z")
      if @later.pop() is some(after) { @earlier.push(replace(edit @line, after)) }
    }
    :undo_in_a_drag => {
      if @earlier.is_empty() { return }
      point_at(@tab, track)
      @tab.pointer_down()
      point_at(@tab, anywhere)
      @undo()
      @tab.pointer_up()
    }
    :restore => {
      best = copy @best else return
      if best == @line { return }
      @tab.click(css(".restore"))
      @earlier.push(replace(edit @line, best))
      @later.clear()
    }
    :reload => {
      @tab.reload()
      @tab.set_gpu_drawing(false)
      @forget_history()
    }
    :visit_another_chart => {
      for name in ["Hogback", "Gull Point"] {
        @tab.click("Charts")
        @tab.click(name)
      }

      @forget_history()
    }
  }
}

// The figure on "Restore my best", if that's there.
fn offer(tab: BrowserTab) -> Text? { tab.texts(css(".restore b")).first() }

fn Player.best_bill(self) -> Int? { @best.map(line => verdict.bill(gull_point, line)) }

fn Player.check(edit self) {
  cost = verdict.bill(gull_point, @line)
  is_solved = judge(gull_point, @line) is :solved(_)
  if is_solved and (@best is none or cost < (@best_bill() else cost)) { @best = @line }
  expect railway_in(@tab) == @line
    and saved_logbook(@tab, gull_point).best(gull_point) == @best_bill()
  expect saved_logbook(@tab, gull_point).best_railway(gull_point) == @best
  expect offer(@tab) == if @best == @line { none } else { @best_bill().map(it => it.with_commas()) }
  expect tabs.bill(@tab) == cost.with_commas() and @tab.is_visible("Next chart") == is_solved
  expect @tab.is_disabled("Undo") == @earlier.is_empty()
  expect @tab.is_disabled("Redo") == @later.is_empty()
}

fn Player.clear(edit self) {
  @tab.click("Lift track")
  @stroke([place(@line, mine)])
}

// Lifts all the track while the trains are out, draws it again, and does as the surveyor says.
fn Player.rebuild(edit self) {
  @clear()
  for points in gull_point.opening.lines { @stroke(points.map(((x, y)) => vec2(x, y))) }
  advised = survey(@line, gull_point.capacity) else panic("there's no survey")
  for post in advised.depots {
    @stroke([place(@line, post)])
    @check()
  }
}

test "after any play, the page shows and saves one railway, which settles to its bill once solved" {
  set_time_limit(20m)
  var rng = random.new(each(1, 2, 3))
  tab = open_with_gpu()
  var player = Player { tab, line: railway_in(tab) }
  tab.click("Hurry")
  var moves = Move.all[..].map(move => move) + [:tap, :tap, :slide, :branch, :branch, :undo]
  rng.shuffle(edit moves)
  for move in moves {
    player.make(move, edit rng)
    wait(200ms)
    player.check()
  }

  // The chart is solved, and then cleared and had back while the trains are out.
  player.rebuild()
  player.clear()
  player.check()
  player.make(:restore, edit rng)
  player.check()
  expect tab.is_visible("Next chart")
  if tab.attribute("Hurry", "aria-pressed") == "false" { tab.click("Hurry") }

  // In a hurry, a night takes two and a half seconds.
  wait(12 * 2.5s)
  before = ledger(tab)
  wait(2.5s)
  expect ledger(tab)[3] - before[3] == verdict.bill(gull_point, player.line)
}

test "two tabs on one chart build the same railway, and neither undoes the other's work" {
  set_time_limit(20m)
  (first, second) = (open_tab("/"), open_tab("/"))
  click_at(first, vec2(33, 17.6))
  expect tabs.bill(second) == "2,168"
  click_at(second, vec2(52, 11.2))
  expect saved_railway(second, gull_point).spare_depots() == 0
  expect first.is_visible("0 depots to spare") and first.is_disabled("Undo")

  // A move to another chart leaves the other tab as it was.
  first.click("Next chart")
  expect second.texts(css("h2")) == ["Gull Point"]
  second.click("Undo")
  expect tabs.bill(second) == "2,168" and tabs.bill(first) == "0"
}

// The opening railway with one more depot. At post 60 that solves the chart, on 2,168 a night.
fn opening_with_depot(post: Size) -> Railway {
  var line = laying.build(gull_point, gull_point.opening)
  expect line.open_depot(post)
  line
}

test "a tab that missed another's change doesn't save over it" {
  set_time_limit(20m)
  tab = open_tab("/")
  save(tab, gull_point, [opening_with_depot(60)], is_heard: false)
  click_at(tab, vec2(52, 11.2))
  expect saved_railway(tab, gull_point) == opening_with_depot(60)
  expect tabs.bill(tab) == "2,168" and tab.is_disabled("Undo")
  expect tab.has_text(css(".toast"), "Another tab had changed this railway.")
}

test "a change that a tab missed on another chart costs neither tab anything" {
  set_time_limit(20m)
  (tab, hogback) = (open_tab("/"), atlas.all[2])
  click_at(tab, vec2(52, 11.2))
  save(tab, hogback, [Railway(hogback)], is_heard: false)
  click_at(tab, vec2(33, 17.6))
  expect tab.is_visible("0 depots to spare") and tab.is_enabled("Undo")
  expect saved_railway(tab, gull_point).spare_depots() == 0
  expect saved_railway(tab, hogback) == Railway(hogback)
}

test "with no room to save, play goes on, and the player is told" {
  set_time_limit(20m)
  tab = open_tab("/")
  click_at(tab, vec2(52, 11.2))
  tab.set_storage_full(true)
  click_at(tab, vec2(33, 17.6))
  click_at(tab, vec2(52, 11.2))
  expect tabs.bill(tab) == "2,168" and tab.is_visible("1 depot to spare")
  expect tab.is_visible("Your changes couldn't be saved on this device.")
  tab.set_storage_full(false)
  tab.click("Undo")
  expect saved_railway(tab, gull_point).spare_depots() == 0
}

test "a chart can be solved with the keyboard alone" {
  tab = open_tab("/")
  tab.press("tab")

  // From the mine at (5, 17) to the red track at (33, 17.5).
  steer(tab, 56, 1)
  tab.press("enter")
  expect tabs.bill(tab) == "2,168" and tab.is_visible("Next chart")
}

type Gesture = tap | drag | erase

fn half_miles(miles: F32) -> Int { (miles * 2).round().to_int_clamped() }

test "whatever the pointer can do to the railway, the keys can do too" {
  set_time_limit(20m)
  (mouse, keys) = (open_tab("/"), open_tab("/", browser: "another"))
  var rng = random.new(each(1, 2)), cursor = (10, 34)
  keys.press("b")
  for gesture in [Gesture.tap, :drag, :drag, :tap, :drag, :drag, :tap, :erase] {
    // Each starts on a depot or on any post. A drag ends beside the track, or anywhere.
    line = railway_in(mouse)
    posts = if rng.below(2) == 0 { line.posts.filter(it => it.has_depot) } else { line.posts }
    from = posts[rng.below(posts.size)].at.miles()
    to = if rng.below(2) == 0 { from + vec2(3, 0) } else { vec2(from.x + 4, 23) }
    stops = (if gesture == :drag { [from, to][..] } else { [from][..] }).map(
      at => (half_miles(at.x), half_miles(at.y))
    )
    if gesture == :erase {
      for tab in [mouse, keys] { tab.press("l") }
    }

    for number, stop in stops {
      point_at(mouse, vec2(F32(stop.0), F32(stop.1)) / 2)
      if number == 0 { mouse.pointer_down() }
      steer(keys, stop.0 - cursor.0, stop.1 - cursor.1)
      keys.press(if gesture == :drag { "space" } else { "enter" })
      cursor = stop
    }

    mouse.pointer_up()
    expect keys.stored(:local, "logbook") == mouse.stored(:local, "logbook")
  }

  expect mouse.is_enabled("Undo")
}

test "a drag by key shows its sum as it goes, and is called off by Escape or by leaving it" {
  tab = open_tab("/")
  tab.press("b")

  // This takes hold of the first depot, and slides it four miles on.
  steer(tab, 16, 3)
  tab.press("space")
  steer(tab, 8, 0)
  expect tabs.bill(tab) == "2,174"
  tab.press(each("escape", "tab"))
  expect tabs.bill(tab) == "1,722" and tab.is_disabled("Undo")
}

fn times_out_of_rails(tab: BrowserTab) -> Int {
  tab.texts(css(".toast"))
    .count(it => it.contains("The rails have run out. Lift some track to lay more."))
}

test "a drag that runs out of rails says so once, and so does the next" {
  set_time_limit(20m)
  tab = open_on(gull_point, long_line(398))
  drag_smoothly(tab, [vec2(12.5, 23.5), vec2(22.5, 23.5)])
  expect saved_railway(tab, gull_point).posts.size == 401 and times_out_of_rails(tab) == 1

  // This one runs out, rubs out what it has laid, and runs out again.
  tab.click("Undo")
  drag_smoothly(tab, [vec2(12.5, 23.5), vec2(16.5, 23.5), vec2(12.5, 23.5), vec2(16.5, 23.5)])
  expect times_out_of_rails(tab) == 2
}

test "a drag by key says once that the rails have run out" {
  tab = open_on(gull_point, long_line(398))
  tab.press("b")
  steer(tab, 15, 13)
  tab.press("space")
  steer(tab, 5, 0)
  expect times_out_of_rails(tab) == 0
  for east in [15, -20, 20] { steer(tab, east, 0) }
  tab.press("space")
  expect saved_railway(tab, gull_point).posts.size == 401 and times_out_of_rails(tab) == 1
}

test "a drag that's stopped by the sea says nothing" {
  set_time_limit(20m)
  tab = open_on(gull_point, long_line(20))
  drag_smoothly(tab, [vec2(19.4, 29.5), vec2(19.4, 35.9)])
  posts = saved_railway(tab, gull_point).posts
  expect 0 < terrain.inland(gull_point.terrain, posts[posts.size - 1].at.miles()) < 1
  expect tab.count(css(".toast")) == 0
}

const no_longer_fits = "Your saved railway no longer fits this chart."

test "a save with a mile in the sea opens as new, and the page says so until it's saved over" {
  var miles = long_line(19).posts[1..].map(post => post)
  for y in 30..=35 {
    miles.push(railway.Post { ..miles[18], at: spot_at(20, y), parent: miles.size })
  }

  ashore = open_with(older_logbook(miles[..22], 2168))
  expect not ashore.is_visible(no_longer_fits) and tabs.bill(ashore) == "0"
  ashore.close()

  tab = open_with(older_logbook(miles, 2168))
  expect tab.is_visible(no_longer_fits) and tabs.bill(tab) == "1,722"
  tab.click("Charts")
  expect tab.texts(css(".best")) == ["★ 2,168"]
  tab.click("Hogback")
  expect not tab.is_visible(no_longer_fits)
  tab.click("Charts")
  tab.click("Gull Point")
  expect tab.is_visible(no_longer_fits)
  tab.press("b")
  steer(tab, 56, 1)
  tab.press("enter")
  expect not tab.is_visible(no_longer_fits) and tabs.bill(tab) == "2,168"
}

fn lift_at_the_mine(tab: BrowserTab) {
  tab.click("Lift track")
  click_at(tab, vec2(5, 17))
}

test "the best railway can be had back after a reload, and that's one step of Undo" {
  set_time_limit(20m)
  tab = open_tab("/")
  click_at(tab, vec2(33, 17.6))
  expect tabs.bill(tab) == "2,168" and offer(tab) is none
  solved = saved_railway(tab, gull_point)
  lift_at_the_mine(tab)
  tab.reload()
  expect tabs.bill(tab) == "0" and offer(tab) == "2,168"

  other = open_tab("/")
  tab.click("Restore my best 2,168")
  expect saved_railway(tab, gull_point) == solved and tab.is_visible("1 depot to spare")
  for it in [tab, other] { expect tabs.bill(it) == "2,168" and offer(it) is none }
  tab.click("Undo")
  for it in [tab, other] { expect tabs.bill(it) == "0" and offer(it) == "2,168" }
  expect tab.is_disabled("Undo")
}

test "a better railway replaces the best, and a worse one or a tie doesn't" {
  set_time_limit(20m)
  tab = open_tab("/")
  click_at(tab, vec2(33, 17.6))
  click_at(tab, vec2(17, 18))
  best = saved_railway(tab, gull_point)
  expect tabs.bill(tab) == "1,848" and offer(tab) is none
  click_at(tab, vec2(17, 18))
  expect tabs.bill(tab) == "2,168" and offer(tab) == "1,848"
  tab.click(css(".restore"))
  expect tabs.bill(tab) == "1,848" and tab.is_visible("0 depots to spare")

  drag_smoothly(tab, [vec2(15, 18.3), vec2(15, 23)])
  expect tabs.bill(tab) == "1,848"
    and offer(tab) == "1,848"
    and saved_railway(tab, gull_point) != best
  tab.click(css(".restore"))
  expect saved_railway(tab, gull_point) == best and offer(tab) is none
}

test "an older save with a figure and no track has nothing to restore" {
  tab = open_with(older_logbook([], 2168))
  expect tabs.bill(tab) == "0" and offer(tab) is none and not tab.is_visible(no_longer_fits)
  tab.click("Charts")
  expect tab.texts(css(".best")) == ["★ 2,168"]
}

test "an older save's railway is the best if it earned the figure, and the keys can restore it" {
  tab = open_with(older_logbook(opening_with_depot(60).posts[1..], 2168))
  expect tabs.bill(tab) == "2,168" and offer(tab) is none
  for key in ["b", "l", "enter"] { tab.press(key) }
  expect tabs.bill(tab) == "0" and offer(tab) == "2,168"
  tab.press("tab")
  expect tab.is_focused(css(".restore"))
  tab.press(each("enter", "space"))
  expect saved_railway(tab, gull_point) == opening_with_depot(60) and offer(tab) is none

  // The keys are still heard once the button has gone.
  tab.press("ctrl+z")
  expect tabs.bill(tab) == "0"
}

test "trains that are out finish their trips when the best is restored" {
  set_time_limit(20m)
  tab = open_with_gpu()
  click_at(tab, vec2(33, 17.6))
  drag_through(tab, [vec2(12.8, 18.5), vec2(16.8, 18)])
  wait(1s)
  tab.press("p")
  before = ledger(tab)
  tab.click(css(".restore"))
  expect tabs.bill(tab) == "2,168" and ledger(tab) == before and before[2] > 0
}

test "Restore my best fits on a phone, beside Next chart" {
  set_time_limit(20m)
  line = opening_with_depot(60)
  tab = open_on(gull_point, line)
  tab.resize(320, 568)
  tab.press("b")
  steer(tab, 94, -12)
  tab.press("enter")
  (next, restore) = (tab.bounding_box("Next chart"), tab.bounding_box(css(".restore")))
  expect next.x + next.width <= restore.x and restore.x + restore.width <= 320.0
  tab.click(css(".restore"))
  expect saved_railway(tab, gull_point) == line
}

// ## Fetching

// The surveyor's railway on Chart 1, with depot C at some post or taken back. His has it at 15,
// which is (26, 17), and the numbers rise to the east.
fn with_c_at(post: Size?) -> Railway {
  var line = numbered.surveyors_railway(numbered.chart(1))
  line.close_depot(15)
  if post is some(it) { expect line.open_depot(it) }
  line
}

// A page that's paused on Chart 1, beside a copy of its traffic that the test runs itself.
// traffic.tests says what that does, lump by lump.
type Twins { tab: BrowserTab, traffic: Traffic }

fn Twins.new() -> Twins {
  tab = open_with_gpu()
  tab.press("p")
  save(tab, numbered.chart(1), [with_c_at(15)])
  open_number(tab, "1")
  expect tabs.bill(tab) == "883"
  Twins { tab, traffic: settled_traffic(numbered.chart(1), with_c_at(15)) }
}

// Whether some traffic comes to a ledger within a night. It stops there.
fn comes_to(edit running: Traffic, figures: [Int]) -> Bool {
  for _ in 0..ticks_per_night {
    running.tick()
    tally = running.coal.tally()
    if figures == [tally.mined, tally.stored, tally.carried, tally.burned] { return true }
  }

  false
}

// Plays on for a while. The page has to do as if C had stood at each of some posts in turn, and not
// as if it had stood at the others.
fn Twins.go_on(edit self, like: [Size?], unlike: [Size?]) {
  var other = copy @traffic
  for post in like { @traffic.reschedule(with_c_at(post)) }
  for post in unlike { other.reschedule(with_c_at(post)) }
  @tab.press("p")
  wait(3s)
  @tab.press("p")
  expect comes_to(edit @traffic, ledger(@tab)) and not comes_to(edit other, ledger(@tab))
}

fn Twins.expect_a_fetch(edit self, to: Size, bill: Str) {
  expect tabs.bill(@tab) == bill
  @go_on([to], [none, to])
}

test "coal is fetched after a slide by drag, Undo, Redo, restoring, another tab or the keys" {
  set_time_limit(20m)
  var twins = Twins()
  tab = copy twins.tab
  drag_through(tab, [vec2(26, 17), vec2(27.9, 17.2), vec2(27, 17)])
  twins.expect_a_fetch(16, "895")
  tab.click("Undo")
  twins.expect_a_fetch(15, "883")
  tab.click("Redo")
  twins.expect_a_fetch(16, "895")
  tab.click(css(".restore"))
  twins.expect_a_fetch(15, "883")
  save(tab, numbered.chart(1), [with_c_at(13)])
  twins.expect_a_fetch(13, "961")

  // From the mine at (12, 22) to C at (24, 17), and then three miles on.
  tab.press("b")
  steer(tab, 24, -10)
  tab.press("space")
  steer(tab, 6, 0)
  tab.press("space")
  twins.expect_a_fetch(16, "895")
}

test "nothing is fetched after a drag that's called off, or that ends where it began" {
  set_time_limit(20m)
  var twins = Twins()
  tab = copy twins.tab
  drag_through(tab, [vec2(26, 17), vec2(27.9, 17.2), vec2(26, 17)])
  tab.press("b")
  steer(tab, 28, -10)
  tab.press("space")
  steer(tab, 2, 0)
  expect tabs.bill(tab) == "895"

  // The trains take no notice of a drag that's under way.
  twins.go_on([], [16])
  tab.press("escape")
  expect tabs.bill(tab) == "883"
  twins.go_on([], [16])
}

test "in a pause, a heap waits for its depot's last slide, and smolders if that's taken back" {
  set_time_limit(20m)
  var twins = Twins()
  tab = copy twins.tab
  drag_through(tab, [vec2(26, 17), vec2(27, 17)])
  drag_through(tab, [vec2(27, 17), vec2(27.9, 17.2)])
  twins.expect_a_fetch(17, "961")
  drag_through(tab, [vec2(27.9, 17.2), vec2(27, 17)])
  click_at(tab, vec2(27, 17))
  click_at(tab, vec2(27, 17))
  twins.go_on([16, none, 16], [16])
}
