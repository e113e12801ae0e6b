// Plays drawn games on the page itself. After each event, game.stet's own claim is tested too.
import random
import shading { vec2 }
import test_tabs { BrowserTab, css, open_tab, wait }
import ./helpers/places { drag_through, point_at }
import ./helpers/saves { railway_on_reload, saved_logbook }
import ./helpers/tabs { best_on_offer, ledger, open_with_gpu }
import ./rules/fixtures { gull_point }
import ./rules/railway { mine }
import ./rules/surveyor { survey }

with test_tabs

fn place(line: Railway, post: Size) -> Vec2 { line.posts[post].at.miles() }

type Move =
  | tap
  | slide
  | branch
  | lift
  | undo
  | redo
  | undo_in_a_drag
  | restore
  | reload
  | visit_another_chart

// A player, and what they'd expect the page to remember.
type Player {
  tab: BrowserTab,
  line: Railway,
  earlier: List<Railway> = [],
  later: List<Railway> = [],
  best: Railway? = none,
}

// Whatever the pointer did is a step that can be undone.
fn Player.stroke(edit self, points: [Vec2]) {
  drag_through(@tab, points)
  built = railway_on_reload(@tab, gull_point)
  if built == @line { return }
  @earlier.push(replace(edit @line, built))
  @later.clear()
}

fn Player.undo(edit self) {
  @tab.press("ctrl+z")
  if @earlier.pop() is some(before) { @later.push(replace(edit @line, before)) }
}

fn Player.forget_history(edit self) {
  @earlier.clear()
  @later.clear()
}

fn Player.make(edit self, move: Move, edit rng: random.Rng) {
  track = place(@line, rng.below(@line.posts.size))
  anywhere = vec2(F32(4.0 + 50.0 * rng.float()), F32(8.0 + 18.0 * rng.float()))
  match move {
    :tap => @stroke([track])
    :slide => {
      depot = @line.posts.find_last_where(post => post.has_depot) else return
      @stroke([place(@line, depot), track])
    }
    :branch => @stroke([track, anywhere])
    :lift => {
      @tab.click("Lift track")
      @stroke([track])
    }
    :undo => @undo()
    :redo => {
      @tab.press("ctrl+shift+z")
      if @later.pop() is some(after) { @earlier.push(replace(edit @line, after)) }
    }
    :undo_in_a_drag => {
      if @earlier.is_empty() { return }
      point_at(@tab, track)
      @tab.pointer_down()
      point_at(@tab, anywhere)
      @undo()
      @tab.pointer_up()
    }
    :restore => {
      best = copy @best else return
      if best == @line { return }
      @tab.click(css(".restore"))
      @earlier.push(replace(edit @line, best))
      @later.clear()
    }
    :reload => {
      @tab.reload()
      @tab.set_gpu_drawing(false)
      @forget_history()
    }
    :visit_another_chart => {
      for name in ["Hogback", "Gull Point"] {
        @tab.click("Charts")
        @tab.click(name)
      }

      @forget_history()
    }
  }
}

fn Player.best_bill(self) -> Int? { @best.map(line => verdict.bill(gull_point, line)) }

fn Player.check(edit self) {
  cost = verdict.bill(gull_point, @line)
  is_solved = judge(gull_point, @line) is :solved(_)
  if is_solved and (@best is none or cost < (@best_bill() else cost)) { @best = @line }
  expect railway_on_reload(@tab, gull_point) == @line
    and saved_logbook(@tab, gull_point).best(gull_point) == @best_bill()
  expect saved_logbook(@tab, gull_point).best_railway(gull_point) == @best
  expect best_on_offer(@tab)
    == if @best == @line { none } else { @best_bill().map(it => it.with_commas()) }
  expect tabs.bill(@tab) == cost.with_commas() and @tab.is_visible("Next chart") == is_solved
  expect @tab.is_disabled("Undo") == @earlier.is_empty()
  expect @tab.is_disabled("Redo") == @later.is_empty()
}

fn Player.clear(edit self) {
  @tab.click("Lift track")
  @stroke([place(@line, mine)])
}

// Lifts all the track while the trains are out, draws it again, and does as the surveyor says.
fn Player.rebuild(edit self) {
  @clear()
  for points in gull_point.opening.lines { @stroke(points.map(((x, y)) => vec2(x, y))) }
  advised = survey(@line, gull_point.capacity) else panic("there's no survey")
  for post in advised.depots {
    @stroke([place(@line, post)])
    @check()
  }
}

test "after any play, the page shows and saves one railway, which settles to its bill once solved" {
  set_time_limit(20m)
  var rng = random.new(each(1, 2, 3))
  tab = open_with_gpu()
  var player = Player { tab, line: railway_on_reload(tab, gull_point) }
  tab.click("Hurry")
  var moves = Move.all[..].map(move => move) + [:tap, :tap, :slide, :branch, :branch, :undo]
  rng.shuffle(edit moves)
  for move in moves {
    player.make(move, edit rng)
    wait(200ms)
    player.check()
  }

  // The chart is solved, and then cleared and had back while the trains are out.
  player.rebuild()
  player.clear()
  player.check()
  player.make(:restore, edit rng)
  player.check()
  expect tab.is_visible("Next chart")
  if tab.attribute("Hurry", "aria-pressed") == "false" { tab.click("Hurry") }

  // In a hurry, a night takes two and a half seconds.
  wait(12 * 2.5s)
  before = ledger(tab)
  wait(2.5s)
  expect ledger(tab)[3] - before[3] == verdict.bill(gull_point, player.line)
}
