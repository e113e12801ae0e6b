// The state of play, and the ways to change it.
import shading { Vec2 }
import extra/undo { History }
import widgets/toasts
import ./bookmark
import ./logbook { Logbook }
import ./rules/charts { Chart }
import ./rules/hand { Drag }
import ./rules/laying
import ./rules/numbered
import ./rules/plan { Working }
import ./rules/railway { Railway }
import ./rules/series { ChartId }
import ./rules/traffic { Traffic, ticks_per_night }
import ./rules/verdict { Verdict, bill_of, judge }
import ./shelf

// A railway that's already built has been running this long when its chart is opened.
const nights_before_play = 6

pub var chart_id: ChartId = bookmark.first_chart
pub live chart: Chart = @chart_id.chart()
live opening: Railway = laying.build(@chart, @chart.opening)

live logbook: Logbook = shelf.logbook_of(@chart_id)
live kept_railway: Railway? = @logbook.railway(@chart)
pub live has_unfit_save: Bool = @logbook.has_entry(@chart) and @kept_railway is none
live best_railway: Railway? = @logbook.best_railway(@chart)
pub live bill_to_beat: Int? = @logbook.bill_to_beat(@chart)

pub var railway: Railway = @kept_railway else @opening
pub var traffic: Traffic = settled_traffic(@chart, @railway)
pub var drag: Drag? = none
pub var history = History<Railway>.new(max_steps: 200)

// The picture and the sum follow a drag as it goes, but the trains wait until it's over.
pub live shown: Railway = @drag?.draft else @railway
pub live plan: List<Working> = @shown.plan(@chart.capacity)
pub live bill: Int = bill_of(@plan)
pub live verdict: Verdict = judge(@chart, @shown)
pub live is_untouched: Bool = @shown == @opening

// The bill of the best railway, if there is one and it isn't in play.
pub live bill_to_restore: Int? = if @best_railway is some(best) and best != @railway {
  verdict.bill(@chart, best)
} else {
  none
}

// The proofs about the verdict and the trains rest on this, whatever the player has done.
tested claim are_in_step(@chart, @railway, @traffic)

// The railway in play is the one that a reload would bring back.
tested claim (@kept_railway else @railway) == @railway

// Whether nothing would change if the track were laid again on this chart, or the trains told of
// it.
fn are_in_step(on_chart: Chart, line: Railway, running: Traffic) -> Bool {
  var relaid = copy line, rescheduled = copy running
  relaid.lift(on_chart, line.posts.size)
  rescheduled.reschedule(line)
  relaid == line and rescheduled == running and running.chart == on_chart
}

fn settled_traffic(on_chart: Chart, line: Railway) -> Traffic {
  var settled = Traffic(on_chart, line)
  for _ in 0..nights_before_play * ticks_per_night { settled.tick() }
  settled
}

pub fn tick() { @traffic.tick() }

pub fn open_chart(id: ChartId) {
  @drag = none
  @history.clear()
  @chart_id = id
  @railway = @kept_railway else @opening
  @traffic = settled_traffic(@chart, @railway)
  bookmark.forget_bad_link()
  bookmark.mark(id)
}

// ## Building

fn rebuild(changed: Railway) {
  if changed == @railway { return }
  @history.record(@railway)
  change_to(changed)
}

// Saving comes first, since that's when a tab finds out about any save that it has missed.
fn change_to(changed: Railway, is_surveyors: Bool = false) {
  (on_chart, before) = (@chart, @railway)
  is_saved = shelf.change(@chart_id, book => {
    book.save_change(on_chart, before, changed, is_surveyors: is_surveyors)
  })

  if is_saved {
    put_in_play(changed)
  } else {
    follow_another_tab()
    toasts.show("Another tab had changed this railway. Here it is as it now stands.")
  }
}

fn put_in_play(line: Railway) {
  @drag = none
  bookmark.forget_bad_link()
  @railway = line
  @traffic.reschedule(@railway)
}

task watch_other_tabs {
  restart on shelf.outside_changes

  follow_another_tab()
}

// The history goes too, or this tab's Undo would take back the other's work.
fn follow_another_tab() {
  theirs = @kept_railway else return
  if theirs == @railway { return }
  @history.clear()
  put_in_play(theirs)
}

pub fn undo_change() {
  var changed = copy @railway
  if @history.undo(edit changed) { change_to(changed) }
}

pub fn redo_change() {
  var changed = copy @railway
  if @history.redo(edit changed) { change_to(changed) }
}

pub fn restore_best() {
  if @best_railway is some(best) { rebuild(best) }
}

// It's saved even if it's the railway that's already in play, since it has now been seen.
pub fn lay_surveyors_railway() {
  his = numbered.surveyors_railway(@chart)
  if his != @railway { @history.record(@railway) }
  change_to(his, is_surveyors: true)
}

pub fn toggle_depot(post: Size) {
  var changed = copy @railway
  if changed.posts[post].has_depot {
    changed.close_depot(post)
  } else if changed.has_building_at(post) {
    toasts.show("Drag from here to lay track.")
  } else if not changed.open_depot(post) {
    toasts.show("There are no depots left. Slide one along, or tap it to take it back.")
  }

  rebuild(changed)
}

pub fn lift_track(post: Size) {
  var changed = copy @railway
  changed.lift(@chart, post)
  rebuild(changed)
}

pub fn start_drag(post: Size, point: Vec2) { @drag = Drag(@railway, post, point) }

pub fn drag_to(point: Vec2) {
  var moved = copy @drag else return
  moved.follow(@chart, point)
  carry_on(moved)
}

pub fn stretch_drag_to(point: Vec2) {
  var moved = copy @drag else return
  moved.stretch_to(@railway, @chart, point)
  carry_on(moved)
}

fn carry_on(moved: Drag) {
  if moved.has_wanted_rails and @drag?.has_wanted_rails == false {
    toasts.show("The rails have run out. Lift some track to lay more.")
  }

  @drag = moved
}

pub fn finish_drag() {
  if @drag.take() is some(finished) { rebuild(finished.draft) }
}

pub fn cancel_drag() { @drag = none }
