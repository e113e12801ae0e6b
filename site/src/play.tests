// Plays drawn games on the real charts, in which the railway is changed while trains are out.
import json
import shading { Vec2, vec2 }
import ./draw/rails
import ./logbook { Logbook }
import ./rules/atlas
import ./rules/charts { Chart }
import ./rules/fixtures { burned_in_a_lit_night, good_railway, run_nights }
import ./rules/hand { Drag }
import ./rules/laying
import ./rules/railway { Railway, mine }
import ./rules/surveyor { survey }
import ./rules/terrain
import ./rules/traffic { Traffic }
import ./rules/verdict { bill, judge }

type ChartNumber = Size where it < atlas.all.size

// How far the hand is from where it pressed, in eighths of a mile.
data Offset { east: i8, south: i8 }
type Offsets = List<Offset> where 1 <= it.size <= 4

// Posts, depots and lights are counted round and round, so every move has something to act on.
type Move =
  | tap(post: u8)
  | take_back(depot: u8)
  | slide(depot: u8, to_post: u8)
  | nudge(depot: u8, posts: i8)
  | drag(post: u8, Offsets)
  | branch(post: u8, to_light: u8)
  | lift(post: u8)
  | undo
  | reload

// A move, and how many ticks the trains run after it.
data Turn { move: Move, ticks: u8 }
type Turns = List<Turn> where it.size <= 16

// The rules' part of game.stet, whose own vars only a page can reach. game.tests plays those.
type Game { chart: Chart, railway: Railway, traffic: Traffic, earlier: List<Railway> = [] }

fn Game.new(chart: Chart, railway: Railway) -> Game {
  var traffic = Traffic(chart, railway)
  run_nights(edit traffic, 2)
  Game { chart, railway, traffic }
}

fn Game.post(self, number: u8) -> Size { number % @railway.posts.size }
fn Game.place(self, post: Size) -> Vec2 { @railway.posts[post].at.miles() }

fn Game.depot(self, number: u8) -> Size? {
  all = @railway.depots()
  all.get(number % max(all.size, 1))
}

fn Game.rebuild(edit self, changed: Railway) {
  if changed == @railway { return }
  @earlier.push(replace(edit @railway, changed))
  @traffic.reschedule(@railway)
}

fn Game.tap(edit self, post: Size) {
  var changed = copy @railway
  if changed.posts[post].has_depot {
    changed.close_depot(post)
  } else {
    _ = changed.open_depot(post)
  }

  @rebuild(changed)
}

fn Game.drag(edit self, post: Size, points: [Vec2]) {
  var drag = Drag(@railway, post, @place(post))
  for point in points {
    drag.follow(@chart, point)

    // However the hand wanders, no older track goes, and no depot but the one in the hand moves.
    expect drag.draft.spare_depots() == @railway.spare_depots()
    for number, before in @railway.posts {
      now = drag.draft.posts[number]
      expect now.at == before.at and now.parent == before.parent
      expect now.has_depot or not before.has_depot or number == post
    }
  }

  @rebuild(drag.draft)
}

fn Game.make(edit self, move: Move) {
  match move {
    :tap(post) => @tap(@post(post))
    :take_back(depot) => if @depot(depot) is some(post) { @tap(post) }
    :slide(depot, to) => if @depot(depot) is some(post) { @drag(post, [@place(@post(to))]) }
    :nudge(depot, posts) => if @depot(depot) is some(post) {
      @drag(post, [@place((post + posts % 4).floor_mod(@railway.posts.size))])
    }
    :drag(post, offsets) => {
      start = @place(@post(post))
      @drag(@post(post), offsets.map(it => start + vec2(F32(it.east), F32(it.south)) / 8))
    }
    :branch(post, light) =>
      @drag(@post(post), [@chart.lights[light % @chart.lights.size].at.miles()])
    :lift(post) => {
      var changed = copy @railway
      changed.lift(@chart, @post(post))
      @rebuild(changed)
    }
    :undo => if @earlier.pop() is some(before) {
      @railway = before
      @traffic.reschedule(@railway)
    }
    :reload => {
      var book = Logbook()
      expect book.save_change(@chart, Railway(@chart), @railway)
      expect json.decode<Logbook>(json.encode(book)).railway(@chart) == @railway

      // The page forgets its history here, but `finish` may need it to get back to a solution.
      @traffic = Game(@chart, @railway).traffic
    }
  }
}

fn Game.wait(edit self, ticks: Int) {
  for _ in 0..ticks { @traffic.tick() }
}

fn Game.play(edit self, turns: [Turn]) {
  for turn in turns {
    @make(turn.move)

    // Whatever has been built can be drawn, and all of it on land.
    track = rails.pieces(@chart.terrain, @railway, @railway.plan(@chart.capacity))
    expect track.size >= @railway.posts.size - 1
    expect track.all(piece => terrain.inland(@chart.terrain, piece.to) > 0)
    @wait(turn.ticks)
  }
}

fn Game.is_solved(self) -> Bool { judge(@chart, @railway) is :solved(_) }

// Most drawn games end unsolved. So the player then goes on to the missing lights and does as the
// surveyor says, and failing that, undoes moves until the railway is solved.
fn Game.finish(edit self) {
  if @is_solved() { return }
  for light in copy @chart.lights {
    if @railway.post_at(light.at) is none {
      @drag(@railway.nearest_post(light.at.miles()), [light.at.miles()])
    }
  }

  if survey(@railway, @chart.capacity) is some(best) {
    for post in @railway.depots() + best.depots {
      @tap(post)
      @wait(40)
    }
  }

  while not @is_solved() {
    expect not @earlier.is_empty()
    @make(:undo)
    @wait(20)
  }
}

const nights_to_settle = 12

fn Game.expect_to_settle(edit self) {
  run_nights(edit @traffic, nights_to_settle)
  for _ in 0..3 {
    expect burned_in_a_lit_night(edit @traffic, @chart.lights.size) == bill(@chart, @railway)
  }

  expect @traffic.withdrawn_routes().is_empty() and @traffic.abandoned_heaps().is_empty()
}

test "however it was come by, a solved railway settles to its bill" (
  number: ChartNumber,
  turns: Turns,
) {
  set_time_limit(2m)  // Each game runs the trains for many nights.
  var game = Game(atlas.all[number], good_railway(number))
  game.play(turns)
  game.finish()
  game.expect_to_settle()
}

test "it settles even if the mine has nothing to spare" (number: ChartNumber, turns: Turns) {
  set_time_limit(2m)  // Each game runs the trains for many nights.
  var rehearsal = Game(atlas.all[number], good_railway(number))
  rehearsal.play(turns)
  rehearsal.finish()

  // The same railways are built again, at a mine that can only just supply the last.
  chart = Chart { ..rehearsal.chart, output: bill(rehearsal.chart, rehearsal.railway) }
  var game = Game(chart, good_railway(number))
  game.play(turns)
  game.rebuild(rehearsal.railway)
  expect game.is_solved()
  game.expect_to_settle()
}
