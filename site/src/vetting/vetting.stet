// Decides whether a draft will do as a numbered chart. That's too slow for the page, which is told
// the answers by rules/drafts.txt. slow/choose_drafts.stet writes that.
import math { pi }
import random { Rng }
import shading { Vec2, direction, vec2 }
import ../draw/boats
import ../rules/charts { Chart, Sketch, tower_height }
import ../rules/drafting { Number }
import ../rules/hand { Drag }
import ../rules/laying
import ../rules/plan { Lumps, Stage, work }
import ../rules/railway { Railway, mine }
import ../rules/routing { full_survey, surveyors_sketch }
import ../rules/spot { Spot }
import ../rules/terrain
import ../rules/traffic { Traffic, ticks_per_night }
import ../rules/verdict { bill, judge, with_targets }
import ./land

pub type Fault =
  | no_room
  | cramped
  | could_overflow
  | scenery_missing
  | unsolved
  | bill_out_of_range
  | straight_will_do
  | poor_line
  | slow_to_settle
  | inlet

// Returns the bill of the surveyor's railway. The quicker checks come first.
pub fn vet(number: Number, attempt: Size) -> Lumps {
  draft = drafting.draft(number, attempt) else fail Fault.no_room
  if is_cramped(draft) { fail Fault.cramped }
  if could_overflow(draft) { fail Fault.could_overflow }
  if not land.has_its_scenery(draft) { fail Fault.scenery_missing }

  sketch = surveyors_sketch(draft) else fail Fault.unsolved
  his = laying.build(draft, sketch)
  his_bill = bill(draft, his)
  if not 400 <= his_bill <= 1400 { fail Fault.bill_out_of_range }
  chart = with_targets(draft, his_bill)
  if judge(chart, his) != :solved(3) { fail Fault.unsolved }

  // No two hands drag alike, so straight track has to miss three stars by a tenth.
  if can_go_straight_on(chart, chart.par * 11 / 10) { fail Fault.straight_will_do }
  if can_be_nudged_below(chart, sketch, his_bill * 9 / 10) { fail Fault.poor_line }
  if not settles(chart, his) { fail Fault.slow_to_settle }
  if land.has_an_inlet_to_span(chart) { fail Fault.inlet }
  his_bill
}

// The mine's engine house and each lighthouse need a footing, and each boat needs open water.
fn is_cramped(chart: Chart) -> Bool {
  yard = [vec2(-3, 0.3), vec2(-3, -1), vec2(1, 0.3), vec2(-0.5, 2)]
  if yard.any(corner => terrain.inland(chart.terrain, chart.mine.miles() + corner) < 0.2) {
    return true
  }

  chart.lights.any(light => {
    foot = light.at.miles()
    terrain.inland(chart.terrain, foot) < 1
      or terrain.inland(chart.terrain, boats.anchorage(chart.terrain, foot)) >= -1.5
  })
}

// A chain of stages that each leave a lump or two multiplies the bill by a trainload each time.
fn could_overflow(chart: Chart) -> Bool {
  longest = Stage { from: 0, to: 1, burn: (chart.capacity - 1) / 2 }
  var wanted = chart.lights.sum(light => light.lamp)
  for _ in 0..chart.depots + chart.lights.size {
    if wanted > Int.max_value() / (2 * chart.capacity) { return true }
    wanted = work(longest, chart.capacity, wanted).drawn
  }

  false
}

// One straight drag: where it presses on the mine and lets go of the light, in miles from their
// feet, and how far it goes between two events.
pub data Hand { press: Vec2, release: Vec2, step: F32 }

pub fn drag_straight(edit track: Railway, chart: Chart, foot: Vec2, hand: Hand) {
  (from, to) = (chart.mine.miles() + hand.press, foot + hand.release)
  steps = ((to - from).length() / hand.step).ceil().to_int_clamped()
  var drag = Drag(track, mine, from)
  for step in 1..=steps { drag.follow(chart, from.mix(to, F32(step) / F32(steps))) }
  track = drag.draft
}

// Whether straight drags, with the best depots, can supply every light on so many lumps. Many hands
// are tried, since one that's aimed a little aside, or moves in jerks, may slip round a shore.
fn can_go_straight_on(chart: Chart, lumps: Lumps) -> Bool {
  var rng = random.new(0), lights = copy chart.lights
  for tried in 0..4000 / chart.lights.size {
    var track = Railway(chart)
    rng.shuffle(edit lights)
    for light in lights {
      drag_straight(edit track, chart, light.at.miles(), any_hand(edit rng, tried))
    }

    if full_survey(chart, track) is some(best) and best.drawn <= lumps { return true }
  }

  // A lucky drag to every light at once is too rare to be drawn, so the luckiest are put together.
  var lucky = List<(Spot, Hand)>()
  for light in chart.lights {
    for hand in luckiest_hands(edit rng, chart, light.at) { lucky.push((light.at, hand)) }
  }

  can_finish_on(chart, Railway(chart), lucky, lumps)
}

fn lights_reached(track: Railway) -> List<Spot> {
  track.posts.filter(post => post.lamp > 0).map(post => post.at)
}

// A drag may pick up other lights on its way to one. For each set of those, this has the hand whose
// track burns least.
fn luckiest_hands(edit rng: Rng, chart: Chart, light: Spot) -> List<Hand> {
  var luckiest = Map<List<Spot>, (Int, Hand)>()
  for tried in 0..2000 {
    var track = Railway(chart)
    hand = any_hand(edit rng, tried)
    drag_straight(edit track, chart, light.miles(), hand)
    end = track.post_at(light) else continue
    burn = track.posts[..end + 1].sum(post => Int(post.burn))
    edit known = luckiest.get_or_insert(lights_reached(track), (burn, hand))
    if burn < known.0 { known = (burn, hand) }
  }

  luckiest.values().map(it => it.1)
}

// Whether some of these drags, in some order, can finish the track on so many lumps.
fn can_finish_on(chart: Chart, track: Railway, drags: [(Spot, Hand)], lumps: Lumps) -> Bool {
  if full_survey(chart, track) is some(best) { return best.drawn <= lumps }
  drags.any(((light, hand)) => {
    if track.post_at(light) is not none { return false }
    var longer = copy track
    drag_straight(edit longer, chart, light.miles(), hand)
    longer.post_at(light) is not none and can_finish_on(chart, longer, drags, lumps)
  })
}

// The first few aim at the feet, and the rest anywhere that takes hold of the mine or the light.
fn any_hand(edit rng: Rng, tried: Int) -> Hand {
  step = F32(rng.between(2, [20, 300][rng.below(2)])) / 10
  if tried < 50 {
    return Hand { press: Vec2.zero(), release: Vec2.zero(), step }
  }

  Hand {
    press: vec2(often_at_an_end(edit rng, -1.6, 1.6), often_at_an_end(edit rng, -4.6, 2.7)),
    release: vec2(
      often_at_an_end(edit rng, -1.7, 1.7),
      often_at_an_end(edit rng, -tower_height - 1.7, 1.7),
    ),
    step,
  }
}

fn often_at_an_end(edit rng: Rng, low: F32, high: F32) -> F32 {
  low + (high - low) * (1 - (F32(rng.float()) * pi).cos()) / 2
}

// Whether moving one corner of a line by a mile or two would bring its bill under so many lumps.
fn can_be_nudged_below(chart: Chart, sketch: Sketch, lumps: Lumps) -> Bool {
  for corner in sketch.lines.flat_map(line => line[1..]) {
    for k in 0..25 {
      moved = (corner.0 + F32(k % 5 - 2), corner.1 + F32(k / 5 - 2))
      lines =
        sketch.lines.map(line => line.map(point => if point == corner { moved } else { point }))
      best = full_survey(chart, laying.build(chart, Sketch { lines })) else continue
      if best.drawn < lumps { return true }
    }
  }

  false
}

// Whether every light is steady from the eleventh night on, with a night to spare.
fn settles(chart: Chart, line: Railway) -> Bool {
  var traffic = Traffic(chart, line)
  for _ in 0..10 * ticks_per_night { traffic.tick() }
  for _ in 0..4 * ticks_per_night {
    traffic.tick()
    for light in 0..chart.lights.size {
      if not traffic.is_lit(light) { return false }
    }
  }

  true
}
