// Draws a chart from its number. Each attempt gives another draft, and most are no good.
//
// Friends share these charts and save railways on them, so no change here may alter one.
import math { pi }
import random { Rng }
import shading { Vec2, direction, vec2 }
import ./charts { Chart, Light }
import ./spot { Spot }
import ./terrain { Kind, Patch, distance_to_line }

pub const last_number = 999
pub type Number = Int where 1 <= it <= last_number

// The mine and the lights stand within these corners, clear of the words and the buttons.
const top_left: Vec2 = vec2(7, 9)
const bottom_right: Vec2 = vec2(57, 27)

// How many places are tried for each thing.
const tries = 30

const first_names: List<Text> = [
  "Auk", "Bell", "Black", "Cold", "Curlew", "Dunlin", "Eider", "Fulmar", "Gannet", "Grey", "Hermit",
  "Kelp", "Lantern", "Monk", "Otter", "Petrel", "Pilot", "Plover", "Raven", "Salt", "Selkie",
  "Skua", "Storm", "Thrift", "Whale", "Widow", "Wolf", "Wrack",
]

const last_names: List<Text> = ["Head", "Horn", "Ness", "Point", "Rock", "Scar", "Stack"]

// Saves go by these names.
const name_prefix = "Chart "

pub fn name_of(number: Number) -> Text { "{name_prefix}{number}" }

// The digits of a name that `name_of` has made, or none for any other chart's.
pub fn digits_in(name: Str) -> Str? { name.strip_prefix(name_prefix) }

// It has no targets yet. Returns none if there was no room for its mine or its lights.
pub fn draft(number: Number, attempt: Size) -> Chart? {
  var rng = random.stream(number, attempt)
  seaward = between(edit rng, -0.5, 0.5) + if rng.below(2) == 0 { 0 } else { pi }
  middle = vec2(32, 18) + vec2(between(edit rng, -4, 4), between(edit rng, -8, 8))
  waters = sea(edit rng, middle, seaward)
  mine = try place_for_mine(edit rng, waters, seaward)
  var chart = Chart {
    name: name_of(number),
    advice: "Drag from the mine to draw track to every light, and tap it to place depots. The straight way won't earn three stars.",
    mine,
    lights: [],
    terrain: waters,
    capacity: rng.between(24, 42),
    depots: rng.between(5, 9),
    output: 0,
    par: 0,
  }

  for first_name in rng.sample(first_names, (number - 1) % 4 + 1) {
    light = "{first_name} {last_names[rng.below(last_names.size)]}"
    if not add_light(edit chart, edit rng, light, middle) { return none }
  }

  add_lakes_and_hills(edit chart, edit rng)
  chart
}

fn between(edit rng: Rng, low: F32, high: F32) -> F32 { low + (high - low) * F32(rng.float()) }

fn any_heading(edit rng: Rng) -> Vec2 { direction(between(edit rng, -pi, pi)) }

fn at_whole_miles(point: Vec2) -> Spot { Spot.near(vec2(point.x.round(), point.y.round())) }

// Broad waters lap at some or all of an oval of land, and narrow ones cut bays into it.
fn sea(edit rng: Rng, middle: Vec2, seaward: F32) -> List<Patch> {
  oval = vec2(between(edit rng, 20, 28), between(edit rng, 10, 15))
  (first, last) = (seaward - between(edit rng, 0.5, 2.8), seaward + between(edit rng, 0.5, 2.8))
  var waters = List<Patch>(), angle = first
  while angle < last {
    outward = direction(angle)
    shore =
      middle + oval * (oval * outward).normalize_or_zero() + outward * between(edit rng, -2, 3)
    radius = between(edit rng, 18, 36)
    from = shore + outward * radius
    waters.push(Patch { kind: :water, from, to: from + outward * 80, radius })
    if rng.below(3) == 0 {
      inward = direction(angle + between(edit rng, -0.7, 0.7)) * -1
      mouth = shore + outward + outward.perpendicular() * between(edit rng, -5, 5)
      head = mouth + inward * between(edit rng, 1, 11)
      waters.push(Patch {
        kind: :water,
        from: mouth,
        to: head,
        radius: between(edit rng, 2.4, 4.2),
      })
    }

    angle += between(edit rng, 0.35, 0.7)
  }

  waters
}

// The mine stands well inland, toward the end of the chart that's away from the sea.
fn place_for_mine(edit rng: Rng, waters: [Patch], seaward: F32) -> Spot? {
  for _ in 0..tries {
    x = charts.size.x / 2 - direction(seaward).x * between(edit rng, 9, 25)
    at = at_whole_miles(vec2(x, between(edit rng, top_left.y, bottom_right.y)))
    if terrain.inland(waters, at.miles()) >= 4.5 { return at }
  }

  none
}

// A light stands on a cape of its own, with open water beyond. Returns false if no place was found
// for it.
fn add_light(edit chart: Chart, edit rng: Rng, name: Str, middle: Vec2) -> Bool {
  for _ in 0..2 * tries {
    outward = (any_heading(edit rng) * charts.size).normalize_or_zero()
    shore = shore_from(chart.terrain, middle, outward) else continue
    at = at_whole_miles(shore + outward * between(edit rng, 0, 4.5))
    foot = at.miles()
    if foot.max(top_left).min(bottom_right) != foot { continue }
    if terrain.inland(chart.terrain, foot + outward * 4) > -2 { continue }
    if 2 * chart.mine.distance(foot) <= F32(chart.capacity) { continue }
    if chart.lights.any(other => are_too_close(other.at.miles(), foot)) { continue }
    radius = between(edit rng, 2.1, 2.5)
    chart.terrain.push(Patch { kind: :cape, from: shore - outward * 3, to: foot, radius })
    chart.lights.push(Light { name, at, lamp: rng.between(1, 9) })
    return true
  }

  false
}

// Lights are eight miles apart, or more if their names would run together on a phone.
fn are_too_close(one: Vec2, other: Vec2) -> Bool {
  gap = one - other
  gap.length() < 8 or (gap.x.abs() < 13 and gap.y.abs() < 3)
}

// Where a walk from a point first comes to water, or none if that's far off.
fn shore_from(patches: [Patch], start: Vec2, heading: Vec2) -> Vec2? {
  var walked: F32 = 0
  while walked < 30 {
    inland = terrain.inland(patches, start + heading * walked)
    if inland < 0.5 { return start + heading * walked }
    walked += inland
  }

  none
}

// The first few lie across the straight way to a light, and the rest lie anywhere.
fn add_lakes_and_hills(edit chart: Chart, edit rng: Rng) {
  var kinds: List<Kind> = [:water, :hills, :hills]
  rng.shuffle(edit kinds)
  for _ in 0..rng.between(1, 3) {
    kinds.push(if rng.below(3) == 0 { :water } else { :hills })
  }

  in_the_way = rng.between(1, 3)
  for number, kind in kinds {
    for _ in 0..tries {
      var center = vec2(between(edit rng, 0, 64), between(edit rng, 0, 32))
      var heading = any_heading(edit rng)
      if number < in_the_way {
        way = chart.lights[rng.below(chart.lights.size)].at.miles() - chart.mine.miles()
        center = chart.mine.miles() + way * between(edit rng, 0.25, 0.75)
        heading = (way.perpendicular().normalize_or_zero() + heading * 0.6).normalize_or_zero()
      }

      arms = bent_patch(edit rng, kind, center, heading)
      if not arms.all(arm => has_room(chart, arm)) { continue }
      chart.terrain.extend(arms)
      break
    }
  }
}

// Two arms of different lengths and widths, which meet at an angle.
fn bent_patch(edit rng: Rng, kind: Kind, center: Vec2, heading: Vec2) -> List<Patch> {
  (longest, widest): (F32, F32) = if kind == :hills { (8, 3.6) } else { (6, 2.8) }
  other_heading = heading.rotate(direction(pi + between(edit rng, -0.8, 0.8)))
  [heading, other_heading].map(way => Patch {
    kind,
    from: center,
    to: center + way * between(edit rng, 1, longest),
    radius: between(edit rng, 1.6, widest),
  })
}

// A lake keeps clear of other water, though a ridge may run down to it. Both keep off the
// buildings, and off other hills.
fn has_room(chart: Chart, patch: Patch) -> Bool {
  buildings = chart.lights.map(light => light.at) + [chart.mine]
  from_water = if patch.kind == :water { patch.radius + 3 } else { patch.radius * 0.6 }
  buildings.all(at => distance_to_line(at.miles(), patch.from, patch.to) > patch.radius + 4)
    and [patch.from, patch.from.mix(patch.to, 0.5), patch.to].all(point => {
      terrain.inland(chart.terrain, point) > from_water
        and terrain.upland(chart.terrain, point) < -patch.radius - 1
    })
}
