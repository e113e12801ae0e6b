// Finds a place for each word on the plain. It needs no page, and all its distances are in miles.
import math { tau }
import shading { Vec2, abs, direction, vec2 }
import ./draw/rails
import ./lettering { Label, Lettering, Subject, Word }
import ./rules/charts { Chart }
import ./rules/coal { Route }
import ./rules/plan { Working }
import ./rules/railway { Railway }
import ./rules/traffic { lanes_for }
import ./sheet { Sheet }

// A sign that has to move may go so far from the middle of its stage, or past its end, and stand so
// many lines of its own type farther out than usual.
const most_legs_along = 12
const miles_past_the_end = 1
const extra_gaps: [F32; 3] = [0, 0.7, 1.4]

// It stands at least so many miles from the middle of the rails.
const snug_gap: F32 = 0.2

// A letter usually stands so many miles above its depot.
const letter_height: F32 = 2.6

// Letters come before the signs of possible stages, since The sum can't be read without them, and
// gives those signs' figures itself.
pub fn place_words(
  chart: Chart,
  railway: Railway,
  plan: [Working],
  sheet: Sheet,
  has_letters: Bool,
) -> Lettering {
  var placed = Lettering()
  for number, light in chart.lights {
    placed.print(Word {
      subject: :name(number),
      label: sheet.name_label(light),
      must_show: true,
      has_small_print: not sheet.is_cramped(),
    })
  }

  // A short stage has the fewest places to choose from.
  shortest_first = plan.sorted_by(line => line.stage.burn)
  for line in shortest_first {
    if line.is_impossible() { place_sign(edit placed, chart, railway, line, sheet) }
  }

  for number, post in railway.posts {
    if has_letters and post.has_depot { place_letter(edit placed, railway, number, sheet) }
  }

  for line in shortest_first {
    if not line.is_impossible() { place_sign(edit placed, chart, railway, line, sheet) }
  }

  placed
}

// The first place that's clear of other words and passes a test, within the clearing if any is.
fn first_clear(
  placed: Lettering,
  sheet: Sheet,
  places: [Vec2],
  size: Vec2,
  is_beside: fn(Vec2) -> Bool,
) -> Label? {
  var outside: Label? = none
  for middle in places {
    label = Label { middle, size }
    is_inside = sheet.clearing.holds(label)
    if not is_inside and outside is not none { continue }
    if placed.words_under(label) > 0 or not is_beside(middle) { continue }
    if is_inside { return label }
    outside = label
  }

  outside
}

// A letter goes above its depot, or else round it, but never nearer to another.
fn place_letter(edit placed: Lettering, railway: Railway, depot: Size, sheet: Sheet) {
  (at, size) = (railway.posts[depot].at.miles(), sheet.letter_size())
  var places: List<Vec2> = [at - vec2(0, letter_height)]
  for radius in [0.5 + size.y * 0.7, letter_height] {
    for hour in [6, 5, 7, 4, 8, 3, 9, 2, 10, 1, 11] {
      places.push(at + direction(F32(hour - 3) * tau / 12) * radius)
    }
  }

  label = first_clear(placed, sheet, places, size, place => {
    railway.posts.all(
      post => not post.has_depot or post.at.distance(place) >= (at - place).length()
    )
  }) else return

  placed.print(Word { subject: :letter(depot), label, must_show: false, has_small_print: false })
}

// A sign with no clear place drops its small print. If it still has none, it's left out, unless it
// must show.
fn place_sign(edit placed: Lettering, chart: Chart, railway: Railway, line: Working, sheet: Sheet) {
  (subject, must_show) = (Subject.sign(line.stage.to), line.is_impossible())
  for has_small_print in [true, false] {
    if has_small_print and sheet.is_cramped() { continue }
    size = sheet.sign_size(chart, line, has_small_print)
    label = clear_place_for_sign(placed, railway, line, sheet, size) else continue
    return placed.print(Word { subject, label, must_show, has_small_print })
  }

  if must_show {
    label = Label { middle: beside(railway, line), size: sheet.sign_size(chart, line, false) }
    placed.print(Word { subject, label, must_show, has_small_print: false })
  }
}

// That's its usual place, or else another that's no nearer to other track, or else one that's right
// up against its own.
fn clear_place_for_sign(
  placed: Lettering,
  railway: Railway,
  line: Working,
  sheet: Sheet,
  size: Vec2,
) -> Label? {
  usual = Label { middle: beside(railway, line), size }

  // Most stay there, which saves finding all the other places.
  if placed.words_under(usual) == 0 and sheet.clearing.holds(usual) { return usual }

  route = railway.route(line.stage)
  roomy = places_along(route, line, miles_past_the_end, upward => {
    extra_gaps.map(lines => upward + upward.normalize_or_zero() * (lines * sheet.character().y))
  })

  snug = places_along(route, line, 0, upward => {
    outward = upward.normalize_or_zero()
    [outward * (outward.map(abs).dot(size) / 2 + snug_gap)]
  })

  first_clear(placed, sheet, [usual.middle] + roomy + snug, size, place => {
    place == usual.middle or snug.has(place) or not is_nearer_other_track(railway, route, place)
  })
}

// The usual place for a stage's sign, by its middle. It goes above, unless other track is in the
// way there.
fn beside(railway: Railway, line: Working) -> Vec2 {
  route = railway.route(line.stage)
  halfway = F32(route.legs()) / 2
  (middle, upward) = (rails.smoothed(route, halfway), step_aside(route, line, halfway))
  (above, below) = (middle + upward, middle - upward)
  if clearance(railway, above) > clearance(railway, below) * 0.8 { above } else { below }
}

// Places on both sides of a stage, for each half of a leg, with the nearest to its middle first.
// `offsets` says how far out they stand, given how far a sign usually would.
fn places_along(
  route: Route,
  line: Working,
  miles_past: Int,
  offsets: fn(Vec2) -> List<Vec2>,
) -> List<Vec2> {
  var places = List<Vec2>()
  reach = min(route.legs() + 2 * miles_past, 2 * most_legs_along)
  for half_legs in route.legs() - reach..=route.legs() + reach {
    legs = F32(half_legs) / 2

    // The last leg to a light can be very short, so the way on from it is measured in miles.
    on_route = legs.clamp(0, F32(route.legs()))
    heading = rails.smoothed(route, on_route + 1) - rails.smoothed(route, on_route - 1)
    at = rails.smoothed(route, on_route) + heading.normalize_or_zero() * (legs - on_route)
    for offset in offsets(step_aside(route, line, legs)) {
      places.extend([at + offset, at - offset])
    }
  }

  halfway = rails.smoothed(route, F32(route.legs()) / 2)
  places.sorted_by(place => (place - halfway).length())
}

// How far up from a place on a stage its sign has to stand, to be clear of the loops.
fn step_aside(route: Route, line: Working, legs: F32) -> Vec2 {
  ahead = rails.smoothed(route, legs + 1) - rails.smoothed(route, legs)
  half_sign = if line.is_impossible() { vec2(4.4, 1.9) } else { vec2(2.2, 1.5) }
  offset = ahead.normalize_or_zero().perpendicular()
    * (half_sign + F32(lanes_for(line).max() else 0) * rails.lane_spacing)
  if offset.y > 0 { offset * -1 } else { offset }
}

fn is_nearer_other_track(railway: Railway, route: Route, point: Vec2) -> Bool {
  nearest = clearance(railway, point)
  route.spots.all(spot => spot.distance(point) > nearest)
}

fn clearance(railway: Railway, point: Vec2) -> F32 {
  railway.posts[railway.nearest_post(point)].at.distance(point)
}
