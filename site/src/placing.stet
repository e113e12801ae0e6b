// Finds a place for each word on the plain. It needs no page, and all its distances are in miles.
import math { tau }
import shading { Vec2, abs, direction, vec2 }
import ./draw/rails
import ./lettering { Lettering, Rectangle, Subject, Word }
import ./rules/charts { Chart }
import ./rules/coal { Route }
import ./rules/plan { Working }
import ./rules/railway { Railway }
import ./rules/traffic { lanes_for }
import ./sheet { Sheet }

// How far the middle of a sign usually stands from its stage's outermost loop: by x from track that
// runs north and south, and by y from track that runs east and west. They don't follow the sign's
// size, so a sign that has room stays in one place as the view is zoomed.
const usual_gap: Vec2 = vec2(2.2, 1.5)
const usual_gap_if_impossible: Vec2 = vec2(4.4, 1.9)

// A sign that has to move may go so far from the middle of its stage, or past its end, and stand so
// many lines of its own type farther out than usual.
const most_legs_along = 12
const miles_past_the_end = 1
const extra_gaps: [F32; 3] = [0, 0.7, 1.4]

// Its edge stays at least so far from the middle of the rails.
const snug_gap: F32 = 0.2

// A letter usually stands so many miles above its depot.
const letter_height: F32 = 2.6

// Failing that, it tries these hours of a clock face round the depot. They start from straight
// below and work up both sides, since the depot's own shed stands at twelve.
const letter_hours: [Int; 11] = [6, 5, 7, 4, 8, 3, 9, 2, 10, 1, 11]

// Letters come before the signs of possible stages, since The sum can't be read without them, and
// gives those signs' figures itself.
pub fn place_words(
  chart: Chart,
  railway: Railway,
  plan: [Working],
  sheet: Sheet,
  has_letters: Bool,
) -> Lettering {
  var placed = Lettering()
  for number, light in chart.lights {
    placed.print(Word {
      subject: :name(number),
      room: sheet.name_room(light),
      must_show: true,
      has_small_print: not sheet.is_cramped(),
    })
  }

  // A short stage has the fewest places to choose from.
  shortest_first = plan.sorted_by(line => line.stage.burn)
  for line in shortest_first {
    if line.is_impossible() { place_sign(edit placed, chart, railway, line, sheet) }
  }

  for number, post in railway.posts {
    if has_letters and post.has_depot { place_letter(edit placed, railway, number, sheet) }
  }

  for line in shortest_first {
    if not line.is_impossible() { place_sign(edit placed, chart, railway, line, sheet) }
  }

  placed
}

// ## Searching

// A search for the first place where a word is clear of the others, and inside the clearing. Until
// there's one, `found` has the first that's clear but outside it.
type Search { size: Vec2, clearing: Rectangle, found: Rectangle? = none }

fn Search.is_over(self) -> Bool { @found is some(room) and @clearing.holds(room) }

fn Search.look_at(edit self, places: [Vec2], placed: Lettering, is_allowed: fn(Vec2) -> Bool) {
  if @is_over() { return }
  for middle in places {
    room = Rectangle { middle, size: @size }
    is_inside = @clearing.holds(room)
    if not is_inside and @found is not none { continue }
    if placed.words_under(room) > 0 or not is_allowed(middle) { continue }
    @found = room
    if is_inside { return }
  }
}

// ## Letters

// A letter goes above its depot, or else round it, but never nearer to another.
fn place_letter(edit placed: Lettering, railway: Railway, depot: Size, sheet: Sheet) {
  (at, size) = (railway.posts[depot].at.miles(), sheet.letter_size())
  var places: List<Vec2> = [at - vec2(0, letter_height)]
  for radius in [0.5 + size.y * 0.7, letter_height] {
    for hour in letter_hours {
      places.push(at + direction(F32(hour - 3) * tau / 12) * radius)
    }
  }

  var search = Search { size, clearing: sheet.clearing }
  search.look_at(places, placed, place => {
    railway.posts.all(
      post => not post.has_depot or post.at.distance(place) >= (at - place).length()
    )
  })

  room = search.found else return
  placed.print(Word { subject: :letter(depot), room, must_show: false, has_small_print: false })
}

// ## Signs

// A sign with no clear place drops its small print. If it still has none, it's left out, unless it
// must show.
fn place_sign(edit placed: Lettering, chart: Chart, railway: Railway, line: Working, sheet: Sheet) {
  (subject, must_show) = (Subject.sign(line.stage.to), line.is_impossible())
  for has_small_print in [true, false] {
    if has_small_print and sheet.is_cramped() { continue }
    size = sheet.sign_size(chart, line, has_small_print)
    room = room_for_sign(placed, railway, line, sheet, size) else continue
    return placed.print(Word { subject, room, must_show, has_small_print })
  }

  if must_show {
    room = Rectangle {
      middle: usual_place(railway, line),
      size: sheet.sign_size(chart, line, false),
    }

    placed.print(Word { subject, room, must_show, has_small_print: false })
  }
}

// A sign takes its usual place, or else a roomy one that's no nearer to other track, or else a snug
// one that's right up against its own.
fn room_for_sign(
  placed: Lettering,
  railway: Railway,
  line: Working,
  sheet: Sheet,
  size: Vec2,
) -> Rectangle? {
  var search = Search { size, clearing: sheet.clearing }
  search.look_at([usual_place(railway, line)], placed, _ => true)

  // Most stay there, which saves finding all the other places.
  if search.is_over() { return search.found }

  route = railway.route(line.stage)
  (roomy, snug) = (roomy_places(route, line, sheet), snug_places(route, line, size))

  // On some screens, such as one that's 320 pixels wide, the closest roomy places are snug as well.
  search.look_at(roomy, placed, place => {
    not is_nearer_other_track(railway, route, place) or snug.has(place)
  })

  search.look_at(snug, placed, _ => true)
  search.found
}

// Where the middle of a stage's sign usually stands. That's halfway along and above, unless other
// track is in the way there.
fn usual_place(railway: Railway, line: Working) -> Vec2 {
  route = railway.route(line.stage)
  halfway = F32(route.legs()) / 2
  (middle, upward) = (rails.smoothed(route, halfway), usual_offset(route, line, halfway))
  (above, below) = (middle + upward, middle - upward)
  if miles_to_track(railway, above) > miles_to_track(railway, below) * 0.8 { above } else { below }
}

// These are as far out as usual, or a little farther.
fn roomy_places(route: Route, line: Working, sheet: Sheet) -> List<Vec2> {
  places_along(route, line, miles_past_the_end, upward => {
    extra_gaps.map(lines => upward + upward.normalize_or_zero() * (lines * sheet.character().y))
  })
}

// At these, a sign of some size just clears the rails.
fn snug_places(route: Route, line: Working, size: Vec2) -> List<Vec2> {
  places_along(route, line, 0, upward => {
    outward = upward.normalize_or_zero()
    [outward * (outward.map(abs).dot(size) / 2 + snug_gap)]
  })
}

// Places on both sides of a stage, for each half of a leg, with the nearest to its middle first.
// `offsets` says how far out they stand, given how far a sign usually would.
fn places_along(
  route: Route,
  line: Working,
  miles_past: Int,
  offsets: fn(Vec2) -> List<Vec2>,
) -> List<Vec2> {
  var places = List<Vec2>()
  reach = min(route.legs() + 2 * miles_past, 2 * most_legs_along)
  for half_legs in route.legs() - reach..=route.legs() + reach {
    legs = F32(half_legs) / 2

    // The last leg to a light can be very short, so the way on from it is measured in miles.
    on_route = legs.clamp(0, F32(route.legs()))
    heading = rails.smoothed(route, on_route + 1) - rails.smoothed(route, on_route - 1)
    at = rails.smoothed(route, on_route) + heading.normalize_or_zero() * (legs - on_route)
    for offset in offsets(usual_offset(route, line, legs)) {
      places.extend([at + offset, at - offset])
    }
  }

  halfway = rails.smoothed(route, F32(route.legs()) / 2)
  places.sorted_by(place => (place - halfway).length())
}

// The step from a point so many legs along a stage to where a sign would usually stand above it.
fn usual_offset(route: Route, line: Working, legs: F32) -> Vec2 {
  ahead = rails.smoothed(route, legs + 1) - rails.smoothed(route, legs)
  gap = if line.is_impossible() { usual_gap_if_impossible } else { usual_gap }
  offset = ahead.normalize_or_zero().perpendicular()
    * (gap + F32(lanes_for(line).max() else 0) * rails.lane_spacing)
  if offset.y > 0 { offset * -1 } else { offset }
}

fn is_nearer_other_track(railway: Railway, route: Route, point: Vec2) -> Bool {
  nearest = miles_to_track(railway, point)
  route.spots.all(spot => spot.distance(point) > nearest)
}

// How far a point is from the nearest milepost, on whatever part of the railway.
fn miles_to_track(railway: Railway, point: Vec2) -> F32 {
  railway.posts[railway.nearest_post(point)].at.distance(point)
}
