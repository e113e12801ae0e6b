// The words that stand on the plain, beside the stages and the lights.
import shading { Vec2, vec2 }
import ./draw/rails
import ./game
import ./pointer
import ./reckoning
import ./rules/charts { Light }
import ./rules/coal { Route }
import ./rules/plan { Working }
import ./rules/railway { Post, Railway }
import ./rules/traffic { lanes_for }

// With fewer pixels to a mile than this, there's no room for the small print.
const least_room: F32 = 11

// A sign that has to move may go so far from the middle of its stage, and stand so many pixels
// farther out than usual.
const most_legs_along = 12
const extra_gaps: [F32; 3] = [0, 12, 24]

pub view Signs() {
  live scale = pointer.sight.pixels_per_mile()
  live places = place_signs(game.shown, game.plan, game.chart.lights, @scale)

  <div class="signs" class.cramped={@scale < least_room}>
    for number, line in game.plan key line.stage.to {
      <Sign at={@places[number].middle}><Shuttles line={line}/></Sign>
    }
    for number, post in game.shown.posts key number {
      if post.has_depot and reckoning.is_open {
        <Sign at={depot_label(post, @scale).middle}>
          <p class="depot-name">{reckoning.name_of(number)}</p>
        </Sign>
      }
    }
    for light in game.chart.lights key light.name {
      <Sign at={light_label(light, @scale).middle}>
        <p class="light-name"><b>{light.name}</b>" "<small>"{light.lamp} a night"</small></p>
      </Sign>
    }
  </div>
}

// The room that some words take, in miles. Their sizes in pixels follow style.css, with a little to
// spare for a wider font. `scale` is how many pixels there are to a mile.
data Label { middle: Vec2, size: Vec2 }

fn Label.overlaps(self, other: Label) -> Bool {
  (apart, reach) = (@middle - other.middle, (@size + other.size) / 2)
  apart.x.abs() < reach.x and apart.y.abs() < reach.y
}

fn Label.covers(self, others: [Label]) -> Bool { others.any(other => @overlaps(other)) }

fn light_label(light: Light, scale: F32) -> Label {
  letters = F32(light.name.size)
  pixels = if scale < least_room { vec2(6 * letters, 16) } else { vec2(max(9 * letters, 52), 32) }
  Label { middle: light.at.miles() + vec2(0, 1.8), size: pixels / scale }
}

fn depot_label(post: Post, scale: F32) -> Label {
  Label { middle: post.at.miles() - vec2(0, 2.6), size: vec2(12, 14) / scale }
}

fn stage_label(line: Working, middle: Vec2, scale: F32) -> Label {
  pixels = if scale < least_room {
    vec2(if line.is_impossible() { 62 } else { 7 * F32(1 + line.shuttles.with_commas().size) }, 16)
  } else {
    vec2(if line.is_impossible() { 104 } else { 54 }, 30)
  }

  Label { middle, size: pixels / scale }
}

// A sign for each stage. One that would cover a light's name goes elsewhere beside its stage, if
// there's room. It then keeps off other words and other track if it can, and stays near the middle.
fn place_signs(railway: Railway, plan: [Working], lights: [Light], scale: F32) -> List<Label> {
  names = lights.map(light => light_label(light, scale))
  letters = railway.posts.filter(post => post.has_depot).map(post => depot_label(post, scale))
  var signs = plan.map(line => stage_label(line, beside(railway, line), scale))
  for number, line in plan {
    if not signs[number].covers(names) { continue }
    route = railway.route(line.stage)
    halfway = rails.smoothed(route, F32(route.legs()) / 2)
    others = signs[..number] + signs[number + 1..]
    best = places_along(route, line, scale)
      .map(place => stage_label(line, place, scale))
      .filter(sign => not sign.covers(names))
      .min_by(
        sign => (
          sign.covers(others) or sign.covers(letters),
          is_nearer_other_track(railway, route, sign.middle),
          (sign.middle - halfway).length(),
        )
      )

    if best is some(sign) { signs[number] = sign }
  }

  signs
}

// The usual place for a stage's sign, by its middle. It goes above, unless other track is in the
// way there.
fn beside(railway: Railway, line: Working) -> Vec2 {
  route = railway.route(line.stage)
  halfway = F32(route.legs()) / 2
  (middle, upward) = (rails.smoothed(route, halfway), step_aside(route, line, halfway))
  (above, below) = (middle + upward, middle - upward)
  if clearance(railway, above) > clearance(railway, below) * 0.8 { above } else { below }
}

// Places on both sides of a stage, for each half of a leg.
fn places_along(route: Route, line: Working, scale: F32) -> List<Vec2> {
  var places = List<Vec2>()
  reach = min(route.legs() - 1, 2 * most_legs_along)
  for half_legs in route.legs() - reach..=route.legs() + reach {
    legs = F32(half_legs) / 2
    (at, upward) = (rails.smoothed(route, legs), step_aside(route, line, legs))
    for pixels in extra_gaps {
      offset = upward + upward.normalize_or_zero() * (pixels / scale)
      places.extend([at + offset, at - offset])
    }
  }

  places
}

// How far up from a place on a stage its sign has to stand, to be clear of the loops.
fn step_aside(route: Route, line: Working, legs: F32) -> Vec2 {
  ahead = rails.smoothed(route, legs + 1) - rails.smoothed(route, legs)
  half_sign = if line.is_impossible() { vec2(4.4, 1.9) } else { vec2(2.2, 1.5) }
  offset = ahead.normalize_or_zero().perpendicular()
    * (half_sign + F32(lanes_for(line).max() else 0) * rails.lane_spacing)
  if offset.y > 0 { offset * -1 } else { offset }
}

fn is_nearer_other_track(railway: Railway, route: Route, point: Vec2) -> Bool {
  nearest = clearance(railway, point)
  route.spots.all(spot => spot.distance(point) > nearest)
}

fn clearance(railway: Railway, point: Vec2) -> F32 {
  railway.posts[railway.nearest_post(point)].at.distance(point)
}

view Sign(at: Vec2, children: view()) {
  pixel = pointer.sight.to_screen(at).to_f64()

  <div class="sign" style.left="{pixel.x}px" style.top="{pixel.y}px">children()</div>
}

view Shuttles(line: Working) {
  <p class="shuttles" class.impossible={line.is_impossible()}>
    if line.is_impossible() {
      <b>"Impossible"</b>" "
      <small>"burns {2 * line.stage.burn}, holds {game.chart.capacity}"</small>
    } else {
      <b>"×{line.shuttles.with_commas()}"</b>" "<small>"leaves {line.payload}"</small>
    }
  </p>
}
