// Turns a line that's drawn by hand into miles of track.
import shading { Vec2, direction, vec2 }
import ./charts { Chart, Light, Sketch, tower_height }
import ./railway { Railway, mine, most_miles }
import ./retracing { Retracing }
import ./spot { Spot }
import ./terrain { distance_to_line }

// Track that's drawn to within this many miles of a light goes on to it.
const pull_of_a_light: F32 = 1.8

// When the way ahead is blocked, these turns are tried in order, so track slides along a shore.
const turns: [F32; 7] = [0, 0.35, -0.35, 0.7, -0.7, 1.05, -1.05]

// The last post of some new track, and whether it would have gone on if there had been more rails.
data Laid { head: Size, wants_rails: Bool }

// Lays as much track as it can from a post toward a point.
fn lay_toward(edit railway: Railway, chart: Chart, from: Size, point: Vec2) -> Laid {
  claim if (old railway).is_on(chart) { railway.is_on(chart) }
  claim railway.posts.size >= (old railway).posts.size
    and railway.posts[..(old railway).posts.size] == (old railway).posts

  // It asks for rails just when there's a way on, and then all of them have been used.
  claim result.wants_rails == (next_spot(railway, chart, result.head, point) is not none)
  claim if result.wants_rails { railway.posts.size == most_miles + 1 }

  var head = from
  while next_spot(railway, chart, head, point) is some(next) {
    head = railway.lay(chart, head, next) else return Laid { head, wants_rails: true }
  }

  Laid { head, wants_rails: false }
}

// Pointing anywhere on a tower means its foot.
pub fn points_at_light(point: Vec2, foot: Spot) -> Bool {
  distance_to_line(point, foot.miles(), foot.miles() - vec2(0, tower_height)) < pull_of_a_light
}

// A light that other track has reached is left alone.
fn light_meant(railway: Railway, chart: Chart, head: Size, point: Vec2) -> Light? {
  chart.lights.first_where(
    light => points_at_light(point, light.at) and (railway.post_at(light.at) else head) == head
  )
}

// Where the next mile toward a point would end, or none if the track is there, or is blocked.
fn next_spot(railway: Railway, chart: Chart, head: Size, point: Vec2) -> Spot? {
  claim if result is some(next) {
    head < railway.posts.size and railway.has_way(chart, head, next)
  }

  light = light_meant(railway, chart, head, point)
  goal = light?.at.miles() else point
  start = railway.posts[head].at.miles()
  distance = (goal - start).length()
  if distance > 1.01 {
    for turn in turns {
      next = Spot.near(start + ((goal - start) / distance).rotate(direction(turn)))
      if next.distance(goal) > distance - 0.2 { continue }
      if railway.has_way(chart, head, next) { return next }
    }
  }

  if light is some(near) and railway.has_way(chart, head, near.at) { near.at } else { none }
}

// Lays track through some points, from the post that's nearest to the first.
fn lay_through(edit railway: Railway, chart: Chart, points: [Vec2]) {
  claim if (old railway).is_on(chart) { railway.is_on(chart) }

  first = points.first() else return
  var head = railway.nearest_post(first)
  for point in points[1..] { head = lay_toward(edit railway, chart, head, point).head }
}

pub fn build(chart: Chart, sketch: Sketch) -> Railway {
  claim result.is_on(chart)

  var railway = Railway(chart)
  for line in sketch.lines {
    lay_through(edit railway, chart, line.map(((x, y)) => vec2(x, y)))
  }

  for post in sketch.depots {
    if not railway.open_depot(post) { panic("the sketch has a depot that can't be opened") }
  }

  railway
}

// One drag of the pointer. The posts that it has laid are numbered from `first_new`, and
// `retracing` watches the last light among them.
pub type Stroke { pub readonly head: Size, first_new: Size, retracing: Retracing? = none }

pub fn Stroke.new(railway: Railway, from: Size) -> Stroke {
  Stroke { head: from, first_new: railway.posts.size }
}

// It has track to every light that another railway has.
spec fn has_lights_of(railway: Railway, other: Railway) -> Bool {
  every light in other.posts[1..] {
    light.lamp == 0 or any post in railway.posts { post.at == light.at }
  }
}

// Returns true if the track stopped short for want of rails.
pub fn Stroke.follow(
  edit self,
  edit railway: Railway,
  chart: Chart,
  point: Vec2,
) -> ignorable Bool {
  claim if (old railway).is_on(chart) { railway.is_on(chart) }

  // Nothing but retracing loses a light.
  claim if (old railway).is_on(chart) {
    has_lights_of(railway, old railway) or Retracing.follow returned true
  }

  @give_up_retraced_lights(edit railway, chart, point)
  @rub_out(edit railway, chart, point)

  // Track that followed a retracing pointer would lie on top of the track that's there.
  if @retracing is some(it) and it.light == @head and it.is_under_way() { return false }
  laid = lay_toward(edit railway, chart, @head, point)
  @head = laid.head
  @watch_last_light(railway, point)
  laid.wants_rails
}

// Takes up all that's beyond the last light that it keeps, as the pointer goes to a point. Returns
// false if it keeps none.
pub fn Stroke.return_to_light(edit self, edit railway: Railway, chart: Chart, point: Vec2) -> Bool {
  claim if (old railway).is_on(chart) { railway.is_on(chart) }

  @give_up_retraced_lights(edit railway, chart, point)
  @head = @retracing?.light else return false
  railway.lift(chart, @head + 1)
  true
}

fn Stroke.give_up_retraced_lights(edit self, edit railway: Railway, chart: Chart, point: Vec2) {
  claim if (old railway).is_on(chart) { railway.is_on(chart) }
  claim railway == old railway or Retracing.follow returned true

  while edit @retracing is some(it) and it.follow(railway, point) {
    (light, pointer) = (it.light, it.pointer)
    @head = railway.posts[light].parent
    railway.lift(chart, light)
    @watch_last_light(railway, pointer)
  }
}

// Going back over the stroke rubs it out, but never a light, or any track that was there before.
fn Stroke.rub_out(edit self, edit railway: Railway, chart: Chart, point: Vec2) {
  claim if (old railway).is_on(chart) {
    railway.is_on(chart) and has_lights_of(railway, old railway)
  }

  var rubbed_out: Size? = none
  while @head >= @first_new and @head > (last_light(railway) else mine) {
    invariant rubbed_out is none
      or (rubbed_out is some(first) and first > (last_light(railway) else mine))

    post = railway.posts[@head]
    if railway.posts[post.parent].at.distance(point) >= post.at.distance(point) { break }
    (rubbed_out, @head) = (@head, post.parent)
  }

  if rubbed_out is some(first) { railway.lift(chart, first) }
}

fn Stroke.watch_last_light(edit self, railway: Railway, pointer: Vec2) {
  match last_light(railway) {
    some(light) if light == @retracing?.light => {}
    some(light) if light >= @first_new => @retracing = Retracing(railway, light, pointer)
    else => @retracing = none
  }
}

fn last_light(railway: Railway) -> Size? { railway.posts.find_last_where(post => post.lamp > 0) }
