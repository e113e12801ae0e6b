// The track. It fans out into loops where the traffic is thick, and they glow with use.
import shading { Quad, Rgb, Rgba, Vec2, abs, black, fract, rgb, smoothstep }
import ../rules/coal { Route }
import ../rules/plan { Working }
import ../rules/railway { Railway }
import ../rules/terrain { Patch }
import ../rules/traffic

const half_gauge: F32 = 0.085
const half_width: F32 = 0.2
pub const lane_spacing: F32 = 0.54
const shore_clearance: F32 = 0.2
pub const warning_red: Rgb = rgb(1.5, 0.035, 0.07)

// Where a train is once it has run some legs out from the start of its route. `side` is 1 for the
// outward track of its lane, and -1 for the homeward one.
pub fn point_on(patches: [Patch], route: Route, legs: F32, side: F32) -> Vec2 {
  center = smoothed(route, legs)
  if route.lane == 0 { return center }
  heading = (smoothed(route, legs + 0.8) - smoothed(route, legs - 0.8)).normalize_or_zero()
  from_an_end = min(legs, F32(route.legs()) - legs)
  spread =
    (F32(route.lane) - 0.5) * lane_spacing * smoothstep(0, 2 + F32(route.lane) * 0.5, from_an_end)
  outward = heading.perpendicular() * side
  center + outward * room_on_land(patches, center, outward, spread)
}

// How far a loop can swing out, up to `wanted` miles. The shore is ragged, so each step goes only
// half of the way there. The answer changes smoothly along the track, so no train jumps.
fn room_on_land(patches: [Patch], from: Vec2, outward: Vec2, wanted: F32) -> F32 {
  var room: F32 = 0
  for _ in 0..8 {
    room += max(terrain.inland(patches, from + outward * room) - shore_clearance, 0) / 2
    if room >= wanted { return wanted }
  }

  room
}

// The same place on the track as it was laid, with its corners rounded.
pub fn smoothed(route: Route, legs: F32) -> Vec2 {
  between_spots(route, legs - 0.3).mix(between_spots(route, legs + 0.3), 0.5)
}

fn between_spots(route: Route, legs: F32) -> Vec2 {
  leg = legs.floor().to_int_clamped(0, route.legs() - 1)
  route.spots[leg].miles().mix(route.spots[leg + 1].miles(), legs - F32(leg))
}

// A short, straight length of track. `glow` is the light that its rails give off.
pub data Piece { from: Vec2, to: Vec2, glow: Rgb, is_dashed: Bool = false }

pub fn pieces(patches: [Patch], railway: Railway, plan: [Working]) -> List<Piece> {
  var all = unfinished(railway, plan)
  for line in plan.filter(it => not it.is_impossible()) {
    route = railway.route(line.stage)
    for lane in traffic.lanes_for(line) {
      all.append(along(patches, Route { spots: copy route.spots, lane }, heat(line.shuttles)))
    }
  }

  // These go last, so that they show even where they share track with a stage that works.
  for line in plan.filter(it => it.is_impossible()) {
    all.append(along(patches, railway.route(line.stage), warning_red, is_dashed: true))
  }

  all
}

// Track that's gone from the railway stays, faintly, until its last train is home.
pub fn disused(patches: [Patch], routes: [Route]) -> List<Piece> {
  routes.flat_map(route => along(patches, route, black))
}

pub fn faded(track: [Piece]) -> List<Piece> {
  track.map(piece => Piece { from: piece.from, to: piece.to, glow: black })
}

fn heat(shuttles: Int) -> Rgb {
  if shuttles == 0 { return rgb(0.1, 0.15, 0.24) }
  rgb(0.07, 0.04, 0.015) + rgb(0.04, 0.008, 0) * F32(min(shuttles, 80)).sqrt()
}

// The track that leads to no depot or light yet.
fn unfinished(railway: Railway, plan: [Working]) -> List<Piece> {
  in_a_stage = Set.of(plan.flat_map(line => railway.posts_along(line.stage)))
  var found = List<Piece>()
  for number in 1..railway.posts.size {
    if in_a_stage.has(number) { continue }
    post = railway.posts[number]
    found.push(Piece {
      from: railway.posts[post.parent].at.miles(),
      to: post.at.miles(),
      glow: heat(0),
    })
  }

  found
}

fn along(patches: [Patch], route: Route, glow: Rgb, is_dashed: Bool = false) -> List<Piece> {
  sides: List<F32> = if route.lane == 0 { [1] } else { [1, -1] }
  var found = List<Piece>()
  for side in sides {
    var from = point_on(patches, route, 0, side)
    for half_leg in 1..=2 * route.legs() {
      to = point_on(patches, route, F32(half_leg) / 2, side)
      found.push(Piece { from, to, glow, is_dashed })
      from = to
    }
  }

  found
}

pub fn Piece.quad(self) -> Quad { Quad.stroke(@from, @to, half_width) }

pub fn Piece.color_at(self, at: Vec2, light: Rgb, pixel_size: F32) -> Rgba? {
  heading = (@to - @from).normalize_or_zero()
  ahead = (at - @from).dot(heading) / max((@to - @from).length(), 0.01)
  aside = abs((at - @from).cross(heading))
  if ahead < -0.03 or ahead > 1.03 { return none }
  if @is_dashed {
    dash = smoothstep(0.38, 0.28, abs(ahead - 0.5)) * smoothstep(0.09 + pixel_size, 0.09, aside)
    return @glow.with_alpha(dash)
  }

  rail = smoothstep(0.012 + pixel_size * 0.9, 0.012, abs(aside - half_gauge))
  sleeper = smoothstep(0.3, 0.2, abs(fract(ahead * 2) - 0.5)) * smoothstep(half_width, 0.15, aside)
  (steel, timber) = (light * 0.2 + @glow, light * 0.02 + @glow * 0.15)
  timber.mix(steel, rail).with_alpha(max(rail, sleeper * 0.8))
}
