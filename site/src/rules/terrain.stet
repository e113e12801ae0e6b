// The lie of the land. The rules and the shaders share these functions, so that the shore that's
// drawn is the one that stops the track.
import shading { Vec2, noise, saturate, vec2 }

// A cape is land that juts into the water.
pub type Kind = water | cape | hills

// All that's within `radius` miles of a line, give or take a ragged edge.
pub data Patch { kind: Kind, from: Vec2, to: Vec2, radius: F32 }

const far_away: F32 = 100

// How many miles inland a point is. It's negative on the water.
pub fn inland(patches: [Patch], point: Vec2) -> F32 {
  raggedness(point) - rounded_min(-outside(patches, :water, point), outside(patches, :cape, point))
}

// How many miles into the hills a point is. It's negative on the flat.
pub fn upland(patches: [Patch], point: Vec2) -> F32 {
  raggedness(point + vec2(40, 70)) - outside(patches, :hills, point)
}

fn outside(patches: [Patch], kind: Kind, point: Vec2) -> F32 {
  // Nudging the point bends the patches' straight sides.
  bent = point + (vec2(noise(point * 0.2 + 11), noise(point * 0.2 + 37)) - 0.5) * 2.4
  var nearest = far_away
  for patch in patches {
    if patch.kind != kind { continue }
    nearest = rounded_min(nearest, distance_to_line(bent, patch.from, patch.to) - patch.radius)
  }

  nearest
}

// Like min, but it fills in the corner where two patches meet.
fn rounded_min(a: F32, b: F32) -> F32 {
  overlap = max(2 - (a - b).abs(), 0)
  min(a, b) - overlap * overlap / 8
}

fn raggedness(point: Vec2) -> F32 {
  (noise(point * 0.23) - 0.5) * 1.7
    + (noise(point * 0.71) - 0.5) * 0.8
    + (noise(point * 1.9) - 0.5) * 0.25
}

pub fn distance_to_line(point: Vec2, from: Vec2, to: Vec2) -> F32 {
  span = to - from
  along = saturate((point - from).dot(span) / max(span.length_squared(), 0.000001))
  (point - from - span * along).length()
}
