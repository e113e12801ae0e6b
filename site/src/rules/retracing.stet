// Tells a pointer that's going back over the track to a light from one that's only turning there.
// All distances are in miles.
import shading { Vec2 }
import ./laying { points_at_light }
import ./railway { Railway, mine }
import ./terrain { distance_to_line }

// How far back the pointer has to go, and how far it may stray from the track meanwhile.
const distance_to_retrace: F32 = 4
const widest_stray: F32 = 1

// Cutting a corner skips some track. More than this is a hop to where the track passes itself.
const longest_skip: F32 = 2

// The pointer may go a long way between two events, so its path is looked at this often.
const sample_spacing: F32 = 0.1

// How far along the track from the light the pointer was when it turned back, and is now.
data Progress { from: F32, to: F32 }

// `light` is a post. There's progress while the pointer has kept to the track since it was there.
pub type Retracing { pub readonly light: Size, pub readonly pointer: Vec2, progress: Progress? }

pub fn Retracing.new(railway: Railway, light: Size, pointer: Vec2) -> Retracing {
  var started = Retracing { light, pointer, progress: none }
  _ = started.step(railway, pointer)
  started
}

pub fn Retracing.is_under_way(self) -> Bool { @progress is not none }

// Moves the pointer in a straight line. It stops, and returns true, once it's gone far enough back.
pub fn Retracing.follow(edit self, railway: Railway, point: Vec2) -> Bool {
  start = copy @pointer
  samples = ((point - start).length() / sample_spacing).ceil().to_int_clamped()
  for taken in 1..=samples {
    if @step(railway, start.mix(point, F32(taken) / F32(samples))) { return true }
  }

  false
}

fn Retracing.step(edit self, railway: Railway, point: Vec2) -> Bool {
  @pointer = point
  is_at_light = points_at_light(point, railway.posts[@light].at)
  earlier = @progress.take()
  if earlier is none and not is_at_light { return false }
  to = distance_back(railway, @light, point) else return false
  from = match earlier {
    none => to
    some(it) if to - it.to > longest_skip => it.from + (to - it.to)
    some(it) => min(it.from, to)
  }

  @progress = Progress { from, to }
  not is_at_light and to - from >= distance_to_retrace
}

// How far a point is from a post, along the track toward the mine, or none if it has strayed.
fn distance_back(railway: Railway, from: Size, point: Vec2) -> F32? {
  var found: F32? = none, least_stray = widest_stray
  var post = from, passed: F32 = 0
  while post != mine {
    near = railway.posts[post].at.miles()
    post = railway.posts[post].parent
    far = railway.posts[post].at.miles()
    length = (far - near).length()
    stray = distance_to_line(point, near, far)
    if stray <= least_stray {
      along = ((point - near).dot(far - near) / length).clamp(0, length)
      (found, least_stray) = (passed + along, stray)
    }

    passed += length
  }

  found
}
