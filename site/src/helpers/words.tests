// Helpers for tests of the words on the plain, with a page or without one.
import random
import shading { Vec2, vec2 }
import ../lettering { Rectangle }
import ../rules/plan { Working }
import ../rules/railway { Railway }
import ../viewport { Viewport }

pub fn miles_from_stage(railway: Railway, line: Working, point: Vec2) -> F32 {
  railway.route(line.stage).spots.map(spot => spot.distance(point)).min() else panic("no spots")
}

pub fn covers(word: Rectangle, others: [Rectangle]) -> Bool {
  others.any(other => word.overlaps(other))
}

pub const desk = Viewport { size: vec2(1280, 720) }

// The surveyor's track, with all its depots drawn from a run of so many posts. A short run crowds
// the words together, and leaves some stages impossible.
pub fn with_drawn_depots(his: Railway, run: Size, edit rng: random.Rng) -> Railway {
  var line = copy his
  for post in 0..line.posts.size { line.close_depot(post) }
  first = rng.below(line.posts.size)
  for _ in 0..line.allowance {
    _ = line.open_depot((first + rng.below(run)) % line.posts.size)
  }

  line
}
