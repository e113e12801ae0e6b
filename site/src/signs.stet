// The words that stand on the plain, beside the stages and the lights.
import shading { Vec2, vec2 }
import ./draw/rails
import ./game
import ./pointer
import ./reckoning
import ./rules/plan { Working }
import ./rules/railway { Railway }
import ./rules/traffic { lanes_for }

// With fewer pixels to a mile than this, there's no room for the small print.
const least_room: F32 = 11

pub view Signs() {
  <div class="signs" class.cramped={pointer.sight.pixels_per_mile() < least_room}>
    for line in game.plan key line.stage.to {
      <Sign at={beside(game.shown, line)}><Shuttles line={line}/></Sign>
    }
    for number, post in game.shown.posts key number {
      if post.has_depot and reckoning.is_open {
        <Sign at={post.at.miles() - vec2(0, 2.6)}>
          <p class="depot-name">{reckoning.name_of(number)}</p>
        </Sign>
      }
    }
    for light in game.chart.lights key light.name {
      <Sign at={light.at.miles() + vec2(0, 1.8)}>
        <p class="light-name"><b>{light.name}</b>" "<small>"{light.lamp} a night"</small></p>
      </Sign>
    }
  </div>
}

// A place for a stage's sign, by its middle and clear of its loops. It goes above them, unless
// other track is in the way there.
fn beside(railway: Railway, line: Working) -> Vec2 {
  route = railway.route(line.stage)
  halfway = F32(route.legs()) / 2
  middle = rails.smoothed(route, halfway)
  aside = (rails.smoothed(route, halfway + 1) - middle).normalize_or_zero().perpendicular()
  half_sign = if line.is_impossible() { vec2(4.4, 1.9) } else { vec2(2.2, 1.5) }
  offset = aside * (half_sign + F32(lanes_for(line).max() else 0) * rails.lane_spacing)
  upward = if offset.y > 0 { offset * -1 } else { offset }
  (above, below) = (middle + upward, middle - upward)
  if clearance(railway, above) > clearance(railway, below) * 0.8 { above } else { below }
}

fn clearance(railway: Railway, point: Vec2) -> F32 {
  railway.posts[railway.nearest_post(point)].at.distance(point)
}

view Sign(at: Vec2, children: view()) {
  pixel = pointer.sight.to_screen(at).to_f64()

  <div class="sign" style.left="{pixel.x}px" style.top="{pixel.y}px">children()</div>
}

view Shuttles(line: Working) {
  <p class="shuttles" class.impossible={line.is_impossible()}>
    if line.is_impossible() {
      <b>"Impossible"</b>" "
      <small>"burns {2 * line.stage.burn}, holds {game.chart.capacity}"</small>
    } else {
      <b>"×{line.shuttles.with_commas()}"</b>" "<small>"leaves {line.payload}"</small>
    }
  </p>
}
