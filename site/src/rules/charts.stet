// The puzzles. Each is a plain with a mine, some lights, and only so many depots.
import shading { Vec2, vec2 }
import ./plan { Lumps }
import ./spot { Spot }
import ./terrain { Patch }

// In miles. Track can be laid a little beyond this, as far as `margin`.
pub const size: Vec2 = vec2(64, 32)
const margin: F32 = 6

// A milepost has to stand more than this many miles inland.
pub const footing: F32 = 0.3

// How far a lighthouse reaches up the picture from its foot, in miles.
pub const tower_height: F32 = 2.6

// A light burns `lamp` lumps in a night.
pub data Light { name: Text, at: Spot, lamp: Lumps } where lamp > 0

// A railway, as the points that each of its lines is drawn through and the posts that have depots.
pub data Sketch { lines: List<List<(F32, F32)>> = [], depots: List<Size> = [] }

// A train holds `capacity` lumps, and the mine can raise `output` in a night. A railway that needs
// no more than `par` earns three stars. `opening` is what's already built when play begins.
pub data Chart {
  name: Text,
  advice: Text,
  mine: Spot,
  lights: List<Light>,
  terrain: List<Patch>,
  capacity: Lumps,
  depots: Size,
  output: Lumps,
  par: Lumps,
  opening: Sketch = Sketch {},
}

pub fn Chart.can_bear_track(self, at: Spot) -> Bool {
  point = at.miles()
  is_on_chart = -margin <= point.x <= size.x + margin and -margin <= point.y <= size.y + margin
  is_on_chart and terrain.inland(@terrain, point) > footing
}

pub type MileBurn = Int where 1 <= it <= 2

// What a train burns on the mile that ends here.
pub fn Chart.burn_at(self, at: Spot) -> MileBurn {
  if terrain.upland(@terrain, at.miles()) > 0 { 2 } else { 1 }
}

pub fn Chart.lamp_at(self, at: Spot) -> Lumps {
  claim (result > 0) == any light in @lights { light.at == at }
  claim result == 0 or any light in @lights { light.at == at and light.lamp == result }

  @lights.first_where(light => light.at == at)?.lamp else 0
}
