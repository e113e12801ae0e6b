// Places on the plain. The rules keep them in whole numbers, so that they compare exactly.
import shading { Vec2, vec2 }

const parts_per_mile = 100
const farthest = 1000 * parts_per_mile

pub data Spot { x: Int, y: Int }

pub fn Spot.near(miles: Vec2) -> Spot { Spot { x: to_parts(miles.x), y: to_parts(miles.y) } }

fn to_parts(miles: F32) -> Int {
  (miles * parts_per_mile).round().to_int_clamped(-farthest, farthest)
}

// How many miles east and south it is of the chart's corner.
pub fn Spot.miles(self) -> Vec2 { vec2(F32(@x), F32(@y)) / parts_per_mile }

pub fn Spot.distance(self, to: Vec2) -> F32 { (@miles() - to).length() }
