import shading { vec2 }

// Another rectangle, of two miles by four, beside one of six by two that's at (10, 10).
fn overlaps_at(x: F32, y: F32) -> Bool {
  wide = Rectangle { middle: vec2(10, 10), size: vec2(6, 2) }
  wide.overlaps(Rectangle { middle: vec2(x, y), size: vec2(2, 4) })
}

test overlaps_at {
  10, 10     => true
  13.9, 12.9 => true
  6.1, 7.1   => true
  14, 10     => false
  6, 10      => false
  10, 13     => false
  10, 7      => false
}
