// The heath, the hills and the sea. What never moves is painted once, and lit afresh in each frame.
import graphics { Sampler, Texture, Extent }
import shading {
  Camera2d, Rgb, Rgba, Vec2, abs, exp, floor, fract, noise, rgb, saturate, sin, smoothstep,
  transparent, vec2,
}
import ../rules/terrain { Patch }

pub const moonlight: Rgb = rgb(0.055, 0.088, 0.175)
const toward_the_moon: Vec2 = vec2(0.6, -0.8)

// Each pixel has the land's color, and in its alpha, how far inland it is.
pub fn paint(patches: [Patch], camera: Camera2d, width: Extent, height: Extent) -> Texture {
  pixel_size = camera.size.y / F32(height)
  texture = graphics.create_writable_texture(width, height)
  texture.fill((column, row) => {
    uv = (vec2(F32(column), F32(row)) + 0.5) / vec2(F32(width), F32(height))
    at = camera.top_left + camera.size * uv
    inland = terrain.inland(patches, at)
    shingle = rgb(0.36, 0.33, 0.27) * (0.6 + noise(at * 6) * 0.7)
    land = with_hills(heath(at, pixel_size), patches, at, pixel_size)
    shingle.mix(land, smoothstep(0.1, 0.8, inland)).with_alpha(inland)
  })

  texture
}

fn clouds(at: Vec2) -> F32 {
  turn = vec2(0.8, 0.6)
  finer = at.rotate(turn) * 2.1
  noise(at) * 0.55 + noise(finer) * 0.3 + noise(finer.rotate(turn) * 2.1) * 0.15
}

fn heath(at: Vec2, pixel_size: F32) -> Rgb {
  (grass, heather) = (rgb(0.095, 0.125, 0.095), rgb(0.075, 0.065, 0.07))
  cover = grass.mix(heather, smoothstep(0.35, 0.65, clouds(at * 0.17)))
  tufts = 0.45 + clouds(at * vec2(1.3, 3.2)) * 1.1
  with_trees(cover * tufts, at, pixel_size)
}

// Each square mile may have a pine, and they stand together in copses.
fn with_trees(ground: Rgb, at: Vec2, pixel_size: F32) -> Rgb {
  staggered = at + vec2(noise(vec2(floor(at.y), 0)) * 3, 0)
  square = staggered.map(floor)
  (luck, other_luck) = (noise(square * 7), noise(square * 13 + 5))
  if noise(square * 0.16 + 9) * 0.75 + noise(square * 3) * 0.25 < 0.66 { return ground }
  offset = staggered - square - vec2(0.27 + luck * 0.46, 0.72 + other_luck * 0.26)
  outside = max(abs(offset.x) - (offset.y + 0.7) * 0.34, offset.y)
  needles = rgb(0.02, 0.04, 0.03).mix(rgb(0.1, 0.19, 0.13), smoothstep(0, 0.15, offset.x))
  ground.mix(needles, smoothstep(pixel_size, 0, outside))
}

fn height(patches: [Patch], at: Vec2) -> F32 {
  ridges = 1 - abs(clouds(at * 0.33) * 2 - 1)
  (1 - exp(-max(terrain.upland(patches, at), 0) * 0.35)) * (1 + ridges * 2.6)
}

// The outermost contour is just where a mile begins to burn double.
fn with_hills(ground: Rgb, patches: [Patch], at: Vec2, pixel_size: F32) -> Rgb {
  upland = terrain.upland(patches, at)
  if upland < -0.5 { return ground }
  here = height(patches, at)
  facing = (here - height(patches, at + toward_the_moon * 0.1)) * 10
  slopes = (ground * 1.3).mix(rgb(0.27, 0.26, 0.25), smoothstep(0.2, 2.6, here))
  rock = slopes * (0.25 + saturate(0.5 + facing * 0.55) * 1.5)
  contours = smoothstep(0.12, 0, abs(fract(here * 1.6 + 0.5) - 0.5)) * 0.3
  edge = smoothstep(0.04 + pixel_size, 0, abs(upland)) * 0.07
  ground.mix(rock * (1 + contours), smoothstep(-pixel_size, pixel_size, upland)) + edge
}

// A pixel of the painted ground under the `light` that falls there.
pub fn shade(painted: Rgba, light: Rgb, at: Vec2, time: F32) -> Rgb {
  mist = smoothstep(0.35, 0.85, clouds(at * vec2(0.07, 0.15) - vec2(time * 0.03, 0)))
  land = painted.rgb() * light
  surface = sea(-painted.a, light, at, time).mix(land, smoothstep(-0.04, 0.04, painted.a))
  surface + light * (0.05 * mist) + (light - moonlight) * 0.045
}

fn sea(offshore: F32, light: Rgb, at: Vec2, time: F32) -> Rgb {
  if offshore < -0.1 { return rgb(0, 0, 0) }
  swell = noise(at * vec2(0.9, 4.5) + vec2(time * 0.2, time * 0.5))
    * noise(at * vec2(1.7, 6) - vec2(time * 0.3, time * 0.4))
  moon_path = exp(-((at.x - 61 + at.y * 0.12) / 5).powi(2))
  glitter = smoothstep(0.62 - moon_path * 0.22, 0.9, swell) * (0.25 + moon_path * 1.6)
  breakers =
    smoothstep(0.6, 1, sin(offshore * 7 + time * 1.2 + noise(at * 0.6) * 7)) * exp(-offshore * 1.6)
  depths = rgb(0.012, 0.04, 0.075).mix(rgb(0.05, 0.17, 0.19), exp(-offshore * 0.5))
  (depths * (0.8 + swell) + glitter + breakers * 0.45) * light
}
