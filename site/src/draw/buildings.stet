// The mine, the depots and their heaps. They're drawn upright, as on an old pictorial map.
import math { tau }
import shading { Rgb, Vec2, direction, fract, noise, random, rgb, vec2 }
import ./figures { Figures, Finish, Puff, firelight, lamplight }

const iron = Finish { paint: rgb(0.008, 0.008, 0.012) }
const brick = Finish { paint: rgb(0.2, 0.09, 0.07) }
const slate = Finish { paint: rgb(0.025, 0.04, 0.08), glow: rgb(0.02, 0.03, 0.06) }
const whitewash = Finish { paint: rgb(0.3, 0.36, 0.42), glow: rgb(0.03, 0.04, 0.06) }
const window = Finish { glow: lamplight * 2.5 }
const signal_green = rgb(0.1, 1, 0.6)

// A heap is a pyramid with up to this many rows, and each lump that's drawn stands for a few.
const heap_rows = 6
const lumps_per_lump_drawn = 2

pub fn add_mine(edit figures: Figures, at: Vec2, mined: Int, time: F32) {
  figures.glow(at + vec2(-1, -1.6), 7, lamplight * 2)
  chimney_top = at + vec2(-2.7, -3.5)
  figures.taper(at + vec2(-2.7, 0), chimney_top, vec2(0.55, 0.32), brick)
  add_plume(edit figures, chimney_top, time)
  add_shed(edit figures, at + vec2(-2, 0.3), vec2(2, 1))

  axle = at + vec2(-0.2, -2.7)
  for foot in [vec2(-0.75, 0.2), vec2(0.35, 0.2), vec2(-1.6, -1.1)] {
    figures.bar(at + foot, axle, 0.15, iron)
  }

  for level in 1..=3 {
    half = vec2(F32(level) * 0.14, 0)
    middle = axle + vec2(0, F32(level) * 0.72)
    figures.bar(middle - half, middle + half, 0.1, iron)
  }

  // The winding wheel turns once for every 2,000 lumps, so it shows how hard the mine is working.
  add_wheel(edit figures, axle, F32(mined % 2000) / 2000 * tau)
}

fn add_wheel(edit figures: Figures, axle: Vec2, angle: F32) {
  for spoke in 0..12 {
    rim = axle + direction(angle + F32(spoke) * tau / 12) * 0.72
    figures.bar(
      rim,
      axle + direction(angle + (F32(spoke) + 1.1) * tau / 12) * 0.72,
      0.13,
      whitewash,
    )
    if spoke % 2 == 0 { figures.bar(axle, rim, 0.07, whitewash) }
  }
}

fn add_plume(edit figures: Figures, from: Vec2, time: F32) {
  for puff in 0..14 {
    age = fract(time * 0.16 + F32(puff) / 14)
    at = from + vec2(age * age * 3 + (random(puff) - 0.5) * age, -age * 3.5)
    glow = firelight * (0.25 * (1 - age).powi(3))
    figures.puffs.push(Puff { at, radius: 0.3 + age * 1.2, thickness: (1 - age) * 0.7, glow })
  }
}

// `foot` is the middle of the bottom of its wall.
fn add_shed(edit figures: Figures, foot: Vec2, size: Vec2) {
  eaves = foot - vec2(0, size.y)
  figures.bar(foot, eaves, size.x, whitewash)
  figures.taper(eaves, eaves - vec2(0, 0.55), vec2(size.x + 0.35, size.x - 0.5), slate)
  for side in [vec2(-0.25, -0.35), vec2(0.25, -0.35)] {
    sill = foot + side * size
    figures.bar(sill + vec2(0, 0.05), sill - vec2(0, 0.35), 0.36, iron)
    figures.bar(sill, sill - vec2(0, 0.3), 0.26, window)
  }
}

// The green lamp stands on the track itself, where the player takes hold of the depot.
pub fn add_depot(edit figures: Figures, at: Vec2) {
  add_shed(edit figures, at + vec2(0, -0.7), vec2(1.3, 0.7))
  figures.glow(at + vec2(0, -0.2), 3.5, lamplight * 1.2)
  figures.disc(at, 0.4, Finish { glow: signal_green * 0.7 })
  figures.disc(at, 0.3, iron)
  figures.disc(at, 0.15, Finish { glow: signal_green * 2 })
}

// The heap grows from its left corner a slope at a time, so that it's always close to a pyramid.
pub fn add_heap(edit figures: Figures, at: Vec2, lumps: Int) {
  var left = lumps.ceil_div(lumps_per_lump_drawn)
  for slope in 0..heap_rows {
    for row in 0..=slope {
      if left == 0 { return }
      left -= 1
      center = at + vec2((F32(slope) - F32(row) / 2) * 0.27, F32(row) * -0.22)
      figures.disc(center, 0.17, Finish { glow: rgb(0.13, 0.15, 0.22) })
      figures.disc(center + vec2(-0.025, 0.03), 0.15, Finish {})
    }
  }
}

pub fn add_smoldering(edit figures: Figures, at: Vec2, time: F32) {
  flicker = 0.6 + noise(at + time * 7)
  figures.spark(at, 0.7, firelight * (4 * flicker))
  figures.glow(at, 3, firelight * flicker)
  add_plume(edit figures, at, time * 2)
}

// A slowly turning ring of dashes, to point out a milepost.
pub fn add_marker(edit figures: Figures, at: Vec2, glow: Rgb, time: F32) {
  for dash in 0..8 {
    angle = time * 0.6 + F32(dash) * tau / 8
    figures.bar(at + direction(angle) * 0.7, at + direction(angle + 0.5) * 0.7, 0.1, Finish {
      glow,
    })
  }
}
