// The lighthouses, their beams, and the gulls that come to a burning lamp.
import math { tau }
import shading { Rgb, Vec2, direction, fract, mix, random, rgb, sin, vec2 }
import ../rules/charts { tower_height }
import ./figures { Figures, Finish, Glow }

const beam_color: Rgb = rgb(1.1, 0.85, 0.55)
const white_paint = Finish { paint: rgb(0.6, 0.6, 0.6), glow: rgb(0.04, 0.055, 0.09) }
const red_paint = Finish { paint: rgb(0.4, 0.04, 0.04), glow: rgb(0.025, 0.004, 0.008) }
const iron = Finish { paint: rgb(0.02, 0.025, 0.03), glow: rgb(0.012, 0.018, 0.03) }
const bands = 5

// `flame` runs from 0 for a dark lamp to 1 for one that's burning well.
pub fn add(edit figures: Figures, foot: Vec2, flame: F32, time: F32) {
  lantern = foot - vec2(0, tower_height + 0.38)
  add_tower(edit figures, foot, flame)
  if flame == 0 { return }
  figures.spark(lantern, 1.5, beam_color * (3 * flame))
  figures.glow(lantern, 10, beam_color * (2 * flame))
  heading = direction(time * 0.5 + foot.x)
  for way in [heading, heading * -1] {
    figures.lights.push(Glow {
      at: lantern,
      reach: 34,
      color: beam_color * (5 * flame),
      heading: way,
      focus: 11,
    })
  }

  for gull in 0..5 { add_gull(edit figures, lantern, gull, flame, time) }
}

fn add_tower(edit figures: Figures, foot: Vec2, flame: F32) {
  figures.taper(foot + vec2(0, 0.25), foot, vec2(1.6, 1.3), iron)
  for band in 0..bands {
    (low, high) = (F32(band) / bands, F32(band + 1) / bands)
    widths = vec2(mix(1.1, 0.62, low), mix(1.1, 0.62, high))
    paint = if band % 2 == 0 { white_paint } else { red_paint }
    figures.taper(
      foot - vec2(0, low * tower_height - 0.03),
      foot - vec2(0, high * tower_height),
      widths,
      paint,
    )
  }

  gallery = foot - vec2(0, tower_height)
  glass = Finish { glow: rgb(0.02, 0.05, 0.1) + beam_color * (5 * flame) }
  figures.bar(gallery, gallery - vec2(0, 0.62), 0.5, glass)
  figures.bar(gallery, gallery - vec2(0, 0.14), 0.95, iron)
  figures.taper(gallery - vec2(0, 0.6), gallery - vec2(0, 1), vec2(0.8, 0.04), red_paint)
}

fn add_gull(edit figures: Figures, lantern: Vec2, gull: Int, flame: F32, time: F32) {
  luck = fract(random(gull) + lantern.x * 0.37)
  orbit = vec2(2.2, 0.9) * (1 + luck)
  at = lantern + direction(time * (0.7 - luck * 0.35) + F32(gull) * tau / 5) * orbit - vec2(0, luck)
  lift = -0.1 + sin(time * 6 + luck * 20) * 0.12
  for wing in [vec2(-0.3, lift), vec2(0.3, lift)] {
    figures.taper(at, at + wing * flame, vec2(0.09, 0.02), white_paint)
  }
}
