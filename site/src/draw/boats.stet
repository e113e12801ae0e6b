// A boat lies off each light. It rides with bare masts in the dark, and makes sail once it can see.
import math { tau }
import shading { Vec2, direction, rgb, sin, vec2 }
import ../rules/charts
import ../rules/terrain { Patch }
import ./figures { Figures, Finish, lamplight }

const hull = Finish { paint: rgb(0.12, 0.06, 0.04), glow: rgb(0.01, 0.012, 0.02) }
const spar = Finish { paint: rgb(0.3, 0.3, 0.3) }
const canvas = Finish { paint: rgb(0.6, 0.55, 0.45) }
const miles_off: F32 = 6.5

// The most open water near a light, preferring any that's on the chart.
pub fn anchorage(patches: [Patch], light: Vec2) -> Vec2 {
  around = List.filled_by(12, k => light + direction(F32(k) * tau / 12) * miles_off)
  best = around.min_by(point => {
    off_the_chart = (point - point.max(vec2(2, 3)).min(charts.size - 2)).length()
    ((terrain.inland(patches, point) + off_the_chart * 2) * 100).to_int_clamped()
  })

  best else light
}

pub fn add(edit figures: Figures, anchor: Vec2, flame: F32, time: F32) {
  at = anchor + vec2(sin(time * 0.13 + anchor.x) * 0.6, sin(time * 1.1 + anchor.y) * 0.06)
  forward = direction(sin(time * 0.9 + anchor.x) * 0.08)
  up = forward.perpendicular() * -1
  figures.taper(at, at + up * 0.26, vec2(1, 1.55), hull)
  for (along, height) in [(F32(-0.3), F32(1.5)), (0.36, 1.15)] {
    step = at + forward * along + up * 0.26
    figures.bar(step, step + up * height, 0.05, spar)
    figures.taper(
      step + up * 0.14,
      step + up * (0.2 + (height - 0.3) * flame),
      vec2(0.6, 0.14),
      canvas,
    )
  }

  figures.spark(at - forward * 0.75 + up * 0.4, 0.3, lamplight * (0.3 + 3 * flame))
  figures.glow(at + up * 0.4, 3.5, lamplight * (0.8 * flame))
}
