// The three things that trains and buildings are made of: solid shapes, pools of light, and puffs.
import shading {
  Quad, Rgb, Rgba, Vec2, abs, black, exp, mix, noise, rgb, saturate, smoothstep, vec2,
}

pub const firelight: Rgb = rgb(1, 0.3, 0.045)
pub const lamplight: Rgb = rgb(1, 0.66, 0.27)

pub data Figures { shapes: List<Shape> = [], lights: List<Glow> = [], puffs: List<Puff> = [] }

// A surface gives back `paint` of the light that falls on it, and gives off `glow` of its own.
pub data Finish { paint: Rgb = black, glow: Rgb = black }

// ## Shapes

// A bar that may taper, or a disc about `from`. `girth` has its half widths at the two ends.
pub data Shape { from: Vec2, to: Vec2, girth: Vec2, finish: Finish, is_disc: Bool = false }

pub fn Figures.taper(edit self, from: Vec2, to: Vec2, widths: Vec2, finish: Finish) {
  @shapes.push(Shape { from, to, girth: widths / 2, finish })
}

pub fn Figures.bar(edit self, from: Vec2, to: Vec2, width: F32, finish: Finish) {
  @taper(from, to, vec2(width, width), finish)
}

pub fn Figures.disc(edit self, at: Vec2, radius: F32, finish: Finish) {
  to = at - vec2(0, 0.01)
  @shapes.push(Shape { from: at, to, girth: vec2(radius, radius), finish, is_disc: true })
}

pub fn Shape.quad(self, pixel_size: F32) -> Quad {
  Quad.stroke(@from, @to, max(@girth.x, @girth.y) + pixel_size)
}

pub fn Shape.color_at(self, at: Vec2, light: Rgb, pixel_size: F32) -> Rgba {
  length = max((@to - @from).length(), 0.001)
  heading = (@to - @from) / length
  ahead = (at - @from).dot(heading)
  aside = if @is_disc { at - @from } else { at - @from - heading * ahead }
  girth = mix(@girth.x, @girth.y, saturate(ahead / length))
  past_an_end = if @is_disc { -girth } else { abs(ahead - length / 2) - length / 2 }
  outside = max(aside.length() - girth, past_an_end)

  // The side that faces the moon is brighter, which makes a flat shape look round.
  roundness = 1 + aside.dot(vec2(0.6, -0.5)) / max(girth, aside.length() + 0.001)
  (@finish.paint * light * roundness + @finish.glow).with_alpha(
    saturate(0.5 - outside / pixel_size)
  )
}

// ## Light

// Light that falls all around, or in a beam if it has a `heading`. More `focus` narrows the beam.
pub data Glow { at: Vec2, reach: F32, color: Rgb, heading: Vec2 = Vec2.zero(), focus: F32 = 0 }

pub fn Figures.glow(edit self, at: Vec2, reach: F32, color: Rgb) {
  @lights.push(Glow { at, reach, color })
}

pub fn Glow.quad(self) -> Quad {
  if @focus == 0 { return Quad.square(@at, @reach) }
  across = @heading * (@reach / 2)
  Quad { center: @at + across, across, down: across.perpendicular() * (5 / @focus) }
}

pub fn Glow.color_at(self, at: Vec2) -> Rgba {
  offset = at - @at
  distance = offset.length() / @reach
  if @focus == 0 {
    return @color.with_alpha(smoothstep(1, 0, distance) / (1 + 30 * distance * distance))
  }

  off_axis = offset.cross(@heading) / max(offset.dot(@heading), 0.001) * @focus
  @color.with_alpha(exp(-off_axis * off_axis) * smoothstep(1, 0, distance) / (1 + 5 * distance))
}

// ## Puffs

// Smoke hides what's under it, by its `thickness`. A spark has none, and only glows.
pub data Puff { at: Vec2, radius: F32, thickness: F32 = 0, glow: Rgb = black }

pub fn Figures.spark(edit self, at: Vec2, radius: F32, glow: Rgb) {
  @puffs.push(Puff { at, radius, glow })
}

pub fn Puff.quad(self) -> Quad { Quad.square(@at, @radius) }

// The color is premultiplied.
pub fn Puff.color_at(self, at: Vec2, light: Rgb) -> Rgba {
  nearness = smoothstep(@radius, 0, (at - @at).length())
  cover = saturate(nearness * @thickness * (0.5 + noise(at * 3)))
  (light * (0.3 * cover) + @glow * nearness.powi(4)).with_alpha(cover)
}
