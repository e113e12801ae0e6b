// Which part of the plain is in the canvas. Sizes and positions on the screen are in CSS pixels.
import shading { Camera2d, Vec2, vec2 }
import extra/gestures { Motion, Placement }
import ./rules/charts

const most_zoom = 6.0

// The room that's kept for the words above the chart, and for the buttons below it.
pub data Margins { top: F32 = 75, bottom: F32 = 75 }

// `zoom` enlarges and moves the picture in which the whole chart fits between the margins.
pub data Viewport {
  size: Vec2 = vec2(960, 600),
  margins: Margins = Margins {},
  zoom: Placement = Placement {},
}

pub fn Viewport.unzoomed(self) -> Viewport { Viewport { size: @size, margins: @margins } }

// The enlarged picture always covers the canvas, so the chart can't be lost.
pub fn Viewport.follow(edit self, motion: Motion) {
  @zoom.follow(motion, min_scale: 1.0, max_scale: most_zoom)
  @resize(@size, @margins)
}

// Moves the view just enough to have a point well inside it, as far as its edges allow.
pub fn Viewport.bring_into_view(edit self, miles: Vec2) {
  pixel = @to_screen(miles)
  shift = (pixel.max(@size * 0.2).min(@size * 0.8) - pixel).to_f64()
  @follow(Motion { x: 0.0, y: 0.0, dx: shift.x, dy: shift.y })
}

// The nearest point that the view can be moved to show.
pub fn Viewport.nearest_in_reach(self, miles: Vec2) -> Vec2 {
  whole = @unzoomed()
  miles.max(whole.to_miles(Vec2.zero())).min(whole.to_miles(@size))
}

pub fn Viewport.resize(edit self, size: Vec2, margins: Margins) {
  @size = size
  @margins = margins
  @zoom.x = @zoom.x.clamp(F64(size.x) * (1.0 - @zoom.scale), 0.0)
  @zoom.y = @zoom.y.clamp(F64(size.y) * (1.0 - @zoom.scale), 0.0)
}

pub fn Viewport.pixels_per_mile(self) -> F32 {
  height = @size.y - @margins.top - @margins.bottom
  min(@size.x / charts.size.x, height / charts.size.y) * F32(@zoom.scale)
}

pub fn Viewport.to_screen(self, miles: Vec2) -> Vec2 {
  unzoomed_middle = (@size + vec2(0, @margins.top - @margins.bottom)) / 2
  middle = unzoomed_middle * F32(@zoom.scale) + vec2(F32(@zoom.x), F32(@zoom.y))
  middle + (miles - charts.size / 2) * @pixels_per_mile()
}

pub fn Viewport.to_miles(self, pixel: Vec2) -> Vec2 {
  (pixel - @to_screen(Vec2.zero())) / @pixels_per_mile()
}

pub fn Viewport.camera(self) -> Camera2d {
  Camera2d { top_left: @to_miles(Vec2.zero()), size: @size / @pixels_per_mile() }
}
