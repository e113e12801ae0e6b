// Which part of the plain is in the canvas. Sizes and positions on the screen are in CSS pixels.
import shading { Camera2d, Vec2, vec2 }
import extra/gestures { Motion, Placement }
import ./rules/charts

// The chart is fitted between the words above it and the buttons below.
const room_for_controls: F32 = 150
const most_zoom = 6.0

// `zoom` enlarges and moves the picture in which the whole chart fits.
pub data Viewport { size: Vec2 = vec2(960, 600), zoom: Placement = Placement {} }

// The enlarged picture always covers the canvas, so the chart can't be lost.
pub fn Viewport.follow(edit self, motion: Motion) {
  @zoom.follow(motion, min_scale: 1.0, max_scale: most_zoom)
  @resize(@size)
}

pub fn Viewport.resize(edit self, size: Vec2) {
  @size = size
  @zoom.x = @zoom.x.clamp(F64(size.x) * (1.0 - @zoom.scale), 0.0)
  @zoom.y = @zoom.y.clamp(F64(size.y) * (1.0 - @zoom.scale), 0.0)
}

pub fn Viewport.pixels_per_mile(self) -> F32 {
  height = max(@size.y - room_for_controls, @size.y * 0.7)
  min(@size.x / charts.size.x, height / charts.size.y) * F32(@zoom.scale)
}

pub fn Viewport.to_screen(self, miles: Vec2) -> Vec2 {
  middle = @size / 2 * F32(@zoom.scale) + vec2(F32(@zoom.x), F32(@zoom.y))
  middle + (miles - charts.size / 2) * @pixels_per_mile()
}

pub fn Viewport.to_miles(self, pixel: Vec2) -> Vec2 {
  (pixel - @to_screen(Vec2.zero())) / @pixels_per_mile()
}

pub fn Viewport.camera(self) -> Camera2d {
  Camera2d { top_left: @to_miles(Vec2.zero()), size: @size / @pixels_per_mile() }
}
