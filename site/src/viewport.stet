// Which part of the plain is in the canvas. Sizes and positions on the screen are in CSS pixels.
import shading { Camera2d, Vec2, vec2 }
import ./charts

// The chart is fitted between the words above it and the buttons below.
const room_for_controls: F32 = 150

pub data Viewport { size: Vec2 = vec2(960, 600) }

pub fn Viewport.pixels_per_mile(self) -> F32 {
  height = max(@size.y - room_for_controls, @size.y * 0.7)
  min(@size.x / charts.size.x, height / charts.size.y)
}

pub fn Viewport.to_screen(self, miles: Vec2) -> Vec2 {
  (miles - charts.size / 2) * @pixels_per_mile() + @size / 2
}

pub fn Viewport.to_miles(self, pixel: Vec2) -> Vec2 {
  (pixel - @to_screen(Vec2.zero())) / @pixels_per_mile()
}

pub fn Viewport.camera(self) -> Camera2d {
  Camera2d { top_left: @to_miles(Vec2.zero()), size: @size / @pixels_per_mile() }
}
