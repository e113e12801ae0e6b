// What a sign says, and how much room each word on the plain takes. The figures in pixels follow
// style.css, with a little to spare for a wider font, and the results are in miles.
import shading { Vec2, vec2 }
import ./lettering { Rectangle }
import ./rules/charts { Chart, Light }
import ./rules/plan { Working }
import ./viewport { Viewport }

// With fewer pixels to a mile than this, there's no room for the small print.
const least_scale: F32 = 11

pub fn figure(line: Working) -> Text {
  if line.is_impossible() { "Impossible" } else { "×{line.shuttles.with_commas()}" }
}

pub fn small_print(chart: Chart, line: Working) -> Text {
  if line.is_impossible() {
    "burns {line.stage.round_trip()}, holds {chart.capacity}"
  } else {
    "leaves {line.payload}"
  }
}

// What the words are set on. `scale` is how many pixels there are to a mile, and `clearing` is the
// part of the plain that's clear of the heading and the buttons when it's unzoomed.
pub data Sheet { scale: F32, clearing: Rectangle }

pub fn Sheet.of(sight: Viewport) -> Sheet {
  whole = sight.unzoomed()
  pixels = sight.size - vec2(0, sight.margins.top + sight.margins.bottom)
  clearing = Rectangle { middle: charts.size / 2, size: pixels / whole.pixels_per_mile() }
  Sheet { scale: sight.pixels_per_mile(), clearing }
}

pub fn Sheet.is_cramped(self) -> Bool { @scale < least_scale }

// The room for one character of a sign's figure, in miles.
pub fn Sheet.character(self) -> Vec2 {
  (if @is_cramped() { vec2(7, 13) } else { vec2(9.5, 17) }) / @scale
}

pub fn Sheet.name_room(self, light: Light) -> Rectangle {
  letters = F32(light.name.size)
  pixels = if @is_cramped() { vec2(6 * letters, 13) } else { vec2(max(9 * letters, 52), 32) }
  Rectangle { middle: light.at.miles() + vec2(0, 1.8), size: pixels / @scale }
}

pub fn Sheet.letter_size(self) -> Vec2 { vec2(12, 14) / @scale }

pub fn Sheet.sign_size(self, chart: Chart, line: Working, has_small_print: Bool) -> Vec2 {
  size = @character() * vec2(F32(figure(line).char_count()), 1)
  if not has_small_print { return size }
  size.max(vec2(6 * F32(small_print(chart, line).size), 30) / @scale)
}
