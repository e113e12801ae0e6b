// Helpers for page tests that press, steer to or look at a place on the plain.
//
// A place is always in miles. These work on any screen and at any zoom, with or without a GPU,
// since `sight` asks the page where it has put the chart.
import shading { Vec2, direction, vec2 }
import test_tabs { BoundingBox, BrowserTab, TestColor, css }
import ../rules/fixtures { smoothly }
import ./tabs { chart_in }

// ## From miles to pixels

// Where the page has put its chart. `corner` is a pixel, and `scale` is the pixels in a mile.
pub data Sighting { corner: Vec2, scale: F32 }

pub fn Sighting.pixel(self, place: Vec2) -> Vec2 { @corner + place * @scale }
pub fn Sighting.miles(self, pixel: Vec2) -> Vec2 { (pixel - @corner) / @scale }

// It goes by the cursor, which has to be at the mine, and by the name below the first light.
pub fn sight(tab: BrowserTab) -> Sighting {
  chart = chart_in(tab)
  (mine, name) = (chart.mine.miles(), chart.lights[0].at.miles() + vec2(0, 1.8))
  at_mine = position_of(tab, css(".cursor"))
  at_name = position_of(tab, css(".sign", showing: chart.lights[0].name))
  scale = (at_name - at_mine).length() / (name - mine).length()
  sighting = Sighting { corner: at_mine - mine * scale, scale }
  if (sighting.pixel(name) - at_name).length() > 0.1 { panic("the cursor has left the mine") }
  sighting
}

// An element's style is more exact than its bounding box, which the browser rounds.
fn position_of(tab: BrowserTab, target: Str) -> Vec2 {
  style = tab.attribute(target, "style") else panic("it has no style")
  [left, top] = ["left:", "top:"].filter_map(side => pixels_after(style, side)) else {
    panic("its style gives no position")
  }

  vec2(left, top)
}

fn pixels_after(style: Str, side: Str) -> F32? {
  (figure, _) = (try style.cut_text(side).1).cut_text("px")
  F32(try figure.trim().to_float())
}

pub fn middle_of(box: BoundingBox) -> Vec2 {
  vec2(F32(box.x + box.width / 2.0), F32(box.y + box.height / 2.0))
}

// ## The mouse and a finger
// These fail if anything but the plain is there to be pressed.

pub fn point_at(tab: BrowserTab, place: Vec2) { point_with(tab, sight(tab), place) }

fn point_with(tab: BrowserTab, sighting: Sighting, place: Vec2) {
  pixel = sighting.pixel(place).to_f64()
  tab.point_at(css("canvas"), pixel.x, pixel.y)
}

pub fn click_at(tab: BrowserTab, place: Vec2) { drag_through(tab, [place]) }

pub fn right_click_at(tab: BrowserTab, place: Vec2) {
  point_at(tab, place)
  tab.right_click(css("canvas"))
}

// Presses at the first place, jumps to each of the others, and lets go.
pub fn drag_through(tab: BrowserTab, places: [Vec2]) {
  sighting = sight(tab)
  point_with(tab, sighting, places[0])
  tab.pointer_down()
  for place in places[1..] { point_with(tab, sighting, place) }
  tab.pointer_up()
}

// The same, but in short steps, as a hand moves.
pub fn drag_smoothly(tab: BrowserTab, corners: [Vec2]) {
  drag_through(tab, [corners[0]] + smoothly(corners))
}

pub fn touch_at(tab: BrowserTab, place: Vec2) {
  hold_finger(tab, [place])
  tab.finger_up()
}

// Puts a finger on the first place, slides it to each of the others, and keeps it down.
pub fn hold_finger(tab: BrowserTab, places: [Vec2]) {
  sighting = sight(tab)
  pixels = places.map(place => sighting.pixel(place).to_f64())
  tab.finger_down(css("canvas"), pixels[0].x, pixels[0].y)
  for pixel in pixels[1..] { tab.finger_move(css("canvas"), pixel.x, pixel.y) }
}

// ## The keys
// These count presses of the arrows, each of which is half a mile.

pub fn steer(tab: BrowserTab, east: Int, south: Int) {
  for (steps, back, on) in [(east, "left", "right"), (south, "up", "down")] {
    arrow = if steps < 0 { back } else { on }
    for _ in 0..steps.abs() / 8 { tab.press("shift+{arrow}") }
    for _ in 0..steps.abs() % 8 { tab.press(arrow) }
  }
}

// The cursor has to be at the mine, and is brought back there.
pub fn drag_from_the_mine(tab: BrowserTab, east: Int, south: Int) {
  for key in ["b", "space"] { tab.press(key) }
  steer(tab, east, south)
  tab.press("space")
  steer(tab, -east, -south)
}

// ## The picture
// Call `draw_frame` or `pass_time` first.

pub fn color_at(tab: BrowserTab, place: Vec2) -> TestColor { color_with(tab, sight(tab), place) }

fn color_with(tab: BrowserTab, sighting: Sighting, place: Vec2) -> TestColor {
  // Rounding in the sighting mustn't tip a place that's on a pixel's edge into the pixel before.
  pixel = (sighting.pixel(place) + 0.01).to_f64()
  tab.color_at(css("canvas"), pixel.x, pixel.y)
}

// Whether a pixel passes a test, on a cross that reaches five pixels from a place.
pub fn any_near(tab: BrowserTab, place: Vec2, passes: fn(TestColor) -> Bool) -> Bool {
  sighting = sight(tab)
  shifts = List.filled_by(11, k => F32(k - 5) / sighting.scale)
  shifts
    .flat_map(shift => [vec2(shift, 0), vec2(0, shift)])
    .any(offset => passes(color_with(tab, sighting, place + offset)))
}

// Whether a marker circles a place. It's made of turning dashes, so only some of the ring is there.
pub fn is_ringed(tab: BrowserTab, place: Vec2, passes: fn(TestColor) -> Bool) -> Bool {
  sighting = sight(tab)
  ring = List.filled_by(21, k => place + direction(F32(k) * 0.3) * 0.7)
  ring.count(point => passes(color_with(tab, sighting, point))) >= 7
}

// Whether the lantern is blazing on the lighthouse that stands at a place.
pub fn is_lit(tab: BrowserTab, foot: Vec2) -> Bool { color_at(tab, foot - vec2(0, 3)).b > 230 }

pub fn is_red(color: TestColor) -> Bool { color.r > 170 and color.g < 100 and color.b >= color.g }
pub fn is_fire(color: TestColor) -> Bool { color.r > 230 and color.g > 150 and color.b < color.g }
pub fn is_green(color: TestColor) -> Bool { color.g > 180 and color.r < color.g - 40 }
pub fn is_white(color: TestColor) -> Bool { min(color.r, min(color.g, color.b)) > 170 }
