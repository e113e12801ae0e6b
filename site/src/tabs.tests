// Helpers for tests that open the page and look at it.
import json
import shading { Vec2, vec2 }
import test_tabs { BoundingBox, BrowserTab, TestColor, css, open_blank_tab, open_tab, wait }
import ./logbook { Leaf, Logbook }
import ./rules/charts { Chart }
import ./rules/drafting { Number }
import ./rules/fixtures { smoothly }
import ./rules/numbered
import ./rules/railway { Post, Railway }
import ./viewport { Viewport }

// At this size a mile is 15 pixels, and the chart's corner is at (0, 80).
pub fn open_page() -> BrowserTab {
  tab = open_blank_tab()
  tab.add_gpu()
  tab.resize(960, 640)
  tab.set_frame_rate(10)
  tab.visit("/")
  tab.set_gpu_drawing(false)
  wait(200ms)
  tab
}

pub fn on_screen(x: F64, y: F64) -> (F64, F64) { (x * 15.0, y * 15.0 + 80.0) }

pub fn point_at(tab: BrowserTab, x: F64, y: F64) {
  (left, top) = on_screen(x, y)
  tab.point_at(css("canvas"), left, top)
}

// Presses at the first point, passes through the rest, and lets go. One point alone is a tap.
pub fn stroke(tab: BrowserTab, points: [(F64, F64)]) {
  tab.set_gpu_drawing(false)
  point_at(tab, points[0].0, points[0].1)
  tab.pointer_down()
  for (x, y) in points[1..] { point_at(tab, x, y) }
  tab.pointer_up()
}

// With no GPU, the page never measures its canvas, and so keeps its first viewport.
pub fn point_without_a_gpu(tab: BrowserTab, x: F32, y: F32) {
  pixel = Viewport {}.to_screen(vec2(x, y)).to_f64()
  tab.point_at(css("canvas"), pixel.x, pixel.y)
}

pub fn tap_without_a_gpu(tab: BrowserTab, x: F32, y: F32) {
  point_without_a_gpu(tab, x, y)
  tab.pointer_down()
  tab.pointer_up()
}

pub fn drag_without_a_gpu(tab: BrowserTab, corners: [(F32, F32)]) {
  point_without_a_gpu(tab, corners[0].0, corners[0].1)
  tab.pointer_down()
  for point in smoothly(corners.map(((x, y)) => vec2(x, y))) {
    point_without_a_gpu(tab, point.x, point.y)
  }

  tab.pointer_up()
}

// Moves the cursor by so many half miles east and south.
pub fn steer(tab: BrowserTab, east: Int, south: Int) {
  for (steps, back, on) in [(east, "left", "right"), (south, "up", "down")] {
    arrow = if steps < 0 { back } else { on }
    for _ in 0..steps.abs() / 8 { tab.press("shift+{arrow}") }
    for _ in 0..steps.abs() % 8 { tab.press(arrow) }
  }
}

// Opens the page on a chart that has a railway saved.
pub fn open_on(chart: Chart, line: Railway) -> BrowserTab {
  var book = Logbook()
  book.last_chart = chart.name
  expect book.save_change(chart, line, line)
  open_with(json.encode(book))
}

// Opens the page in a browser that has a logbook already, which is given as JSON.
pub fn open_with(logbook: Str) -> BrowserTab {
  tab = open_blank_tab()
  tab.store(:local, "logbook", logbook)
  tab.visit("/")
  tab
}

// A logbook with one entry, for Gull Point, as it was saved before best railways were kept.
pub fn older_logbook(miles: [Post], best: Int) -> Text {
  saved = miles.map(
    it => "\{'x':{it.at.x},'y':{it.at.y},'parent':{it.parent},'has_depot':{it.has_depot}}"
  )
  entry = "\{'miles':[{saved.join(",")}],'best':{best}}"
  "\{'last_chart':'','entries':\{'Gull Point':{entry}}}".replace("'", `"`)
}

pub fn open_chart(name: Str) -> BrowserTab {
  tab = open_tab("/")
  tab.click("Charts")
  tab.click(name)
  tab
}

pub fn saved_logbook(tab: BrowserTab) -> Logbook {
  json.decode<Logbook>(tab.stored(:local, "logbook") else return Logbook())
}

// The stages that the sum lists, from the mine outward. It has to be open.
pub fn stages(tab: BrowserTab) -> List<Text> {
  tab.texts(css("td")).chunks(7).map(cells => cells[0]).reversed()
}

// The lumps mined, stored, carried and burned, as the page shows them.
pub fn ledger(tab: BrowserTab) -> List<Int> {
  tab.texts(css(".ledger b")).filter_map(figure => figure.replace(",", "").to_int())
}

pub fn bill(tab: BrowserTab) -> Text { tab.texts(css(".needed b")).join("") }

// Drawing in software is slow, so it's done only when a test is about to look.
pub fn draw_frame(tab: BrowserTab) {
  tab.set_gpu_drawing(true)
  wait(200ms)
}

// Lets some time go by, and draws only its end.
pub fn pass_time(tab: BrowserTab, time: Duration) {
  tab.set_gpu_drawing(false)
  wait(time - 200ms)
  draw_frame(tab)
}

// The color that's drawn at a point of the chart, which is given in miles.
pub fn color_at(tab: BrowserTab, x: F64, y: F64) -> TestColor {
  (left, top) = on_screen(x, y)
  tab.color_at(css("canvas"), left, top)
}

// Whether a pixel passes a test, on a cross that reaches a third of a mile from a point.
pub fn any_near(tab: BrowserTab, x: F64, y: F64, passes: fn(TestColor) -> Bool) -> Bool {
  for pixels in -5..=5 {
    shift = F64(pixels) / 15.0
    if passes(color_at(tab, x + shift, y)) or passes(color_at(tab, x, y + shift)) { return true }
  }

  false
}

// Whether a marker circles a point. It's made of turning dashes, so only some of the ring is there.
pub fn is_ringed(tab: BrowserTab, x: F64, y: F64, passes: fn(TestColor) -> Bool) -> Bool {
  angles = List.filled_by(21, k => F64(k) * 0.3)
  angles.count(angle => passes(color_at(tab, x + 0.7 * angle.cos(), y + 0.7 * angle.sin()))) >= 7
}

pub fn is_red(color: TestColor) -> Bool { color.r > 170 and color.g < 100 and color.b >= color.g }
pub fn is_fire(color: TestColor) -> Bool { color.r > 230 and color.g > 150 and color.b < color.g }
pub fn is_green(color: TestColor) -> Bool { color.g > 180 and color.r < color.g - 40 }
pub fn is_white(color: TestColor) -> Bool { min(color.r, min(color.g, color.b)) > 170 }

// Whether the lantern is blazing on the lighthouse that stands at a point.
pub fn is_lit(tab: BrowserTab, x: F64, y: F64) -> Bool { color_at(tab, x, y - 3.0).b > 230 }

pub fn open_number(tab: BrowserTab, number: Str) {
  tab.click("Charts")
  tab.type("Chart number", number)
  tab.click("Open")
}

pub fn chart_name(tab: BrowserTab) -> Text { tab.texts(css(".heading h2")).join("") }

// The names in the list of charts, each with its stars and its figure if it has any.
pub fn listed(tab: BrowserTab) -> List<Text> {
  tab.click("Charts")
  (rows, small_print) = (tab.texts(css(".charts button")), tab.texts(css(".charts small")))
  tab.press("escape")
  List.filled_by(rows.size, i => rows[i].replace(small_print[i], " ").words().list().join(" "))
}

// What the browser has saved for a numbered chart.
pub fn shelved_logbook(tab: BrowserTab, number: Number) -> Logbook {
  text = tab.stored(:local, "chart/{number}") else return Logbook()
  json.decode<Leaf>(text).to_logbook("Chart {number}")
}

// Saves some railways on a numbered chart, one after another, as another tab would.
pub fn shelve(tab: BrowserTab, number: Number, lines: [Railway], is_heard: Bool = true) {
  chart = numbered.chart(number)
  var book = shelved_logbook(tab, number)
  for line in lines {
    expect book.save_change(chart, book.railway(chart) else line, line)
  }

  tab.store(:local, "chart/{number}", json.encode(book.leaf(chart.name)), is_heard: is_heard)
}

// Drags by key from the mine of a chart that's just been opened, by so many half miles.
pub fn drag_from_the_mine(tab: BrowserTab, east: Int, south: Int) {
  for key in ["b", "space"] { tab.press(key) }
  steer(tab, east, south)
  tab.press("space")
  steer(tab, -east, -south)
}

// ## Other screens

// Opens the page on a screen of some size. Its storage may be filled before it visits an address.
pub fn open_screen(width: Int, height: Int, browser: Str = "tab") -> BrowserTab {
  tab = open_blank_tab(browser: browser)
  tab.add_gpu()
  if min(width, height) < 500 { tab.add_touch_screen() }
  tab.resize(width, height)
  tab.set_frame_rate(10)
  tab.set_gpu_drawing(false)
  tab
}

// The page measures its canvas at the next frame.
pub fn settle(tab: BrowserTab) {
  tab.set_gpu_drawing(false)
  wait(200ms)
}

pub fn load(tab: BrowserTab, address: Str) {
  tab.visit(address)
  settle(tab)
}

pub fn middle_of(box: BoundingBox) -> Vec2 {
  vec2(F32(box.x + box.width / 2.0), F32(box.y + box.height / 2.0))
}

// Where the page has put its chart. `corner` is a pixel, and `scale` is the pixels in a mile.
pub data Sighting { corner: Vec2, scale: F32 }

// It goes by the cursor, which has to be still at the mine, and by the first light's name.
pub fn Sighting.take_from(tab: BrowserTab, chart: Chart) -> Sighting {
  at_mine = middle_of(tab.bounding_box(css(".cursor")))
  at_name = middle_of(tab.bounding_boxes(css(".light-name"))[0])
  miles = (chart.lights[0].at.miles() + vec2(0, 1.8) - chart.mine.miles()).length()
  scale = (at_name - at_mine).length() / miles
  Sighting { corner: at_mine - chart.mine.miles() * scale, scale }
}

pub fn Sighting.pixel(self, miles: Vec2) -> Vec2 { @corner + miles * @scale }
pub fn Sighting.miles(self, pixel: Vec2) -> Vec2 { (pixel - @corner) / @scale }

// These fail if anything but the plain is there to be pressed.
pub fn touch(tab: BrowserTab, pixel: Vec2) {
  tab.finger_down(css("canvas"), F64(pixel.x), F64(pixel.y))
  tab.finger_up()
}

pub fn click_at(tab: BrowserTab, pixel: Vec2) {
  tab.point_at(css("canvas"), F64(pixel.x), F64(pixel.y))
  tab.pointer_down()
  tab.pointer_up()
}

// Opens a numbered chart and The sum, and lays the surveyor's railway.
pub fn open_his(number: Number, width: Int, height: Int) -> BrowserTab {
  tab = open_screen(width, height)
  load(tab, "/?chart={number}")
  for target in ["The sum", "Lay the surveyor's railway", "Lay it"] { tab.click(target) }
  settle(tab)
  tab
}
