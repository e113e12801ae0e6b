import test_tabs { TestColor, css, open_tab }
import ./rules/atlas
import ./rules/charts { Sketch }
import ./rules/fixtures { good_track }
import ./rules/laying
import ./tabs { draw_frame, is_ringed, open_on, open_page, saved_logbook, stages, stroke }

with test_tabs

test "the sum is set out from the lights back to the mine" {
  tab = open_tab("/")
  tab.click("The sum")
  expect tab.texts(css("th"))
    == ["Stage", "Round trip", "Wants", "Leaves", "Trains", "Fuel", "Draws"]
  expect tab.texts(css("td")).chunks(7).map(cells => cells.join(" ")) == [
    "C → Seal Rock 32 6 0 — — —",
    "E → Gull Point 26 4 6 1 26 30",
    "D → E 18 30 14 3 54 84",
    "C → D 16 84 16 6 96 180",
    "B → C 16 180 16 12 192 372",
    "A → B 18 372 14 27 486 858",
    "Mine → A 16 858 16 54 864 1,722",
  ]
  expect tab.texts(css(".depot-name")) == ["A", "B", "C", "D", "E"]
}

test "every column of the sum is in sight, on a desk and on a phone" {
  set_time_limit(20m)
  tab = open_tab("/")
  tab.click("The sum")
  for width in [1280, 390, 320] {
    tab.resize(width, 700)
    last = tab.bounding_box(css("th", text: "Draws"))
    expect last.x + last.width <= F64(width) - 8.0
  }
}

test "the surveyor speaks only when asked, on each chart" {
  tab = open_tab("/")
  tab.click("The sum")
  tab.click("Ask the surveyor")
  expect tab.is_visible("With depots on the blue rings, this track would need 1,278 a night.")
  tab.click("Charts")
  tab.click("Hogback")
  expect tab.is_visible("No track reaches a depot or a light yet.")
    and tab.count(css(".opinion")) == 0
  tab.click("Ask the surveyor")
  expect tab.is_visible("Take the track to every light first.")
}

fn is_blue(color: TestColor) -> Bool { color.b > 230 and color.r < 170 }

test "the surveyor's rings are drawn where the depots should go" {
  set_time_limit(20m)
  chart = atlas.all[0]
  opening = laying.build(chart, chart.opening)
  best = surveyor.survey(opening, chart.capacity) else panic("there's no survey")
  tab = open_page()

  // The panel is 440 pixels wide, so this leaves the canvas at its usual size.
  tab.resize(1400, 640)
  tab.click("The sum")
  tab.click("Ask the surveyor")
  draw_frame(tab)
  at = opening.posts[best.depots.max() else mine].at.miles().to_f64()
  expect is_ringed(tab, at.x, at.y, is_blue)
}

test "the surveyor draws no rings while a light is still to be reached" {
  set_time_limit(20m)
  (tab, chart) = (open_page(), atlas.all[3])
  tab.click("Charts")
  tab.click(chart.name)
  stroke(tab, [(6.0, 16.0), (30.0, 10.0), (46.0, 5.0), (43.0, 12.0), (47.0, 16.0), (55.0, 16.0)])
  tab.resize(1400, 640)
  tab.click("The sum")
  tab.click("Ask the surveyor")
  expect stages(tab) == ["Mine → Faith", "Faith → Hope"]
  expect tab.is_visible("Take the track to every light first.")

  // These are the depots that would serve the two lights that have been reached.
  line = saved_logbook(tab).railway(chart) else panic("nothing was saved")
  partial = surveyor.survey(line, chart.capacity) else panic("there's no survey")
  draw_frame(tab)
  for post in partial.depots[..2] {
    at = line.posts[post].at.miles().to_f64()
    expect not is_ringed(tab, at.x, at.y, is_blue)
  }
}

// reckoning.stet's claim watches the rings meanwhile.
test "on every chart, the surveyor gives a figure just when no light is missing" {
  set_time_limit(20m)
  number = each(0..atlas.all.size)
  chart = atlas.all[number]
  missing = chart.lights.get(each(0..=chart.lights.size))
  var line = laying.build(chart, Sketch { lines: good_track(number) })
  if missing is some(light) and line.post_at(light.at) is some(post) { line.lift(chart, post) }
  tab = open_on(chart, line)
  tab.click("The sum")
  tab.click("Ask the surveyor")
  expect tab.has_text(css(".opinion"), "With depots on the blue rings") == (missing is none)
  expect tab.is_visible("Take the track to every light first.") == (missing is not none)
}
