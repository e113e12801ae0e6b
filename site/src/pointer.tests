import test_tabs { BrowserTab, css, open_blank_tab, open_tab, wait }
import ./helpers/places {
  click_at, drag_smoothly, drag_through, hold_finger, is_green, middle_of, point_at, right_click_at,
  sight, touch_at,
}
import ./helpers/saves { save, saved_railway }
import ./helpers/tabs {
  bill, chart_name, draw_frame, lay_surveyors_railway, open_chart, open_number, open_with_gpu,
  settle, stages,
}
import ./rules/numbered

with test_tabs

test "a second finger calls off a drag, and a pinch moves the picture and its signs together" {
  set_time_limit(20m)
  tab = open_with_gpu()
  canvas = css("canvas")

  // The first finger slides the first depot four miles on.
  tab.finger_down(canvas, 192.0, 357.0)
  tab.finger_move(canvas, 252.0, 350.0)
  expect bill(tab) == "2,174"
  tab.finger_down(canvas, 352.0, 350.0, finger: 2)
  tab.finger_move(canvas, 452.0, 350.0, finger: 2)
  tab.finger_up(finger: 2)
  tab.finger_up()
  expect bill(tab) == "1,722" and tab.is_disabled("Undo")

  // Everything is now twice as far from the first finger, including the third depot and its sign.
  draw_frame(tab)
  expect is_green(tab.color_at(canvas, 624.0, 238.0))
  sign = tab.bounding_box(css(".shuttles b", text: "×12"))
  expect 490.0 < sign.x + sign.width / 2.0 < 510.0
}

test "a drag with the eraser lays no track and slides no depot" {
  set_time_limit(20m)
  tab = open_with_gpu()

  // Picking it up calls off the drag that's under way.
  point_at(tab, vec2(12.8, 18.5))
  tab.pointer_down()
  point_at(tab, vec2(16.8, 18))
  tab.press("l")
  tab.pointer_up()
  drag_through(tab, [vec2(20, 17), vec2(20, 24)])
  drag_through(tab, [vec2(12.8, 18.5), vec2(16.8, 18)])
  expect bill(tab) == "1,722" and tab.is_disabled("Undo")

  // It's still in hand.
  click_at(tab, vec2(33, 17.6))
  expect tab.has_text(css(".advice"), "No track reaches Seal Rock")
}

test "a right-click lifts track" {
  set_time_limit(20m)
  tab = open_with_gpu()
  right_click_at(tab, vec2(33, 17.6))
  expect tab.has_text(css(".advice"), "No track reaches Seal Rock")
}

test "a drag keeps a light at which it turns a sharp corner" {
  tab = open_chart("World's End")
  drag_smoothly(tab, [
    vec2(6, 27), vec2(25, 24), vec2(40, 22.5), vec2(53, 16), vec2(46, 10), vec2(37, 7), vec2(24, 8),
  ])
  tab.click("The sum")
  expect stages(tab) == ["Mine → Halfway", "Halfway → The Last Light"]
}

test "a click reaches 1.3 miles from the track on a desk" {
  set_time_limit(20m)
  tab = open_with_gpu(screen: (1280, 720))
  click_at(tab, vec2(51.7, 9.8))
  expect tab.is_visible("2 depots to spare") and tab.is_disabled("Undo")
  expect tab.count(css(".toast")) == 0
  click_at(tab, vec2(51.7, 10.1))
  expect tab.is_visible("1 depot to spare")
}

test "a touch reaches 16 pixels from the track on a small phone, where that's 3.4 miles" {
  set_time_limit(20m)
  tab = open_with_gpu(screen: (375, 553))
  tab.tap("The sum")
  settle(tab)
  touch_at(tab, vec2(51.7, 7.3))
  expect tab.is_visible("2 depots to spare") and tab.is_disabled("Undo")
  expect tab.count(css(".toast")) == 0
  touch_at(tab, vec2(51.7, 8.3))
  expect tab.is_visible("1 depot to spare")
}

test "a touch that's interrupted calls off its drag" {
  set_time_limit(20m)
  tab = open_with_gpu()
  hold_finger(tab, [vec2(12.8, 18.5), vec2(16.8, 18)])
  expect bill(tab) == "2,174"
  tab.cancel_touch()
  expect bill(tab) == "1,722" and tab.is_disabled("Undo")
}

test "the wheel zooms in six times, and choosing the same chart zooms out and keeps Redo" {
  set_time_limit(20m)
  tab = open_with_gpu()
  click_at(tab, vec2(33, 17.6))
  tab.click("Undo")
  whole = sight(tab)
  for _ in 0..12 { tab.scroll_by(css("canvas"), 0.0, -500.0) }
  expect (sight(tab).scale / whole.scale - 6).abs() < 0.001
  for target in ["Charts", "Gull Point"] { tab.click(target) }
  expect sight(tab) == whole
  tab.click("Redo")
  expect bill(tab) == "2,168"
}

test "a click on the bare plain lifts nothing, and leaves the eraser in hand" {
  set_time_limit(20m)
  tab = open_with_gpu()
  tab.click("Lift track")
  click_at(tab, vec2(20, 6))
  expect bill(tab) == "1,722" and tab.is_disabled("Undo")
  expect tab.attribute("Lift track", "aria-pressed") == "true"
}

// ## Buttons that a touch brings up

// Pinches to three times the size, and moves the view until a place is at some pixel.
fn bring_to(tab: BrowserTab, place: Vec2, pixel: Vec2) {
  canvas = css("canvas")

  // With the eraser in hand, a finger moves the view even from the track.
  tab.press("l")
  tab.finger_down(canvas, 100.0, 220.0)
  tab.finger_down(canvas, 160.0, 220.0, finger: 2)
  tab.finger_move(canvas, 280.0, 220.0, finger: 2)
  tab.finger_up(finger: 2)
  tab.finger_up()
  third = ((pixel - sight(tab).pixel(place)) / 3).to_f64()
  for _ in 0..3 {
    tab.finger_down(canvas, 180.0, 280.0)
    tab.finger_move(canvas, 180.0 + third.x, 280.0 + third.y)
    tab.finger_up()
  }

  tab.press("l")
  expect (sight(tab).pixel(place) - pixel).length() < 2
}

test "the touch that solves Gull Point doesn't press Next chart, though another does" {
  set_time_limit(20m)
  red_track = vec2(33, 17.6)
  rehearsal = open_with_gpu(screen: (390, 800), browser: "another")
  tab = open_with_gpu(screen: (390, 800))
  touch_at(rehearsal, red_track)
  button = middle_of(rehearsal.bounding_box("Next chart"))

  bring_to(tab, red_track, button)
  touch_at(tab, red_track)
  expect chart_name(tab) == "Gull Point" and bill(tab) == "2,168"
  tab.tap("Undo")
  expect bill(tab) == "1,722"
  tab.tap("Redo")
  tab.tap("Next chart")
  expect chart_name(tab) == "The Long Mere"
}

test "the touch that takes back a depot doesn't press Restore my best" {
  set_time_limit(20m)
  (chart, depot) = (numbered.chart(554), vec2(26.5, 4.4))
  save(open_blank_tab(), chart, [numbered.surveyors_railway(chart)])
  tab = open_with_gpu(address: "/?chart=554", screen: (375, 667))
  tab.tap("The sum")
  settle(tab)
  expect bill(tab) == "547"
  touch_at(tab, depot)
  expect bill(tab) == "673" and tab.is_visible("1 depot to spare")
  button = middle_of(tab.bounding_box("Restore my best 547"))

  tab.tap("Undo")
  bring_to(tab, depot, button)
  touch_at(tab, depot)
  expect bill(tab) == "673" and tab.is_visible("1 depot to spare")
  expect tab.is_visible("Restore my best 547")
}

// What a player could tell of the last tap.
fn outcome(tab: BrowserTab) -> List<Text> {
  tab.texts(css(".heading, .bill, .toast, button:enabled, [aria-pressed='true']"))
}

test "wherever a tap brings up a button, a finger does just what a mouse does" {
  set_time_limit(20m)
  (red_track, light) = (vec2(33, 17.6), vec2(58, 10))
  (earlier_taps, has_eraser, place, button) = each(
    (0, false, red_track, css(".heading .primary")),
    (1, false, red_track, css(".restore")),
    (1, true, red_track, css(".restore")),
    (0, false, light, css(".toast button")),
  )

  mouse = open_with_gpu(screen: (390, 800), browser: "another")
  finger = open_with_gpu(screen: (390, 800))
  for tab in [mouse, finger] {
    for _ in 0..earlier_taps { click_at(tab, red_track) }

    expect not tab.is_visible(button)
  }

  if has_eraser { mouse.press("l") }
  click_at(mouse, place)

  // Restore my best takes the place of Next chart, so only its far end was the plain before.
  box = mouse.bounding_box(button)
  pixel = middle_of(box) + vec2(F32(box.width) * 0.4, 0)
  bring_to(finger, place, pixel)
  if has_eraser { finger.press("l") }
  touch_at(finger, place)
  wait(1s)
  expect outcome(finger) == outcome(mouse)
}

test "a touch on the plain puts the cursor away, and the keys are still heard" {
  tab = open_tab("/")
  tab.press("b")
  expect tab.is_focused(css(".cursor"))
  touch_at(tab, vec2(26, 30))
  expect not tab.is_focused(css(".cursor"))
  tab.press("b")
  expect tab.is_focused(css(".cursor"))
}

// ## Taps near buildings

fn has_depot_at(tab: BrowserTab, number: Int, place: Vec2) -> Bool {
  line = saved_railway(tab, numbered.chart(number))
  line.posts[line.nearest_post(place)].has_depot
}

test "a depot beside a light can be taken back and placed again, with or without the surveyor" {
  set_time_limit(20m)
  tab = open_with_gpu(address: "/?chart=22", screen: (1280, 720))
  lay_surveyors_railway(tab)
  for _ in 0..2 {
    expect bill(tab) == "570"
    click_at(tab, vec2(53.4, 25.3))
    expect bill(tab) == "295" and tab.has_text(css(".advice"), "Hermit Ness is cut off")
    click_at(tab, vec2(53.4, 25.3))
    expect bill(tab) == "570"
    tab.click("Ask the surveyor")
  }

  open_number(tab, "31")
  lay_surveyors_railway(tab)
  expect bill(tab) == "505"
  for expected in ["571", "505"] {
    click_at(tab, vec2(44.45, 21))
    expect bill(tab) == expected
  }
}

test "a click on the surveyor's ring places a depot, and leaves the one next to it" {
  set_time_limit(20m)
  tab = open_with_gpu(address: "/?chart=12", screen: (1280, 720))
  lay_surveyors_railway(tab)
  tab.click("Ask the surveyor")
  expect bill(tab) == "455"
  click_at(tab, vec2(32.3, 17.2))
  expect bill(tab) == "683"
  click_at(tab, vec2(32.3, 17.2))
  expect bill(tab) == "455" and has_depot_at(tab, 12, vec2(32.8, 18.4))
}

test "a depot behind the mine can be taken back, or have its track lifted" {
  set_time_limit(20m)
  tab = open_with_gpu(address: "/?chart=912", screen: (1280, 720))
  lay_surveyors_railway(tab)
  expect bill(tab) == "413"
  click_at(tab, vec2(23, 23))
  expect bill(tab) == "373" and tab.has_text(css(".advice"), "Lantern Ness is cut off")
  tab.click("Undo")

  right_click_at(tab, vec2(23, 23))
  expect bill(tab) == "373" and tab.has_text(css(".advice"), "No track reaches Lantern Ness")
  for light in numbered.chart(912).lights {
    expect stages(tab).any(stage => stage.ends_with(light.name)) == (light.name != "Lantern Ness")
  }

  click_at(tab, vec2(23, 26))
  expect tab.is_visible("Drag from here to lay track.") and bill(tab) == "373"
}
