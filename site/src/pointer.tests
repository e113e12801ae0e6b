import test_tabs { css }
import ./tabs {
  bill, color_at, drag_without_a_gpu, draw_frame, is_green, open_chart, open_page, point_at, stages,
  stroke,
}

with test_tabs

test "a second finger calls off a drag, and a pinch moves the picture and its signs together" {
  set_time_limit(20m)
  tab = open_page()
  canvas = css("canvas")

  // The first finger slides the first depot four miles on.
  tab.finger_down(canvas, 192.0, 357.0)
  tab.finger_move(canvas, 252.0, 350.0)
  expect bill(tab) == "2,174"
  tab.finger_down(canvas, 352.0, 350.0, finger: 2)
  tab.finger_move(canvas, 452.0, 350.0, finger: 2)
  tab.finger_up(finger: 2)
  tab.finger_up()
  expect bill(tab) == "1,722" and tab.is_disabled("Undo")

  // Everything is now twice as far from the first finger, including the third depot and its sign.
  draw_frame(tab)
  expect is_green(tab.color_at(canvas, 624.0, 238.0))
  sign = tab.bounding_box(css(".shuttles b", text: "×12"))
  expect 490.0 < sign.x + sign.width / 2.0 < 510.0
}

test "a drag with the eraser lays no track and slides no depot" {
  set_time_limit(20m)
  tab = open_page()

  // Picking it up calls off the drag that's under way.
  point_at(tab, 12.8, 18.5)
  tab.pointer_down()
  point_at(tab, 16.8, 18.0)
  tab.press("l")
  tab.pointer_up()
  stroke(tab, [(20.0, 17.0), (20.0, 24.0)])
  stroke(tab, [(12.8, 18.5), (16.8, 18.0)])
  expect bill(tab) == "1,722" and tab.is_disabled("Undo")

  // It's still in hand.
  stroke(tab, [(33.0, 17.6)])
  expect tab.has_text(css(".advice"), "No track reaches Seal Rock")
}

test "a right-click lifts track" {
  set_time_limit(20m)
  tab = open_page()
  point_at(tab, 33.0, 17.6)
  tab.right_click(css("canvas"))
  expect tab.has_text(css(".advice"), "No track reaches Seal Rock")
}

test "a drag keeps a light at which it turns a sharp corner" {
  set_time_limit(20m)
  tab = open_chart("World's End")
  drag_without_a_gpu(tab, [(6, 27), (25, 24), (40, 22.5), (53, 16), (46, 10), (37, 7), (24, 8)])
  tab.click("The sum")
  expect stages(tab) == ["Mine → Halfway", "Halfway → The Last Light"]
}
