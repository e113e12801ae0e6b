import test_tabs { css }
import ./tabs { bill, color_at, draw_frame, is_green, open_page }

with test_tabs

test "a second finger calls off a drag, and a pinch moves the picture and its signs together" {
  set_time_limit(20m)
  tab = open_page()
  canvas = css("canvas")

  // The first finger slides the first depot four miles on.
  tab.finger_down(canvas, 192.0, 357.0)
  tab.finger_move(canvas, 252.0, 350.0)
  expect bill(tab) == "2,174"
  tab.finger_down(canvas, 352.0, 350.0, finger: 2)
  tab.finger_move(canvas, 452.0, 350.0, finger: 2)
  tab.finger_up(finger: 2)
  tab.finger_up()
  expect bill(tab) == "1,722" and tab.is_disabled("Undo")

  // Everything is now twice as far from the first finger, including the third depot and its sign.
  draw_frame(tab)
  expect is_green(tab.color_at(canvas, 624.0, 238.0))
  sign = tab.bounding_box(css(".shuttles b", text: "×12"))
  expect 490.0 < sign.x + sign.width / 2.0 < 510.0
}
