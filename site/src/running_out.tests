// What the page says when a drag can lay no more track.
import shading { vec2 }
import test_tabs { css }
import ./helpers/places { drag_smoothly, steer }
import ./helpers/saves { open_on, saved_railway }
import ./helpers/tabs { times_told }
import ./rules/fixtures { gull_point, long_line }
import ./rules/terrain

with test_tabs

const out_of_rails = "The rails have run out. Lift some track to lay more."

test "a drag that runs out of rails says so once, and so does the next" {
  tab = open_on(gull_point, long_line(398))
  drag_smoothly(tab, [vec2(12.5, 23.5), vec2(22.5, 23.5)])
  expect saved_railway(tab, gull_point).posts.size == 401 and times_told(tab, out_of_rails) == 1

  // This one runs out, rubs out what it has laid, and runs out again.
  tab.click("Undo")
  drag_smoothly(tab, [vec2(12.5, 23.5), vec2(16.5, 23.5), vec2(12.5, 23.5), vec2(16.5, 23.5)])
  expect times_told(tab, out_of_rails) == 2
}

test "a drag by key says once that the rails have run out" {
  tab = open_on(gull_point, long_line(398))
  tab.press("b")
  steer(tab, 15, 13)
  tab.press("space")
  steer(tab, 5, 0)
  expect times_told(tab, out_of_rails) == 0
  for east in [15, -20, 20] { steer(tab, east, 0) }
  tab.press("space")
  expect saved_railway(tab, gull_point).posts.size == 401 and times_told(tab, out_of_rails) == 1
}

test "a drag that's stopped by the sea says nothing" {
  tab = open_on(gull_point, long_line(20))
  drag_smoothly(tab, [vec2(19.4, 29.5), vec2(19.4, 35.9)])
  posts = saved_railway(tab, gull_point).posts
  expect 0 < terrain.inland(gull_point.terrain, posts[posts.size - 1].at.miles()) < 1
  expect tab.count(css(".toast")) == 0
}
