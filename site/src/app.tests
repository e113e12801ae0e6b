import shading { vec2 }
import test_tabs { css, open_tab, wait }
import ./helpers/places {
  any_near, click_at, color_at, drag_through, is_fire, is_green, is_lit, is_red, is_ringed,
  is_white, middle_of, sight,
}
import ./helpers/tabs { draw_frame, open_with_gpu, pass_time }

with test_tabs

test "a browser with no GPU is told so" {
  tab = open_tab("/")
  expect tab.is_visible("This page needs a browser that has WebGPU.")
}

// Every other test takes the page's word for where the chart is.
test "at 960 by 640 a mile is 15 pixels, and the cursor and a light's name stand in their places" {
  set_time_limit(20m)
  tab = open_with_gpu()
  expect (sight(tab).corner - vec2(0, 80)).length() < 0.01 and (sight(tab).scale - 15).abs() < 0.001
  for (target, pixel) in [(".cursor", vec2(75, 335)), (".light-name", vec2(870, 257))] {
    expect (middle_of(tab.bounding_boxes(css(target))[0]) - pixel).length() < 0.1
  }
}

test "the sea is blue and the hills are paler than the heath, even after the GPU is lost" {
  set_time_limit(20m)
  tab = open_with_gpu()
  tab.lose_gpu(missing_for: 1s)
  wait(3s)
  draw_frame(tab)
  (sea, heath, hill) =
    (color_at(tab, vec2(52, 28)), color_at(tab, vec2(22, 3)), color_at(tab, vec2(45, 1.5)))
  expect sea.b > 3 * sea.r and heath.b < 3 * heath.r
  expect hill.b > heath.b + 10
}

test "track is drawn, and an impossible stage is red" {
  set_time_limit(20m)
  tab = open_with_gpu()
  draw_frame(tab)
  expect any_near(tab, vec2(52, 11.2), color => color.r > 70 and color.g > 60)
  expect any_near(tab, vec2(34.5, 20.5), is_red)
  expect not any_near(tab, vec2(52, 11.2), is_red)
}

test "the mine's end is a river of fire, and the last stage has a single spark" {
  set_time_limit(20m)
  tab = open_with_gpu()
  draw_frame(tab)
  expect color_at(tab, vec2(9, 21)).r > 70 and color_at(tab, vec2(52, 14)).r < 30
  expect not any_near(tab, vec2(52, 11.2), is_fire)
  pass_time(tab, 2.1s)
  expect any_near(tab, vec2(52, 11.2), is_fire)
  expect not any_near(tab, vec2(49, 11.8), is_fire) and not any_near(tab, vec2(55, 10.6), is_fire)
}

test "the mine, the depots, their coal and both lighthouses are drawn, and only one is lit" {
  set_time_limit(20m)
  tab = open_with_gpu()
  draw_frame(tab)
  expect is_fire(color_at(tab, vec2(2.5, 16.8)))  // A window of the mine's engine house.

  // Its heap, against lit ground.
  expect color_at(tab, vec2(5, 18.75)).r < color_at(tab, vec2(5, 19.3)).r
  expect any_near(tab, vec2(45.9, 12.8), is_green) and not any_near(tab, vec2(49, 11.8), is_green)
  expect is_lit(tab, vec2(58, 10)) and not is_lit(tab, vec2(38, 27))
  expect color_at(tab, vec2(38.1, 26.7)).g > 80  // The dark tower's white foot.
}

test "a depot on the red stage opens it, and in time the dark light burns" {
  set_time_limit(20m)
  tab = open_with_gpu()
  click_at(tab, vec2(33, 17.6))
  draw_frame(tab)
  expect not any_near(tab, vec2(34.5, 20.5), is_red) and not is_lit(tab, vec2(38, 27))
  tab.click("Hurry")
  pass_time(tab, 7.5s)
  expect is_lit(tab, vec2(38, 27))
}

test "a burning light sweeps its beam round, and only its boat makes sail" {
  set_time_limit(20m)
  tab = open_with_gpu()
  draw_frame(tab)
  expect color_at(tab, vec2(57.7, 16)).r > 70 and color_at(tab, vec2(47, 15.5)).r < 40
  pass_time(tab, 1.5s)
  expect color_at(tab, vec2(47, 15.5)).r > 70
  expect any_near(tab, vec2(60.4, 3.7), color => color.r > 150)
  expect any_near(tab, vec2(44.2, 26.5), color => color.r > 90)  // The dark boat's riding lamp.
  expect not any_near(tab, vec2(44.7, 26.1), color => color.r > 150)
}

test "the pointer rings the track, and the heap of a depot that's taken away catches fire" {
  set_time_limit(20m)
  tab = open_with_gpu()
  draw_frame(tab)
  expect not any_near(tab, vec2(45.4, 14.5), is_fire)
    and not is_ringed(tab, vec2(45.9, 12.8), is_white)
  click_at(tab, vec2(45.9, 12.8))
  draw_frame(tab)
  expect any_near(tab, vec2(45.4, 14.5), is_fire) and is_ringed(tab, vec2(45.9, 12.8), is_white)
  expect not any_near(tab, vec2(45.9, 12.8), is_green)
}

test "the heap of a depot that slides doesn't catch fire, and a train sets out from it" {
  set_time_limit(20m)
  tab = open_with_gpu()
  tab.press("p")
  drag_through(tab, [vec2(45.9, 12.8), vec2(41.3, 14.8)])
  draw_frame(tab)
  expect not any_near(tab, vec2(45.9, 12.8), is_green)
    and not any_near(tab, vec2(45.9, 12.8), is_fire)
  expect not any_near(tab, vec2(45.4, 14.5), is_fire)
  tab.press("p")
  wait(100ms)
  tab.press("p")
  draw_frame(tab)
  expect any_near(tab, vec2(45.5, 13), is_fire) and not any_near(tab, vec2(45.4, 14.5), is_fire)
}
