import test_tabs { open_tab, wait }
import ./tabs {
  any_near, color_at, draw_frame, is_fire, is_green, is_lit, is_red, is_ringed, is_white, open_page,
  pass_time, stroke,
}

with test_tabs

test "a browser with no GPU is told so" {
  tab = open_tab("/")
  expect tab.is_visible("This page needs a browser that has WebGPU.")
}

test "the sea is blue and the hills are paler than the heath, even after the GPU is lost" {
  set_time_limit(20m)
  tab = open_page()
  tab.lose_gpu(missing_for: 1s)
  wait(3s)
  draw_frame(tab)
  (sea, heath, hill) =
    (color_at(tab, 52.0, 28.0), color_at(tab, 22.0, 3.0), color_at(tab, 45.0, 1.5))
  expect sea.b > 3 * sea.r and heath.b < 3 * heath.r
  expect hill.b > heath.b + 10
}

test "track is drawn, and an impossible stage is red" {
  set_time_limit(20m)
  tab = open_page()
  draw_frame(tab)
  expect any_near(tab, 52.0, 11.2, color => color.r > 70 and color.g > 60)
  expect any_near(tab, 34.5, 20.5, is_red)
  expect not any_near(tab, 52.0, 11.2, is_red)
}

test "the mine's end is a river of fire, and the last stage has a single spark" {
  set_time_limit(20m)
  tab = open_page()
  draw_frame(tab)
  expect color_at(tab, 9.0, 21.0).r > 70 and color_at(tab, 52.0, 14.0).r < 30
  expect not any_near(tab, 52.0, 11.2, is_fire)
  pass_time(tab, 2.1s)
  expect any_near(tab, 52.0, 11.2, is_fire)
  expect not any_near(tab, 49.0, 11.8, is_fire) and not any_near(tab, 55.0, 10.6, is_fire)
}

test "the mine, the depots, their coal and both lighthouses are drawn, and only one is lit" {
  set_time_limit(20m)
  tab = open_page()
  draw_frame(tab)
  expect is_fire(color_at(tab, 2.5, 16.8))  // A window of the mine's engine house.
  expect color_at(tab, 5.0, 18.75).r < color_at(tab, 5.0, 19.3).r  // Its heap, against lit ground.
  expect any_near(tab, 45.9, 12.8, is_green) and not any_near(tab, 49.0, 11.8, is_green)
  expect is_lit(tab, 58.0, 10.0) and not is_lit(tab, 38.0, 27.0)
  expect color_at(tab, 38.1, 26.7).g > 80  // The dark tower's white foot.
}

test "a depot on the red stage opens it, and in time the dark light burns" {
  set_time_limit(20m)
  tab = open_page()
  stroke(tab, [(33.0, 17.6)])
  draw_frame(tab)
  expect not any_near(tab, 34.5, 20.5, is_red) and not is_lit(tab, 38.0, 27.0)
  tab.set_gpu_drawing(false)
  tab.click("Hurry")
  pass_time(tab, 7.5s)
  expect is_lit(tab, 38.0, 27.0)
}

test "a burning light sweeps its beam round, and only its boat makes sail" {
  set_time_limit(20m)
  tab = open_page()
  draw_frame(tab)
  expect color_at(tab, 57.7, 16.0).r > 70 and color_at(tab, 47.0, 15.5).r < 40
  pass_time(tab, 1.5s)
  expect color_at(tab, 47.0, 15.5).r > 70
  expect any_near(tab, 60.4, 3.7, color => color.r > 150)
  expect any_near(tab, 44.2, 26.5, color => color.r > 90)  // The dark boat's riding lamp.
  expect not any_near(tab, 44.7, 26.1, color => color.r > 150)
}

test "the pointer rings the track, and the heap of a depot that's taken away catches fire" {
  set_time_limit(20m)
  tab = open_page()
  draw_frame(tab)
  expect not any_near(tab, 45.4, 14.5, is_fire) and not is_ringed(tab, 45.9, 12.8, is_white)
  stroke(tab, [(45.9, 12.8)])
  draw_frame(tab)
  expect any_near(tab, 45.4, 14.5, is_fire) and is_ringed(tab, 45.9, 12.8, is_white)
  expect not any_near(tab, 45.9, 12.8, is_green)
}

test "the heap of a depot that slides doesn't catch fire, and a train sets out from it" {
  set_time_limit(20m)
  tab = open_page()
  tab.press("p")
  stroke(tab, [(45.9, 12.8), (41.3, 14.8)])
  draw_frame(tab)
  expect not any_near(tab, 45.9, 12.8, is_green) and not any_near(tab, 45.9, 12.8, is_fire)
  expect not any_near(tab, 45.4, 14.5, is_fire)
  tab.press("p")
  wait(100ms)
  tab.press("p")
  draw_frame(tab)
  expect any_near(tab, 45.5, 13.0, is_fire) and not any_near(tab, 45.4, 14.5, is_fire)
}
