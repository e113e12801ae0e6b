import test_tabs { css }
import ./tabs { any_near, bill, color_at, draw_frame, is_red, open_page, stroke }

with test_tabs

test "another chart has its own ground, and track can be drawn across it" {
  set_time_limit(20m)
  tab = open_page()
  tab.click("Charts")
  tab.click("The Long Mere")
  expect tab.texts(css("h2")) == ["The Long Mere"] and tab.count(css(".shuttles")) == 0

  stroke(tab, [(7.0, 22.0), (20.5, 22.0)])
  expect tab.has_text(css(".advice"), "No track reaches Tern Head")
  draw_frame(tab)
  expect any_near(tab, 18.0, 22.0, color => color.b > 90)
  mere = color_at(tab, 30.0, 17.0)
  expect mere.b > 3 * mere.r

  stroke(tab, [(20.0, 22.0), (31.0, 24.5), (39.0, 24.0), (50.0, 14.0), (55.0, 9.0)])
  expect tab.texts(css(".shuttles b")) == ["Impossible"]
  draw_frame(tab)
  expect any_near(tab, 18.0, 22.0, is_red)
}

test "a solved chart leads on to the next, and both are remembered after a reload" {
  set_time_limit(20m)
  tab = open_page()
  expect not tab.is_visible("Next chart")
  stroke(tab, [(33.0, 17.6)])
  tab.click("Next chart")
  tab.reload()
  expect tab.texts(css("h2")) == ["The Long Mere"]
  tab.click("Charts")
  expect tab.texts(css(".best")) == ["★ 2,168"]
  tab.click("Gull Point")
  expect bill(tab) == "2,168" and tab.is_disabled("Undo")
}
