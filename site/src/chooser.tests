import shading { vec2 }
import test_tabs { BrowserTab, css, open_tab }
import ./helpers/places { any_near, click_at, color_at, drag_through, is_red }
import ./helpers/saves { open_on }
import ./helpers/tabs { bill, chart_name, draw_frame, listed, open_number, open_with_gpu }
import ./rules/fixtures { good_railway }

with test_tabs

test "another chart has its own ground, and track can be drawn across it" {
  set_time_limit(20m)
  tab = open_with_gpu()
  tab.click("Charts")
  tab.click("The Long Mere")
  expect tab.texts(css("h2")) == ["The Long Mere"] and tab.count(css(".shuttles")) == 0

  drag_through(tab, [vec2(7, 22), vec2(20.5, 22)])
  expect tab.has_text(css(".advice"), "No track reaches Tern Head")
  draw_frame(tab)
  expect any_near(tab, vec2(18, 22), color => color.b > 90)
  mere = color_at(tab, vec2(30, 17))
  expect mere.b > 3 * mere.r

  drag_through(tab, [vec2(20, 22), vec2(31, 24.5), vec2(39, 24), vec2(50, 14), vec2(55, 9)])
  expect tab.texts(css(".shuttles b")) == ["Impossible"]
  draw_frame(tab)
  expect any_near(tab, vec2(18, 22), is_red)
}

test "a solved chart leads on to the next, and both are remembered after a reload" {
  set_time_limit(20m)
  tab = open_with_gpu()
  expect not tab.is_visible("Next chart")
  click_at(tab, vec2(33, 17.6))
  tab.click("Next chart")
  tab.reload()
  expect tab.texts(css("h2")) == ["The Long Mere"]
  tab.click("Charts")
  expect tab.texts(css(".best")) == ["★ 2,168"]
  tab.click("Gull Point")
  expect bill(tab) == "2,168" and tab.is_disabled("Undo")
}

test "a chart is opened by its number, with no track, and that doesn't list it" {
  tab = open_tab("/")
  cases = [("1", 1, 1), ("2", 2, 2), ("3", 3, 3), ("4", 4, 4), (" 005 ", 5, 1), ("999", 999, 3)]
  for (typed, number, lights) in cases {
    open_number(tab, typed)
    expect chart_name(tab) == "Chart {number}" and tab.count(css(".light-name")) == lights
    expect bill(tab) == "0" and tab.count(css(".shuttles")) == 0 and tab.count(css("dialog")) == 0
  }

  expect listed(tab) == atlas.all.map(it => it.name)
  tab.reload()
  expect chart_name(tab) == "Chart 999"
}

test "anything but 1 to 999 is refused, and opens nothing" {
  tab = open_tab("/")
  open_number(tab, "4")
  tab.click("Charts")
  for typed in ["", "0", "1000", "-3", "4.5", "abc"] {
    tab.type("Chart number", typed)
    expect not tab.is_visible("Give a number from 1 to 999.")
    tab.click("Open")
    expect tab.is_visible("Give a number from 1 to 999.") and chart_name(tab) == "Chart 4"
  }
}

test "a chart can be opened by its number with the keys alone" {
  tab = open_tab("/")
  tab.press("c")
  expect tab.is_focused(css(".charts button:first-child"))
  for key in ["shift+tab", "shift+tab", "4", "0", "enter"] { tab.press(key) }
  expect chart_name(tab) == "Chart 40" and tab.count(css("dialog")) == 0
}

test "World's End leads on to Chart 1" {
  tab = open_on(atlas.all[6], good_railway(6))
  tab.click("Next chart")
  expect chart_name(tab) == "Chart 1" and bill(tab) == "0"
}

test "the number's field and its button sit side by side on a phone" {
  tab = open_tab("/")
  tab.resize(320, 568)
  tab.click("Charts")
  (field, button) = (tab.bounding_box(css("dialog input")), tab.bounding_box("Open"))
  expect field.x + field.width <= button.x and button.x + button.width <= 320.0
  expect (field.y + field.height - button.y - button.height).abs() < 1.0
}
