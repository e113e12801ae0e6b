// Plays the example in README.md, step by step.
import test_tabs { css, open_tab }
import ./helpers/places { click_at, steer }
import ./helpers/saves { saved_railway }
import ./helpers/tabs { bill, chart_name }
import ./rules/fixtures { gull_point }
import ./rules/surveyor { survey }

with test_tabs

test "the first chart goes as README.md says" {
  tab = open_tab("/")
  expect chart_name(tab) == "Gull Point" and bill(tab) == "1,722"
  expect tab.texts(css(".impossible")) == ["Impossible burns 32, holds 32"]
  expect tab.texts(css(".targets li")) == ["★ 2,600", "★★ 1,720", "★★★ 1,280"]

  tab.press("b")
  for _ in 0..7 { tab.press("shift+right") }
  for key in ["down", "enter"] { tab.press(key) }
  expect bill(tab) == "2,168" and tab.count(css(".earned")) == 1

  // `click_at` needs the cursor back at the mine, and with no GPU the chart needs a wide window.
  steer(tab, -56, -1)
  tab.resize(1400, 800)
  tab.click("The sum")
  rows = tab.texts(css("td")).chunks(7).map(cells => cells.join(" "))
  expect rows[..2] == ["F → Seal Rock 22 6 10 1 22 28", "C → F 10 28 22 2 20 48"]
  expect rows.last() == "Mine → A 16 1,080 16 68 1,088 2,168"

  line = saved_railway(tab, gull_point)
  rings = survey(line, gull_point.capacity)?.depots else panic("there's no survey")
  expect line.depots().size == 6 and rings.size == 7
  for post in line.depots() { click_at(tab, line.posts[post].at.miles()) }
  tab.click("Ask the surveyor")
  for post in rings { click_at(tab, line.posts[post].at.miles()) }
  expect bill(tab) == "1,278" and tab.count(css(".earned")) == 3
  tab.click("Next chart")
  expect chart_name(tab) == "The Long Mere" and bill(tab) == "0"
}
