import test_tabs { BrowserTab, open_tab }
import ./helpers/places { steer }
import ./helpers/saves { saved_railway }
import ./helpers/tabs { bill, lay_surveyors_railway, open_chart, stages }
import ./rules/numbered

with test_tabs

test "a drag by key keeps a light that it has reached" {
  tab = open_chart("Crown Island")
  tab.click("The sum")
  tab.press("b")
  tab.press("space")

  // From the mine at (25, 17) to Puffin at (11, 28), and then north and west to West Maiden.
  steer(tab, -28, 22)
  expect stages(tab) == ["Mine → Puffin"]
  steer(tab, 0, -20)
  steer(tab, -14, -10)
  tab.press("space")
  expect stages(tab) == ["Mine → Puffin", "Puffin → West Maiden"]
}

test "a drag by key gives a light up when the cursor goes back over its track" {
  tab = open_chart("Three Sisters")
  tab.click("The sum")
  tab.press("b")
  tab.press("space")

  // From the mine at (6, 16) to Hope at (55, 16), and back by three miles and then by five.
  steer(tab, 98, 0)
  steer(tab, -6, 0)
  expect stages(tab) == ["Mine → Hope"]
  steer(tab, -4, 0)
  expect tab.is_visible("No track reaches a depot or a light yet.")
}

test "the keys can tap, erase and slide a depot that's behind the mine" {
  set_time_limit(2m)
  tab = open_tab("/?chart=912")
  lay_surveyors_railway(tab)
  tab.press("b")

  // From the mine at (23, 26) to the depot at (23, 23).
  steer(tab, 0, -6)
  for keys in [["enter"][..], ["l", "enter"][..]] {
    for key in keys { tab.press(key) }
    expect bill(tab) == "373"
    tab.press("ctrl+z")
  }

  tab.press("space")
  steer(tab, 0, -4)
  tab.press("space")
  chart = numbered.chart(912)
  slid = saved_railway(tab, chart)
  expect slid.posts.size == numbered.surveyors_railway(chart).posts.size
  expect slid.posts[slid.nearest_post(vec2(23, 21))].has_depot
}

test "Enter on the surveyor's ring places a depot, and leaves the one next to it" {
  set_time_limit(2m)
  tab = open_tab("/?chart=12")
  lay_surveyors_railway(tab)
  tab.click("Ask the surveyor")
  tab.press("b")

  // From the mine to (32.5, 17), which is nearest to the depot at (32.3, 17.2).
  mine = numbered.chart(12).mine
  steer(tab, 65 - mine.x / 50, 34 - mine.y / 50)
  for expected in ["683", "455"] {
    tab.press("enter")
    expect bill(tab) == expected
  }
}
