import random
import test_tabs { open_tab }
import ./helpers/places { point_at, steer }
import ./helpers/saves { railway_on_reload, saved_railway }
import ./helpers/tabs { bill, lay_surveyors_railway, open_chart, stages }
import ./rules/fixtures { gull_point }
import ./rules/numbered

with test_tabs

test "a drag by key keeps a light that it has reached" {
  tab = open_chart("Crown Island")
  tab.click("The sum")
  tab.press("b")
  tab.press("space")

  // From the mine at (25, 17) to Puffin at (11, 28), and then north and west to West Maiden.
  steer(tab, -28, 22)
  expect stages(tab) == ["Mine → Puffin"]
  steer(tab, 0, -20)
  steer(tab, -14, -10)
  tab.press("space")
  expect stages(tab) == ["Mine → Puffin", "Puffin → West Maiden"]
}

test "a drag by key gives a light up when the cursor goes back over its track" {
  tab = open_chart("Three Sisters")
  tab.click("The sum")
  tab.press("b")
  tab.press("space")

  // From the mine at (6, 16) to Hope at (55, 16), and back by three miles and then by five.
  steer(tab, 98, 0)
  steer(tab, -6, 0)
  expect stages(tab) == ["Mine → Hope"]
  steer(tab, -4, 0)
  expect tab.is_visible("No track reaches a depot or a light yet.")
}

test "the keys can tap, erase and slide a depot that's behind the mine" {
  tab = open_tab("/?chart=912")
  lay_surveyors_railway(tab)
  tab.press("b")

  // From the mine at (23, 26) to the depot at (23, 23).
  steer(tab, 0, -6)
  for keys in [["enter"][..], ["l", "enter"][..]] {
    for key in keys { tab.press(key) }
    expect bill(tab) == "373"
    tab.press("ctrl+z")
  }

  tab.press("space")
  steer(tab, 0, -4)
  tab.press("space")
  chart = numbered.chart(912)
  slid = saved_railway(tab, chart)
  expect slid.posts.size == numbered.surveyors_railway(chart).posts.size
  expect slid.posts[slid.nearest_post(vec2(23, 21))].has_depot
}

test "Enter on the surveyor's ring places a depot, and leaves the one next to it" {
  tab = open_tab("/?chart=12")
  lay_surveyors_railway(tab)
  tab.click("Ask the surveyor")
  tab.press("b")

  // From the mine to (32.5, 17), which is nearest to the depot at (32.3, 17.2).
  mine = numbered.chart(12).mine
  steer(tab, 65 - mine.x / 50, 34 - mine.y / 50)
  for expected in ["683", "455"] {
    tab.press("enter")
    expect bill(tab) == expected
  }
}

test "a chart can be solved with the keyboard alone" {
  tab = open_tab("/")
  tab.press("tab")

  // From the mine at (5, 17) to the red track at (33, 17.5).
  steer(tab, 56, 1)
  tab.press("enter")
  expect bill(tab) == "2,168" and tab.is_visible("Next chart")
}

type Gesture = tap | drag | erase

fn half_miles(miles: F32) -> Int { (miles * 2).round().to_int_clamped() }

test "whatever the pointer can do to the railway, the keys can do too" {
  (mouse, keys) = (open_tab("/"), open_tab("/", browser: "another"))
  var rng = random.new(each(1, 2)), cursor = (10, 34)
  keys.press("b")
  for gesture in [Gesture.tap, :drag, :drag, :tap, :drag, :drag, :tap, :erase] {
    // Each starts on a depot or on any post. A drag ends beside the track, or anywhere.
    line = railway_on_reload(mouse, gull_point)
    posts = if rng.below(2) == 0 { line.posts.filter(it => it.has_depot) } else { line.posts }
    from = posts[rng.below(posts.size)].at.miles()
    to = if rng.below(2) == 0 { from + vec2(3, 0) } else { vec2(from.x + 4, 23) }
    stops = (if gesture == :drag { [from, to][..] } else { [from][..] }).map(
      at => (half_miles(at.x), half_miles(at.y))
    )
    if gesture == :erase {
      for tab in [mouse, keys] { tab.press("l") }
    }

    for number, stop in stops {
      point_at(mouse, vec2(F32(stop.0), F32(stop.1)) / 2)
      if number == 0 { mouse.pointer_down() }
      steer(keys, stop.0 - cursor.0, stop.1 - cursor.1)
      keys.press(if gesture == :drag { "space" } else { "enter" })
      cursor = stop
    }

    mouse.pointer_up()
    expect keys.stored(:local, "logbook") == mouse.stored(:local, "logbook")
  }

  expect mouse.is_enabled("Undo")
}

test "a drag by key shows its sum as it goes, and is called off by Escape or by leaving it" {
  tab = open_tab("/")
  tab.press("b")

  // This takes hold of the first depot, and slides it four miles on.
  steer(tab, 16, 3)
  tab.press("space")
  steer(tab, 8, 0)
  expect bill(tab) == "2,174"
  tab.press(each("escape", "tab"))
  expect bill(tab) == "1,722" and tab.is_disabled("Undo")
}
