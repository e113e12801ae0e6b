import shading { vec2 }
import test_tabs { BrowserTab, css, open_blank_tab, open_tab }
import ./helpers/places { click_at, drag_from_the_mine }
import ./helpers/saves { save, saved_logbook, saved_railway }
import ./helpers/tabs { bill, chart_name, listed, open_chart, open_number, times_told }
import ./rules/atlas
import ./rules/fixtures { gull_point, opening_with_depot }
import ./rules/railway { Railway }
import ./rules/verdict

with test_tabs

// ## The named charts

test "two tabs on one chart build the same railway, and neither undoes the other's work" {
  (first, second) = (open_tab("/"), open_tab("/"))
  click_at(first, vec2(33, 17.6))
  expect bill(second) == "2,168"
  click_at(second, vec2(52, 11.2))
  expect saved_railway(second, gull_point).spare_depots() == 0
  expect first.is_visible("0 depots to spare") and first.is_disabled("Undo")

  // A move to another chart leaves the other tab as it was.
  first.click("Next chart")
  expect second.texts(css("h2")) == ["Gull Point"]
  second.click("Undo")
  expect bill(second) == "2,168" and bill(first) == "0"
}

test "a tab that missed another's change doesn't save over it" {
  tab = open_tab("/")
  save(tab, gull_point, [opening_with_depot(60)], is_heard: false)
  click_at(tab, vec2(52, 11.2))
  expect saved_railway(tab, gull_point) == opening_with_depot(60)
  expect bill(tab) == "2,168" and tab.is_disabled("Undo")
  expect tab.has_text(css(".toast"), "Another tab had changed this railway.")
}

test "a change that a tab missed on another chart costs neither tab anything" {
  (tab, hogback) = (open_tab("/"), atlas.all[2])
  click_at(tab, vec2(52, 11.2))
  save(tab, hogback, [Railway(hogback)], is_heard: false)
  click_at(tab, vec2(33, 17.6))
  expect tab.is_visible("0 depots to spare") and tab.is_enabled("Undo")
  expect saved_railway(tab, gull_point).spare_depots() == 0
  expect saved_railway(tab, hogback) == Railway(hogback)
}

test "a tab that missed a change finds it when it opens that chart" {
  tab = open_chart("Hogback")
  save(tab, gull_point, [opening_with_depot(60)], is_heard: false)
  for target in ["Charts", "Gull Point"] { tab.click(target) }
  expect bill(tab) == "2,168" and tab.count(css(".toast")) == 0
}

test "a hidden tab follows each of another's changes, so even one that's taken back ends its Undo" {
  chart = each(gull_point, numbered.chart(6))
  tab = open_tab(if chart == gull_point { "/" } else { "/?chart=6" })
  drag_from_the_mine(tab, 0, 5)
  built = saved_railway(tab, chart)
  expect tab.is_enabled("Undo")
  tab.hide()
  for line in [Railway(chart), built] { save(tab, chart, [line]) }
  tab.show()
  expect tab.is_disabled("Undo")
}

test "with no room to save, play goes on, and the player is told" {
  tab = open_tab("/")
  click_at(tab, vec2(52, 11.2))
  tab.set_storage_full(true)
  click_at(tab, vec2(33, 17.6))
  click_at(tab, vec2(52, 11.2))
  expect bill(tab) == "2,168" and tab.is_visible("1 depot to spare")
  expect tab.is_visible("Your changes couldn't be saved on this device.")
  tab.set_storage_full(false)
  tab.click("Undo")
  expect saved_railway(tab, gull_point).spare_depots() == 0
}

// ## The numbered charts

fn his(number: Number) -> Railway { numbered.surveyors_railway(numbered.chart(number)) }

fn his_bill(number: Number) -> Text {
  verdict.bill(numbered.chart(number), his(number)).with_commas()
}

fn miles_saved(tab: BrowserTab, number: Number) -> Int? {
  chart = numbered.chart(number)
  (try saved_logbook(tab, chart).railway(chart)).posts.size - 1
}

test "charts that have been built on are listed by number, and each keeps its own railway" {
  tab = open_tab("/")
  for (number, half_miles) in [(30, 5), (4, 7), (200, 9)] {
    open_number(tab, "{number}")
    drag_from_the_mine(tab, half_miles, 0)
  }

  expect listed(tab)[6..] == ["World's End", "Chart 4", "Chart 30", "Chart 200"]
  expect not saved_logbook(tab, gull_point).has_entry(numbered.chart(4))
  tab.reload()

  // game.stet's claim sees that the railway in play is the one that's saved.
  for (number, miles) in [(30, 2), (4, 3), (200, 4)] {
    tab.click("Charts")
    tab.click("Chart {number}")
    expect chart_name(tab) == "Chart {number}" and miles_saved(tab, number) == miles
    expect tab.has_text(css(".advice"), "No track reaches")
  }
}

test "a numbered chart's best is listed with its stars, and can be restored" {
  tab = open_blank_tab()
  save(tab, numbered.chart(7), [his(7), Railway(numbered.chart(7))])
  tab.visit("/")
  expect listed(tab)[7..] == ["Chart 7 ★★★ {his_bill(7)}"]
  open_number(tab, "7")
  expect bill(tab) == "0"
  tab.click("Restore my best {his_bill(7)}")
  expect bill(tab) == his_bill(7)
}

test "a solved chart leads on to the next number, except for the last" {
  tab = open_blank_tab()
  for number in [998, 999] { save(tab, numbered.chart(number), [his(number)]) }
  tab.visit("/")
  open_number(tab, "998")
  tab.click("Next chart")
  expect chart_name(tab) == "Chart 999" and tab.count(css(".earned")) == 3
  expect not tab.is_visible("Next chart")
}

test "two tabs on a numbered chart share its railway, and one on another chart is left alone" {
  (first, second, third) = (open_tab("/"), open_tab("/"), open_tab("/"))
  for (tab, number) in [(first, "6"), (second, "6"), (third, "7")] { open_number(tab, number) }
  drag_from_the_mine(third, 5, 0)
  drag_from_the_mine(first, 5, 0)
  drag_from_the_mine(second, 0, 7)
  expect miles_saved(first, 6) == 5 and miles_saved(first, 7) == 2
  expect first.is_disabled("Undo") and second.is_enabled("Undo") and third.is_enabled("Undo")
  expect listed(third)[7..] == ["Chart 6", "Chart 7"]
}

test "a tab that missed another's change to a numbered chart doesn't save over it" {
  tab = open_tab("/")
  open_number(tab, "6")
  save(tab, numbered.chart(6), [his(6)], is_heard: false)
  drag_from_the_mine(tab, 5, 0)
  expect saved_railway(tab, numbered.chart(6)) == his(6)
  expect bill(tab) == his_bill(6) and tab.is_disabled("Undo")
  expect tab.has_text(css(".toast"), "Another tab had changed this railway.")
}

test "with no room to save a numbered chart, play goes on, and the player is told once" {
  tab = open_tab("/")
  open_number(tab, "6")
  tab.set_storage_full(true)
  drag_from_the_mine(tab, 5, 0)
  drag_from_the_mine(tab, 0, 7)
  expect miles_saved(tab, 6) is none and listed(tab)[7..] == ["Chart 6"]
  expect times_told(tab, "couldn't be saved on this device") == 1
  tab.set_storage_full(false)
  tab.click("Undo")
  expect miles_saved(tab, 6) == 2
}

test "a save that can't be read opens as new, and is set aside at the next change" {
  tab = open_blank_tab()
  tab.store(:local, "chart/6", "nonsense")
  tab.visit("/")
  open_number(tab, "6")
  drag_from_the_mine(tab, 5, 0)
  tab.reload()
  expect miles_saved(tab, 6) == 2 and tab.stored(:local, "chart/6.unread") == "nonsense"
  expect listed(tab)[7..] == ["Chart 6"]
}
