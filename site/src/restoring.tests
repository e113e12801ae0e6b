// Getting a railway back: "Restore my best", and saves that are old or no longer fit.
import shading { vec2 }
import test_tabs { BrowserTab, css, open_tab, wait }
import ./helpers/places { click_at, drag_smoothly, drag_through, steer }
import ./helpers/saves { older_logbook, open_on, open_with, saved_railway }
import ./helpers/tabs { best_on_offer, bill, ledger, open_with_gpu }
import ./rules/fixtures { gull_point, long_line, opening_with_depot, spot_at }
import ./rules/railway

with test_tabs

const no_longer_fits = "Your saved railway no longer fits this chart."

test "a save with a mile in the sea opens as new, and the page says so until it's saved over" {
  var miles = long_line(19).posts[1..].map(post => post)
  for y in 30..=35 {
    miles.push(railway.Post { ..miles[18], at: spot_at(20, y), parent: miles.size })
  }

  ashore = open_with(older_logbook(miles[..22], 2168))
  expect not ashore.is_visible(no_longer_fits) and bill(ashore) == "0"
  ashore.close()

  tab = open_with(older_logbook(miles, 2168))
  expect tab.is_visible(no_longer_fits) and bill(tab) == "1,722"
  tab.click("Charts")
  expect tab.texts(css(".best")) == ["★ 2,168"]
  tab.click("Hogback")
  expect not tab.is_visible(no_longer_fits)
  tab.click("Charts")
  tab.click("Gull Point")
  expect tab.is_visible(no_longer_fits)
  tab.press("b")
  steer(tab, 56, 1)
  tab.press("enter")
  expect not tab.is_visible(no_longer_fits) and bill(tab) == "2,168"
}

fn lift_at_the_mine(tab: BrowserTab) {
  tab.click("Lift track")
  click_at(tab, vec2(5, 17))
}

test "the best railway can be had back after a reload, and that's one step of Undo" {
  tab = open_tab("/")
  click_at(tab, vec2(33, 17.6))
  expect bill(tab) == "2,168" and best_on_offer(tab) is none
  solved = saved_railway(tab, gull_point)
  lift_at_the_mine(tab)
  tab.reload()
  expect bill(tab) == "0" and best_on_offer(tab) == "2,168"

  other = open_tab("/")
  tab.click("Restore my best 2,168")
  expect saved_railway(tab, gull_point) == solved and tab.is_visible("1 depot to spare")
  for it in [tab, other] { expect bill(it) == "2,168" and best_on_offer(it) is none }
  tab.click("Undo")
  for it in [tab, other] { expect bill(it) == "0" and best_on_offer(it) == "2,168" }
  expect tab.is_disabled("Undo")
}

test "a better railway replaces the best, and a worse one or a tie doesn't" {
  tab = open_tab("/")
  click_at(tab, vec2(33, 17.6))
  click_at(tab, vec2(17, 18))
  best = saved_railway(tab, gull_point)
  expect bill(tab) == "1,848" and best_on_offer(tab) is none
  click_at(tab, vec2(17, 18))
  expect bill(tab) == "2,168" and best_on_offer(tab) == "1,848"
  tab.click(css(".restore"))
  expect bill(tab) == "1,848" and tab.is_visible("0 depots to spare")

  drag_smoothly(tab, [vec2(15, 18.3), vec2(15, 23)])
  expect bill(tab) == "1,848"
    and best_on_offer(tab) == "1,848"
    and saved_railway(tab, gull_point) != best
  tab.click(css(".restore"))
  expect saved_railway(tab, gull_point) == best and best_on_offer(tab) is none
}

test "an older save with a figure and no track has nothing to restore" {
  tab = open_with(older_logbook([], 2168))
  expect bill(tab) == "0" and best_on_offer(tab) is none and not tab.is_visible(no_longer_fits)
  tab.click("Charts")
  expect tab.texts(css(".best")) == ["★ 2,168"]
}

test "an older save's railway is the best if it earned the figure, and the keys can restore it" {
  tab = open_with(older_logbook(opening_with_depot(60).posts[1..], 2168))
  expect bill(tab) == "2,168" and best_on_offer(tab) is none
  for key in ["b", "l", "enter"] { tab.press(key) }
  expect bill(tab) == "0" and best_on_offer(tab) == "2,168"
  tab.press("tab")
  expect tab.is_focused(css(".restore"))
  tab.press(each("enter", "space"))
  expect saved_railway(tab, gull_point) == opening_with_depot(60) and best_on_offer(tab) is none

  // The keys are still heard once the button has gone.
  tab.press("ctrl+z")
  expect bill(tab) == "0"
}

test "trains that are out finish their trips when the best is restored" {
  set_time_limit(20m)
  tab = open_with_gpu()
  click_at(tab, vec2(33, 17.6))
  drag_through(tab, [vec2(12.8, 18.5), vec2(16.8, 18)])
  wait(1s)
  tab.press("p")
  before = ledger(tab)
  tab.click(css(".restore"))
  expect bill(tab) == "2,168" and ledger(tab) == before and before[2] > 0
}

test "Restore my best fits on a phone, beside Next chart" {
  line = opening_with_depot(60)
  tab = open_on(gull_point, line)
  tab.resize(320, 568)
  tab.press("b")
  steer(tab, 94, -12)
  tab.press("enter")
  (next, restore) = (tab.bounding_box("Next chart"), tab.bounding_box(css(".restore")))
  expect next.x + next.width <= restore.x and restore.x + restore.width <= 320.0
  tab.click(css(".restore"))
  expect saved_railway(tab, gull_point) == line
}
