import test_tabs { css, open_tab, wait }
import ./tabs { bill, ledger, open_page, stroke }

with test_tabs

test "the eraser lifts a branch once, and that can be undone and redone" {
  set_time_limit(20m)
  tab = open_page()
  expect tab.is_disabled("Undo") and tab.is_visible("Impossible")
  tab.click("Lift track")
  stroke(tab, [(33.0, 17.6)])
  expect tab.has_text(css(".advice"), "No track reaches Seal Rock")
  expect tab.attribute("Lift track", "aria-pressed") == "false"
  tab.click("Undo")
  expect tab.is_visible("Impossible")
  tab.click("Redo")
  expect not tab.is_visible("Impossible") and bill(tab) == "1,722"
}

test "time can be stopped and hurried" {
  set_time_limit(20m)
  tab = open_page()
  tab.press("p")
  before = ledger(tab)
  wait(1s)
  expect ledger(tab) == before
  tab.click("Hurry")
  tab.press("p")
  wait(2.5s)
  expect ledger(tab)[3] - before[3] == 1722
}

test "the help opens and closes" {
  tab = open_tab("/")
  tab.click("How to play")
  expect tab.is_visible("Drag a depot along the track to move it.")
  tab.click("Back to the plain")
  expect tab.count(css("dialog")) == 0
}
