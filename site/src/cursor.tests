import test_tabs
import ./tabs { open_chart, stages, steer }

with test_tabs

test "a drag by key keeps a light that it has reached" {
  tab = open_chart("Crown Island")
  tab.click("The sum")
  tab.press("b")
  tab.press("space")

  // From the mine at (25, 17) to Puffin at (11, 28), and then north and west to West Maiden.
  steer(tab, -28, 22)
  expect stages(tab) == ["Mine → Puffin"]
  steer(tab, 0, -20)
  steer(tab, -14, -10)
  tab.press("space")
  expect stages(tab) == ["Mine → Puffin", "Puffin → West Maiden"]
}

test "a drag by key gives a light up when the cursor goes back over its track" {
  tab = open_chart("Three Sisters")
  tab.click("The sum")
  tab.press("b")
  tab.press("space")

  // From the mine at (6, 16) to Hope at (55, 16), and back by three miles and then by five.
  steer(tab, 98, 0)
  steer(tab, -6, 0)
  expect stages(tab) == ["Mine → Hope"]
  steer(tab, -4, 0)
  expect tab.is_visible("No track reaches a depot or a light yet.")
}
