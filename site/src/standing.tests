import shading { vec2 }
import test_tabs { css, wait }
import ./helpers/places { click_at, drag_through }
import ./helpers/tabs { ledger, open_with_gpu }

with test_tabs

// The stages are 13, 9, 8, 8, 9 and 8 miles long, and draw 30, 84, 180, 372, 858 and 1,722 lumps.
test "the signs and the bill show the sum, and follow a change" {
  set_time_limit(20m)
  tab = open_with_gpu()
  expect tab.texts(css(".shuttles b")) == ["Impossible", "×1", "×3", "×6", "×12", "×27", "×54"]
  expect tab.texts(css(".shuttles small"))[..3] == ["burns 32, holds 32", "leaves 6", "leaves 14"]
  expect tab.texts(css(".light-name")) == ["Gull Point 4 a night", "Seal Rock 6 a night"]
  expect tab.texts(css(".needed")) == ["1,722 lumps a night"] and tab.count(css(".earned")) == 0
  expect tab.is_visible("2 depots to spare")
  expect tab.texts(css(".targets li")) == ["★ 2,600", "★★ 1,720", "★★★ 1,280"]

  // This cuts the branch into 11 miles and 5, which draw 48 more from the junction.
  click_at(tab, vec2(33, 17.6))
  expect tab.texts(css(".shuttles b")) == ["×1", "×2", "×1", "×3", "×6", "×15", "×34", "×68"]
  expect tab.texts(css(".needed")) == ["2,168 lumps a night"] and tab.count(css(".earned")) == 1
  expect tab.is_visible("1 depot to spare") and tab.has_text(css(".advice"), "Every light")

  // Sliding the first depot on makes stages of 5 miles and 12, which draw 688 and 2,752.
  drag_through(tab, [vec2(12.8, 18.5), vec2(16.8, 18)])
  expect tab.texts(css(".overdrawn")) == ["2,752 lumps a night"]
  expect tab.has_text(css(".advice"), "The mine raises only 2,600 a night")
  click_at(tab, vec2(16.8, 18))
  expect tab.has_text(css(".advice"), "Gull Point is cut off")
}

test "the ledger adds up, and a night burns what the bill says" {
  set_time_limit(20m)
  tab = open_with_gpu()
  before = ledger(tab)
  wait(10s)
  [mined, stored, carried, burned] = ledger(tab) else panic("the ledger has four figures")
  expect mined == stored + carried + burned and carried > stored > 0
  expect burned - before[3] == 1722
}
