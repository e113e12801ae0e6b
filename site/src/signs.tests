// Measures the words on the plain, as Chromium lays them out.
import random
import shading { vec2 }
import test_tabs { BrowserTab, css, open_blank_tab, wait }
import ./helpers/places { middle_of, sight }
import ./helpers/saves { save }
import ./helpers/tabs { bill, lay_surveyors_railway, open_number, open_with_gpu, settle }
import ./helpers/words { covers, desk, miles_from_stage, with_drawn_depots }
import ./lettering { Rectangle }
import ./rules/atlas
import ./rules/charts { Sketch }
import ./rules/laying
import ./rules/numbered

with test_tabs

// Where the browser has really put some words, in pixels.
fn measure(tab: BrowserTab, selector: Str) -> List<Rectangle> {
  tab.bounding_boxes(css(selector))
    .map(box => Rectangle { middle: middle_of(box), size: vec2(F32(box.width), F32(box.height)) })
}

test "on Chart 4, every light's name can be read, and each sign is beside its stage" {
  set_time_limit(20m)
  tab = open_with_gpu()
  open_number(tab, "4")
  lay_surveyors_railway(tab)
  tab.click("The sum")
  expect bill(tab) == "1,144" and tab.count(css(".shuttles")) == 11
  his = numbered.surveyors_railway(numbered.chart(4))
  plan = his.plan(numbered.chart(4).capacity)
  for (width, height, most_pixels) in [(1280, 720, 65), (390, 800, 40)] {
    tab.resize(width, height)
    wait(200ms)
    sighting = sight(tab)
    (names, signs) = (measure(tab, ".sign:has(.light-name)"), measure(tab, ".sign:has(.shuttles)"))
    expect names.size == 4 and signs.size == plan.size
    for number, sign in signs {
      expect not covers(sign, names) and not covers(sign, signs[..number])
      miles = miles_from_stage(his, plan[number], sighting.miles(sign.middle))
      expect miles * sighting.scale < F32(most_pixels)
    }
  }
}

test "on a desk, crowded charts show every stage's trains, and no words are printed over others" {
  set_time_limit(20m)
  (number, is_sum_open, stages) =
    each((22, true, 10), (200, true, 10), (128, false, 11), (964, false, 11))
  tab = open_with_gpu(address: "/?chart={number}", screen: (1280, 720))
  lay_surveyors_railway(tab)
  if not is_sum_open { tab.click("The sum") }
  settle(tab)
  chart = numbered.chart(number)
  plan = numbered.surveyors_railway(chart).plan(chart.capacity)
  expect plan.size == stages
  expect tab.texts(css(".shuttles b")) == plan.map(line => "×{line.shuttles}")
  if number == 22 { expect tab.texts(css(".depot-name")).join("") == "ABCDEFGH" }
  words = measure(tab, ".sign")
  for i, word in words { expect not covers(word, words[..i]) }
}

test "wherever the depots are, on any screen, no sign or letter is printed over other words" {
  set_time_limit(20m)
  number = each(4, 200, 964)
  chart = numbered.chart(number)
  tab = open_with_gpu(address: "/?chart={number}", screen: (375, 553))
  var rng = random.new(number)
  tab.press("s")
  for (width, height, key) in [
    (375, 553, "0"), (667, 375, "+"), (1280, 720, "0"), (900, 720, "+"),
  ] {
    tab.resize(width, height)
    tab.press(key)
    settle(tab)
    for run in [8, 25, 400] {
      line = with_drawn_depots(numbered.surveyors_railway(chart), run, edit rng)
      save(tab, chart, [line])
      impossible = line.plan(chart.capacity).count(it => it.is_impossible())
      expect tab.count(css(".impossible")) == impossible

      // Only the names and the impossible stages have to show, room or no room.
      always = measure(tab, ".light-name, .impossible")
      others = measure(tab, ".shuttles:not(.impossible), .depot-name")
      for i, word in others {
        expect not covers(word, always) and not covers(word, others[..i])
      }
    }
  }
}

test "no words take more room than is kept for them, however long their figures" {
  set_time_limit(20m)
  chart = atlas.all[0]

  // This needs millions of trains on its way to Seal Rock, and can't get to Gull Point.
  line = laying.build(chart, Sketch {
    lines: [[(5, 17), (46, 17), (12, 20), (32, 21), (35, 23), (38, 27)], [(30, 17), (58, 10)]],
    depots: [15, 30, 45, 60, 75, 90],
  })

  save(open_blank_tab(), chart, [line])
  tab = open_with_gpu(screen: (375, 667))
  tab.press("s")
  for (width, height) in [(375, 667), (1600, 800)] {
    tab.resize(width, height)
    settle(tab)
    sheet = Sheet { ..Sheet.of(desk), scale: sight(tab).scale }
    kept = line.plan(chart.capacity).map(it => sheet.sign_size(chart, it, not sheet.is_cramped()))
      + List.filled(6, sheet.letter_size())
      + chart.lights.map(light => sheet.name_room(light).size)
    measured = measure(tab, ".sign")
    expect measured.size == kept.size and tab.is_visible("Impossible")
    for i, word in measured {
      expect word.size.max(kept[i] * sheet.scale) == kept[i] * sheet.scale
    }
  }
}
