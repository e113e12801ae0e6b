import shading { Vec2, vec2 }
import test_tabs { BrowserTab, TestColor, css, open_blank_tab, open_tab, wait }
import ./helpers/places {
  click_at, drag_from_the_mine, drag_smoothly, drag_through, is_lit, is_ringed,
}
import ./helpers/saves { open_on, save, saved_logbook, saved_railway, store }
import ./helpers/tabs {
  bill, draw_frame, lay_surveyors_railway, ledger, listed, open_number, open_with_gpu, pass_time,
  stages,
}
import ./logbook
import ./rules/atlas
import ./rules/charts { Sketch }
import ./rules/fixtures { good_track }
import ./rules/laying
import ./rules/numbered
import ./rules/routing

with test_tabs

test "the sum is set out from the lights back to the mine" {
  tab = open_tab("/")
  tab.click("The sum")
  expect tab.texts(css("th"))
    == ["Stage", "Round trip", "Wants", "Leaves", "Trains", "Fuel", "Draws"]
  expect tab.texts(css("td")).chunks(7).map(cells => cells.join(" ")) == [
    "C → Seal Rock 32 6 0 — — —",
    "E → Gull Point 26 4 6 1 26 30",
    "D → E 18 30 14 3 54 84",
    "C → D 16 84 16 6 96 180",
    "B → C 16 180 16 12 192 372",
    "A → B 18 372 14 27 486 858",
    "Mine → A 16 858 16 54 864 1,722",
  ]
  expect tab.texts(css(".depot-name")) == ["A", "B", "C", "D", "E"]
}

test "every column of the sum is in sight, on a desk and on a phone" {
  tab = open_tab("/")
  tab.click("The sum")
  for (width, height) in [(1280, 700), (390, 700), (320, 700), (667, 375)] {
    tab.resize(width, height)
    last = tab.bounding_box(css("th", text: "Draws"))
    expect last.x + last.width <= F64(width) - 8.0
  }
}

test "the surveyor speaks only when asked, on each chart" {
  tab = open_tab("/")
  tab.click("The sum")
  tab.click("Ask the surveyor")
  expect tab.is_visible("With depots on the blue rings, this track would need 1,278 a night.")
  tab.click("Charts")
  tab.click("Hogback")
  expect tab.is_visible("No track reaches a depot or a light yet.")
    and tab.count(css(".opinion")) == 0
  tab.click("Ask the surveyor")
  expect tab.is_visible("Take the track to every light first.")
}

fn is_blue(color: TestColor) -> Bool { color.b > 230 and color.r < 170 }

test "the surveyor's rings are drawn where the depots should go" {
  set_time_limit(20m)
  chart = atlas.all[0]
  opening = laying.build(chart, chart.opening)
  best = surveyor.survey(opening, chart.capacity) else panic("there's no survey")

  // The panel is 440 pixels wide, so this leaves the canvas at its usual size.
  tab = open_with_gpu(screen: (1400, 640))
  tab.click("The sum")
  tab.click("Ask the surveyor")
  draw_frame(tab)
  expect is_ringed(tab, opening.posts[best.depots.max() else mine].at.miles(), is_blue)
}

test "the surveyor draws no rings while a light is still to be reached" {
  set_time_limit(20m)
  (tab, chart) = (open_with_gpu(), atlas.all[3])
  tab.click("Charts")
  tab.click(chart.name)
  drag_through(tab, [
    vec2(6, 16), vec2(30, 10), vec2(46, 5), vec2(43, 12), vec2(47, 16), vec2(55, 16),
  ])
  tab.resize(1400, 640)
  tab.click("The sum")
  tab.click("Ask the surveyor")
  expect stages(tab) == ["Mine → Faith", "Faith → Hope"]
  expect tab.is_visible("Take the track to every light first.")

  // These are the depots that would serve the two lights that have been reached.
  line = saved_railway(tab, chart)
  partial = surveyor.survey(line, chart.capacity) else panic("there's no survey")
  draw_frame(tab)
  for post in partial.depots[..2] {
    expect not is_ringed(tab, line.posts[post].at.miles(), is_blue)
  }
}

// reckoning.stet's claim watches the rings meanwhile.
test "on every chart, the surveyor gives a figure just when no light is missing" {
  number = each(0..atlas.all.size)
  chart = atlas.all[number]
  missing = chart.lights.get(each(0..=chart.lights.size))
  var line = laying.build(chart, Sketch { lines: good_track(number) })
  if missing is some(light) and line.post_at(light.at) is some(post) { line.lift(chart, post) }
  tab = open_on(chart, line)
  tab.click("The sum")
  tab.click("Ask the surveyor")
  expect tab.has_text(css(".opinion"), "With depots on the blue rings") == (missing is none)
  expect tab.is_visible("Take the track to every light first.") == (missing is not none)
}

test "a tap with no depot left says so, and changes neither the sum nor what Undo takes back" {
  tab = open_tab("/")
  click_at(tab, vec2(33, 17.6))
  click_at(tab, vec2(17, 18))
  expect bill(tab) == "1,848"
  click_at(tab, vec2(52, 11.2))
  expect tab.is_visible("There are no depots left. Slide one along, or tap it to take it back.")
  tab.press("s")
  expect bill(tab) == "1,848" and stages(tab).reversed()[..2] == ["G → Seal Rock", "D → G"]
  tab.press("ctrl+z")
  expect bill(tab) == "2,168" and stages(tab).reversed()[..2] == ["F → Seal Rock", "C → F"]
}

test "a depot on each of the surveyor's rings earns three stars on Gull Point" {
  (tab, chart) = (open_tab("/"), atlas.all[0])
  opening = laying.build(chart, chart.opening)
  for post in opening.posts.filter(it => it.has_depot) { click_at(tab, post.at.miles()) }

  expect tab.is_visible("7 depots to spare")
  tab.resize(1400, 800)
  for target in ["The sum", "Ask the surveyor"] { tab.click(target) }
  ringed = surveyor.survey(opening, chart.capacity)?.depots else panic("there's no survey")
  expect ringed.size == 7
  for post in ringed { click_at(tab, opening.posts[post].at.miles()) }

  expect bill(tab) == "1,278" and tab.count(css(".earned")) == 3
  expect advice(tab) == "Every light is provided for, and hardly a lump is wasted."
}

test "the surveyor says when three stars will take a better line" {
  tab = open_tab("/?chart=5")

  // From the mine at (53, 20) to Whale Ness at (7, 21).
  drag_from_the_mine(tab, -92, 2)
  for target in ["The sum", "Ask the surveyor"] { tab.click(target) }
  expect tab.texts(css(".opinion")) == [
    "With depots on the blue rings, this track would need 575 a night. Three stars will take a better line.",
  ]
}

test "the surveyor says when the track is too long for the depots" {
  tab = open_tab("/?chart=5")
  drag_smoothly(tab, [
    vec2(53, 20), vec2(53, 5), vec2(46, 5), vec2(46, 28), vec2(38, 28), vec2(38, 15), vec2(25, 15),
    vec2(7, 21),
  ])
  for target in ["The sum", "Ask the surveyor"] { tab.click(target) }
  expect tab.texts(css(".opinion")) == ["There aren't enough depots for track this long."]
}

// ## Giving up

const lay = "Lay the surveyor's railway"
const warning = "After this, only beating the surveyor counts for your best here."

fn advice(tab: BrowserTab) -> Text { tab.texts(css(".advice")).join("") }

fn only_less_than(figure: Str) -> Text {
  "You've seen the surveyor's railway. Only less than {figure} counts."
}

fn his_sketch(number: Int) -> Sketch {
  routing.surveyors_sketch(numbered.chart(number)) else panic("he found none")
}

// Lifts all the track, and then drags along each line and taps each depot.
fn build_by_hand(tab: BrowserTab, number: Int, sketch: Sketch) {
  chart = numbered.chart(number)

  // In a tall window, the notice that there's no GPU is below the chart.
  tab.resize(1280, 1400)
  tab.click("Lift track")
  click_at(tab, chart.mine.miles())
  for done, line in sketch.lines {
    so_far = laying.build(chart, Sketch { lines: sketch.lines[..done] })
    corners = line.map(((x, y)) => vec2(x, y))
    drag_through(tab, [so_far.posts[so_far.nearest_post(corners[0])].at.miles()] + corners[1..])
  }

  built = laying.build(chart, sketch)
  for post in built.posts.filter(it => it.has_depot) { click_at(tab, post.at.miles()) }

  expect saved_railway(tab, chart) == built
}

test "the surveyor's railway is offered only on numbered charts, and Keep trying changes nothing" {
  tab = open_tab("/")
  tab.click("The sum")
  expect not tab.is_visible(lay)
  open_number(tab, "6")
  tab.click(lay)
  expect tab.is_visible(warning)
  if each(true, false) { tab.click("Keep trying") } else { tab.press("escape") }
  expect bill(tab) == "0" and tab.is_disabled("Undo") and listed(tab).size == 7
  tab.click(lay)
  expect tab.is_visible(warning)
}

test "laying it meets every target but earns nothing, is one step of Undo, and asks only once" {
  tab = open_tab("/?chart=6")
  lay_surveyors_railway(tab)
  tab.click("Ask the surveyor")
  expect bill(tab) == "874" and tab.count(css(".earned")) == 3
  expect advice(tab) == only_less_than("874")
  expect tab.is_visible("With depots on the blue rings, this track would need 874 a night.")
  expect listed(tab)[7..] == ["Chart 6"]

  tab.click("Undo")
  expect bill(tab) == "0" and tab.count(css(".restore")) == 0 and tab.is_disabled("Undo")
  if each(true, false) {
    tab.reload()
    tab.click("The sum")
  }

  tab.click(lay)
  expect bill(tab) == "874" and not tab.is_visible(warning) and listed(tab)[7..] == ["Chart 6"]

  // Another chart asks for itself.
  tab.click("Next chart")
  tab.click(lay)
  expect tab.is_visible(warning)
}

test "no other chart can be chosen while the page is asking" {
  tab = open_tab("/?chart=6")
  for target in ["The sum", lay] { tab.click(target) }
  tab.press("c")
  expect tab.is_visible(warning) and tab.count(css(".charts")) == 0
}

test "it can be laid with the keys alone" {
  tab = open_tab("/?chart=6")
  tab.press("s")
  tab.focus("Ask the surveyor")
  for key in ["tab", "enter"] { tab.press(key) }
  expect tab.is_focused("Keep trying")
  for key in ["tab", "enter"] { tab.press(key) }
  expect bill(tab) == "874" and tab.is_focused(lay)
  tab.press("ctrl+z")
  expect bill(tab) == "0"
}

test "both lights are steady within twelve nights of laying it, and trains finish their trips" {
  set_time_limit(20m)
  tab = open_with_gpu()
  open_number(tab, "6")
  lay_surveyors_railway(tab)
  for target in ["The sum", "Hurry"] { tab.click(target) }
  pass_time(tab, 12 * 2.5s)
  expect is_lit(tab, vec2(16, 25)) and is_lit(tab, vec2(15, 9))
  before = ledger(tab)
  wait(2.5s)
  expect ledger(tab)[3] - before[3] == 874

  tab.press("p")
  paused = ledger(tab)
  for target in ["Undo", "The sum", lay] { tab.click(target) }
  expect bill(tab) == "874" and ledger(tab) == paused and paused[2] > 0
}

// His railway needs 460 on Chart 9.
test "a best that was already earned stays, until a railway beats the surveyor's" {
  (tab, his) = (open_tab("/?chart=9"), his_sketch(9))
  build_by_hand(tab, 9, Sketch {
    ..his,
    depots: his.depots.map(it => if it == 31 { 33 } else { it }),
  })

  expect bill(tab) == "694" and advice(tab).starts_with("Every light")
  lay_surveyors_railway(tab)
  expect bill(tab) == "460" and tab.texts(css(".restore b")) == ["694"]

  tab.reload()
  build_by_hand(tab, 9, Sketch {
    ..his,
    depots: his.depots.map(it => if it == 31 { 32 } else { it }),
  })

  expect bill(tab) == "544" and advice(tab) == only_less_than("460")
  expect listed(tab)[7..] == ["Chart 9 ★ 694"]
  tab.click("Restore my best 694")
  expect bill(tab) == "694"

  build_by_hand(tab, 9, Sketch {
    lines: [[(13, 19), (19, 11), (28, 9), (42, 9), (46, 11), (50, 15)]],
    depots: [3, 6, 11, 16, 19, 24, 31],
  })

  expect bill(tab) == "422" and advice(tab).starts_with("Every light")
  expect listed(tab)[7..] == ["Chart 9 ★★★ 422"] and tab.count(css(".restore")) == 0
}

test "once one tab has laid it, the same railway doesn't count when another builds it by hand" {
  (first, second) = (open_tab("/?chart=6"), open_tab("/?chart=6"))
  lay_surveyors_railway(first)
  expect bill(second) == "874"
  first.click("Undo")
  expect bill(second) == "0"
  build_by_hand(second, 6, his_sketch(6))
  for tab in [first, second] {
    expect bill(tab) == "874" and advice(tab) == only_less_than("874")
  }

  open_number(second, "7")
  build_by_hand(second, 7, his_sketch(7))
  expect listed(first)[7..] == ["Chart 6", "Chart 7 ★★★ {bill(second)}"]
}

test "a tab that didn't hear of its being laid doesn't lift the rule" {
  (tab, chart) = (open_tab("/?chart=6"), numbered.chart(6))
  var book = logbook.Logbook()
  (his, bare) = (numbered.surveyors_railway(chart), railway.Railway(chart))
  expect book.save_change(chart, bare, his, is_surveyors: true)
    and book.save_change(chart, his, bare)
  store(tab, chart, book, is_heard: false)
  drag_from_the_mine(tab, 5, 0)
  expect tab.is_enabled("Undo") and saved_logbook(tab, chart).bill_to_beat(chart) == 874
}

test "laying it over the very same railway keeps that as the best, and still counts as giving up" {
  (tab, chart) = (open_blank_tab(), numbered.chart(6))
  save(tab, chart, [numbered.surveyors_railway(chart)])
  tab.visit("/?chart=6")
  lay_surveyors_railway(tab)
  expect advice(tab) == only_less_than("874") and tab.is_disabled("Undo")
  expect listed(tab)[7..] == ["Chart 6 ★★★ 874"]
}
