import random
import test_tabs { BrowserTab, css, open_blank_tab, wait }
import extra/gestures { Motion }
import ./helpers/places { middle_of, sight }
import ./helpers/saves { save }
import ./helpers/tabs { bill, lay_surveyors_railway, open_number, open_with_gpu, settle }
import ./rules/atlas
import ./rules/charts { Sketch }
import ./rules/drafting { Number }
import ./rules/fixtures { main_line, numbers_in, parts, sample_chart }
import ./rules/laying { Stroke }
import ./rules/numbered
import ./rules/spot { Spot }
import ./viewport { Margins }

test "a sign stands above its stage, or below if a branch is in the way" {
  var railway = main_line([16])
  line = railway.plan(24)[0]
  expect (beside(railway, line) - vec2(20, 8.5)).length() < 0.01
  var stroke = Stroke(railway, 20)
  stroke.follow(edit railway, sample_chart(), vec2(20, 5))
  expect (beside(railway, line) - vec2(20, 11.5)).length() < 0.01
}

fn miles_from_stage(railway: Railway, line: Working, point: Vec2) -> F32 {
  railway.route(line.stage).spots.map(spot => spot.distance(point)).min() else panic("no spots")
}

fn Label.covers(self, others: [Label]) -> Bool { others.any(other => @overlaps(other)) }

const desk = Viewport { size: vec2(1280, 720) }

// With The sum open, at 375 by 553.
const phone = Viewport { size: vec2(375, 343), margins: Margins { top: 126, bottom: 66 } }

// Checks that all the words are beside their own stages and depots, and that a sign has moved or
// lost its small print only for a reason. Returns how many signs and letters were left out.
fn left_out(
  chart: Chart,
  railway: Railway,
  viewport: Viewport,
  has_letters: Bool,
  miles: F32,
) -> Int {
  (plan, sheet) = (railway.plan(chart.capacity), Sheet.of(viewport))
  placed = place_words(chart, railway, plan, sheet, has_letters)
  for line in plan {
    sign = placed.find(:sign(line.stage.to))
    expect sign is not none or not line.is_impossible()
    others = placed.words.filter(it => it != sign).map(it => it.label)
    size = sheet.sign_size(chart, line, not sheet.is_cramped())
    usual = Label { middle: beside(railway, line), size }
    expect sign?.label == usual or usual.covers(others) or not sheet.clearing.holds(usual)
    if sign is some(shown) {
      expect miles_from_stage(railway, line, shown.label.middle) < miles
    }
  }

  depots = railway.posts.filter(it => it.has_depot)
  for word in placed.words {
    :letter(depot) = word.subject else continue
    distance = railway.posts[depot].at.distance(word.label.middle)
    expect distance < 2.7
      and depots.all(it => it.at.distance(word.label.middle) >= distance - 0.001)
  }

  chart.lights.size + plan.size + (if has_letters { depots.size } else { 0 }) - placed.words.size
}

test "on all 999 charts, words stay beside their own track, and all show on a desk or zoomed in" {
  set_time_limit(10m)  // Each run finds the surveyor's railway on many charts.
  var zoomed = copy phone
  zoomed.follow(Motion { x: 0.0, y: 0.0, scale: 6.0 })
  for number in numbers_in(each(0..parts)) {
    chart = numbered.chart(number)
    his = numbered.surveyors_railway(chart)
    expect left_out(chart, his, desk, false, 5) == 0
    expect left_out(chart, his, zoomed, true, 5) == 0
    expect left_out(chart, his, phone, true, 8) <= 5
  }
}

test "wherever the depots are, words stay beside their own track, and Impossible shows" (
  number: Number,
  seed: u16,
  run: u8,
) {
  set_time_limit(2m)  // Each run has to find the surveyor's railway.
  var rng = random.new(seed)
  chart = numbered.chart(number)
  line = with_drawn_depots(numbered.surveyors_railway(chart), Int(run) + 1, edit rng)
  for (viewport, miles) in [(desk, F32(7)), (phone, F32(9))] {
    _ = left_out(chart, line, viewport, true, miles)
  }
}

// The sign of a stage along the main line's first miles, among names that leave a gap of so many
// miles for it. At this scale a name is 2.1 miles high, and so is a sign with its small print.
fn sign_among_names(miles: Size, gap: F32) -> Word? {
  railway = main_line([miles])
  lights = List.filled_by(20, k => Light {
    name: "A Name That Runs Along the Whole of the Line",
    at: Spot.near(vec2(6, if k < 10 { 5.65 - gap / 2 - F32(k) } else { F32(k) - 2.25 + gap / 2 })),
    lamp: 1,
  })

  (chart, sheet) = (Chart { ..sample_chart(), lights }, Sheet.of(Viewport { size: vec2(960, 640) }))
  place_words(chart, railway, railway.plan(24), sheet, false).find(:sign(miles))
}

test "a sign with too little room drops its small print, and one with none is left out" {
  expect sign_among_names(8, 2.2)?.has_small_print == true
  expect sign_among_names(8, 1.4)?.has_small_print == false
  expect sign_among_names(8, 0.8) is none
}

test "an impossible stage with no room says so all the same, in its usual place" {
  railway = main_line([12])
  sign = sign_among_names(12, 0) else panic("it was left out")
  expect not sign.has_small_print and sign.label.middle == beside(railway, railway.plan(24)[1])
}

// Where the browser has really put some words, in pixels.
fn measure(tab: BrowserTab, selector: Str) -> List<Label> {
  tab.bounding_boxes(css(selector))
    .map(box => Label { middle: middle_of(box), size: vec2(F32(box.width), F32(box.height)) })
}

test "on Chart 4, every light's name can be read, and each sign is beside its stage"
    with test_tabs {
  set_time_limit(20m)
  tab = open_with_gpu()
  open_number(tab, "4")
  lay_surveyors_railway(tab)
  tab.click("The sum")
  expect bill(tab) == "1,144" and tab.count(css(".shuttles")) == 11
  his = numbered.surveyors_railway(numbered.chart(4))
  plan = his.plan(numbered.chart(4).capacity)
  for (width, height, most_pixels) in [(1280, 720, 65), (390, 800, 40)] {
    tab.resize(width, height)
    wait(200ms)
    sighting = sight(tab)
    (names, signs) = (measure(tab, ".sign:has(.light-name)"), measure(tab, ".sign:has(.shuttles)"))
    expect names.size == 4 and signs.size == plan.size
    for number, sign in signs {
      expect not sign.covers(names) and not sign.covers(signs[..number])
      miles = miles_from_stage(his, plan[number], sighting.miles(sign.middle))
      expect miles * sighting.scale < F32(most_pixels)
    }
  }
}

test "on a desk, crowded charts show every stage's trains, and no words are printed over others"
    with test_tabs {
  set_time_limit(20m)
  (number, is_sum_open, stages) =
    each((22, true, 10), (200, true, 10), (128, false, 11), (964, false, 11))
  tab = open_with_gpu(address: "/?chart={number}", screen: (1280, 720))
  lay_surveyors_railway(tab)
  if not is_sum_open { tab.click("The sum") }
  settle(tab)
  chart = numbered.chart(number)
  plan = numbered.surveyors_railway(chart).plan(chart.capacity)
  expect plan.size == stages
  expect tab.texts(css(".shuttles b")) == plan.map(line => "×{line.shuttles}")
  if number == 22 { expect tab.texts(css(".depot-name")).join("") == "ABCDEFGH" }
  words = measure(tab, ".sign")
  for i, word in words { expect not word.covers(words[..i]) }
}

// The surveyor's track, with all its depots drawn from a run of so many posts. A short run crowds
// the words together, and leaves some stages impossible.
fn with_drawn_depots(his: Railway, run: Size, edit rng: random.Rng) -> Railway {
  var line = copy his
  for post in 0..line.posts.size { line.close_depot(post) }
  first = rng.below(line.posts.size)
  for _ in 0..line.allowance {
    _ = line.open_depot((first + rng.below(run)) % line.posts.size)
  }

  line
}

test "wherever the depots are, on any screen, no sign or letter is printed over other words"
    with test_tabs {
  set_time_limit(20m)
  number = each(4, 200, 964)
  chart = numbered.chart(number)
  tab = open_with_gpu(address: "/?chart={number}", screen: (375, 553))
  var rng = random.new(number)
  tab.press("s")
  for (width, height, key) in [
    (375, 553, "0"), (667, 375, "+"), (1280, 720, "0"), (900, 720, "+"),
  ] {
    tab.resize(width, height)
    tab.press(key)
    settle(tab)
    for run in [8, 25, 400] {
      line = with_drawn_depots(numbered.surveyors_railway(chart), run, edit rng)
      save(tab, chart, [line])
      impossible = line.plan(chart.capacity).count(it => it.is_impossible())
      expect tab.count(css(".impossible")) == impossible

      // Only the names and the impossible stages have to show, room or no room.
      always = measure(tab, ".light-name, .impossible")
      others = measure(tab, ".shuttles:not(.impossible), .depot-name")
      for i, word in others {
        expect not word.covers(always) and not word.covers(others[..i])
      }
    }
  }
}

test "no words take more room than is kept for them, however long their figures" with test_tabs {
  set_time_limit(20m)
  chart = atlas.all[0]

  // This needs millions of trains on its way to Seal Rock, and can't get to Gull Point.
  line = laying.build(chart, Sketch {
    lines: [[(5, 17), (46, 17), (12, 20), (32, 21), (35, 23), (38, 27)], [(30, 17), (58, 10)]],
    depots: [15, 30, 45, 60, 75, 90],
  })

  save(open_blank_tab(), chart, [line])
  tab = open_with_gpu(screen: (375, 667))
  tab.press("s")
  for (width, height) in [(375, 667), (1600, 800)] {
    tab.resize(width, height)
    settle(tab)
    sheet = Sheet { ..Sheet.of(desk), scale: sight(tab).scale }
    kept = line.plan(chart.capacity).map(it => sheet.sign_size(chart, it, not sheet.is_cramped()))
      + List.filled(6, sheet.letter_size())
      + chart.lights.map(light => sheet.name_label(light).size)
    measured = measure(tab, ".sign")
    expect measured.size == kept.size and tab.is_visible("Impossible")
    for i, word in measured {
      expect word.size.max(kept[i] * sheet.scale) == kept[i] * sheet.scale
    }
  }
}
