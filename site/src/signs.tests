import random
import test_tabs { BrowserTab, css, wait }
import ./rules/fixtures { main_line, sample_chart, spot_at }
import ./rules/laying { Stroke }
import ./rules/numbered
import ./tabs {
  Sighting, bill, load, middle_of, open_his, open_number, open_page, open_screen, settle, shelve,
}
import ./viewport { Viewport }

test "a sign stands above its stage, or below if a branch is in the way" {
  var railway = main_line([16])
  line = railway.plan(24)[0]
  expect (beside(railway, line) - vec2(20, 8.5)).length() < 0.01
  var stroke = Stroke(railway, 20)
  stroke.follow(edit railway, sample_chart(), vec2(20, 5))
  expect (beside(railway, line) - vec2(20, 11.5)).length() < 0.01
}

fn miles_from_stage(railway: Railway, line: Working, point: Vec2) -> F32 {
  railway.route(line.stage).spots.map(spot => spot.distance(point)).min() else panic("no spots")
}

test "on a desk, a sign moves only to get off a light's name, and stays near its stage" {
  set_time_limit(120s)
  scale = Viewport { size: vec2(1280, 720) }.pixels_per_mile()
  var moved = 0
  for number in 1..=40 {
    chart = numbered.chart(number)
    his = numbered.surveyors_railway(chart)
    (plan, names) = (his.plan(chart.capacity), chart.lights.map(it => light_label(it, scale)))
    for i, sign in place_signs(his, plan, chart.lights, scale) {
      usual = stage_label(plan[i], beside(his, plan[i]), scale)
      expect not sign.covers(names) and (sign != usual) == usual.covers(names)
      expect miles_from_stage(his, plan[i], sign.middle) < 5
      if sign != usual { moved += 1 }
    }
  }

  expect moved > 10
}

test "a sign that has no room keeps its usual place" {
  railway = main_line([16])
  plan = railway.plan(24)
  lights = List.filled_by(9, k => Light {
    name: "A Very Long Name Indeed",
    at: spot_at(20, 2 * k),
    lamp: 1,
  })

  sign = place_signs(railway, plan, lights, 15)[0]
  expect sign.covers(lights.map(light => light_label(light, 15)))
  expect sign.middle == beside(railway, plan[0])
}

// Where the browser has really put one of the signs, in pixels.
fn measure(tab: BrowserTab, number: Size) -> Label {
  box = tab.bounding_box(css(".sign:nth-child({number + 1})"))
  size = vec2(F32(box.width), F32(box.height))
  Label { middle: vec2(F32(box.x), F32(box.y)) + size / 2, size }
}

test "on Chart 4, every light's name can be read, and each sign is beside its stage"
    with test_tabs {
  set_time_limit(20m)
  tab = open_page()
  open_number(tab, "4")
  for target in ["The sum", "Lay the surveyor's railway", "Lay it", "The sum"] { tab.click(target) }
  expect bill(tab) == "1,144" and tab.count(css(".shuttles")) == 11
  his = numbered.surveyors_railway(numbered.chart(4))
  plan = his.plan(numbered.chart(4).capacity)
  for (width, height, most_pixels) in [(1280, 720, 65), (390, 800, 40)] {
    tab.resize(width, height)
    wait(200ms)
    sighting = Sighting.take_from(tab, numbered.chart(4))
    names = List.filled_by(4, light => measure(tab, plan.size + light))
    signs = List.filled_by(plan.size, number => measure(tab, number))
    for number, sign in signs {
      expect not sign.covers(names) and not sign.covers(signs[..number])
      miles = miles_from_stage(his, plan[number], sighting.miles(sign.middle))
      expect miles * sighting.scale < F32(most_pixels)
    }
  }
}

fn measure_all(tab: BrowserTab, selector: Str) -> List<Label> {
  tab.bounding_boxes(css(selector))
    .map(box => Label { middle: middle_of(box), size: vec2(F32(box.width), F32(box.height)) })
}

test "on a desk, crowded charts show every stage's trains, and no words are printed over others"
    with test_tabs {
  set_time_limit(20m)
  (number, is_sum_open, stages) =
    each((22, true, 10), (200, true, 10), (128, false, 11), (964, false, 11))
  tab = open_his(number, 1280, 720)
  if not is_sum_open { tab.click("The sum") }
  settle(tab)
  chart = numbered.chart(number)
  plan = numbered.surveyors_railway(chart).plan(chart.capacity)
  expect plan.size == stages
  expect tab.texts(css(".shuttles b")) == plan.map(line => "×{line.shuttles}")
  if number == 22 { expect tab.texts(css(".depot-name")).join("") == "ABCDEFGH" }
  words = measure_all(tab, ".sign")
  for i, word in words { expect not word.covers(words[..i]) }
}

// The surveyor's track, with all its depots drawn from a run of so many posts. A short run crowds
// the words together, and leaves some stages impossible.
fn with_drawn_depots(his: Railway, run: Size, edit rng: random.Rng) -> Railway {
  var line = copy his
  for post in 0..line.posts.size { line.close_depot(post) }
  first = rng.below(line.posts.size)
  for _ in 0..line.allowance {
    _ = line.open_depot((first + rng.below(run)) % line.posts.size)
  }

  line
}

test "wherever the depots are, on any screen, no sign or letter is printed over other words"
    with test_tabs {
  set_time_limit(20m)
  number = each(4, 200, 964)
  (chart, tab) = (numbered.chart(number), open_screen(375, 553))
  var rng = random.new(number)
  load(tab, "/?chart={number}")
  tab.press("s")
  for (width, height, key) in [
    (375, 553, "0"), (667, 375, "+"), (1280, 720, "0"), (900, 720, "+"),
  ] {
    tab.resize(width, height)
    tab.press(key)
    settle(tab)
    for run in [8, 25, 400] {
      line = with_drawn_depots(numbered.surveyors_railway(chart), run, edit rng)
      shelve(tab, number, [line])
      impossible = line.plan(chart.capacity).count(it => it.is_impossible())
      expect tab.count(css(".impossible")) == impossible

      // Only the names and the impossible stages have to show, room or no room.
      always = measure_all(tab, ".light-name, .impossible")
      others = measure_all(tab, ".shuttles:not(.impossible), .depot-name")
      for i, word in others {
        expect not word.covers(always) and not word.covers(others[..i])
      }
    }
  }
}
