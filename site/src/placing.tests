import random
import extra/gestures { Motion }
import ./helpers/words { covers, desk, miles_from_stage, with_drawn_depots }
import ./rules/charts { Light }
import ./rules/drafting { Number }
import ./rules/fixtures { main_line, numbers_in, parts, sample_chart }
import ./rules/laying { Stroke }
import ./rules/numbered
import ./rules/spot { Spot }
import ./viewport { Margins, Viewport }

test "a sign stands above its stage, or below if a branch is in the way" {
  var railway = main_line([16])
  line = railway.plan(24)[0]
  expect (usual_place(railway, line) - vec2(20, 8.5)).length() < 0.01
  var stroke = Stroke(railway, 20)
  stroke.follow(edit railway, sample_chart(), vec2(20, 5))
  expect (usual_place(railway, line) - vec2(20, 11.5)).length() < 0.01
}

// With The sum open, at 375 by 553.
const phone = Viewport { size: vec2(375, 343), margins: Margins { top: 126, bottom: 66 } }

// Checks that all the words are beside their own stages and depots, and that a sign has moved or
// lost its small print only for a reason. Returns how many signs and letters were left out.
fn left_out(
  chart: Chart,
  railway: Railway,
  viewport: Viewport,
  has_letters: Bool,
  miles: F32,
) -> Int {
  (plan, sheet) = (railway.plan(chart.capacity), Sheet.of(viewport))
  placed = place_words(chart, railway, plan, sheet, has_letters)
  for line in plan {
    sign = placed.find(:sign(line.stage.to))
    expect sign is not none or not line.is_impossible()
    others = placed.words.filter(it => it != sign).map(it => it.room)
    size = sheet.sign_size(chart, line, not sheet.is_cramped())
    usual = Rectangle { middle: usual_place(railway, line), size }
    expect sign?.room == usual or covers(usual, others) or not sheet.clearing.holds(usual)
    if sign is some(shown) {
      expect miles_from_stage(railway, line, shown.room.middle) < miles
    }
  }

  depots = railway.posts.filter(it => it.has_depot)
  for word in placed.words {
    :letter(depot) = word.subject else continue
    distance = railway.posts[depot].at.distance(word.room.middle)
    expect distance < 2.7 and depots.all(it => it.at.distance(word.room.middle) >= distance - 0.001)
  }

  chart.lights.size + plan.size + (if has_letters { depots.size } else { 0 }) - placed.words.size
}

test "on all 999 charts, words stay beside their own track, and all show on a desk or zoomed in" {
  set_time_limit(10m)  // Each run finds the surveyor's railway on many charts.
  var zoomed = copy phone
  zoomed.follow(Motion { x: 0.0, y: 0.0, scale: 6.0 })
  for number in numbers_in(each(0..parts)) {
    chart = numbered.chart(number)
    his = numbered.surveyors_railway(chart)
    expect left_out(chart, his, desk, false, 5) == 0
    expect left_out(chart, his, zoomed, true, 5) == 0
    expect left_out(chart, his, phone, true, 8) <= 5
  }
}

test "wherever the depots are, words stay beside their own track, and Impossible shows" (
  number: Number,
  seed: u16,
  run: u8,
) {
  set_time_limit(2m)  // Each run has to find the surveyor's railway.
  var rng = random.new(seed)
  chart = numbered.chart(number)
  line = with_drawn_depots(numbered.surveyors_railway(chart), Int(run) + 1, edit rng)
  for (viewport, miles) in [(desk, F32(7)), (phone, F32(9))] {
    _ = left_out(chart, line, viewport, true, miles)
  }
}

// The sign of a stage along the main line's first miles, among names that leave a gap of so many
// miles for it. At this scale a name is 2.1 miles high, and so is a sign with its small print.
fn sign_among_names(miles: Size, gap: F32) -> Word? {
  railway = main_line([miles])
  lights = List.filled_by(20, k => Light {
    name: "A Name That Runs Along the Whole of the Line",
    at: Spot.near(vec2(6, if k < 10 { 5.65 - gap / 2 - F32(k) } else { F32(k) - 2.25 + gap / 2 })),
    lamp: 1,
  })

  (chart, sheet) = (Chart { ..sample_chart(), lights }, Sheet.of(Viewport { size: vec2(960, 640) }))
  place_words(chart, railway, railway.plan(24), sheet, false).find(:sign(miles))
}

test "a sign with too little room drops its small print, and one with none is left out" {
  expect sign_among_names(8, 2.2)?.has_small_print == true
  expect sign_among_names(8, 1.4)?.has_small_print == false
  expect sign_among_names(8, 0.8) is none
}

test "an impossible stage with no room says so all the same, in its usual place" {
  railway = main_line([12])
  sign = sign_among_names(12, 0) else panic("it was left out")
  expect not sign.has_small_print and sign.room.middle == usual_place(railway, railway.plan(24)[1])
}

test "at 320 pixels wide, a roomy place that's also snug is taken though it's nearer other track" {
  (chart, sheet) = (numbered.chart(947), Sheet.of(Viewport { size: vec2(320, 568) }))
  his = numbered.surveyors_railway(chart)
  placed = place_words(chart, his, his.plan(chart.capacity), sheet, false)
  sign = placed.find(:sign(38)) else panic("it was left out")
  expect (sign.room.middle - vec2(20.07, 16.5)).length() < 0.001
}
