import ../rules/atlas
import ../rules/fixtures { sample_chart }
import ../rules/terrain { Patch }

test "straight drags will do on open ground, but not across Hogback's ridges" {
  set_time_limit(2m)  // It tries thousands of drags.
  open = Chart { ..sample_chart(), lights: [sample_chart().lights[0]] }
  expect can_go_straight_on(open, open.par)
  expect not can_go_straight_on(atlas.all[2], atlas.all[2].par)
}

test "a line with a needless corner can be nudged to need less, and a straight one can't" {
  open = Chart { ..sample_chart(), lights: [sample_chart().lights[0]] }
  bent = Sketch { lines: [[(0, 10), (12, 18), (24, 10)]] }
  straight = Sketch { lines: [[(0, 10), (24, 10)]] }
  for (sketch, can_be) in [(bent, true), (straight, false)] {
    best = full_survey(open, laying.build(open, sketch)) else panic("no survey")
    expect can_be_nudged_below(open, sketch, best.drawn * 9 / 10) == can_be
  }
}

test "the sum could overflow with thirteen stages that each leave one lump of 41" {
  crown = atlas.all[5]
  expect could_overflow(Chart { ..crown, capacity: 41, depots: 8 }) and not could_overflow(crown)
}

test "a chart needs a lake, hills, and sea by each light" {
  hogback = atlas.all[2]
  expect land.has_its_scenery(hogback)
  without = each(
    hogback.terrain.filter(it => it.kind != :hills),
    hogback.terrain.filter(it => it.kind != :water or it.radius > 30),
    hogback.terrain.filter(it => it.radius < 30),
  )
  expect not land.has_its_scenery(Chart { ..hogback, terrain: without })
}

test "a mile could span a creek, but not a broad pool" {
  set_time_limit(2m)  // It searches the whole waterline.
  (radius, can_be_spanned) = each((F32(0.1), true), (F32(4), false))
  water = Patch { kind: :water, from: vec2(10, 20), to: vec2(20, 20), radius }
  expect land.has_an_inlet_to_span(Chart { ..sample_chart(), terrain: [water] }) == can_be_spanned
}

// These passed an earlier vetting, which tried fewer hands. Each hand's press, release and step are
// in tenths of a mile, and follow the number of the light that it drags to.
test "a draft is refused if only a rare straight drag earns three stars on it" {
  set_time_limit(10m)  // Vetting tries thousands of drags.
  (number, attempt, drags): (Number, Size, List<(Size, [F32; 5])>) = each(
    (85, 1, [(0, [6, -37, 2, -37, 91])]),
    (945, 31, [(0, [8, -27, 9, -30, 189])]),
    (2, 21, [(1, [-1, 11, 12, 16, 11]), (0, [10, -29, -9, 14, 84])]),
    (835, 16, [(2, [-7, 5, -14, -5, 11]), (1, [9, -13, -7, -37, 82]), (0, [-8, -23, -8, 13, 13])]),
  )
  draft = drafting.draft(number, attempt) else panic("there's no such draft")
  his = laying.build(draft, surveyors_sketch(draft) else panic("he found none"))
  var track = Railway(draft)
  for (light, [a, b, c, d, step]) in drags {
    hand = Hand { press: vec2(a, b) / 10, release: vec2(c, d) / 10, step: step / 10 }
    drag_straight(edit track, draft, draft.lights[light].at.miles(), hand)
  }

  best = full_survey(draft, track) else panic("it missed a light")
  expect best.drawn <= with_targets(draft, bill(draft, his)).par
  expect vet(number, attempt) fails Fault.straight_will_do
}
