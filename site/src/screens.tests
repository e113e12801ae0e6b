// The heading, the bill and the buttons on small screens, as Chromium lays them out.
import json
import shading { Vec2, vec2 }
import test_tabs { BoundingBox, BrowserTab, css, open_blank_tab }
import ./helpers/places { Sighting, sight, touch_at }
import ./helpers/saves { logbook_with }
import ./helpers/tabs { bill, chart_name, lay_surveyors_railway, open_with_gpu, settle }
import ./logbook { Logbook }
import ./rules/atlas
import ./rules/charts { Chart, Sketch }
import ./rules/fixtures { good_track, numbers_in, parts }
import ./rules/laying
import ./rules/numbered
import ./rules/railway { Railway }

with test_tabs

// A rectangle, by its top left and bottom right corners.
data Area { low: Vec2, high: Vec2 }

fn Area.of(box: BoundingBox) -> Area {
  low = vec2(F32(box.x), F32(box.y))
  Area { low, high: low + vec2(F32(box.width), F32(box.height)) }
}

fn Area.meets(self, other: Area) -> Bool {
  @low.x < other.high.x
    and other.low.x < @high.x
    and @low.y < other.high.y
    and other.low.y < @high.y
}

// The room that each building and milepost takes in the picture, in miles.
fn areas_built_on(railway: Railway) -> List<Area> {
  var areas = List<Area>()
  for number, post in railway.posts {
    reach = if number == 0 or post.lamp > 0 {
      vec2(3, 3.6)
    } else if post.has_depot {
      vec2(1, 2)
    } else {
      vec2(1, 1)
    }

    areas.push(Area { low: post.at.miles() - reach, high: post.at.miles() + vec2(1, 1) })
  }

  areas
}

// The heading's, the bill's and the ledger's words, and all the buttons, in pixels.
fn words_and_buttons(tab: BrowserTab) -> List<Area> {
  tab.bounding_boxes(css(".board > :is(header, footer) :is(h1, h2, p, li, button)"))
    .map(box => Area.of(box))
}

fn expect_in_the_clear(tab: BrowserTab, sighting: Sighting, built_on: [Area]) {
  expect sighting.scale >= 4
  for area in words_and_buttons(tab) {
    for miles in built_on {
      expect not area.meets(Area {
        low: sighting.pixel(miles.low),
        high: sighting.pixel(miles.high),
      })
    }
  }
}

test "on a short phone with The sum open, nothing hides the mine on Chart 53" {
  set_time_limit(20m)
  chart = numbered.chart(53)
  tab = open_with_gpu(address: "/?chart=53", screen: (375, 553))
  lay_surveyors_railway(tab)
  expect bill(tab) == "403" and tab.texts(css(".targets li")) == ["★ 900", "★★ 600", "★★★ 450"]
  expect_in_the_clear(tab, sight(tab), areas_built_on(numbered.surveyors_railway(chart)))
  touch_at(tab, vec2(8, 10))
  expect chart_name(tab) == "Chart 53" and tab.is_visible("Drag from here to lay track.")
}

test "on a phone with The sum open, nothing lies over the railway on Chart 4" {
  set_time_limit(20m)
  chart = numbered.chart(4)
  tab = open_with_gpu(address: "/?chart=4", screen: (375, 667))
  lay_surveyors_railway(tab)
  expect_in_the_clear(tab, sight(tab), areas_built_on(numbered.surveyors_railway(chart)))
}

test "on a phone on its side, nothing lies over the railway once Gull Point is solved" {
  set_time_limit(20m)
  (tab, chart) = (open_with_gpu(screen: (667, 375)), atlas.all[0])
  touch_at(tab, vec2(33, 17.6))
  expect bill(tab) == "2,168" and tab.is_visible("Next chart")
  expect_in_the_clear(tab, sight(tab), areas_built_on(laying.build(chart, chart.opening)))
}

// ## Every chart, and all that the heading can say

// The whole chart, and a mile above and below.
const room_for_railways = Area { low: vec2(0, -1), high: vec2(64, 33) }

fn Area.holds(self, other: Area) -> Bool {
  @low.min(other.low) == @low and @high.max(other.high) == @high
}

test "on every chart, the mine, the lights and a good railway keep to the room that's left for them" {
  set_time_limit(10m)  // Each run finds the surveyor's railway on many charts.
  part = each(0..=parts)
  railways = if part == parts {
    List.filled_by(7, i => laying.build(atlas.all[i], Sketch { lines: good_track(i) }))
  } else {
    numbers_in(part).map(number => numbered.surveyors_railway(numbered.chart(number)))
  }

  expect railways.flat_map(areas_built_on).all(area => room_for_railways.holds(area))
}

// The logbook's JSON, once each of some sketches has been built.
fn after_building(chart: Chart, sketches: [Sketch]) -> Text {
  json.encode(logbook_with(chart, sketches.map(sketch => laying.build(chart, sketch))))
}

// A way to open the page, and some words that it then shows.
data Visit { logbook: Text, address: Text = "/", shows: List<Text> }

fn visits() -> List<Visit> {
  (chart, bad_link, restore) = (atlas.all[0], "/?chart=0", "Restore my best")
  lines = chart.opening.lines
  best = Sketch { lines, depots: [8, 12, 17, 25, 33, 42, 60] }
  winding = Sketch {
    lines: [[(5, 17), (46, 17), (12, 20), (32, 21), (35, 23), (38, 27)]],
    depots: [15, 30, 45, 60, 75, 90],
  }

  after_best = [
    (Sketch { lines, depots: [8, 17, 25, 33, 42, 60] }, "Next chart"),
    (Sketch { lines, depots: [12, 17, 25, 33, 42, 60] }, "will gutter"),
    (Sketch { lines }, "is cut off"),
    (winding, "436,207,616"),
  ].map(((sketch, words)) => Visit {
    logbook: after_building(chart, [best, sketch]),
    address: bad_link,
    shows: [words, restore, numbered.bad_number],
  })

  // In this one, the latest railway starts in the sea.
  unfit = after_building(chart, [best, Sketch { lines: [[(5, 17), (5, 18.1)]] }])
    .replace(`"x":500,"y":1800`, `"x":6000,"y":3000`)
  with_unfit_save = ["/", bad_link].map(address => Visit {
    logbook: unfit,
    address,
    shows: ["no longer fits", restore],
  })

  untouched = (atlas.all + [numbered.chart(999)]).map(it => Visit {
    logbook: after_building(it, []),
    shows: [it.advice],
  })

  untouched + after_best + with_unfit_save
}

const screens: [(Int, Int); 5] = [(375, 553), (375, 667), (667, 375), (390, 800), (844, 390)]

// The chart is fitted by these alone, so it stays put if they do.
fn frames(tab: BrowserTab) -> List<Area> {
  tab.bounding_boxes(css("canvas, .clearing")).map(box => Area.of(box))
}

test "on a small screen, whatever the page says is in sight and off the chart, which stays put" {
  set_time_limit(20m)
  is_sum_open = each(false, true)
  drawn = open_with_gpu(screen: (375, 553), browser: "another")
  if is_sum_open { drawn.press("s") }
  var first_seen = List<(Sighting, List<Area>)>()
  for (width, height) in screens {
    drawn.resize(width, height)
    settle(drawn)
    first_seen.push((sight(drawn), frames(drawn)))
  }

  // The words are laid out just the same with no GPU, and far sooner.
  drawn.close()
  for visit in visits() {
    tab = open_blank_tab()
    tab.add_touch_screen()
    tab.store(:local, "logbook", visit.logbook, is_heard: false)
    tab.visit(visit.address)
    if is_sum_open { tab.press("s") }
    expect visit.shows.all(words => tab.has_text(css(".board > header"), words))
    for number, (width, height) in screens {
      tab.resize(width, height)
      expect frames(tab) == first_seen[number].1
      expect_in_the_clear(tab, first_seen[number].0, [room_for_railways])
      expect_all_in_sight(tab)
    }

    // On a narrower screen the words may reach the chart, but they can all still be read.
    tab.resize(320, 568)
    expect_all_in_sight(tab)
    tab.close()
  }
}

fn expect_all_in_sight(tab: BrowserTab) {
  expect tab.texts(css(".needed, .targets li, .stock, .ledger, nav button")).size == 14
  (board, areas) = (Area.of(tab.bounding_box(css(".board"))), words_and_buttons(tab))
  for number, area in areas {
    expect board.holds(area) and not areas[..number].any(other => area.meets(other))
  }
}
