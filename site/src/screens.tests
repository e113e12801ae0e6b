// The heading, the bill and the buttons on small screens, as Chromium lays them out.
import shading { Vec2, vec2 }
import test_tabs { BoundingBox, BrowserTab, css }
import ./rules/atlas
import ./rules/charts { Chart }
import ./rules/laying
import ./rules/numbered
import ./rules/railway { Railway }
import ./tabs { Sighting, bill, chart_name, load, open_his, open_screen, settle, touch }

with test_tabs

// A rectangle, by its top left and bottom right corners.
data Area { low: Vec2, high: Vec2 }

fn Area.of(box: BoundingBox) -> Area {
  low = vec2(F32(box.x), F32(box.y))
  Area { low, high: low + vec2(F32(box.width), F32(box.height)) }
}

fn Area.meets(self, other: Area) -> Bool {
  @low.x < other.high.x
    and other.low.x < @high.x
    and @low.y < other.high.y
    and other.low.y < @high.y
}

// The room that each building and milepost takes in the picture, in miles.
fn areas_built_on(railway: Railway) -> List<Area> {
  var areas = List<Area>()
  for number, post in railway.posts {
    reach = if number == 0 or post.lamp > 0 {
      vec2(3, 3.6)
    } else if post.has_depot {
      vec2(1, 2)
    } else {
      vec2(1, 1)
    }

    areas.push(Area { low: post.at.miles() - reach, high: post.at.miles() + vec2(1, 1) })
  }

  areas
}

// The heading's, the bill's and the ledger's words, and all the buttons, in pixels.
fn words_and_buttons(tab: BrowserTab) -> List<Area> {
  tab.bounding_boxes(css(".board > :is(header, footer) :is(h1, h2, p, li, button)"))
    .map(box => Area.of(box))
}

fn expect_in_the_clear(tab: BrowserTab, chart: Chart, built_on: [Area]) {
  sighting = Sighting.take_from(tab, chart)
  expect sighting.scale >= 4
  for area in words_and_buttons(tab) {
    for miles in built_on {
      expect not area.meets(Area {
        low: sighting.pixel(miles.low),
        high: sighting.pixel(miles.high),
      })
    }
  }
}

test "on a short phone with The sum open, nothing hides the mine on Chart 53" {
  set_time_limit(20m)
  (tab, chart) = (open_his(53, 375, 553), numbered.chart(53))
  expect bill(tab) == "403" and tab.texts(css(".targets li")) == ["★ 900", "★★ 600", "★★★ 450"]
  expect_in_the_clear(tab, chart, areas_built_on(numbered.surveyors_railway(chart)))
  touch(tab, Sighting.take_from(tab, chart).pixel(vec2(8, 10)))
  expect chart_name(tab) == "Chart 53" and tab.is_visible("Drag from here to lay track.")
}

test "on a phone with The sum open, nothing lies over the railway on Chart 4" {
  set_time_limit(20m)
  (tab, chart) = (open_his(4, 375, 667), numbered.chart(4))
  expect_in_the_clear(tab, chart, areas_built_on(numbered.surveyors_railway(chart)))
}

test "on a phone on its side, nothing lies over the railway once Gull Point is solved" {
  set_time_limit(20m)
  (tab, chart) = (open_screen(667, 375), atlas.all[0])
  load(tab, "/")
  touch(tab, Sighting.take_from(tab, chart).pixel(vec2(33, 17.6)))
  expect bill(tab) == "2,168" and tab.is_visible("Next chart")
  expect_in_the_clear(tab, chart, areas_built_on(laying.build(chart, chart.opening)))
}
