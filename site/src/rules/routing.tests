import ./atlas
import ./fixtures { forked_line, main_line, sample_chart, spot_at }
import ./terrain { Patch }
import ./verdict { bill, judge }

fn surveyors_railway(chart: Chart) -> Railway? { laying.build(chart, try surveyors_sketch(chart)) }

// Those charts' targets were set by hand. Crown Island has more lights than he's ever asked about.
test "the surveyor's railway earns three stars on the seven charts, or two on Crown Island" {
  chart = atlas.all[each(0..atlas.all.size)]
  found = surveyors_railway(chart) else panic("he found none")
  expect judge(chart, found) == :solved(if chart.name == "Crown Island" { 2 } else { 3 })
  expect survey(found, chart.capacity)?.drawn == bill(chart, found)
}

test "he goes straight over open ground, and round a lake or a ridge" {
  open = Chart { ..sample_chart(), lights: [sample_chart().lights[0]] }
  expect surveyors_railway(open)?.posts.size == 25

  kind = each(terrain.Kind.water, :hills)
  across = Patch { kind, from: vec2(12, 9), to: vec2(12, 11), radius: 3 }
  found = surveyors_railway(Chart { ..open, terrain: [across] }) else panic("he found none")
  expect found.post_at(spot_at(24, 10)) is not none and found.posts.all(post => post.burn == 1)
}

test "he finds none if a light is cut off by water, or there are too few depots" {
  strait = Patch { kind: :water, from: vec2(18, -20), to: vec2(18, 50), radius: 3 }
  expect surveyors_railway(Chart { ..sample_chart(), terrain: [strait] }) is none
  expect surveyors_railway(Chart { ..sample_chart(), depots: 0 }) is none
}

test "a full survey takes track to every light" {
  expect full_survey(sample_chart(), main_line([])) is none
  expect full_survey(sample_chart(), forked_line([])) == survey(forked_line([]), 24)
}
