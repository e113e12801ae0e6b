import ./fixtures { forked_line, main_line, sample_chart }

fn dragged(railway: Railway, points: [Vec2]) -> Railway {
  post = post_under(railway, points[0], 1.3) else panic("nothing is there")
  var drag = Drag(railway, post, points[0])
  for point in points[1..] { drag.follow(sample_chart(), point) }
  drag.draft
}

test "a press finds a building by its picture, or else the nearest track" {
  railway = main_line([7])
  expect post_under(railway, vec2(7.7, 10), 1.3) == 7
  expect post_under(railway, vec2(8, 10), 1.3) == 8
  expect post_under(railway, vec2(24, 7), 1.3) == 24
  expect post_under(railway, vec2(16, 7), 1.3) is none
}

test "a depot slides along the track, even when there's none to spare" {
  expect dragged(main_line([7, 15, 20]), [vec2(7, 9), vec2(9, 8.5)]) == main_line([9, 15, 20])
}

test "a sliding depot stops short of another, and keeps to the track if the hand wanders" {
  expect dragged(main_line([7, 15]), [vec2(7, 10), vec2(14, 10), vec2(15, 16)])
    == main_line([14, 15])
}

test "pulling away from a depot leaves it there and draws a branch" {
  expect dragged(main_line([12]), [vec2(12, 10), vec2(12.8, 11), vec2(12, 15)]) == forked_line([12])
}

test "a drag from bare track draws a branch" {
  expect dragged(main_line([7]), [vec2(12, 10), vec2(12, 14)]) == forked_line([7])
}
