test "zooming keeps what's under the pointer, and the chart can't be dragged away" {
  var sight = Viewport { size: vec2(960, 640) }
  expect sight.to_screen(vec2(20, 8)) == vec2(300, 200)
  sight.follow(Motion { x: 300.0, y: 200.0, scale: 2.0 })
  expect sight.pixels_per_mile() == 30 and sight.to_miles(vec2(300, 200)) == vec2(20, 8)
  sight.follow(Motion { x: 0.0, y: 0.0, dx: 5000.0 })
  expect sight.camera().top_left.x == 0
  sight.follow(Motion { x: 700.0, y: 0.0, scale: 0.01 })
  expect sight == Viewport { size: vec2(960, 640) }
}

test "the chart is fitted between its margins" {
  sight = Viewport { size: vec2(400, 360), margins: Margins { top: 140, bottom: 60 } }
  expect sight.to_screen(vec2(0, 0)) == vec2(40, 140)
  expect sight.to_screen(vec2(64, 32)) == vec2(360, 300)
}

test "the view follows a point only as far as it has to, and can reach no more than it first shows" {
  var sight = Viewport { size: vec2(960, 640) }
  sight.bring_into_view(vec2(1, 1))
  expect sight == Viewport { size: vec2(960, 640) }
  sight.follow(Motion { x: 0.0, y: 0.0, scale: 2.0 })
  sight.bring_into_view(vec2(40, 8))
  expect sight.to_screen(vec2(40, 8)) == vec2(768, 400)
  expect sight.nearest_in_reach(vec2(70, 8)) == vec2(64, 8)
}
