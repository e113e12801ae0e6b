import ./fixtures { forked_line, lay_straight, main_line, sample_chart, spot_at }

fn Railway.stage_burns(self) -> List<(Size, Size, Lumps)> {
  @plan(24).map(line => (line.stage.from, line.stage.to, line.stage.burn))
}

test "depots cut a line into stages" {
  expect main_line([]).plan(24).map(line => line.is_impossible()) == [true]
  expect main_line([7, 15]).plan(24).map(line => line.shuttles) == [1, 3, 8]
}

test "two stages share the track up to a fork that has no depot" {
  expect forked_line([7, 15]).stage_burns() == [(7, 29, 10), (15, 24, 9), (7, 15, 8), (0, 7, 7)]
}

test "a mile in the hills burns double, in the plan and on the route" {
  var railway = Railway(sample_chart())
  end = lay_straight(edit railway, mine, south: 10)
  expect railway.open_depot(7) and railway.open_depot(end)
  stage = railway.plan(24)[0].stage
  route = railway.route(stage)
  expect stage.burn == 6 and route.legs() == 6
  expect route.start() == spot_at(0, 17) and route.end() == spot_at(0, 20)
}

test "track can't jump, double back onto a post, enter the water or leave the chart" {
  chart = sample_chart()
  var railway = main_line([])
  expect railway.lay(chart, 3, spot_at(3, 12)) is none
  expect railway.lay(chart, 3, spot_at(2, 10)) is none
  expect railway.lay(chart, 99, spot_at(3, 11)) is none
  expect not chart.can_bear_track(spot_at(0, 3)) and not chart.can_bear_track(spot_at(-7, 10))
  expect railway == main_line([])
}

test "depots run out, and can't stand at the mine or a light" {
  var railway = main_line([5, 10])
  expect not railway.open_depot(mine) and not railway.open_depot(24) and not railway.open_depot(5)
  expect railway.open_depot(15) and not railway.open_depot(20)
  railway.close_depot(5)
  expect railway.open_depot(20)
}

test "lifting a mile takes all beyond it, and leaves the other branch" {
  var railway = forked_line([7, 15, 26])
  railway.lift(sample_chart(), 13)
  expect railway.stage_burns() == [(14, 17, 3), (7, 14, 7), (0, 7, 7)]
  expect railway.posts.size == 18 and railway.spare_depots() == 1
  railway.lift(sample_chart(), mine)
  expect railway == Railway(sample_chart())
}

test "a route between two posts goes round a fork, and past a depot" {
  route = forked_line([13]).route_between(14, 26)
  expect route.spots
    == [(14, 10), (13, 10), (12, 10), (12, 11), (12, 12)].map(((x, y)) => spot_at(x, y))
}

test "a route between two posts is a stage's own, and the same backward, even in the hills" {
  var railway = Railway(sample_chart())
  end = lay_straight(edit railway, mine, south: 10)
  expect railway.open_depot(3) and railway.open_depot(end)
  route = railway.route(railway.plan(24)[0].stage)
  expect route.legs() > 7 and railway.route_between(3, end) == route
  expect railway.route_between(end, 3).spots == route.spots.reversed()
}
