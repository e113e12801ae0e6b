// What the player builds: a tree of track that grows from the mine, a mile at a time.
import shading { Vec2 }
import ./charts { Chart, MileBurn }
import ./coal { Route }
import ./plan { Lumps, Stage, Working }
import ./spot { Spot }

// Posts are known by their numbers, and this is the mine's.
pub const mine = 0

// Spots are rounded, so a mile can come out slightly long.
pub const longest_mile: F32 = 1.02
pub const most_miles = 400

// A milepost, with the mile of track that leads to it from its parent.
pub data Post { at: Spot, parent: Size, burn: MileBurn, lamp: Lumps, has_depot: Bool = false }

// Whether trains unload here.
pub fn Post.is_stop(self) -> Bool { @has_depot or @lamp > 0 }

pub type Railway { pub readonly posts: List<Post>, pub readonly allowance: Size }
  // All track leads back to the mine.
  claim @posts.size > 0 and every post in 1..@posts.size { @posts[post].parent < post }
  // The mine's own post has no mile and no lamp.
  claim @posts[mine] == Post { at: @posts[mine].at, parent: mine, burn: 1, lamp: 0 }
  // There are never more depots than the chart allows.
  claim @posts.count(post => post.has_depot) <= @allowance
  // No depot stands at the mine or a light.
  claim every number, post in @posts { not post.has_depot or (number != mine and post.lamp == 0) }
  // There's no more track than there are rails for.
  claim @posts.size <= most_miles + 1
  // Heaps go by their spots, so no two posts share one.
  claim every later in 0..@posts.size {
    every earlier in 0..later { @posts[earlier].at != @posts[later].at }
  }

// It starts at this chart's mine, and every mile fits the chart.
pub spec fn Railway.is_on(self, chart: Chart) -> Bool {
  @allowance == chart.depots and @posts[mine].at == chart.mine and every number in 1..@posts.size {
    post = @posts[number]
    fits(chart, @posts[post.parent].at, post.at, post.burn, post.lamp)
  }
}

// A mile ends on land and makes no leap, and has the chart's own hills and lamp.
pub spec fn fits(chart: Chart, from: Spot, to: Spot, burn: MileBurn, lamp: Lumps) -> Bool {
  opaque

  claim if result {
    (lamp > 0) == any light in chart.lights { light.at == to }
  }

  to.distance(from.miles()) <= longest_mile
    and chart.can_bear_track(to)
    and burn == chart.burn_at(to)
    and lamp == chart.lamp_at(to)
}

// The two have the same track, though their depots may differ.
pub spec fn Railway.has_track_of(self, other: Railway) -> Bool {
  @allowance == other.allowance
    and @posts.size == other.posts.size
    and every number, post in @posts {
      Post { ..post, has_depot: other.posts[number].has_depot } == other.posts[number]
    }
}

pub fn Railway.new(chart: Chart) -> Railway {
  claim result.allowance == chart.depots and result.is_on(chart) and result.posts.size == 1

  Railway {
    posts: [Post { at: chart.mine, parent: mine, burn: 1, lamp: 0 }],
    allowance: chart.depots,
  }
}

pub fn Railway.spare_depots(self) -> Int { @allowance - @posts.count(post => post.has_depot) }

// The buildings are the mine, the lights and the depots.
pub fn Railway.has_building_at(self, post: Size) -> Bool { post == mine or @posts[post].is_stop() }

pub fn Railway.buildings(self) -> List<Size> { @posts_where(post => @has_building_at(post)) }

pub fn Railway.depots(self) -> List<Size> {
  claim every post in result { post < @posts.size and @posts[post].has_depot }
  claim every number, post in @posts { not post.has_depot or result.has(number) }

  @posts_where(post => @posts[post].has_depot)
}

fn Railway.posts_where(self, is_wanted: fn(Size) -> Bool) -> List<Size> {
  var found = List<Size>()
  for post in 0..@posts.size {
    if is_wanted(post) { found.push(post) }
  }

  found
}

pub fn Railway.post_at(self, at: Spot) -> Size? { @posts.find_where(post => post.at == at) }

pub fn Railway.nearest_post(self, point: Vec2) -> Size {
  claim result < @posts.size
  claim every post in @posts {
    not (post.at.distance(point) < @posts[result].at.distance(point))
  }

  var nearest: Size = mine
  for number, post in @posts {
    if post.at.distance(point) < @posts[nearest].at.distance(point) { nearest = number }
  }

  nearest
}

// ## Building

// Whether a mile could go from a post to a spot, if there were a rail for it.
pub fn Railway.has_way(self, chart: Chart, from: Size, at: Spot) -> Bool {
  claim result
    == (@post_at(at) is none
      and fits(chart, @posts[from].at, at, chart.burn_at(at), chart.lamp_at(at)))

  is_near = at.distance(@posts[from].at.miles()) <= longest_mile
  is_near and @post_at(at) is none and chart.can_bear_track(at)
}

// Lays a mile of track and returns its post, or none if the track can't go there.
pub fn Railway.lay(edit self, chart: Chart, from: Size, at: Spot) -> Size? {
  claim if old @is_on(chart) { @is_on(chart) }

  // It's refused only if the rails have run out, the spot is taken, or the mile doesn't fit.
  claim (result is not none)
    == (from < old @posts.size <= most_miles
      and old @post_at(at) is none
      and fits(chart, (old @posts)[from].at, at, chart.burn_at(at), chart.lamp_at(at)))

  claim if result is some(post) {
    post == old @posts.size
      and @posts[..post] == old @posts
      and @posts.size == post + 1
      and @posts[post]
        == Post { at, parent: from, burn: chart.burn_at(at), lamp: chart.lamp_at(at) }
  } else {
    self == old self
  }

  if from >= @posts.size or @posts.size > most_miles or not @has_way(chart, from, at) {
    return none
  }

  @posts.push(Post { at, parent: from, burn: chart.burn_at(at), lamp: chart.lamp_at(at) })
  @posts.size - 1
}

// The mine and the lights have bunkers of their own, so only bare track has room for a depot.
pub fn Railway.has_room_at(self, post: Size) -> Bool { not @has_building_at(post) }

// Returns false if there's no room, or no depot left.
pub fn Railway.open_depot(edit self, post: Size) -> Bool {
  claim result == (old @has_room_at(post) and old @spare_depots() > 0)
  claim @has_track_of(old self)
  claim every number, it in @posts {
    it.has_depot == ((old @posts)[number].has_depot or (result and number == post))
  }

  if not @has_room_at(post) or @spare_depots() == 0 { return false }
  @posts[post].has_depot = true
  true
}

pub fn Railway.close_depot(edit self, post: Size) {
  claim @has_track_of(old self)
  claim every number, it in @posts {
    it.has_depot == ((old @posts)[number].has_depot and number != post)
  }

  @posts[post].has_depot = false
}

// Whether the way from the mine to a post passes `first`, or ends there.
pub spec fn Railway.leads_through(self, post: Size, first: Size) -> Bool {
  require post < @posts.size
  decreases post
  claim if result { first <= post }

  post == first or (post != mine and @leads_through(@posts[post].parent, first))
}

// It has the mile that leads to one of another railway's posts, with a depot just if that has one.
pub spec fn Railway.has_mile_of(self, other: Railway, number: Size) -> Bool {
  require number < other.posts.size

  wanted = other.posts[number]
  any post in @posts[1..] {
    post.at == wanted.at
      and post.has_depot == wanted.has_depot
      and @posts[post.parent].at == other.posts[wanted.parent].at
  }
}

// Takes up the mile that leads to a post, and all the track beyond it.
pub fn Railway.lift(edit self, chart: Chart, first: Size) {
  claim @is_on(chart)

  // All other track stays, with its depots, and nothing else does.
  claim if old @is_on(chart) {
    every number in 1..old @posts.size {
      (old self).leads_through(number, first) or @has_mile_of(old self, number)
    }
  }

  claim if old @is_on(chart) {
    every post in @posts[1..] {
      any number in 1..old @posts.size {
        post.at == (old @posts)[number].at and not (old self).leads_through(number, first)
      }
    }
  }

  var kept = Railway(chart)
  for number, post in @posts {
    invariant kept.is_on(chart)
    invariant kept.posts.size <= max(number, 1)
    invariant kept.posts.count(it => it.has_depot) <= @posts[..number].count(it => it.has_depot)
    invariant if @is_on(chart) {
      every done in 1..number { @leads_through(done, first) or kept.has_mile_of(self, done) }
    }

    invariant if @is_on(chart) {
      every it in kept.posts[1..] {
        any done in 1..number { it.at == @posts[done].at and not @leads_through(done, first) }
      }
    }

    if number == mine or number == first or post.parent == first { continue }
    parent = kept.post_at(@posts[post.parent].at) else continue
    relaid = kept.lay(chart, parent, post.at) else panic("this mile was laid before")
    if post.has_depot { _ = kept.open_depot(relaid) }
  }

  self = kept
}

// ## Stages

// The stops are the mine, the depots and the lights.
pub spec fn Railway.stops_at(self, post: Size) -> Bool {
  post == mine or (post < @posts.size and (@posts[post].has_depot or @posts[post].lamp > 0))
}

// The last stop on the way from the mine to a post.
pub spec fn Railway.stop_before(self, post: Size) -> Size {
  require 0 < post < @posts.size
  decreases post
  claim result < post and @stops_at(result)

  parent = @posts[post].parent
  if @stops_at(parent) { parent } else { @stop_before(parent) }
}

// What a train burns on all the miles from that stop to the post.
pub spec fn Railway.burn_to(self, post: Size) -> Int {
  require 0 < post < @posts.size
  decreases post
  claim result >= 1

  parent = @posts[post].parent
  @posts[post].burn + if @stops_at(parent) { 0 } else { @burn_to(parent) }
}

// A stage runs to a stop from the one before, burns the sum of its miles, and has that stop's lamp.
pub spec fn Railway.has_stage(self, stage: Stage) -> Bool {
  stage.to < @posts.size
    and @stops_at(stage.to)
    and stage.from == @stop_before(stage.to)
    and stage.burn == @burn_to(stage.to)
    and stage.lamp == @posts[stage.to].lamp
}

// The stage that ends at a post. It begins at the last stop on the way there.
fn Railway.stage_to(self, to: Size) -> Stage {
  require 0 < to < @posts.size
  claim result.to == to
  claim if @stops_at(to) { @has_stage(result) }

  var from = @posts[to].parent, burn: Lumps = @posts[to].burn
  while from != mine and not @posts[from].is_stop() {
    invariant @stop_before(to) == if @stops_at(from) { from } else { @stop_before(from) }
    invariant @burn_to(to) == burn + if @stops_at(from) { 0 } else { @burn_to(from) }

    burn += @posts[from].burn
    from = @posts[from].parent
  }

  Stage { from, to, burn, lamp: @posts[to].lamp }
}

// Each depot and each light on the track ends exactly one stage, and there are no others. They're
// listed from the farthest, and each is rightly worked out.
pub spec fn Railway.is_planned_as(self, lines: [Working], capacity: Lumps) -> Bool {
  plan.is_balanced(lines)
    and plan.is_farthest_first(lines.map(line => line.stage))
    and (every line in lines {
      @has_stage(line.stage) and plan.is_worked_out(line, capacity)
    })
    and every post in 1..@posts.size {
      if @stops_at(post) { lines.count(line => line.stage.to == post) == 1 }
    }
}

// The night's traffic on every stage, from the lights back to the mine.
pub fn Railway.plan(self, capacity: Lumps) -> List<Working> {
  claim @is_planned_as(result, capacity)

  var stages = List<Stage>()
  for post in reverse 1..@posts.size {
    invariant every stage in stages { stage.to >= post and @has_stage(stage) }
    invariant every end in 1..@posts.size {
      stages.count(stage => stage.to == end) == if end >= post and @stops_at(end) { 1 } else { 0 }
    }

    if @posts[post].is_stop() { stages.push(@stage_to(post)) }
  }

  plan.work_backward(stages, capacity)
}

// Each post follows on from the one before, starting from a stop and passing no other.
spec fn Railway.is_run_from(self, stop: Size, run: [Size]) -> Bool {
  every i, post in run {
    0 < post < @posts.size
      and @posts[post].parent == (if i == 0 { stop } else { run[i - 1] })
      and @stops_at(@posts[post].parent) == (i == 0)
  }
}

spec fn Railway.is_within(self, stage: Stage, post: Size) -> Bool {
  0 < post < @posts.size
    and @stop_before(post) == stage.from
    and (post == stage.to or not @stops_at(post))
}

// The posts that a train passes on its way out, ending with the one where it unloads.
pub fn Railway.posts_along(self, stage: Stage) -> List<Size> {
  claim if @has_stage(stage) {
    @is_run_from(stage.from, result) and result.last() == stage.to
  }

  var passed = List<Size>(), post = stage.to
  while post > stage.from {
    invariant if @has_stage(stage) {
      every it in passed { @is_within(stage, it) }
    }

    invariant if @has_stage(stage) {
      [stage.to] + passed.map(it => @posts[it].parent) == passed + [post]
    }

    passed.push(post)
    post = @posts[post].parent
  }

  passed.reversed()
}

// A train on this route burns just what the sum allows for, between the stage's own two stops.
pub spec fn Railway.is_route_of(self, stage: Stage, route: Route) -> Bool {
  @has_stage(stage)
    and route.legs() == stage.burn
    and route.start() == @posts[stage.from].at
    and route.end() == @posts[stage.to].at
}

// A mile in the hills is two legs, so trains labor over it at half speed.
pub fn Railway.route(self, stage: Stage) -> Route {
  claim if @has_stage(stage) { @is_route_of(stage, result) }

  // It keeps to the track, and is at each post just when it has burned the miles to there.
  claim if @has_stage(stage) {
    every post in @posts_along(stage) { result.spots.get(@burn_to(post)) == @posts[post].at }
  }

  var spots: List<Spot> = [@posts[stage.from].at]
  run = @posts_along(stage)
  for done, number in run {
    invariant if @has_stage(stage) {
      spots.size == 1 + (if done == 0 { 0 } else { @burn_to(run[done - 1]) })
        and every i in 0..done { spots.get(@burn_to(run[i])) == @posts[run[i]].at }
    }

    post = @posts[number]
    if post.burn == 2 { spots.push(@halfway_to(number)) }
    spots.push(post.at)
  }

  Route { spots }
}

fn Railway.halfway_to(self, post: Size) -> Spot {
  Spot.near(@posts[@posts[post].parent].at.miles().mix(@posts[post].at.miles(), 0.5))
}

// ## From any post to any other

// What a train burns on the miles between two posts. The later post can't be on the way from the
// mine to the earlier, so the mile that leads to it is always one of them.
pub spec fn Railway.burn_between(self, one: Size, other: Size) -> Int {
  require one < @posts.size and other < @posts.size
  decreases one + other
  claim result >= 0 and (result == 0) == (one == other)

  if one == other { return 0 }
  if one > other {
    return @posts[one].burn + @burn_between(@posts[one].parent, other)
  }

  @posts[other].burn + @burn_between(one, @posts[other].parent)
}

// It may run toward the mine, round a fork, and past any stops.
pub fn Railway.route_between(self, from: Size, to: Size) -> Route {
  require from < @posts.size and to < @posts.size and from != to
  claim result.start() == @posts[from].at and result.end() == @posts[to].at
  claim result.legs() == @burn_between(from, to)

  // Both ends are followed toward the mine until they meet.
  var near = from, far = to
  var inward: List<Spot> = [@posts[from].at], outward = List<Spot>()
  while near != far {
    invariant inward.first() == @posts[from].at and inward.last() == @posts[near].at
    invariant if outward.is_empty() { far == to } else { outward[0] == @posts[to].at }
    invariant inward.size - 1 + outward.size + @burn_between(near, far) == @burn_between(from, to)

    if near > far {
      if @posts[near].burn == 2 { inward.push(@halfway_to(near)) }
      near = @posts[near].parent
      inward.push(@posts[near].at)
    } else {
      outward.push(@posts[far].at)
      if @posts[far].burn == 2 { outward.push(@halfway_to(far)) }
      far = @posts[far].parent
    }
  }

  Route { spots: inward + outward.reversed() }
}
