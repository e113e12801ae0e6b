// Runs a railway to its plan: the mine digs, shuttles leave on time, and the lights burn. It also
// fetches the coal that a slid depot has left behind.
import ./charts { Chart, Light }
import ./coal { Coal, Route, ticks_per_leg }
import ./plan { Lumps, Working }
import ./railway { Railway }
import ./slides
import ./spot { Spot }

pub const ticks_per_night = 600
const ticks_to_smolder = 10
const ticks_to_warm = 30
const shuttles_per_lane = 14
const most_lanes = 4

// Spaces something out evenly over the night. Time that's spent waiting for coal isn't made up, so
// each wait leaves more in the heap, until there's enough that nothing waits again.
type Pace { progress: Int = ticks_per_night } where 0 <= progress < 2 * ticks_per_night

fn Pace.is_due(self) -> Bool { @progress >= ticks_per_night }
fn Pace.mark_done(edit self) { @progress -= ticks_per_night }

fn Pace.tick(edit self, times_a_night: Int) {
  if not @is_due() { @progress += min(times_a_night, ticks_per_night) }
}

// One track will do if each train is home before the next leaves. Otherwise they need room to pass.
pub fn lanes_for(line: Working) -> List<Size> {
  ticks_away = line.stage.round_trip() * ticks_per_leg
  if line.shuttles <= max(1, ticks_per_night / ticks_away) { return [0] }
  List.filled_by(min(line.shuttles.ceil_div(shuttles_per_lane), most_lanes), lane => lane + 1)
}

// The shuttles of one stage.
type Service { line: Working, route: Route, pace: Pace = Pace {}, sent: Int = 0 }

fn Service.runs(self, route: Route) -> Bool {
  route.spots == @route.spots and lanes_for(@line).has(route.lane)
}

// Its route burns just what its line of the sum allows for, and there's something to send.
spec fn Service.is_workable(self, capacity: Lumps) -> Bool {
  plan.is_worked_out(@line, capacity)
    and @line.shuttles > 0
    and @route.legs() == @line.stage.burn
    and @sent >= 0
}

// A shuttle is due, and its load is in the heap.
spec fn Service.is_ready(self, coal: Coal) -> Bool {
  @pace.is_due() and coal.heap(@route.start()) >= @line.load_of(@sent % @line.shuttles)
}

fn Service.tick(edit self, edit coal: Coal) {
  claim @line == old @line and @route == old @route
  claim every spot: Spot { coal.heap(spot) <= old coal.heap(spot) }
  claim every capacity: Lumps { not (old @is_workable(capacity) and @is_ready(coal)) }

  // The next shuttle leaves just when it's due and its load is there. It's never turned back for
  // want of fuel.
  claim every capacity: Lumps {
    if old @is_workable(capacity) {
      load = @line.load_of(old @sent % @line.shuttles)
      is_due = old @pace.progress + min(@line.shuttles, ticks_per_night) >= ticks_per_night
      if is_due and old coal.heap(@route.start()) >= load {
        @sent == old @sent + 1
          and coal.trains.size == old coal.trains.size + 1
          and coal.trains.last() is some(train)
          and train.route.spots == @route.spots
          and train.coal == load
      } else {
        @sent == old @sent and identical(coal, old coal)
      }
    }
  }

  // They're spaced so that a night with no waiting has just the planned number.
  claim if not old @pace.is_due() and @line.shuttles <= ticks_per_night {
    @pace.progress + (@sent - old @sent) * ticks_per_night == old @pace.progress + @line.shuttles
  }

  @pace.tick(@line.shuttles)
  if not @pace.is_due() { return }
  lanes = lanes_for(@line)
  route = Route { ..@route, lane: lanes[@sent % lanes.size] }
  if coal.dispatch(route, @line.load(@sent % @line.shuttles)) {
    @pace.mark_done()
    @sent += 1
  }
}

// Whether a train that took all it could of so many lumps would have any to leave at the far end.
fn is_worth_a_trip(route: Route, capacity: Lumps, lumps: Int) -> Bool {
  min(lumps, capacity) > route.round_trip()
}

spec fn has_a_load(fetch: Route, capacity: Lumps, coal: Coal) -> Bool {
  capacity > 2 * fetch.legs() and coal.heap(fetch.start()) > 2 * fetch.legs()
}

// Sends as many trains as the heap at a depot's old place is good for.
fn fetch_heap(edit coal: Coal, route: Route, capacity: Lumps) {
  claim coal.mined == old coal.mined and coal.burned == old coal.burned
  claim every spot: Spot {
    coal.heap(spot) == old coal.heap(spot)
      or (spot == route.start() and coal.heap(spot) < old coal.heap(spot))
  }

  claim not has_a_load(route, capacity, coal)

  // Each brings something, and is full unless it took the last of the heap.
  claim coal.trains.size >= old coal.trains.size
    and coal.trains[..old coal.trains.size] == old coal.trains
  claim every i in old coal.trains.size..coal.trains.size {
    train = coal.trains[i]
    train.route == route
      and 2 * route.legs() < train.coal <= capacity
      and (train.coal == capacity or (i == coal.trains.size - 1 and coal.heap(route.start()) == 0))
  }

  while is_worth_a_trip(route, capacity, coal.heap(route.start())) {
    if not coal.dispatch(route, min(coal.heap(route.start()), capacity)) {
      panic("this load covers the round trip")
    }
  }
}

// A lamp takes a moment to brighten or fade, and `warmth` is how many ticks of that it has had.
type Lamp { pace: Pace = Pace {}, warmth: Int = 0 }

fn Lamp.is_lit(self) -> Bool { not @pace.is_due() }

spec fn Lamp.is_served(self, light: Light, coal: Coal) -> Bool {
  @is_lit() or coal.heap(light.at) == 0
}

fn Lamp.tick(edit self, light: Light, edit coal: Coal) {
  // A light never goes out while there's coal in its bunker, and never lights again without any.
  claim if old coal.heap(light.at) > 0 { @is_lit() } else { old @is_lit() or not @is_lit() }

  // It burns only its own coal, and each lump keeps it lit for its share of a night.
  claim coal.differs_at(old coal, light.at, old coal.burned - coal.burned)
  claim if old @is_lit() and light.lamp <= ticks_per_night {
    burned = coal.burned - old coal.burned
    @pace.progress + burned * ticks_per_night == old @pace.progress + light.lamp
  }

  @pace.tick(light.lamp)
  if @pace.is_due() and coal.burn(light.at) { @pace.mark_done() }
  @warmth = if @is_lit() { min(@warmth + 1, ticks_to_warm) } else { max(@warmth - 1, 0) }
}

// The most that the mine could have raised by some tick, if the miners had never rested.
pub spec fn output_by(chart: Chart, ticks: Int) -> Int { chart.output * ticks / ticks_per_night }

// That comes to the nightly output in any stretch of a night's length, wherever it starts.
pub proof fn a_night_is_worth_the_output(chart: Chart, start: Size) {
  claim output_by(chart, start + ticks_per_night) - output_by(chart, start) == chart.output
}

// `lamps` goes with the chart's lights. `kept` has the places where a heap is looked after.
// `fetches` has a route from each place that a slide has left coal, to the depot that slid.
pub type Traffic {
  pub readonly coal: Coal = Coal(),
  pub readonly ticks: Int = 0,
  pub readonly chart: Chart,
  railway: Railway,
  services: List<Service> = [],
  fetches: List<Route> = [],
  lamps: List<Lamp>,
  kept: Set<Spot> = Set(),
}
  claim @ticks >= 0 and @lamps.size == @chart.lights.size
  // The mine never gets ahead of its nightly output.
  claim @coal.mined <= output_by(@chart, @ticks)
  claim every service in @services { service.is_workable(@chart.capacity) }
  // No train that's out holds more than a train can.
  claim every train in @coal.trains { train.coal <= @chart.capacity }
  claim every fetch in @fetches { slides.is_fetch_on(@railway, fetch) }
  // No fetch feeds another, so coal is never passed round and round.
  claim every fetch in @fetches {
    every other in @fetches { fetch.end() != other.start() }
  }

// There's a service for each stage of the plan that has shuttles, and for no other. Each runs along
// its own stage, and the heaps at the mine, the lights and the depots are looked after.
pub spec fn Traffic.follows(self, railway: Railway) -> Bool {
  @services.map(service => service.line)
      == railway.plan(@chart.capacity).filter(line => line.shuttles > 0)
    and every service in @services { railway.is_route_of(service.line.stage, service.route) }
    and @kept.has(@chart.mine)
    and every light in @chart.lights { @kept.has(light.at) }
    and every post in railway.posts {
      if post.has_depot { @kept.has(post.at) }
    }
}

pub fn Traffic.new(chart: Chart, railway: Railway) -> Traffic {
  claim result.follows(railway) and identical(result.chart, chart) and result.coal.mined == 0
  claim result.fetches.is_empty()

  var traffic = Traffic { chart, railway, lamps: chart.lights.map(_ => Lamp {}) }
  traffic.reschedule(railway)
  traffic
}

// Trains that are out finish their trips, and a stage that hasn't moved keeps its rhythm.
pub fn Traffic.reschedule(edit self, railway: Railway) {
  claim @follows(railway)
  claim identical(self, Traffic {
    ..old self,
    railway,
    services: @services,
    fetches: @fetches,
    kept: @kept,
  })

  claim every fetch in @fetches {
    slides.comes_of_a_slide(fetch, old @fetches, old @railway, railway)
  }

  @fetches = slides.fetches_after(@fetches, @railway, railway)
  @railway = railway
  @services = railway.plan(@chart.capacity).filter(line => line.shuttles > 0).map(line => {
    route = railway.route(line.stage)
    before = @services.first_where(it => it.route == route) else return Service { line, route }
    Service { ..before, line }
  })

  stops = railway.posts.filter(post => post.is_stop()).map(post => post.at)
  @kept = Set.of(stops + @chart.lights.map(light => light.at) + [@chart.mine])
}

pub fn Traffic.is_lit(self, light: Size) -> Bool { @lamps[light].is_lit() }

// How brightly a light is burning, from 0 to 1.
pub fn Traffic.flame(self, light: Size) -> F32 { F32(@lamps[light].warmth) / ticks_to_warm }

// A few lumps can wait too, if they'll make a load with what's on its way.
fn Traffic.is_waiting_for_a_train(self, at: Spot) -> Bool {
  @fetches.any(
    fetch => fetch.start() == at
      and is_worth_a_trip(fetch, @chart.capacity, @coal.heap_in_prospect(at))
  )
}

// A heap whose depot has gone smolders away unless it's to be fetched, so its lumps are counted as
// burned.
pub fn Traffic.abandoned_heaps(self) -> List<Spot> {
  claim every at in result { not @kept.has(at) }
  claim every fetch in @fetches {
    not (has_a_load(fetch, @chart.capacity, @coal) and result.has(fetch.start()))
  }

  @coal.heaps.keys()
    .filter(at => not @kept.has(at) and @coal.heap(at) > 0 and not @is_waiting_for_a_train(at))
}

// The routes that aren't in the plan, but have a train on them. A fetch's is one, so that its
// trains have rails to run on between a busy stage's loops.
pub fn Traffic.withdrawn_routes(self) -> List<Route> {
  var found = List<Route>()
  for train in @coal.trains {
    if @services.any(service => service.runs(train.route)) or found.has(train.route) { continue }
    found.push(train.route)
  }

  found
}

pub fn Traffic.tick(edit self) {
  claim @ticks == old @ticks + 1 and identical(@chart, old @chart)
  claim @services.map(it => (it.line, it.route)) == (old @services).map(it => (it.line, it.route))
  claim identical(@kept, old @kept) and identical(@railway, old @railway)

  // The mine raises this tick's share or nothing, so it can't make up for a rest. It never rests
  // with less than a trainload in its heap.
  spec share = output_by(old @chart, old @ticks + 1) - output_by(old @chart, old @ticks)
  claim @coal.mined == old @coal.mined + share
    or (@coal.mined == old @coal.mined and old @coal.heap(@chart.mine) >= @chart.capacity)

  // Coal is dug only at the mine. Anywhere else, a heap grows only by what trains unload on it.
  claim before Coal.dig(_, at, _) { at == old @chart.mine }
  claim every spot: Spot {
    unloaded = (old @coal.trains).sum(train => train.unloads_at(spot))
    spot == @chart.mine or @coal.heap(spot) <= old @coal.heap(spot) + unloaded
  }

  // A heap that's looked after is burned only by the light that stands on it.
  claim before Coal.burn(_, at) {
    (old @chart).lights.any(light => light.at == at) or not (old @kept).has(at)
  }

  // Everything gets its turn. No light is left dark with coal in its bunker, and no shuttle is left
  // waiting with its load in the heap.
  claim every number, light in @chart.lights { @lamps[number].is_served(light, @coal) }
  claim every service in @services { not service.is_ready(@coal) }

  // No train leaves but for a stage or a fetch, and no fetch is left with a load waiting. A fetch
  // ends just when there's no coal at its old place, or on the way there.
  claim before Coal.dispatch(_, route, _) {
    (old @services).any(service => service.route.spots == route.spots) or (old @fetches).has(route)
  }

  claim every fetch in old @fetches { not has_a_load(fetch, @chart.capacity, @coal) }
  claim @fetches == (old @fetches).filter(fetch => @coal.heap_in_prospect(fetch.start()) > 0)

  (lumps, is_time_to_smolder) = (@lumps_to_dig(), @ticks % ticks_to_smolder == 0)
  @ticks += 1
  @coal.dig(@chart.mine, lumps)
  @coal.run_trains()
  for number, fetch in @fetches {
    invariant every done in 0..number { not has_a_load(@fetches[done], @chart.capacity, @coal) }

    fetch_heap(edit @coal, fetch, @chart.capacity)
  }

  for number, light in @chart.lights {
    invariant every done in 0..number { @lamps[done].is_served(@chart.lights[done], @coal) }
    invariant every fetch in @fetches { not has_a_load(fetch, @chart.capacity, @coal) }

    @lamps[number].tick(light, edit @coal)
  }

  for number, edit service in @services {
    // A stage only takes coal away, so whatever has had its turn needs no other.
    invariant every i, light in @chart.lights { @lamps[i].is_served(light, @coal) }
    invariant every done in 0..number { not @services[done].is_ready(@coal) }
    invariant every fetch in @fetches { not has_a_load(fetch, @chart.capacity, @coal) }

    service.tick(edit @coal)
  }

  if is_time_to_smolder {
    for heap in @abandoned_heaps() {
      invariant every i, light in @chart.lights { @lamps[i].is_served(light, @coal) }
      invariant every service in @services { not service.is_ready(@coal) }
      invariant every fetch in @fetches { not has_a_load(fetch, @chart.capacity, @coal) }

      _ = @coal.burn(heap)
    }
  }

  @fetches.retain(fetch => @coal.heap_in_prospect(fetch.start()) > 0)
}

// The miners rest once there are a couple of loads waiting for each stage that starts there.
fn Traffic.lumps_to_dig(self) -> Lumps {
  stages = @services.count(service => service.route.start() == @chart.mine)
  if @coal.heap(@chart.mine) >= (2 * stages + 1) * @chart.capacity { return 0 }
  tick = @ticks % ticks_per_night
  @chart.output * (tick + 1) / ticks_per_night - @chart.output * tick / ticks_per_night
}
