// Every lump of coal, from the mine to the fire. Other modules can't write these fields, so
// whatever they ask for, no lump is lost or invented and no train is stranded.
import ./plan { Lumps }
import ./spot { Spot }

// How long a train takes to burn a lump.
pub const ticks_per_leg = 15

// The way along a stage, in legs that each take one lump. There's a spot at both ends of each.
// A busy stage has loops of track to either side, and `lane` says which to take, where 0 is none.
pub data Route { spots: List<Spot>, lane: Size = 0 } where spots.size >= 2

pub fn Route.legs(self) -> Size { @spots.size - 1 }
pub fn Route.start(self) -> Spot { @spots[0] }
pub fn Route.end(self) -> Spot { @spots[@legs()] }

// The legs out and home again, which is also the lumps that a train burns on them.
pub fn Route.round_trip(self) -> Int { 2 * @legs() }

// A train runs out along its route and home again. It keeps its own copy, so it gets home even if
// the railway is changed meanwhile. `ticks` is how long it has been on its present leg.
pub type Train {
  pub readonly route: Route,
  pub readonly coal: Lumps,
  pub readonly legs_run: Lumps = 0,
  pub readonly ticks: Int = 0,
}
  claim 0 <= @ticks < ticks_per_leg

pub fn Train.legs_to_home(self) -> Int { @route.round_trip() - @legs_run }
pub fn Train.is_homeward(self) -> Bool { @legs_run >= @route.legs() }

// It has enough to get home without counting on the far end, and it hauls no cargo back.
spec fn Train.is_rightly_loaded(self) -> Bool {
  legs_left = 2 * (@route.spots.size - 1) - @legs_run
  @coal >= legs_left >= 0 and (@coal == legs_left or not @is_homeward())
}

// What it will leave at the far end, which is all that it doesn't need itself.
pub spec fn Train.cargo(self) -> Int { @coal - (2 * @route.legs() - @legs_run) }

spec fn Train.is_ending_a_leg(self) -> Bool { @ticks == ticks_per_leg - 1 }

// What it puts on the heap at a spot in the coming tick.
pub spec fn Train.unloads_at(self, spot: Spot) -> Int {
  is_arriving = @is_ending_a_leg() and @legs_run + 1 == @route.legs()
  if is_arriving and spot == @route.end() { @cargo() } else { 0 }
}

pub spec fn Train.ticks_to_home(self) -> Int {
  (2 * @route.legs() - @legs_run) * ticks_per_leg - @ticks
}

// It's a tick nearer home by the same route, and keeps its cargo as far as the far end.
pub spec fn Train.is_a_tick_after(self, before: Train) -> Bool {
  @route == before.route
    and @ticks_to_home() == before.ticks_to_home() - 1
    and @cargo() == if @is_homeward() { 0 } else { before.cargo() }
}

pub spec fn are_a_tick_after(trains: [Train], before: [Train]) -> Bool {
  trains.size == before.size and every i, train in trains { train.is_a_tick_after(before[i]) }
}

pub type Coal {
  pub readonly mined: Int = 0,
  pub readonly heaps: Map<Spot, Lumps> = Map(),
  pub readonly trains: List<Train> = [],
  pub readonly burned: Int = 0,
}
  // Lumps mined always equal lumps stored, carried and burned.
  claim @mined == @heaps.values().sum() + @trains.sum(train => train.coal) + @burned
  // No train is ever out on the plain with a dead fire.
  claim every train in @trains { train.coal > 0 and train.is_rightly_loaded() }

pub fn Coal.new() -> Coal {
  claim result.mined == 0
    and result.burned == 0
    and result.heaps.is_empty()
    and result.trains.is_empty()

  Coal {}
}

pub fn Coal.heap(self, at: Spot) -> Lumps { @heaps.get(at) else 0 }

// The heap at a spot, and all that trains which are out have yet to unload on it.
pub fn Coal.heap_in_prospect(self, at: Spot) -> Int {
  @heap(at) + @trains.sum(train => if train.route.end() == at {
    train.coal - train.legs_to_home()
  } else {
    0
  })
}

// The heap at one spot has changed by so many lumps, and no other has changed at all.
pub spec fn Coal.differs_at(self, before: Coal, at: Spot, lumps: Int) -> Bool {
  every spot: Spot {
    @heap(spot) == before.heap(spot) + if spot == at { lumps } else { 0 }
  }
}

pub data Tally { mined: Int, stored: Int, carried: Int, burned: Int }

pub fn Coal.tally(self) -> Tally {
  claim result.mined == result.stored + result.carried + result.burned
  claim result.mined == @mined
    and result.burned == @burned
    and result.stored == @heaps.values().sum()

  Tally {
    mined: @mined,
    stored: @heaps.values().sum(),
    carried: @trains.sum(train => train.coal),
    burned: @burned,
  }
}

pub fn Coal.dig(edit self, at: Spot, lumps: Lumps) {
  claim @mined == old @mined + lumps and @differs_at(old self, at, lumps)
  claim @trains == old @trains and @burned == old @burned

  @heaps[at] = @heap(at) + lumps
  @mined += lumps
}

// Burns one lump of a heap. Returns false if there's none.
pub fn Coal.burn(edit self, at: Spot) -> Bool {
  claim result == (old @heap(at) > 0)
  claim if result { @burned == old @burned + 1 } else { identical(self, old self) }
  claim if result { @differs_at(old self, at, -1) }
  claim @trains == old @trains and @mined == old @mined

  if @heap(at) == 0 { return false }
  @heaps[at] = @heap(at) - 1
  @burned += 1
  if @heap(at) == 0 { _ = @heaps.swap_remove(at) }
  true
}

// Sends a train, unless its load wouldn't bring it home or isn't there to be had.
pub fn Coal.dispatch(edit self, route: Route, load: Int) -> Bool {
  claim result == (2 * route.legs() <= load <= old @heap(route.start()))
  claim if result { @trains == old @trains + [Train { route, coal: load }] }
  claim if result { @differs_at(old self, route.start(), -load) }
  claim if not result { identical(self, old self) }
  claim @mined == old @mined and @burned == old @burned

  if load < route.round_trip() or load > @heap(route.start()) { return false }
  @heaps[route.start()] = @heap(route.start()) - load
  @trains.push(Train { route, coal: load })
  true
}

// Moves every train on by a tick, and forgets those that are home.
pub fn Coal.run_trains(edit self) {
  claim @mined == old @mined

  // A heap gets the cargo of the trains that have just reached it, and loses nothing.
  claim every spot: Spot {
    @heap(spot) == old @heap(spot) + (old @trains).sum(train => train.unloads_at(spot))
  }

  // Each train burns a lump as it ends a leg.
  claim @burned == old @burned + (old @trains).count(train => train.is_ending_a_leg())

  // None stands still, and none vanishes before it's home.
  claim are_a_tick_after(@trains, (old @trains).filter(train => train.ticks_to_home() > 1))

  for i in 0..@trains.size {
    invariant @trains.size == (old @trains).size and @trains[i..] == (old @trains)[i..]
    invariant every k in 0..i { @trains[k].is_a_tick_after((old @trains)[k]) }
    invariant @burned == old @burned + (old @trains)[..i].count(train => train.is_ending_a_leg())
    invariant every spot: Spot {
      (@heaps.get(spot) else 0)
        == old @heap(spot) + (old @trains)[..i].sum(train => train.unloads_at(spot))
    }

    invariant @mined == @heaps.values().sum() + @trains.sum(train => train.coal) + @burned
    invariant every train in @trains { train.is_rightly_loaded() }
    invariant every k in i..@trains.size { @trains[k].legs_to_home() > 0 }

    @trains[i].advance(edit @heaps, edit @burned)
  }

  proof the_same_trains_are_home(@trains, old @trains)
  @trains.retain(train => train.legs_to_home() > 0)
}

proof fn the_same_trains_are_home(trains: [Train], before: [Train]) {
  require are_a_tick_after(trains, before)
  claim are_a_tick_after(
    trains.filter(train => train.legs_run < 2 * train.route.legs()),
    before.filter(train => train.ticks_to_home() > 1),
  )

  if trains.size > 0 { the_same_trains_are_home(trains[1..], before[1..]) }
}

// At the far end, a train leaves all that it doesn't need.
fn Train.advance(edit self, edit heaps: Map<Spot, Lumps>, edit burned: Int) {
  claim burned - old burned == @legs_run - old @legs_run

  @ticks += 1
  if @ticks < ticks_per_leg { return }
  @ticks = 0
  @legs_run += 1
  @coal -= 1
  burned += 1
  if @legs_run == @route.legs() {
    heaps.get_or_insert(@route.end(), 0) += @coal - @legs_to_home()
    @coal = @legs_to_home()
  }
}
