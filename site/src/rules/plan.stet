// The awkward sum: how many shuttles each stage needs in a night, worked backward from the lights.

pub type Lumps = Int where it >= 0

// The track between two places that store coal. `from` and `to` number those places, and the
// numbers rise away from the mine. A train uses `burn` lumps to run the stage one way, and a light
// at its far end uses `lamp` lumps in a night.
pub data Stage { from: Size, to: Size, burn: Lumps, lamp: Lumps = 0 } where from < to

// What a train burns going out and coming home.
pub fn Stage.round_trip(self) -> Lumps { 2 * @burn }

// One line of the sum. In a night, `shuttles` trains take `drawn` lumps from the near end of the
// stage, so as to leave `wanted` at the far end. A full one leaves `payload`.
pub data Working { stage: Stage, payload: Lumps, wanted: Lumps, shuttles: Lumps, drawn: Lumps }

pub fn Working.is_impossible(self) -> Bool { @payload == 0 }

// A stage is impossible just when a full train would have nothing to spare, and then none runs.
// Otherwise its shuttles carry what's wanted and their own fuel, and one fewer couldn't.
pub spec fn is_worked_out(line: Working, capacity: Lumps) -> Bool {
  fuel = 2 * line.stage.burn
  if capacity <= fuel {
    return line.is_impossible() and line.shuttles == 0 and line.drawn == 0
  }

  not line.is_impossible()
    and line.payload + fuel == capacity
    and line.drawn == line.wanted + line.shuttles * fuel
    and line.drawn <= line.shuttles * capacity
    and (line.shuttles - 1) * line.payload < line.wanted
}

// Works out one stage, for trains that hold `capacity` lumps.
pub fn work(stage: Stage, capacity: Lumps, wanted: Lumps) -> Working {
  claim result.stage == stage and result.wanted == wanted and is_worked_out(result, capacity)

  payload = capacity - stage.round_trip()
  if payload <= 0 {
    return Working { stage, payload: 0, wanted, shuttles: 0, drawn: 0 }
  }

  shuttles = wanted.ceil_div(payload)
  Working { stage, payload, wanted, shuttles, drawn: wanted + shuttles * stage.round_trip() }
}

// The night's shuttles are all full but the last, which takes what's left to bring and its fuel.
pub spec fn Working.load_of(self, shuttle: Int) -> Int {
  cargo = if shuttle < @shuttles - 1 { @payload } else { @wanted - shuttle * @payload }
  cargo + 2 * @stage.burn
}

// What one of the night's shuttles sets out with, counting from 0.
pub fn Working.load(self, shuttle: Int) -> Int {
  // No train is overloaded, and none makes the trip for nothing.
  claim every capacity: Lumps {
    if is_worked_out(self, capacity) and 0 <= shuttle < @shuttles {
      result == @load_of(shuttle) and 2 * @stage.burn < result <= capacity
    }
  }

  min(@payload, @wanted - shuttle * @payload) + @stage.round_trip()
}

// Between them, a night's shuttles take just what the sum says is drawn.
pub proof fn loads_add_up(line: Working, capacity: Lumps) {
  require is_worked_out(line, capacity)
  claim range_list(0, line.shuttles).sum(shuttle => line.load_of(shuttle)) == line.drawn

  prove every sent in 0..line.shuttles {
    range_list(0, sent).sum(shuttle => line.load_of(shuttle)) == sent * capacity
  }
}

pub spec fn taken_from(plan: [Working], place: Size) -> Int {
  plan.sum(line => if line.stage.from == place { line.drawn } else { 0 })
}

// How many lumps the trains take from a place in a night.
pub fn drawn_from(plan: [Working], place: Size) -> Lumps {
  claim result == taken_from(plan, place)

  var total = 0
  for line in plan {
    if line.stage.from == place { total += line.drawn }
  }

  total
}

pub spec fn is_farthest_first(stages: [Stage]) -> Bool {
  every later in 0..stages.size {
    every earlier in 0..later { stages[later].to < stages[earlier].to }
  }
}

// Every stage is asked for just what its light burns and the stages beyond it take.
pub spec fn is_balanced(plan: [Working]) -> Bool {
  every line in plan {
    line.wanted == line.stage.lamp + taken_from(plan, line.stage.to)
  }
}

pub fn work_backward(stages: [Stage], capacity: Lumps) -> List<Working> {
  proved require is_farthest_first(stages)
  claim result.map(line => line.stage) == stages
  claim every line in result { is_worked_out(line, capacity) }
  claim is_balanced(result)

  var plan = List<Working>()
  for done, stage in stages {
    invariant plan.size == done and is_balanced(plan)
    invariant every i in 0..done {
      plan[i].stage == stages[i] and is_worked_out(plan[i], capacity)
    }

    plan.push(work(stage, capacity, stage.lamp + drawn_from(plan, stage.to)))
  }

  plan
}
