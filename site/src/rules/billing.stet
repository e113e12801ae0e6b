// The bill is what the trains take from the mine. This proves that it's also the night's true cost:
// every lamp and every shuttle's fuel, with nothing left out and nothing counted twice.
import ./plan { Lumps, Working, taken_from }
import ./railway { Railway, mine }

// What's burned in a night on a stage and at its light. An impossible stage can't bring what it
// wants, so that much never leaves the mine.
pub spec fn cost(line: Working) -> Int {
  unmet = if line.is_impossible() { line.wanted } else { 0 }
  line.stage.lamp + line.shuttles * 2 * line.stage.burn - unmet
}

pub proof fn the_bill_is_the_cost(railway: Railway, lines: [Working], capacity: Lumps) {
  require railway.is_planned_as(lines, capacity)
  claim taken_from(lines, mine) == lines.sum(line => cost(line))

  what_crosses_is_used_beyond(railway, lines, capacity, mine)
  nothing_is_before_the_mine(lines)
}

spec fn used(line: Working) -> Int { line.drawn - line.wanted + line.stage.lamp }

// What's drawn from the posts up to this one for the posts after it, less what's used after it.
spec fn surplus(lines: [Working], post: Size) -> Int {
  lines.sum(line => {
    crossing = if line.stage.from <= post < line.stage.to { line.drawn } else { 0 }
    crossing - if post < line.stage.to { used(line) } else { 0 }
  })
}

// What's left at a post for the stages beyond it.
spec fn passed_on(lines: [Working], post: Size) -> Int {
  lines.sum(line => if line.stage.to == post { line.wanted - line.stage.lamp } else { 0 })
}

proof fn what_crosses_is_used_beyond(
  railway: Railway,
  lines: [Working],
  capacity: Lumps,
  post: Size,
) {
  require railway.is_planned_as(lines, capacity) and post < railway.posts.size
  decreases railway.posts.size - post
  claim surplus(lines, post) == 0

  if post + 1 < railway.posts.size {
    what_crosses_is_used_beyond(railway, lines, capacity, post + 1)
    one_post_on(lines, post, post + 1)
    each_arrival_passes_on(lines, post + 1, taken_from(lines, post + 1))
  }
}

proof fn one_post_on(lines: [Working], post: Size, next: Size) {
  require next == post + 1
  claim surplus(lines, post)
    == surplus(lines, next) + passed_on(lines, next) - taken_from(lines, next)
}

proof fn each_arrival_passes_on(lines: [Working], post: Size, lumps: Int) {
  require every line in lines {
    if line.stage.to == post { line.wanted - line.stage.lamp == lumps }
  }

  claim passed_on(lines, post) == lumps * lines.count(line => line.stage.to == post)
}

proof fn nothing_is_before_the_mine(lines: [Working]) {
  claim surplus(lines, mine) == taken_from(lines, mine) - lines.sum(line => used(line))
}
