// Finds the best places for the depots on the track that's been laid. Like the plan, it works
// backward from the lights: needing less at a stop never costs more at the one before.
import ./plan { Lumps, Stage, work }
import ./railway { Post, Railway, mine }

// Some depots, and what the trains then draw in a night from the last stop before them.
pub data Survey { drawn: Lumps = 0, depots: List<Size> = [] }

// The best survey with at most 0, 1, 2 and so on depots, or none where that's too few.
type Choices = List<Survey?>

// The choices for all that lies beyond a post, by how many lumps a train has burned to reach it.
type Outlook = List<Choices>

// Returns none if the track reaches no light, or if no placing of depots serves all that it does.
pub fn survey(railway: Railway, capacity: Lumps) -> Survey? {
  nothing_beyond: Outlook =
    List.filled(capacity / 2 + 1, List.filled(railway.allowance + 1, some(Survey {})))
  var beyond = Map<Size, Outlook>()
  for number in reverse 1..railway.posts.size {
    post = railway.posts[number]
    if post.lamp == 0 and not beyond.has(number) { continue }
    var outlook = seen_from_parent(number, post, beyond.get(number) else nothing_beyond, capacity)
    if beyond.get(post.parent) is some(other_branch) {
      for burned, edit choices in outlook { choices = share_depots(choices, other_branch[burned]) }
    }

    beyond[post.parent] = outlook
  }

  (try beyond.get(mine))[0][railway.allowance]
}

// A train either runs through a post or stops there, and at a light it has to stop.
fn seen_from_parent(number: Size, post: Post, beyond: Outlook, capacity: Lumps) -> Outlook {
  List.filled_by(beyond.size, burned => {
    stage = Stage { from: mine, to: number, burn: burned + post.burn, lamp: post.lamp }
    List.filled_by(beyond[0].size, depots => {
      through = if post.lamp == 0 and stage.burn < beyond.size {
        beyond[stage.burn][depots]
      } else {
        none
      }

      better(through, stopping(stage, beyond[0], depots, capacity))
    })
  })
}

fn stopping(stage: Stage, onward: Choices, depots: Size, capacity: Lumps) -> Survey? {
  opened: List<Size> = if stage.lamp > 0 { [] } else { [stage.to] }
  if depots < opened.size { return none }
  rest = try onward[depots - opened.size]
  line = work(stage, capacity, stage.lamp + rest.drawn)
  if line.is_impossible() { return none }
  Survey { drawn: line.drawn, depots: opened + rest.depots }
}

// Two branches divide the depots between them in whichever way draws least.
fn share_depots(one: Choices, other: Choices) -> Choices {
  List.filled_by(one.size, depots => {
    var best: Survey? = none
    for share in 0..=depots {
      (some(a), some(b)) = (one[share], other[depots - share]) else continue
      best = better(best, Survey { drawn: a.drawn + b.drawn, depots: a.depots + b.depots })
    }

    best
  })
}

fn better(take first: Survey?, take second: Survey?) -> Survey? {
  if first is some(a) and second is some(b) and b.drawn < a.drawn { return second }
  if first is none { second } else { first }
}
