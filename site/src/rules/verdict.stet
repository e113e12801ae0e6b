// How well a railway answers its chart.
import ./billing
import ./charts { Chart, Light }
import ./plan { Lumps, Working, drawn_from }
import ./railway { Railway, mine }

pub type Stars = Int where 0 <= it <= 3

pub fn star_text(stars: Stars) -> Text { "★".repeat(stars) }

// The first two name a light that gets no coal.
pub type Verdict = unreached(Text) | cut_off(Text) | overdrawn | solved(Stars)

// Every stage on the way from the mine to this stop leaves something after the return trip.
pub spec fn can_supply(railway: Railway, stop: Size, capacity: Lumps) -> Bool {
  require stop < railway.posts.size
  decreases stop

  stop == mine
    or (2 * railway.burn_to(stop) < capacity
      and can_supply(railway, railway.stop_before(stop), capacity))
}

pub spec fn is_reached(light: Light, railway: Railway) -> Bool {
  any post in railway.posts { post.at == light.at }
}

pub spec fn is_supplied(light: Light, railway: Railway, capacity: Lumps) -> Bool {
  any number, post in railway.posts {
    post.at == light.at and can_supply(railway, number, capacity)
  }
}

// What the trains take from the mine in a night.
pub fn bill(chart: Chart, railway: Railway) -> Lumps {
  // That pays for every lamp and all the shuttles' fuel, and for nothing else.
  claim result == railway.plan(chart.capacity).sum(line => billing.cost(line))

  lines = railway.plan(chart.capacity)
  proof billing.the_bill_is_the_cost(railway, lines, chart.capacity)
  bill_of(lines)
}

// The same, for a caller that has the railway's plan already.
pub fn bill_of(plan: [Working]) -> Lumps { drawn_from(plan, mine) }

pub fn judge(chart: Chart, railway: Railway) -> Verdict {
  // It's solved just when possible stages lead to every light, and the mine can meet the bill.
  spec are_all_supplied = every light in chart.lights {
    is_supplied(light, railway, chart.capacity)
  }

  claim if railway.is_on(chart) {
    (result is :solved(_)) == (are_all_supplied and bill(chart, railway) <= chart.output)
  }

  // What it says is true.
  claim if railway.is_on(chart) {
    match result {
      :solved(stars) => stars == stars_for(chart, bill(chart, railway))
      :overdrawn => are_all_supplied and bill(chart, railway) > chart.output
      :unreached(name) => any light in chart.lights {
        light.name == name and not is_reached(light, railway)
      }
      :cut_off(name) => any light in chart.lights {
        light.name == name
          and is_reached(light, railway)
          and not is_supplied(light, railway, chart.capacity)
      }
    }
  }

  plan = railway.plan(chart.capacity)
  for done, light in chart.lights {
    invariant if railway.is_on(chart) {
      every it in chart.lights[..done] {
        is_supplied(it, railway, chart.capacity) or not is_reached(it, railway)
      }
    }

    if is_cut_off(light, railway, plan) { return :cut_off(light.name) }
  }

  for light in chart.lights {
    if railway.post_at(light.at) is none { return :unreached(light.name) }
  }

  stars = stars_for(chart, bill_of(plan))
  if stars == 0 { :overdrawn } else { :solved(stars) }
}

// The plan runs toward the mine, so one pass meets all the stages that a light depends on.
fn is_cut_off(light: Light, railway: Railway, plan: [Working]) -> Bool {
  claim every capacity: Lumps {
    if railway.is_planned_as(plan, capacity)
        and railway.post_at(light.at) is some(post)
        and railway.stops_at(post) {
      result == not can_supply(railway, post, capacity)
    }
  }

  claim if result { is_reached(light, railway) }

  var place = railway.post_at(light.at) else return false
  spec end = place
  for done, line in plan {
    invariant place < railway.posts.size
    invariant every capacity: Lumps {
      if railway.is_planned_as(plan, capacity) and railway.stops_at(end) {
        railway.stops_at(place)
          and can_supply(railway, end, capacity) == can_supply(railway, place, capacity)
          and every it in plan[..done] { it.stage.to > place }
      }
    }

    if line.stage.to != place { continue }
    if line.is_impossible() { return true }
    place = line.stage.from
  }

  false
}

// The most that a railway may need in a night, for one, two and three stars. No star is given for
// more than the mine can raise, whatever the par.
pub fn targets(chart: Chart) -> [Lumps; 3] {
  par = min(chart.par, chart.output)
  [chart.output, par + (chart.output - par) / 3, par]
}

// Sets a numbered chart's targets from the bill of the surveyor's railway.
pub fn with_targets(chart: Chart, his_bill: Lumps) -> Chart {
  // Three stars take that bill plus a tenth, rounded up to a multiple of ten.
  claim result.par % 10 == 0 and 10 * (result.par - 10) < 11 * his_bill <= 10 * result.par
  claim identical(result, Chart { ..chart, par: result.par, output: 2 * result.par })

  // They're never out of his own reach.
  claim stars_for(result, his_bill) == 3

  par = (11 * his_bill).ceil_div(100) * 10
  Chart { ..chart, par, output: 2 * par }
}

pub fn stars_for(chart: Chart, needed: Lumps) -> Stars {
  claim (result > 0) == (needed <= chart.output)
  claim (result > 1) == (needed <= chart.output and 3 * needed <= chart.output + 2 * chart.par)
  claim (result > 2) == (needed <= chart.output and needed <= chart.par)

  targets(chart).count(most => needed <= most)
}

// The figure that's shown beside some stars is just what it takes to earn them.
pub proof fn targets_are_true(chart: Chart, needed: Lumps) {
  claim every stars in 1..=3 {
    (stars_for(chart, needed) >= stars) == (needed <= targets(chart)[stars - 1])
  }
}

// Needing less never loses a star, so the best bill is also the best rating.
pub proof fn less_is_never_worse(chart: Chart, less: Lumps, more: Lumps) {
  require less <= more
  claim stars_for(chart, less) >= stars_for(chart, more)
}
