// How well a railway answers its chart.
import ./charts { Chart, Light }
import ./plan { Lumps, Working, drawn_from }
import ./railway { Railway, mine }

pub type Stars = Int where 0 <= it <= 3

pub fn star_text(stars: Stars) -> Text { "★".repeat(stars) }

// The first two name a light that gets no coal.
pub type Verdict = unreached(Text) | cut_off(Text) | overdrawn | solved(Stars)

pub fn judge(chart: Chart, railway: Railway) -> Verdict {
  plan = railway.plan(chart.capacity)
  for light in chart.lights {
    if is_cut_off(light, railway, plan) { return :cut_off(light.name) }
  }

  for light in chart.lights {
    if railway.post_at(light.at) is none { return :unreached(light.name) }
  }

  stars = stars_for(chart, drawn_from(plan, mine))
  if stars == 0 { :overdrawn } else { :solved(stars) }
}

// The plan runs toward the mine, so one pass meets all the stages that a light depends on.
fn is_cut_off(light: Light, railway: Railway, plan: [Working]) -> Bool {
  var place = railway.post_at(light.at) else return false
  for line in plan {
    if line.stage.to != place { continue }
    if line.is_impossible() { return true }
    place = line.stage.from
  }

  false
}

// The most that a railway may need in a night, for one, two and three stars.
pub fn targets(chart: Chart) -> [Lumps; 3] {
  [chart.output, (chart.output + 2 * chart.par) / 3, chart.par]
}

pub fn stars_for(chart: Chart, needed: Lumps) -> Stars {
  targets(chart).count(most => needed <= most)
}
