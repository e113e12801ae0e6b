// What's kept in the browser between visits: the latest railway on each chart, and the best.
import json { Json }
import ./rules/charts { Chart }
import ./rules/plan { Lumps }
import ./rules/railway { Railway }
import ./rules/spot { Spot }
import ./rules/verdict { bill, judge }

data Mile { x: Int, y: Int, parent: Size, has_depot: Bool }
Mile is Json

// `best_miles` is the railway that earned the best bill. An older save has only the bill.
data Entry { miles: List<Mile> = [], best: Lumps? = none, best_miles: List<Mile> = [] }
Entry is Json

// Charts go by their names, so that more can be added anywhere in the atlas.
pub type Logbook { pub last_chart: Text = "", entries: Map<Text, Entry> = Map() }
pub Logbook is Json

pub fn Logbook.new() -> Logbook { Logbook {} }

pub fn Logbook.has_entry(self, chart: Chart) -> Bool { @entries.has(chart.name) }

pub fn Logbook.railway(self, chart: Chart) -> Railway? {
  claim if result is some(loaded) { loaded.is_on(chart) }

  load(chart, (try @entries.get(chart.name)).miles)
}

// A railway's bill, if it solves the chart.
fn score(chart: Chart, railway: Railway) -> Lumps? {
  if judge(chart, railway) is :solved(_) { bill(chart, railway) } else { none }
}

// The best bill. It stands even if no railway that earns it is left.
pub fn Logbook.best(self, chart: Chart) -> Lumps? {
  // The best railway solves the chart on exactly this.
  claim if @best_railway(chart) is some(best) {
    judge(chart, best) is :solved(_) and result == bill(chart, best)
  }

  if @best_railway(chart) is some(best) { return bill(chart, best) }
  (try @entries.get(chart.name)).best
}

// If the saved bill has no railway that earns it, the latest is the best, so long as it does as
// well.
pub fn Logbook.best_railway(self, chart: Chart) -> Railway? {
  claim if result is some(best) { best.is_on(chart) }

  entry = try @entries.get(chart.name)
  figure = try entry.best
  if load(chart, entry.best_miles) is some(kept) and score(chart, kept) == figure { return kept }
  latest = try load(chart, entry.miles)
  if (try score(chart, latest)) <= figure { latest } else { none }
}

// Saves a change from one railway to another. Returns false if the saved railway is no longer the
// one that was changed, because another tab has replaced it.
pub fn Logbook.save_change(edit self, chart: Chart, before: Railway, after: Railway) -> Bool {
  // No railway is saved over unless the player was looking at it.
  claim result == ((old @railway(chart) else before) == before)
  claim if not result { identical(self, old self) }

  // What's saved is read back just as it was built.
  claim if result and after.is_on(chart) { @railway(chart) == after }

  if @railway(chart) is some(kept) and kept != before { return false }
  @record(chart, after)
  true
}

fn Logbook.record(edit self, chart: Chart, railway: Railway) {
  claim @entries.get(chart.name) is some(saved) and are_miles_of(saved.miles, railway)

  // The best bill is the least of any railway that solved the chart.
  spec is_solved = judge(chart, railway) is :solved(_)
  spec needed = bill(chart, railway)
  spec least = if is_solved { min(old @best(chart) else needed, needed) } else { old @best(chart) }
  claim @entries.get(chart.name)?.best == least
  claim if railway.is_on(chart) { @best(chart) == least }

  // A best railway is never lost, and only one that solves the chart on less replaces it.
  claim if railway.is_on(chart) and old @best_railway(chart) is some(earlier) {
    @best_railway(chart)
      == if is_solved and needed < bill(chart, earlier) { railway } else { earlier }
  }

  // Where there's none, the first to solve the chart on the best bill or less becomes the best.
  claim if railway.is_on(chart) and old @best_railway(chart) is none {
    @best_railway(chart) == if is_solved and needed == least { some(railway) } else { none }
  }

  // No other chart's railways or best bill are touched.
  claim every name: Text {
    name == chart.name or @entries.get(name) == (old @entries).get(name)
  }

  var best = @best_railway(chart)
  if score(chart, railway) is some(scored) {
    figure = @best(chart) else scored
    if scored < figure or (scored == figure and best is none) { best = railway }
  }

  edit entry = @entries.get_or_insert(chart.name, Entry {})
  entry.miles = miles_of(railway)
  if best is some(kept) {
    entry.best = bill(chart, kept)
    entry.best_miles = miles_of(kept)
  }
}

spec fn are_miles_of(miles: [Mile], railway: Railway) -> Bool {
  miles.size + 1 == railway.posts.size and every number, mile in miles {
    post = railway.posts[number + 1]
    mile == Mile { x: post.at.x, y: post.at.y, parent: post.parent, has_depot: post.has_depot }
  }
}

fn miles_of(railway: Railway) -> List<Mile> {
  claim are_miles_of(result, railway)

  railway.posts[1..].map(post => Mile {
    x: post.at.x,
    y: post.at.y,
    parent: post.parent,
    has_depot: post.has_depot,
  })
}

// The track is laid again by the usual rules, so miles that break them give none.
fn load(chart: Chart, miles: [Mile]) -> Railway? {
  claim if result is some(loaded) { loaded.is_on(chart) }
  claim every built: Railway {
    if built.is_on(chart) and are_miles_of(miles, built) { result == built }
  }

  var relaid = Railway(chart)
  for done, mile in miles {
    invariant relaid.is_on(chart) and relaid.posts.size == done + 1
    invariant every built: Railway {
      if built.is_on(chart) and are_miles_of(miles, built) {
        relaid.posts == built.posts[..done + 1]
      }
    }

    prove every built: Railway {
      if built.is_on(chart) and are_miles_of(miles, built) {
        next = built.posts[done + 1]
        next.at == Spot { x: mile.x, y: mile.y }
          and relaid.post_at(next.at) is none
          and mile.parent <= done < railway.most_miles
          and railway.fits(chart, relaid.posts[mile.parent].at, next.at, next.burn, next.lamp)
          and (not mile.has_depot or (next.lamp == 0 and relaid.spare_depots() > 0))
      }
    }

    post = try relaid.lay(chart, mile.parent, Spot { x: mile.x, y: mile.y })
    if mile.has_depot and not relaid.open_depot(post) { return none }
  }

  relaid
}
