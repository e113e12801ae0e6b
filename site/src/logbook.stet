// What's kept in the browser between visits: the latest railway on each chart, and the best.
import json { Json }
import ./rules/charts { Chart }
import ./rules/plan { Lumps }
import ./rules/railway { Railway }
import ./rules/spot { Spot }
import ./rules/verdict { bill, judge }

data Mile { x: Int, y: Int, parent: Size, has_depot: Bool }
Mile is Json

// `best_miles` is the railway that earned the best bill. An older save has only the bill.
// `to_beat` is the bill of the surveyor's railway, once that has been laid.
data Entry {
  miles: List<Mile> = [],
  best: Lumps? = none,
  best_miles: List<Mile> = [],
  to_beat: Lumps? = none,
}

Entry is Json

// Charts go by their names, so that more can be added anywhere in the atlas.
pub type Logbook { pub last_chart: Text = "", entries: Map<Text, Entry> = Map() }
pub Logbook is Json

pub fn Logbook.new() -> Logbook { Logbook {} }

pub fn Logbook.has_entry(self, chart: Chart) -> Bool { @entries.has(chart.name) }

pub fn Logbook.railway(self, chart: Chart) -> Railway? {
  claim if result is some(loaded) { loaded.is_on(chart) }

  load(chart, (try @entries.get(chart.name)).miles)
}

// A railway's bill, if it solves the chart.
fn score(chart: Chart, railway: Railway) -> Lumps? {
  if judge(chart, railway) is :solved(_) { bill(chart, railway) } else { none }
}

// Only a railway that needs less than this counts for the best, if there's any such bill.
pub fn Logbook.bill_to_beat(self, chart: Chart) -> Lumps? { (try @entries.get(chart.name)).to_beat }

fn counts(needed: Lumps, to_beat: Lumps?) -> Bool {
  claim result == if to_beat is some(his) { needed < his } else { true }

  to_beat.map(his => needed < his) else true
}

// The best bill. It stands even if no railway that earns it is left.
pub fn Logbook.best(self, chart: Chart) -> Lumps? {
  // The best railway solves the chart on exactly this.
  claim if @best_railway(chart) is some(best) {
    judge(chart, best) is :solved(_) and result == bill(chart, best)
  }

  if @best_railway(chart) is some(best) { return bill(chart, best) }
  (try @entries.get(chart.name)).best
}

// If the saved bill has no railway that earns it, the latest is the best, so long as it counts
// and does as well.
pub fn Logbook.best_railway(self, chart: Chart) -> Railway? {
  claim if result is some(best) { best.is_on(chart) }

  entry = try @entries.get(chart.name)
  figure = try entry.best
  if load(chart, entry.best_miles) is some(kept) and score(chart, kept) == figure { return kept }
  latest = try load(chart, entry.miles)
  scored = try score(chart, latest)
  if scored <= figure and counts(scored, entry.to_beat) { latest } else { none }
}

// Saves a change from one railway to another. Returns false if the saved railway is no longer the
// one that was changed, because another tab has replaced it.
pub fn Logbook.save_change(
  edit self,
  chart: Chart,
  before: Railway,
  after: Railway,
  is_surveyors: Bool = false,
) -> Bool {
  // No railway is saved over unless the player was looking at it.
  claim result == ((old @railway(chart) else before) == before)
  claim if not result { identical(self, old self) }

  // What's saved is read back just as it was built.
  claim if result and after.is_on(chart) { @railway(chart) == after }

  // Once the surveyor's railway has been laid, there's always a bill to beat, and it never rises.
  claim if result and is_surveyors {
    @bill_to_beat(chart) is some(his) and his <= bill(chart, after)
  }

  claim if old @bill_to_beat(chart) is some(earlier) {
    @bill_to_beat(chart) is some(his) and his <= earlier
  }

  // From that very change on, nothing but beating it alters the best railway or its figure.
  claim if after.is_on(chart) and @bill_to_beat(chart) is some(his) and bill(chart, after) >= his {
    @best(chart) == old @best(chart) and @best_railway(chart) == old @best_railway(chart)
  }

  if @railway(chart) is some(kept) and kept != before { return false }
  @record(chart, after, is_surveyors: is_surveyors)
  true
}

fn Logbook.record(edit self, chart: Chart, railway: Railway, is_surveyors: Bool = false) {
  claim @entries.get(chart.name) is some(saved) and are_miles_of(saved.miles, railway)

  // Only laying the surveyor's railway sets a bill to beat.
  spec needed = bill(chart, railway)
  spec his = if is_surveyors {
    some(min(old @bill_to_beat(chart) else needed, needed))
  } else {
    old @bill_to_beat(chart)
  }

  claim @bill_to_beat(chart) == his

  // A railway counts if it solves the chart and beats any such bill. The best is the least of them.
  spec does_count = judge(chart, railway) is :solved(_) and needed < (his else needed + 1)
  spec least = if does_count { min(old @best(chart) else needed, needed) } else { old @best(chart) }
  claim @entries.get(chart.name)?.best == least
  claim if railway.is_on(chart) { @best(chart) == least }

  // A best railway is never lost, and only one that counts and needs less replaces it.
  claim if railway.is_on(chart) and old @best_railway(chart) is some(earlier) {
    @best_railway(chart)
      == if does_count and needed < bill(chart, earlier) { railway } else { earlier }
  }

  // Where there's none, the first to count on the best bill or less becomes the best.
  claim if railway.is_on(chart) and old @best_railway(chart) is none {
    @best_railway(chart) == if does_count and needed == least { some(railway) } else { none }
  }

  // No other chart's railways or best bill are touched.
  claim every name: Text {
    name == chart.name or @entries.get(name) == (old @entries).get(name)
  }

  var best = @best_railway(chart)
  var to_beat = @bill_to_beat(chart)
  if is_surveyors and counts(bill(chart, railway), to_beat) { to_beat = bill(chart, railway) }
  if score(chart, railway) is some(scored) and counts(scored, to_beat) {
    figure = @best(chart) else scored
    if scored < figure or (scored == figure and best is none) { best = railway }
  }

  edit entry = @entries.get_or_insert(chart.name, Entry {})
  entry.miles = miles_of(railway)
  entry.to_beat = to_beat
  if best is some(kept) {
    entry.best = bill(chart, kept)
    entry.best_miles = miles_of(kept)
  }
}

spec fn are_miles_of(miles: [Mile], railway: Railway) -> Bool {
  miles.size + 1 == railway.posts.size and every number, mile in miles {
    post = railway.posts[number + 1]
    mile == Mile { x: post.at.x, y: post.at.y, parent: post.parent, has_depot: post.has_depot }
  }
}

fn miles_of(railway: Railway) -> List<Mile> {
  claim are_miles_of(result, railway)

  railway.posts[1..].map(post => Mile {
    x: post.at.x,
    y: post.at.y,
    parent: post.parent,
    has_depot: post.has_depot,
  })
}

// The track is laid again by the usual rules, so miles that break them give none.
fn load(chart: Chart, miles: [Mile]) -> Railway? {
  claim if result is some(loaded) { loaded.is_on(chart) }
  claim every built: Railway {
    if built.is_on(chart) and are_miles_of(miles, built) { result == built }
  }

  var relaid = Railway(chart)
  for done, mile in miles {
    invariant relaid.is_on(chart) and relaid.posts.size == done + 1
    invariant every built: Railway {
      if built.is_on(chart) and are_miles_of(miles, built) {
        relaid.posts == built.posts[..done + 1]
      }
    }

    prove every built: Railway {
      if built.is_on(chart) and are_miles_of(miles, built) {
        next = built.posts[done + 1]
        next.at == Spot { x: mile.x, y: mile.y }
          and relaid.post_at(next.at) is none
          and mile.parent <= done < railway.most_miles
          and railway.fits(chart, relaid.posts[mile.parent].at, next.at, next.burn, next.lamp)
          and (not mile.has_depot or (next.lamp == 0 and relaid.spare_depots() > 0))
      }
    }

    post = try relaid.lay(chart, mile.parent, Spot { x: mile.x, y: mile.y })
    if mile.has_depot and not relaid.open_depot(post) { return none }
  }

  relaid
}

// ## One chart by itself

// An entry with no names on its miles, so that the browser has room for all the numbered charts.
pub type Leaf {
  miles: List<ShortMile> = [],
  best: Lumps? = none,
  best_miles: List<ShortMile> = [],
  to_beat: Lumps? = none,
}

pub Leaf is Json { is_saved = true }

type ShortMile = (Int, Int, Size, Bool)

fn shortened(miles: [Mile]) -> List<ShortMile> {
  miles.map(it => (it.x, it.y, it.parent, it.has_depot))
}

fn in_full(miles: [ShortMile]) -> List<Mile> {
  miles.map(((x, y, parent, has_depot)) => Mile { x, y, parent, has_depot })
}

pub fn Logbook.leaf(self, name: Str) -> Leaf {
  // Nothing about the chart is lost.
  claim if @entries.has(name) {
    result.to_logbook(name).entries.get(name) == @entries.get(name)
  }

  entry = @entries.get(name) else return Leaf {}
  Leaf {
    miles: shortened(entry.miles),
    best: entry.best,
    best_miles: shortened(entry.best_miles),
    to_beat: entry.to_beat,
  }
}

pub fn Leaf.to_logbook(self, name: Str) -> Logbook {
  var book = Logbook()
  book.entries[name] = Entry {
    miles: in_full(@miles),
    best: @best,
    best_miles: in_full(@best_miles),
    to_beat: @to_beat,
  }

  book
}
