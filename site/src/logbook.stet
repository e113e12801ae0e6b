// What's kept in the browser between visits: the railway on each chart, and its best bill.
import json { Json }
import ./rules/charts { Chart }
import ./rules/plan { Lumps }
import ./rules/railway { Railway }
import ./rules/spot { Spot }
import ./rules/verdict { bill, judge }

data Mile { x: Int, y: Int, parent: Size, has_depot: Bool }
Mile is Json

data Entry { miles: List<Mile> = [], best: Lumps? = none }
Entry is Json

// Charts go by their names, so that more can be added anywhere in the atlas.
pub type Logbook { pub last_chart: Text = "", entries: Map<Text, Entry> = Map() }
pub Logbook is Json

pub fn Logbook.new() -> Logbook { Logbook {} }

pub fn Logbook.has_entry(self, chart: Chart) -> Bool { @entries.has(chart.name) }

pub fn Logbook.best(self, chart: Chart) -> Lumps? { (try @entries.get(chart.name)).best }

// Saves a change from one railway to another. Returns false if the saved railway is no longer the
// one that was changed, because another tab has replaced it.
pub fn Logbook.save_change(edit self, chart: Chart, before: Railway, after: Railway) -> Bool {
  // No railway is saved over unless the player was looking at it.
  claim result == ((old @railway(chart) else before) == before)
  claim if not result { identical(self, old self) }

  // What's saved is read back just as it was built.
  claim if result and after.is_on(chart) { @railway(chart) == after }

  if @railway(chart) is some(kept) and kept != before { return false }
  @record(chart, after)
  true
}

spec fn Entry.holds(self, railway: Railway) -> Bool {
  @miles.size + 1 == railway.posts.size and every number, mile in @miles {
    post = railway.posts[number + 1]
    mile == Mile { x: post.at.x, y: post.at.y, parent: post.parent, has_depot: post.has_depot }
  }
}

fn Logbook.record(edit self, chart: Chart, railway: Railway) {
  claim @entries.get(chart.name) is some(saved) and saved.holds(railway)

  // The best bill is the least of any railway that solved the chart.
  claim @best(chart)
    == if judge(chart, railway) is :solved(_) {
      min(old @best(chart) else bill(chart, railway), bill(chart, railway))
    } else {
      old @best(chart)
    }

  // No other chart's railway or best bill is touched.
  claim every name: Text {
    name == chart.name or @entries.get(name) == (old @entries).get(name)
  }

  edit entry = @entries.get_or_insert(chart.name, Entry {})
  entry.miles = railway.posts[1..].map(post => Mile {
    x: post.at.x,
    y: post.at.y,
    parent: post.parent,
    has_depot: post.has_depot,
  })

  if judge(chart, railway) is :solved(_) {
    needed = bill(chart, railway)
    entry.best = min(entry.best else needed, needed)
  }
}

// The track is laid again by the usual rules, so an entry that breaks them gives none.
pub fn Logbook.railway(self, chart: Chart) -> Railway? {
  claim if result is some(loaded) { loaded.is_on(chart) }
  claim every built: Railway {
    if built.is_on(chart) and @entries.get(chart.name) is some(saved) and saved.holds(built) {
      result == built
    }
  }

  entry = try @entries.get(chart.name)
  var relaid = Railway(chart)
  for done, mile in entry.miles {
    invariant relaid.is_on(chart) and relaid.posts.size == done + 1
    invariant every built: Railway {
      if built.is_on(chart) and entry.holds(built) { relaid.posts == built.posts[..done + 1] }
    }

    prove every built: Railway {
      if built.is_on(chart) and entry.holds(built) {
        next = built.posts[done + 1]
        next.at == Spot { x: mile.x, y: mile.y }
          and relaid.post_at(next.at) is none
          and mile.parent <= done < railway.most_miles
          and railway.fits(chart, relaid.posts[mile.parent].at, next.at, next.burn, next.lamp)
          and (not mile.has_depot or (next.lamp == 0 and relaid.spare_depots() > 0))
      }
    }

    post = try relaid.lay(chart, mile.parent, Spot { x: mile.x, y: mile.y })
    if mile.has_depot and not relaid.open_depot(post) { return none }
  }

  relaid
}
