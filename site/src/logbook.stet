// What's kept in the browser between visits: the railway on each chart, and its best bill.
import json { Json }
import ./rules/charts { Chart }
import ./rules/plan { Lumps }
import ./rules/railway { Railway }
import ./rules/spot { Spot }
import ./rules/verdict { bill, judge }

data Mile { x: Int, y: Int, parent: Size, has_depot: Bool }
Mile is Json

data Entry { miles: List<Mile> = [], best: Lumps? = none }
Entry is Json

// Charts go by their names, so that more can be added anywhere in the atlas.
pub type Logbook { pub last_chart: Text = "", entries: Map<Text, Entry> = Map() }
pub Logbook is Json

pub fn Logbook.new() -> Logbook { Logbook {} }

pub fn Logbook.best(self, chart: Chart) -> Lumps? { (try @entries.get(chart.name)).best }

// Saves a change from one railway to another. Returns false if the saved railway is no longer the
// one that was changed, because another tab has replaced it.
pub fn Logbook.save_change(edit self, chart: Chart, before: Railway, after: Railway) -> Bool {
  // No railway is saved over unless the player was looking at it.
  claim result == ((old @railway(chart) else before) == before)
  claim if not result { identical(self, old self) }

  if @railway(chart) is some(kept) and kept != before { return false }
  @record(chart, after)
  true
}

fn Logbook.record(edit self, chart: Chart, railway: Railway) {
  // The best bill is the least of any railway that solved the chart.
  claim @best(chart)
    == if judge(chart, railway) is :solved(_) {
      min(old @best(chart) else bill(chart, railway), bill(chart, railway))
    } else {
      old @best(chart)
    }

  // No other chart's railway or best bill is touched.
  claim every name: Text {
    name == chart.name or @entries.get(name) == (old @entries).get(name)
  }

  edit entry = @entries.get_or_insert(chart.name, Entry {})
  entry.miles = railway.posts[1..].map(post => Mile {
    x: post.at.x,
    y: post.at.y,
    parent: post.parent,
    has_depot: post.has_depot,
  })

  if judge(chart, railway) is :solved(_) {
    needed = bill(chart, railway)
    entry.best = min(entry.best else needed, needed)
  }
}

// The track is laid again by the usual rules, so an entry that breaks them gives none.
pub fn Logbook.railway(self, chart: Chart) -> Railway? {
  claim if result is some(loaded) { loaded.is_on(chart) }

  entry = try @entries.get(chart.name)
  var relaid = Railway(chart)
  for mile in entry.miles {
    post = try relaid.lay(chart, mile.parent, Spot { x: mile.x, y: mile.y })
    if mile.has_depot and not relaid.open_depot(post) { return none }
  }

  relaid
}
