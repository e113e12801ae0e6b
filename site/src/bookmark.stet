// Remembers which chart is open, and so decides which one a tab opens. There are three marks:
// - The address has a numbered chart, as a link to share.
// - The tab's own storage has a named chart, which isn't in the address, for a reload.
// - The shelf has the chart that was last opened in any tab, for a tab that has neither.
import router
import ./rules/numbered
import ./rules/series { ChartId }
import ./shelf

const tab_key = "named_chart"

live last_chart: ChartId = series.find(shelf.last_chart) else :named(0)

// The chart that this tab opens with.
pub var first_chart: ChartId = chart_of_this_tab() else @last_chart
pub var has_bad_link: Bool = router.query("chart") is not none and chart_of_this_tab() is none

// A link comes first. A bad one gives none, whatever the tab had open before.
fn chart_of_this_tab() -> ChartId? {
  if router.query("chart") is some(link) { return :numbered(try numbered.parse(link)) }
  series.find(try Storage.get(:session, tab_key))
}

pub fn forget_bad_link() { @has_bad_link = false }

pub fn mark(id: ChartId) {
  shelf.set_last_chart(id.name())
  mark_this_tab(id)
  match id {
    :named(_) => router.replace("/")
    :numbered(number) => router.replace("/?chart={number}")
  }
}

fn mark_this_tab(id: ChartId) {
  _ = Storage.set(:session, tab_key, if id is :named(_) { id.name() } else { none })
}

// If the shelf and the address are right already, they're left alone. So just looking at a named
// chart doesn't save over a logbook that can't be read, or bring up the notice that there's no
// room.
task mark_first_chart {
  if @first_chart is :named(_) and @first_chart == @last_chart and not @has_bad_link {
    mark_this_tab(@first_chart)
  } else {
    mark(@first_chart)
  }
}
