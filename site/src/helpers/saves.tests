// Helpers for page tests that write or read what the browser has saved.
//
// They spell out the storage's keys for themselves, so a change to those in shelf.stet is noticed.
import json
import test_tabs { BrowserTab, open_blank_tab }
import ../logbook { Leaf, Logbook }
import ../rules/charts { Chart }
import ../rules/laying
import ../rules/railway { Post, Railway }

// A numbered chart has a key of its own, and the rest share one.
fn own_key(chart: Chart) -> Text? { "chart/{try chart.name.strip_prefix("Chart ")}" }

// ## Reading

// The logbook that holds a chart's entry.
pub fn saved_logbook(tab: BrowserTab, chart: Chart) -> Logbook {
  text = tab.stored(:local, own_key(chart) else "logbook") else return Logbook()
  if own_key(chart) is none { return json.decode<Logbook>(text) }
  json.decode<Leaf>(text).to_logbook(chart.name)
}

pub fn saved_railway(tab: BrowserTab, chart: Chart) -> Railway {
  saved_logbook(tab, chart).railway(chart) else panic("no railway is saved on this chart")
}

// What a reload would bring back, even before anything has been saved.
pub fn railway_on_reload(tab: BrowserTab, chart: Chart) -> Railway {
  saved_logbook(tab, chart).railway(chart) else laying.build(chart, chart.opening)
}

// ## Writing

// A logbook once a chart has been opened, and some railways built on it one after another.
pub fn logbook_with(chart: Chart, lines: [Railway], earlier: Logbook = Logbook()) -> Logbook {
  var book = copy earlier
  book.last_chart = chart.name
  for line in lines {
    expect book.save_change(chart, book.railway(chart) else line, line)
  }

  book
}

// Adds some railways to what's saved, as another tab would. To have them there before a page
// opens, pass a blank tab of the same browser.
pub fn save(tab: BrowserTab, chart: Chart, lines: [Railway], is_heard: Bool = true) {
  book = logbook_with(chart, lines, earlier: saved_logbook(tab, chart))
  store(tab, chart, book, is_heard: is_heard)
}

// Replaces the logbook that holds a chart's entry.
pub fn store(tab: BrowserTab, chart: Chart, book: Logbook, is_heard: Bool = true) {
  text = if own_key(chart) is none { json.encode(book) } else { json.encode(book.leaf(chart.name)) }
  tab.store(:local, own_key(chart) else "logbook", text, is_heard: is_heard)
}

// A logbook with one entry, for Gull Point, as it was saved before best railways were kept.
pub fn older_logbook(miles: [Post], best: Int) -> Text {
  saved = miles.map(
    it => "\{'x':{it.at.x},'y':{it.at.y},'parent':{it.parent},'has_depot':{it.has_depot}}"
  )
  entry = "\{'miles':[{saved.join(",")}],'best':{best}}"
  "\{'last_chart':'','entries':\{'Gull Point':{entry}}}".replace("'", `"`)
}

// ## Opening the page on a save

// The logbook is given as JSON.
pub fn open_with(logbook: Str) -> BrowserTab {
  tab = open_blank_tab()
  tab.store(:local, "logbook", logbook)
  tab.visit("/")
  tab
}

// This is for one of the named charts.
pub fn open_on(chart: Chart, line: Railway) -> BrowserTab {
  open_with(json.encode(logbook_with(chart, [line])))
}
