// Helpers for page tests that open the page, use its buttons and read its words.
//
// Start with test_tabs' own `open_tab`, which is quickest. That page has no GPU, so its trains
// stand still and it never fits the chart to the window. For those, or to see the picture, use
// `open_with_gpu`.
import json
import test_tabs { BrowserTab, css, open_blank_tab, open_tab, wait }
import ../logbook { Leaf, Logbook }
import ../rules/charts { Chart }
import ../rules/drafting { Number }
import ../rules/numbered
import ../rules/railway { Post, Railway }
import ../rules/series

// ## Opening

// A small screen is a touch screen too.
pub fn open_with_gpu(
  address: Str = "/",
  screen: (Int, Int) = (960, 640),
  browser: Str = "tab",
) -> BrowserTab {
  (tab, (width, height)) = (open_blank_tab(browser: browser), screen)
  tab.add_gpu()
  if min(width, height) < 500 { tab.add_touch_screen() }
  tab.resize(width, height)
  tab.set_frame_rate(10)
  tab.set_gpu_drawing(false)
  tab.visit(address)
  settle(tab)
  tab
}

pub fn open_chart(name: Str) -> BrowserTab {
  tab = open_tab("/")
  tab.click("Charts")
  tab.click(name)
  tab
}

pub fn open_number(tab: BrowserTab, number: Str) {
  tab.click("Charts")
  tab.type("Chart number", number)
  tab.click("Open")
}

// Opens a numbered chart and The sum, and lays the surveyor's railway.
pub fn open_his(number: Number, width: Int, height: Int) -> BrowserTab {
  tab = open_with_gpu(address: "/?chart={number}", screen: (width, height))
  for target in ["The sum", "Lay the surveyor's railway", "Lay it"] { tab.click(target) }
  settle(tab)
  tab
}

// ## Frames

// The page measures its canvas, and fits the chart to it, at the next frame.
pub fn settle(tab: BrowserTab) {
  tab.set_gpu_drawing(false)
  wait(200ms)
}

// Drawing in software is slow, so it's done only when a test is about to look.
pub fn draw_frame(tab: BrowserTab) {
  tab.set_gpu_drawing(true)
  wait(200ms)
  tab.set_gpu_drawing(false)
}

// Lets some time go by, and draws only its end.
pub fn pass_time(tab: BrowserTab, time: Duration) {
  wait(time - 200ms)
  draw_frame(tab)
}

// ## Reading

pub fn chart_name(tab: BrowserTab) -> Text { tab.texts(css(".heading h2")).join("") }

pub fn chart_in(tab: BrowserTab) -> Chart {
  (series.find(chart_name(tab)) else panic("no chart has that name")).chart()
}

// The stages that the sum lists, from the mine outward. It has to be open.
pub fn stages(tab: BrowserTab) -> List<Text> {
  tab.texts(css("td")).chunks(7).map(cells => cells[0]).reversed()
}

// The lumps mined, stored, carried and burned, as the page shows them.
pub fn ledger(tab: BrowserTab) -> List<Int> {
  tab.texts(css(".ledger b")).filter_map(figure => figure.replace(",", "").to_int())
}

pub fn bill(tab: BrowserTab) -> Text { tab.texts(css(".needed b")).join("") }

// The names in the list of charts, each with its stars and its figure if it has any.
pub fn listed(tab: BrowserTab) -> List<Text> {
  tab.click("Charts")
  (rows, small_print) = (tab.texts(css(".charts button")), tab.texts(css(".charts small")))
  tab.press("escape")
  List.filled_by(rows.size, i => rows[i].replace(small_print[i], " ").words().list().join(" "))
}

// ## Saves

// Opens the page on a chart that has a railway saved.
pub fn open_on(chart: Chart, line: Railway) -> BrowserTab {
  var book = Logbook()
  book.last_chart = chart.name
  expect book.save_change(chart, line, line)
  open_with(json.encode(book))
}

// Opens the page in a browser that has a logbook already, which is given as JSON.
pub fn open_with(logbook: Str) -> BrowserTab {
  tab = open_blank_tab()
  tab.store(:local, "logbook", logbook)
  tab.visit("/")
  tab
}

// A logbook with one entry, for Gull Point, as it was saved before best railways were kept.
pub fn older_logbook(miles: [Post], best: Int) -> Text {
  saved = miles.map(
    it => "\{'x':{it.at.x},'y':{it.at.y},'parent':{it.parent},'has_depot':{it.has_depot}}"
  )
  entry = "\{'miles':[{saved.join(",")}],'best':{best}}"
  "\{'last_chart':'','entries':\{'Gull Point':{entry}}}".replace("'", `"`)
}

pub fn saved_logbook(tab: BrowserTab) -> Logbook {
  json.decode<Logbook>(tab.stored(:local, "logbook") else return Logbook())
}

// What the browser has saved for a numbered chart.
pub fn shelved_logbook(tab: BrowserTab, number: Number) -> Logbook {
  text = tab.stored(:local, "chart/{number}") else return Logbook()
  json.decode<Leaf>(text).to_logbook("Chart {number}")
}

// Saves some railways on a numbered chart, one after another, as another tab would.
pub fn shelve(tab: BrowserTab, number: Number, lines: [Railway], is_heard: Bool = true) {
  chart = numbered.chart(number)
  var book = shelved_logbook(tab, number)
  for line in lines {
    expect book.save_change(chart, book.railway(chart) else line, line)
  }

  tab.store(:local, "chart/{number}", json.encode(book.leaf(chart.name)), is_heard: is_heard)
}
