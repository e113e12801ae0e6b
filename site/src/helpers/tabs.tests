// Helpers for page tests that open the page, use its buttons and read its words.
//
// Start with test_tabs' own `open_tab`, which is quickest. That page has no GPU, so its trains
// stand still and it never fits the chart to the window. For those, or to see the picture, use
// `open_with_gpu`.
import test_tabs { BrowserTab, css, open_blank_tab, open_tab, wait }
import ../rules/charts { Chart }
import ../rules/series

// ## Opening

// A test that uses this needs `set_time_limit(20m)`, which Stet only takes in the test itself. The
// GPU is drawn in software, and on a busy machine one frame can use up the usual 30 seconds.
//
// A small screen is a touch screen too.
pub fn open_with_gpu(
  address: Str = "/",
  screen: (Int, Int) = (960, 640),
  browser: Str = "tab",
) -> BrowserTab {
  (tab, (width, height)) = (open_blank_tab(browser: browser), screen)
  tab.add_gpu()
  if min(width, height) < 500 { tab.add_touch_screen() }
  tab.resize(width, height)
  tab.set_frame_rate(10)
  tab.set_gpu_drawing(false)
  tab.visit(address)
  settle(tab)
  tab
}

pub fn open_chart(name: Str) -> BrowserTab {
  tab = open_tab("/")
  tab.click("Charts")
  tab.click(name)
  tab
}

pub fn open_number(tab: BrowserTab, number: Str) {
  tab.click("Charts")
  tab.type("Chart number", number)
  tab.click("Open")
}

// This is for the first time on a chart, when the page asks. It leaves The sum open, and gives a
// page that has a GPU the time to fit the chart beside it.
pub fn lay_surveyors_railway(tab: BrowserTab) {
  if tab.attribute("The sum", "aria-pressed") == "false" { tab.click("The sum") }
  for target in ["Lay the surveyor's railway", "Lay it"] { tab.click(target) }
  wait(200ms)
}

// ## Frames

// The page measures its canvas, and fits the chart to it, at the next frame.
pub fn settle(tab: BrowserTab) {
  tab.set_gpu_drawing(false)
  wait(200ms)
}

// Drawing in software is slow, so it's done only when a test is about to look.
pub fn draw_frame(tab: BrowserTab) {
  tab.set_gpu_drawing(true)
  wait(200ms)
  tab.set_gpu_drawing(false)
}

// Lets some time go by, and draws only its end.
pub fn pass_time(tab: BrowserTab, time: Duration) {
  wait(time - 200ms)
  draw_frame(tab)
}

// ## Reading

pub fn chart_name(tab: BrowserTab) -> Text { tab.texts(css(".heading h2")).join("") }

pub fn chart_in(tab: BrowserTab) -> Chart {
  (series.find(chart_name(tab)) else panic("no chart has that name")).chart()
}

// The stages that the sum lists, from the mine outward. It has to be open.
pub fn stages(tab: BrowserTab) -> List<Text> {
  tab.texts(css("td")).chunks(7).map(cells => cells[0]).reversed()
}

// The lumps mined, stored, carried and burned, as the page shows them.
pub fn ledger(tab: BrowserTab) -> List<Int> {
  tab.texts(css(".ledger b")).filter_map(figure => figure.replace(",", "").to_int())
}

pub fn bill(tab: BrowserTab) -> Text { tab.texts(css(".needed b")).join("") }

// The figure on "Restore my best", if that's there.
pub fn best_on_offer(tab: BrowserTab) -> Text? { tab.texts(css(".restore b")).first() }

// How many of the notices that are showing have some words.
pub fn times_told(tab: BrowserTab, words: Str) -> Int {
  tab.texts(css(".toast")).count(notice => notice.contains(words))
}

// The names in the list of charts, each with its stars and its figure if it has any.
pub fn listed(tab: BrowserTab) -> List<Text> {
  tab.click("Charts")
  (rows, small_print) = (tab.texts(css(".charts button")), tab.texts(css(".charts small")))
  tab.press("escape")
  List.filled_by(rows.size, i => rows[i].replace(small_print[i], " ").words().list().join(" "))
}
