import random
import shading { vec2 }
import test_tabs { BrowserTab, css, open_tab }
import ./helpers/places { any_near, click_at, color_at, drag_from_the_mine, drag_through, is_red }
import ./helpers/saves { open_on }
import ./helpers/tabs {
  bill, chart_name, draw_frame, listed, open_chart, open_number, open_with_gpu,
}
import ./rules/fixtures { good_railway }
import ./rules/numbered

with test_tabs

test "another chart has its own ground, and track can be drawn across it" {
  set_time_limit(20m)
  tab = open_with_gpu()
  tab.click("Charts")
  tab.click("The Long Mere")
  expect tab.texts(css("h2")) == ["The Long Mere"] and tab.count(css(".shuttles")) == 0

  drag_through(tab, [vec2(7, 22), vec2(20.5, 22)])
  expect tab.has_text(css(".advice"), "No track reaches Tern Head")
  draw_frame(tab)
  expect any_near(tab, vec2(18, 22), color => color.b > 90)
  mere = color_at(tab, vec2(30, 17))
  expect mere.b > 3 * mere.r

  drag_through(tab, [vec2(20, 22), vec2(31, 24.5), vec2(39, 24), vec2(50, 14), vec2(55, 9)])
  expect tab.texts(css(".shuttles b")) == ["Impossible"]
  draw_frame(tab)
  expect any_near(tab, vec2(18, 22), is_red)
}

test "a solved chart leads on to the next, and both are remembered after a reload" {
  set_time_limit(20m)
  tab = open_with_gpu()
  expect not tab.is_visible("Next chart")
  click_at(tab, vec2(33, 17.6))
  tab.click("Next chart")
  tab.reload()
  expect tab.texts(css("h2")) == ["The Long Mere"]
  tab.click("Charts")
  expect tab.texts(css(".best")) == ["★ 2,168"]
  tab.click("Gull Point")
  expect bill(tab) == "2,168" and tab.is_disabled("Undo")
}

test "a chart is opened by its number, with no track, and that doesn't list it" {
  tab = open_tab("/")
  cases = [("1", 1, 1), ("2", 2, 2), ("3", 3, 3), ("4", 4, 4), (" 005 ", 5, 1), ("999", 999, 3)]
  for (typed, number, lights) in cases {
    open_number(tab, typed)
    expect chart_name(tab) == "Chart {number}" and tab.count(css(".light-name")) == lights
    expect bill(tab) == "0" and tab.count(css(".shuttles")) == 0 and tab.count(css("dialog")) == 0
  }

  expect listed(tab) == atlas.all.map(it => it.name)
  tab.reload()
  expect chart_name(tab) == "Chart 999"
}

test "anything but 1 to 999 is refused, and opens nothing" {
  tab = open_tab("/")
  open_number(tab, "4")
  tab.click("Charts")
  for typed in ["", "0", "1000", "-3", "4.5", "abc"] {
    tab.type("Chart number", typed)
    expect not tab.is_visible("Give a number from 1 to 999.")
    tab.click("Open")
    expect tab.is_visible("Give a number from 1 to 999.") and chart_name(tab) == "Chart 4"
  }
}

test "a chart can be opened by its number with the keys alone" {
  tab = open_tab("/")
  tab.press("c")
  expect tab.is_focused(css(".charts button:first-child"))
  for key in ["shift+tab", "shift+tab", "4", "0", "enter"] { tab.press(key) }
  expect chart_name(tab) == "Chart 40" and tab.count(css("dialog")) == 0
}

test "World's End leads on to Chart 1" {
  tab = open_on(atlas.all[6], good_railway(6))
  tab.click("Next chart")
  expect chart_name(tab) == "Chart 1" and bill(tab) == "0"
}

test "a numbered chart's address opens the same chart in another browser" {
  tab = open_tab("/")
  open_number(tab, "417")
  expect tab.address().ends_with("/?chart=417")

  friend = open_tab("/?chart=417", browser: "friend")
  chart = numbered.chart(417)
  for it in [tab, friend] {
    expect chart_name(it) == "Chart 417" and it.address() == tab.address()
    expect it.texts(css(".light-name"))
      == chart.lights.map(light => "{light.name} {light.lamp} a night")
    expect it.texts(css(".stock"))
      == ["Trains hold {chart.capacity} · {chart.depots} depots to spare"]
    expect it.texts(css(".targets li"))[2] == "★★★ {chart.par.with_commas()}"
  }

  // A chart that was opened by a link is the last chart too.
  friend.visit("/")
  expect chart_name(friend) == "Chart 417" and friend.address() == tab.address()
}

test "a named chart's address has no number, and a bad link opens the last chart and says so" {
  tab = open_tab("/?chart=0417")
  expect tab.address().ends_with("/?chart=417")
  tab.click("Charts")
  tab.click("Hogback")
  expect tab.address().ends_with("/")
  tab.reload()
  expect chart_name(tab) == "Hogback" and not tab.is_visible("Give a number from 1 to 999.")

  tab.visit(each("/?chart=1000", "/?chart=", "/?chart=abc"))
  expect chart_name(tab) == "Hogback" and tab.is_visible("Give a number from 1 to 999.")
  expect tab.address().ends_with("/")
  if each(true, false) { open_number(tab, "3") } else { drag_from_the_mine(tab, 5, 0) }
  expect not tab.is_visible("Give a number from 1 to 999.")
}

test "a bad link's address gives way to that of a last chart that's numbered" {
  tab = open_tab("/?chart=12")
  tab.visit("/?chart=0")
  expect chart_name(tab) == "Chart 12" and tab.is_visible("Give a number from 1 to 999.")
  expect tab.address().ends_with("/?chart=12")
}

test "the number's field and its button sit side by side on a phone" {
  tab = open_tab("/")
  tab.resize(320, 568)
  tab.click("Charts")
  (field, button) = (tab.bounding_box(css("dialog input")), tab.bounding_box("Open"))
  expect field.x + field.width <= button.x and button.x + button.width <= 320.0
  expect (field.y + field.height - button.y - button.height).abs() < 1.0
}

test "a reload keeps the tab's own chart, and a new tab opens the last" {
  first = open_chart("Hogback")
  second = open_tab("/?chart=5")
  expect chart_name(open_tab("/")) == "Chart 5"
  first.reload()
  expect chart_name(first) == "Hogback"
  second.reload()
  expect chart_name(second) == "Chart 5"
}

// There are few charts, so that tabs often have the same one.
type Link = none_given | to_five | to_six | bad
type Choice = gull_point | hogback | five
type TabStep = new_tab(Link) | follow(tab: u8, Link) | choose(tab: u8, Choice) | reload(tab: u8)

// Every kind of step, with every link and choice, in a drawn order and in drawn tabs.
fn drawn_steps(edit rng: random.Rng) -> List<TabStep> {
  var steps = List<TabStep>()
  for link in Link.all {
    steps.extend([:new_tab(link), :follow(u8(rng.below(60)), link)])
  }

  for choice in Choice.all {
    steps.extend([:choose(u8(rng.below(60)), choice), :reload(u8(rng.below(60)))])
  }

  rng.shuffle(edit steps)
  steps
}

// The address of a link, and the chart that it should open.
fn lead_of(link: Link, last: Str) -> (Text, Text) {
  match link {
    :none_given => ("/", last)
    :to_five => ("/?chart=5", "Chart 5")
    :to_six => ("/?chart=6", "Chart 6")
    :bad => ("/?chart=0", last)
  }
}

fn expect_tabs_to_keep_their_charts(steps: [TabStep]) {
  var tabs: List<BrowserTab> = [open_tab("/")], names: List<Text> = ["Gull Point"]
  var last: Text = "Gull Point"
  for step in steps {
    var used = tabs.size
    match step {
      :new_tab(link) => {
        (address, name) = lead_of(link, last)
        tabs.push(open_tab(address))
        names.push(name)
      }
      :follow(tab, link) => {
        used = tab % tabs.size
        (address, name) = lead_of(link, last)

        // To go to the address that a tab already has is to reload it.
        if not tabs[used].address().ends_with(address) { names[used] = name }
        tabs[used].visit(address)
      }
      :choose(tab, choice) => {
        used = tab % tabs.size
        name = ["Gull Point", "Hogback", "Chart 5"][Int(choice)]
        if name == names[used] { continue }
        names[used] = name
        if choice == :five {
          open_number(tabs[used], "5")
        } else {
          for target in ["Charts", name] { tabs[used].click(target) }
        }
      }
      :reload(tab) => {
        used = tab % tabs.size
        tabs[used].reload()
      }
    }

    last = names[used]
    expect tabs.map(tab => chart_name(tab)) == names
  }
}

test "whatever other tabs open, only a choice or a link changes a tab's chart" {
  set_time_limit(10m)  // Each game opens many pages.
  var rng = random.new(each(1..=6))
  steps = drawn_steps(edit rng)

  // Every game ends with the first tab reloaded behind another's back.
  expect_tabs_to_keep_their_charts(steps + [:new_tab(:to_six), :reload(0), :new_tab(:none_given)])
}

test "a link with no number or a bad one opens the last chart, in a tab that had another" {
  (choice, link) = each((Choice.hogback, Link.bad), (Choice.five, Link.none_given))
  expect_tabs_to_keep_their_charts([:choose(0, choice), :new_tab(:to_six), :follow(0, link)])
}
