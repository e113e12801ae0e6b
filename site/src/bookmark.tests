// Which chart a tab opens, by a link, after a reload, or with neither.
import random
import test_tabs { BrowserTab, css, open_tab }
import ./helpers/places { drag_from_the_mine }
import ./helpers/saves { saved_logbook }
import ./helpers/tabs { chart_name, open_chart, open_number }
import ./rules/fixtures { gull_point }
import ./rules/numbered

with test_tabs

test "a numbered chart's address opens the same chart in another browser" {
  tab = open_tab("/")
  open_number(tab, "417")
  expect tab.address().ends_with("/?chart=417")

  friend = open_tab("/?chart=417", browser: "friend")
  chart = numbered.chart(417)
  for it in [tab, friend] {
    expect chart_name(it) == "Chart 417" and it.address() == tab.address()
    expect it.texts(css(".light-name"))
      == chart.lights.map(light => "{light.name} {light.lamp} a night")
    expect it.texts(css(".stock"))
      == ["Trains hold {chart.capacity} · {chart.depots} depots to spare"]
    expect it.texts(css(".targets li"))[2] == "★★★ {chart.par.with_commas()}"
  }

  // A chart that was opened by a link is the last chart too.
  friend.visit("/")
  expect chart_name(friend) == "Chart 417" and friend.address() == tab.address()
}

test "a named chart's address has no number, and a bad link opens the last chart and says so" {
  tab = open_tab("/?chart=0417")
  expect tab.address().ends_with("/?chart=417")
  tab.click("Charts")
  tab.click("Hogback")
  expect tab.address().ends_with("/")
  tab.reload()
  expect chart_name(tab) == "Hogback" and not tab.is_visible("Give a number from 1 to 999.")

  tab.visit(each("/?chart=1000", "/?chart=", "/?chart=abc"))
  expect chart_name(tab) == "Hogback" and tab.is_visible("Give a number from 1 to 999.")
  expect tab.address().ends_with("/")
  if each(true, false) { open_number(tab, "3") } else { drag_from_the_mine(tab, 5, 0) }
  expect not tab.is_visible("Give a number from 1 to 999.")
}

test "a bad link's address gives way to that of a last chart that's numbered" {
  tab = open_tab("/?chart=12")
  tab.visit("/?chart=0")
  expect chart_name(tab) == "Chart 12" and tab.is_visible("Give a number from 1 to 999.")
  expect tab.address().ends_with("/?chart=12")
}

test "a visit that opens the last named chart saves nothing, and leaves the address as it came" {
  tab = open_tab("/?from=a-friend")
  expect tab.stored_keys(:local).is_empty() and tab.address().ends_with("/?from=a-friend")
  tab.store(:local, "logbook", "nonsense")
  tab.set_storage_full(true)
  tab.reload()
  expect chart_name(tab) == "Gull Point" and tab.count(css(".toast")) == 0
  expect tab.stored(:local, "logbook") == "nonsense"
}

test "the open chart is remembered by its name, and for its own tab only if it has no link" {
  tab = open_chart("Hogback")
  expect tab.stored(:session, "named_chart") == "Hogback"
  expect saved_logbook(tab, gull_point).last_chart == "Hogback"
  open_number(tab, "007")
  expect tab.stored(:session, "named_chart") is none
  expect saved_logbook(tab, gull_point).last_chart == "Chart 7"
}

test "a reload keeps the tab's own chart, and a new tab opens the last" {
  first = open_chart("Hogback")
  second = open_tab("/?chart=5")
  expect chart_name(open_tab("/")) == "Chart 5"
  first.reload()
  expect chart_name(first) == "Hogback"
  second.reload()
  expect chart_name(second) == "Chart 5"
}

// There are few charts, so that tabs often have the same one.
type Link = none_given | to_five | to_six | bad
type Choice = gull_point | hogback | five
type TabStep = new_tab(Link) | follow(tab: u8, Link) | choose(tab: u8, Choice) | reload(tab: u8)

// Every kind of step, with every link and choice, in a drawn order and in drawn tabs.
fn drawn_steps(edit rng: random.Rng) -> List<TabStep> {
  var steps = List<TabStep>()
  for link in Link.all {
    steps.extend([:new_tab(link), :follow(u8(rng.below(60)), link)])
  }

  for choice in Choice.all {
    steps.extend([:choose(u8(rng.below(60)), choice), :reload(u8(rng.below(60)))])
  }

  rng.shuffle(edit steps)
  steps
}

// The address of a link, and the chart that it should open.
fn lead_of(link: Link, last: Str) -> (Text, Text) {
  match link {
    :none_given => ("/", last)
    :to_five => ("/?chart=5", "Chart 5")
    :to_six => ("/?chart=6", "Chart 6")
    :bad => ("/?chart=0", last)
  }
}

fn expect_tabs_to_keep_their_charts(steps: [TabStep]) {
  var tabs: List<BrowserTab> = [open_tab("/")], names: List<Text> = ["Gull Point"]
  var last: Text = "Gull Point"
  for step in steps {
    var used = tabs.size
    match step {
      :new_tab(link) => {
        (address, name) = lead_of(link, last)
        tabs.push(open_tab(address))
        names.push(name)
      }
      :follow(tab, link) => {
        used = tab % tabs.size
        (address, name) = lead_of(link, last)

        // To go to the address that a tab already has is to reload it.
        if not tabs[used].address().ends_with(address) { names[used] = name }
        tabs[used].visit(address)
      }
      :choose(tab, choice) => {
        used = tab % tabs.size
        name = ["Gull Point", "Hogback", "Chart 5"][Int(choice)]
        if name == names[used] { continue }
        names[used] = name
        if choice == :five {
          open_number(tabs[used], "5")
        } else {
          for target in ["Charts", name] { tabs[used].click(target) }
        }
      }
      :reload(tab) => {
        used = tab % tabs.size
        tabs[used].reload()
      }
    }

    last = names[used]
    expect tabs.map(tab => chart_name(tab)) == names
  }
}

test "whatever other tabs open, only a choice or a link changes a tab's chart" {
  set_time_limit(10m)  // Each game opens many pages.
  var rng = random.new(each(1..=6))
  steps = drawn_steps(edit rng)

  // Every game ends with the first tab reloaded behind another's back.
  expect_tabs_to_keep_their_charts(steps + [:new_tab(:to_six), :reload(0), :new_tab(:none_given)])
}

test "a link with no number or a bad one opens the last chart, in a tab that had another" {
  (choice, link) = each((Choice.hogback, Link.bad), (Choice.five, Link.none_given))
  expect_tabs_to_keep_their_charts([:choose(0, choice), :new_tab(:to_six), :follow(0, link)])
}
