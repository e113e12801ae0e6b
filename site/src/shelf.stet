// Keeps the logbooks in the browser. The seven named charts share one, in a slot. Each numbered
// chart has a key of its own, so a save takes no longer for there being many. A slot can't do that,
// since its key is fixed.
import json
import storage
import widgets/toasts
import ./logbook { Leaf, Logbook }
import ./rules/drafting { Number, name_of }
import ./rules/numbered
import ./rules/series { ChartId }

// This goes up whenever another tab's save has been taken in.
pub var outside_changes = 0

live slot = storage.slot("logbook", Logbook(), on.outside_change: @outside_changes += 1)

// The name of the chart that was last opened in any tab. It's in the slot even if that's numbered.
pub live last_chart: Text = @slot.value.last_chart

pub fn set_last_chart(name: Text) { @slot.change(it => it.last_chart = name) }

// The logbook that has a chart's entry.
pub fn logbook_of(id: ChartId) -> Logbook {
  match id {
    :named(_) => @slot.value
    :numbered(number) => numbered_logbook(number)
  }
}

// Makes a change to the newest logbook that has a chart's entry, and returns the change's result.
// That has to be false if it left the logbook alone.
pub fn change(id: ChartId, make_change: pure fn(edit Logbook) -> Bool) -> Bool {
  match id {
    :named(_) => @slot.change(make_change)
    :numbered(number) => change_numbered(number, make_change)
  }
}

// ## The numbered charts

const prefix = "chart/"

// What the browser held when it was last asked, and any later changes that it had no room for.
var stored: Map<Number, Text> = read_all()
var unsaved = Map<Number, Text>()

live other_tabs = storage.watch(prefix, on.outside_change: {
  read_again()
  @outside_changes += 1
})

// The charts that have been built on.
pub live numbers: List<Number> = Set.of(@stored.keys() + @unsaved.keys()).keys().sorted()

fn key_of(number: Number) -> Text { "{prefix}{number}" }

fn read_all() -> Map<Number, Text> {
  var found = Map<Number, Text>()
  for key in Storage.keys(:local) {
    number = numbered.parse(key.strip_prefix(prefix) else continue) else continue
    found[number] = Storage.get(:local, key) else continue
  }

  found
}

// Takes in what other tabs have saved.
fn read_again() {
  latest = read_all()
  earlier = replace(edit @stored, latest)
  @unsaved.retain((number, _) => earlier.get(number) == latest.get(number))
}

fn numbered_logbook(number: Number) -> Logbook {
  text = @unsaved.get(number) else @stored.get(number) else return Logbook()
  leaf = json.try_decode<Leaf>(text) else return Logbook()
  leaf.to_logbook(name_of(number))
}

fn change_numbered(number: Number, make_change: fn(edit Logbook) -> Bool) -> Bool {
  key = key_of(number)
  earlier = Storage.get(:local, key)
  if earlier != @stored.get(number) { read_again() }
  var book = numbered_logbook(number)
  if not make_change(edit book) { return false }

  // As a slot does, it sets aside what it can't read.
  if earlier is some(text) and json.try_decode<Leaf>(text) is none {
    _ = Storage.set(:local, "{key}.unread", text)
  }

  changed = json.encode(book.leaf(name_of(number)))
  if Storage.set(:local, key, changed) {
    @stored[number] = changed
    _ = @unsaved.swap_remove(number)
  } else {
    if not @unsaved.has(number) {
      toasts.show("Your changes couldn't be saved on this device.", kind: :error, duration: 0s)
    }

    @unsaved[number] = changed
  }

  true
}
