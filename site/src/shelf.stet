// Keeps the numbered charts' logbooks in the browser. Each has a key of its own, so a save takes no
// longer for there being many. A slot can't do that, since its key is fixed.
import json
import widgets/toasts
import ./logbook { Leaf, Logbook }
import ./rules/drafting { Number, name_of }
import ./rules/numbered

pub const prefix = "chart/"

// What the browser held when it was last asked, and any later changes that it had no room for.
var stored: Map<Number, Text> = read_all()
var unsaved = Map<Number, Text>()

// The charts that have been built on.
pub live numbers: List<Number> = Set.of(@stored.keys() + @unsaved.keys()).keys().sorted()

fn key_of(number: Number) -> Text { "{prefix}{number}" }

fn read_all() -> Map<Number, Text> {
  var found = Map<Number, Text>()
  for key in Storage.keys(:local) {
    number = numbered.parse(key.strip_prefix(prefix) else continue) else continue
    found[number] = Storage.get(:local, key) else continue
  }

  found
}

// Takes in what other tabs have saved.
pub fn read_again() {
  latest = read_all()
  earlier = replace(edit @stored, latest)
  @unsaved.retain((number, _) => earlier.get(number) == latest.get(number))
}

pub fn logbook_of(number: Number) -> Logbook {
  text = @unsaved.get(number) else @stored.get(number) else return Logbook()
  leaf = json.try_decode<Leaf>(text) else return Logbook()
  leaf.to_logbook(name_of(number))
}

// Makes a change to a chart's newest logbook, and saves that unless the change returns false.
pub fn change(number: Number, make_change: fn(edit Logbook) -> Bool) -> Bool {
  key = key_of(number)
  earlier = Storage.get(:local, key)
  if earlier != @stored.get(number) { read_again() }
  var book = logbook_of(number)
  if not make_change(edit book) { return false }

  // As a slot does, it sets aside what it can't read.
  if earlier is some(text) and json.try_decode<Leaf>(text) is none {
    _ = Storage.set(:local, "{key}.unread", text)
  }

  changed = json.encode(book.leaf(name_of(number)))
  if Storage.set(:local, key, changed) {
    @stored[number] = changed
    _ = @unsaved.swap_remove(number)
  } else {
    if not @unsaved.has(number) {
      toasts.show("Your changes couldn't be saved on this device.", kind: :error, duration: 0s)
    }

    @unsaved[number] = changed
  }

  true
}
