import shading { vec2 }
import test_tabs { BrowserTab, css, open_tab, role, wait }
import ./helpers/places { click_at }
import ./helpers/tabs { bill, ledger, open_with_gpu }

with test_tabs

test "the eraser lifts a branch once, and that can be undone and redone" {
  set_time_limit(20m)
  tab = open_with_gpu()
  expect tab.is_disabled("Undo") and tab.is_visible("Impossible")
  tab.click("Lift track")
  click_at(tab, vec2(33, 17.6))
  expect tab.has_text(css(".advice"), "No track reaches Seal Rock")
  expect tab.attribute("Lift track", "aria-pressed") == "false"
  tab.click("Undo")
  expect tab.is_visible("Impossible")
  tab.click("Redo")
  expect not tab.is_visible("Impossible") and bill(tab) == "1,722"
}

test "time can be stopped and hurried" {
  set_time_limit(20m)
  tab = open_with_gpu()
  tab.press("p")
  before = ledger(tab)
  wait(1s)
  expect ledger(tab) == before
  tab.click("Hurry")
  tab.press("p")
  wait(2.5s)
  expect ledger(tab)[3] - before[3] == 1722
}

test "the help opens and closes" {
  tab = open_tab("/")
  tab.click("How to play")
  expect tab.is_visible("Drag a depot along the track to move it.")
  expect tab.has_text(css(".help"), "Trains fetch the coal that a depot leaves")
  expect tab.has_text(css(".help"), "999 numbered")
    and tab.has_text(css(".help"), "surveyor's railway")
  tab.click("Back to the plain")
  expect tab.count(css("dialog")) == 0
}

// Where a light's name is written, which shows where the view is.
fn sign_place(tab: BrowserTab) -> Text? {
  tab.attribute(css(".sign", text: "Seal Rock 6 a night"), "style")
}

test "the view can be zoomed by key after a button has been used" {
  tab = open_tab("/")
  whole = sign_place(tab)
  tab.click("Pause")
  tab.press("+")
  expect sign_place(tab) != whole
  tab.press("0")
  expect sign_place(tab) == whole
}

test "each of the view's keys does the same wherever the focus is" {
  (plain, tab) = (open_tab("/"), open_tab("/"))
  tab.click("The sum")
  control = each(role(:button, "Lift track"), role(:button, "Charts"), role(:switch))
  for key in ["+", "+", "left", "up", "right", "down", "-", "0"] {
    before = sign_place(plain)
    plain.press(key)
    tab.press_in(control, key)
    expect sign_place(plain) != before and sign_place(tab) == sign_place(plain)
  }
}

fn hold_key(tab: BrowserTab, key: Str, repeats: Int) {
  tab.key_down(key)
  for _ in 0..repeats { tab.key_repeat(key) }
  tab.key_up(key)
}

test "holding P down pauses the game" {
  tab = open_tab("/")
  hold_key(tab, "p", 1)
  expect tab.attribute("Pause", "aria-pressed") == "true"
}

test "a held key does what one press does, apart from Undo and Redo" {
  command = each(Command.all)
  if command is :undo | :redo { return }
  (pressed, held) = (open_tab("/"), open_tab("/"))
  key: Text = command.keys
  pressed.press(key)
  hold_key(held, key, each(1, 2))
  expect held.screen() == pressed.screen()
}

test "the help opens at its top on a phone" {
  tab = open_tab("/")
  tab.resize(390, 660)
  tab.click("How to play")
  expect tab.bounding_box(css("dialog h2")).y >= tab.bounding_box(css("dialog")).y
}

test "every dialog opens with its heading in sight, in any window" {
  tab = open_tab("/")
  for (width, height) in [(320, 568), (844, 390), (960, 640)] {
    tab.resize(width, height)
    for command in [Command.charts, :help] {
      tab.press(command.keys)
      heading = tab.bounding_box(css("dialog h2"))
      expect tab.bounding_box(css("dialog")).y <= heading.y < F64(height) - heading.height
      tab.press("escape")
    }
  }
}
