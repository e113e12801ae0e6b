// The buttons and their keys. One table feeds both, and the help too.
import icons { Icon }
import extra/gestures
import widgets/shortcuts { Keys }
import ./cursor
import ./game
import ./pointer
import ./reckoning

pub table Command | label: Str            | keys: Keys {
  build           | "Build with the keys" | "b"
  lift            | "Lift track"          | "l"
  undo            | "Undo"                | "mod+z"
  redo            | "Redo"                | "mod+shift+z"
  pause           | "Pause"               | "p"
  hurry           | "Hurry"               | "f"
  sum             | "The sum"             | "s"
  charts          | "Charts"              | "c"
  help            | "How to play"         | "?"
}

pub const commands: List<shortcuts.Command<Command>> =
  Command.all.map(id => shortcuts.Command { id, label: id.label, keys: id.keys })

const hurried_speed = 4.0

pub type Overlay = charts | help

pub var overlay: Overlay? = none
var is_paused = false
var is_hurried = false
var listener = shortcuts.Listener()

// How many seconds pass on the plain in each real one.
pub live speed: F64 = if @is_paused { 0.0 } else if @is_hurried { hurried_speed } else { 1.0 }

fn run(command: Command) {
  match command {
    :build => cursor.focus()
    :lift => pointer.toggle_lifting()
    :undo => game.undo_change()
    :redo => game.redo_change()
    :pause => @is_paused = not @is_paused
    :hurry => @is_hurried = not @is_hurried
    :sum => reckoning.toggle()
    :charts => @overlay = :charts
    :help => @overlay = :help
  }
}

pub fn close_overlay() { @overlay = none }

pub fn press_key(event: KeyEvent) {
  if @listener.press(event, commands) is some(command) {
    if not event.repeat or command is :undo | :redo { run(command) }
  } else if view_motion(event) is some(motion) {
    pointer.move_view(motion)
  }
}

// gestures leaves a key to the control that has the focus, but none of them has a use for these.
fn view_motion(event: KeyEvent) -> gestures.Motion? {
  size = pointer.sight.size.to_f64()
  gestures.key(KeyEvent { ..event, target_is_self: true }, size.x, size.y)
}

pub view Toolbar() {
  <nav aria-label="Controls">
    <Button command={:lift} aria-pressed={pointer.is_lifting}><Icon name={icons.eraser}/></Button>
    <Button command={:undo} disabled={not game.history.can_undo()}>
      <Icon name={icons.undo_2}/>
    </Button>
    <Button command={:redo} disabled={not game.history.can_redo()}>
      <Icon name={icons.redo_2}/>
    </Button>
    <Button command={:pause} aria-pressed={@is_paused}><Icon name={icons.pause}/></Button>
    <Button command={:hurry} aria-pressed={@is_hurried}><Icon name={icons.fast_forward}/></Button>
    <Button command={:sum} aria-pressed={reckoning.is_open}>
      <Icon name={icons.sigma}/><span>"The sum"</span>
    </Button>
    <Button command={:charts}><Icon name={icons.map}/><span>"Charts"</span></Button>
    <Button command={:help}><Icon name={icons.info}/></Button>
  </nav>
}

view Button(command: Command, children: view(), ...button) {
  <button
    class="ghost"
    aria-label={command.label}
    data-tip={command.label}
    on.click={run(command)}
    ...
  >
    children()
  </button>
}
