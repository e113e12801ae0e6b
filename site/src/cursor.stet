// The keyboard's place on the plain. It taps and drags the railway as the pointer does.
import shading { Vec2, vec2 }
import ./game
import ./pointer { reach_miles }
import ./rules/hand

// In miles. A step is short enough to pick out any post, and a stride is taken with Shift.
const step: F32 = 0.5
const stride: F32 = 4

var at: Vec2 = game.chart.mine.miles()
var has_focus = false

// Something else may have called the drag off since it took hold of the railway.
var took_hold = false
live is_dragging = @took_hold and game.drag is not none

pub live target: Size? = if @has_focus { pointer.target_at(@at, reach_miles) } else { none }

pub fn focus() { Window.focus("cursor") }
pub fn go_to_mine() { @at = game.chart.mine.miles() }

fn press_key(event: KeyEvent) {
  if event.ctrl or event.alt or event.meta { return }
  miles = if event.shift { stride } else { step }
  match event.key {
    "ArrowLeft" => move(vec2(-miles, 0))
    "ArrowRight" => move(vec2(miles, 0))
    "ArrowUp" => move(vec2(0, -miles))
    "ArrowDown" => move(vec2(0, miles))
    "Enter" | " " if event.repeat => {}
    "Enter" | " " if @is_dragging => game.finish_drag()
    " " if not pointer.is_lifting => take_hold()
    "Enter" | " " => pointer.tap(@at, reach_miles)
    "Escape" => let_go()
    else => return
  }

  event.prevent_default()
  event.stop_propagation()
}

fn move(offset: Vec2) {
  @at = pointer.sight.nearest_in_reach(@at + offset)
  pointer.bring_into_view(@at)

  // Following the arrows would draw a staircase.
  if @is_dragging { game.stretch_drag_to(@at) }
}

fn take_hold() {
  game.start_drag(hand.post_held(game.railway, @at, reach_miles) else return, @at)
  @took_hold = true
}

fn let_go() {
  if @is_dragging { game.cancel_drag() }
  @took_hold = false
}

pub view Cursor() {
  pixel = pointer.sight.to_screen(@at).to_f64()

  <div
    id="cursor"
    class="cursor"
    tabindex="0"
    role="application"
    aria-label="Builder's cursor"
    style.left="{pixel.x}px"
    style.top="{pixel.y}px"
    on.keydown={press_key(event)}
    on.focus={
      @has_focus = true
      pointer.bring_into_view(@at)
    }
    on.blur={
      @has_focus = false
      let_go()
    }
  >
    <small>
      if @is_dragging { "Space lets go" } else { "Enter taps, and Space takes hold" }
    </small>
  </div>
}
