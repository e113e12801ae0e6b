// The pointer on the plain. On the railway it builds, and anywhere else it moves the view.
import shading { Vec2, vec2 }
import extra/gestures { Motion }
import ./game
import ./reckoning
import ./rules/hand
import ./viewport { Margins, Viewport }

const main_button = 0
const right_button = 2

// How near to the track a press has to be. It's whichever of these is more.
pub const reach_miles: F32 = 1.3
const reach_pixels: F32 = 16

pub var sight = Viewport {}

// Whether the next tap on the track lifts it.
pub var is_lifting = false
var pointers = gestures.Pointers.new()

data Press { at: Vec2, button: Int }

// These are in pixels. A press is forgotten once it has become a drag or a pinch.
var hovering_at: Vec2? = none
var pressed: Press? = none

// Nothing is being built while the eraser is in hand.
tested claim game.drag is none or not @is_lifting

type Tool = builder | eraser

// What a press on the railway works with, or none if it leaves the railway alone.
fn tool_for(button: Int, has_eraser: Bool) -> Tool? {
  claim (result == :builder) == (button == main_button and not has_eraser)
  claim (result == :eraser) == (button == right_button or (button == main_button and has_eraser))

  match button {
    pointer.main_button if not has_eraser => :builder
    pointer.main_button | pointer.right_button => :eraser
    else => none
  }
}

live reach: F32 = max(reach_miles, reach_pixels / @sight.pixels_per_mile())

pub live target: Size? = if @hovering_at is some(pixel) {
  target_at(@sight.to_miles(pixel), @reach)
} else {
  none
}

// The post that a tap at a point would mean, or else the one that a drag would take hold of.
pub fn target_at(point: Vec2, miles_of_reach: F32) -> Size? {
  if game.drag is not none { return none }
  tapped = post_tapped(point, miles_of_reach)
  if tapped is not none or @is_lifting { return tapped }
  hand.post_held(game.railway, point, miles_of_reach)
}

fn post_tapped(point: Vec2, miles_of_reach: F32) -> Size? {
  hand.post_tapped(game.railway, point, miles_of_reach, reckoning.rings)
}

fn position(event: PointerEvent) -> Vec2 { vec2(F32(event.x), F32(event.y)) }

pub fn press(event: PointerEvent) {
  @pointers.press(event)
  game.cancel_drag()
  is_alone = @pointers.count() == 1
  @pressed = if is_alone { Press { at: position(event), button: event.button } } else { none }
}

pub fn move(event: PointerEvent) {
  @hovering_at = position(event)
  motion = @pointers.move(event) else return
  if @pressed.take() is some(start)
      and tool_for(start.button, @is_lifting) == :builder
      and hand.post_held(game.railway, @sight.to_miles(start.at), @reach) is some(post) {
    game.start_drag(post, @sight.to_miles(start.at))
  }

  if game.drag is none { move_view(motion) } else { game.drag_to(@sight.to_miles(position(event))) }
}

pub fn release(event: PointerEvent) {
  @pointers.lift(event)
  game.finish_drag()
  if @pressed.take() is some(start) { tap(@sight.to_miles(start.at), @reach, button: start.button) }
}

pub fn tap(point: Vec2, miles_of_reach: F32, button: Int = main_button) {
  post = post_tapped(point, miles_of_reach) else return
  tool = tool_for(button, @is_lifting) else return
  match tool {
    :builder => game.toggle_depot(post)
    :eraser => game.lift_track(post)
  }

  @is_lifting = false
}

pub fn cancel(event: PointerEvent) {
  @pointers.cancel(event)
  game.cancel_drag()
  @pressed = none
}

pub fn toggle_lifting() {
  game.cancel_drag()
  @is_lifting = not @is_lifting
}

pub fn leave() { @hovering_at = none }
pub fn turn_wheel(event: PointerEvent) { move_view(gestures.wheel(event, always_zooms: true)) }
pub fn move_view(motion: Motion) { @sight.follow(motion) }
pub fn bring_into_view(miles: Vec2) { @sight.bring_into_view(miles) }

pub fn resize(size: Vec2, margins: Margins) {
  if (size, margins) != (@sight.size, @sight.margins) { @sight.resize(size, margins) }
}

pub fn show_whole_chart() { @sight = @sight.unzoomed() }
