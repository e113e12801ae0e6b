// The canvas that shows the plain, and the loop that draws it.
import browser
import gpu
import graphics
import page
import shading { vec2 }
import ./controls
import ./cursor
import ./draw/rails
import ./draw/scene { Painter, Scene }
import ./game
import ./pointer
import ./reckoning
import ./viewport { Margins }

const tick_seconds = 1.0 / 60.0

var screen: HTMLCanvasElement? = none
var has_gpu: Bool? = none

// The trains keep to the old railway during a drag, so that shows faintly under the new one.
live track_in_use =
  rails.pieces(game.chart.terrain, game.railway, game.railway.plan(game.chart.capacity))

live track = if game.drag is none {
  @track_in_use
} else {
  rails.faded(@track_in_use) + rails.pieces(game.chart.terrain, game.shown, game.plan)
}

// A browser may take its GPU away, as after a long sleep, and then have none for a while.
task find_gpu {
  loop {
    @has_gpu = await gpu.start()
    if @has_gpu == true {
      await gpu.lost()
      @has_gpu = none
    }

    await sleep(2s)
  }
}

task animate {
  run while @has_gpu == true and @screen is some(canvas)

  var painter = Painter()
  var last_frame = await Window.next_frame(), unspent = tick_seconds / 2.0
  loop {
    now = await Window.next_frame()

    // Ticks are all the same length. A hidden tab gets no frames, so the gap is limited.
    unspent += min((now - last_frame) / 1000.0, 0.25) * controls.speed
    last_frame = now
    while unspent >= tick_seconds {
      game.tick()
      unspent -= tick_seconds
    }

    graphics.resize_to_display(canvas)
    measure(canvas)

    // The shaders' clock starts again every hour, before an F32 gets too coarse for it.
    time = F32(now / 1000.0 % 3600.0)
    painter.draw(canvas, Scene {
      chart: game.chart,
      railway: game.shown,
      track: @track,
      traffic: game.traffic,
      advised: reckoning.rings,
      pointed_at: cursor.target else pointer.target,
      camera: pointer.sight.camera(),
      time,
    })
  }
}

// style.css says how much room the words and buttons get. The canvas is at the top of the window.
fn measure(canvas: HTMLCanvasElement) {
  size = vec2(F32(max(canvas.client_width, 1)), F32(max(canvas.client_height, 1)))
  clearing = page.rect(".clearing") else panic("the clearing is drawn with the canvas")
  (top, height) = (F32(clearing.y), F32(max(clearing.height, 1.0)))
  pointer.resize(size, Margins { top, bottom: size.y - top - height })
}

// A browser would follow a touch with a click on whatever is there by then, which may be a button
// that the tap has brought up. That click would also have taken the focus away.
fn drop_focus() { document.active_element?.as<HTMLElement>()?.blur() }

pub view Plain() {
  <div class="plain-view">
    <canvas
      role="img"
      aria-label="A dark plain, with a coal mine and distant lighthouses"
      class.on-track={pointer.target is not none}
      class.lifting={pointer.is_lifting}
      on.mount={@screen = element}
      on.pointerdown={pointer.press(event)}
      on.pointermove={pointer.move(event)}
      on.pointerup={pointer.release(event)}
      on.pointercancel={pointer.cancel(event)}
      on.pointerleave={pointer.leave()}
      on.touchend.prevent={drop_focus()}
      on.contextmenu={event.prevent_default()}
      on.wheel.prevent={pointer.turn_wheel(event)}
    ></canvas>
    <div class="clearing"></div>
    if @has_gpu == false {
      <p class="alert no-gpu">"This page needs a browser that has WebGPU."</p>
    }
  </div>
}
