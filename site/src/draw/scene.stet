// Puts a frame together.
import browser
import gpu
import graphics { Frame, Texture }
import shading { Camera2d, Rgb, Vec2, black, exp, smoothstep }
import ../charts { Chart }
import ../plan { Working }
import ../railway { Railway }
import ./ground
import ./rails

// All that there is to see. `time` is in seconds.
pub data Scene {
  chart: read Chart,
  railway: read Railway,
  plan: [Working],
  camera: Camera2d,
  time: F32,
}

// The painted ground, and what it's a picture of.
data Backdrop { texture: Texture, chart_name: Text, camera: Camera2d }

pub type Painter { backdrop: Backdrop? = none }

pub fn Painter.new() -> Painter { Painter {} }

pub fn Painter.draw(edit self, canvas: HTMLCanvasElement, scene: Scene) {
  var frame = Frame.new(canvas)
  (camera, time) = (scene.camera, scene.time)
  land = @ground_for(scene, frame)
  pixel_size = camera.size.y / F32(frame.height)
  track = gpu.Buffer.of(rails.pieces(scene.railway, scene.plan))
  picture = frame.render_to_texture(frame.width, frame.height, black.opaque(), (edit pass) => {
    pass.camera = camera
    pass.fill(pixel => ground.shade(pixel.sample(land, pixel.uv), black, pixel.position_2d(), time))
    pass.draw_quads(
      track,
      :alpha,
      piece => piece.quad(),
      (pixel, piece) => {
        piece.color_at(pixel.position_2d(), ground.moonlight, pixel_size)
      },
    )
  })

  frame.render_to_screen(black, (edit pass) => {
    pass.fill(pixel => expose(pixel.sample(picture, pixel.uv).rgb(), pixel.uv))
  })
}

fn Painter.ground_for(edit self, scene: Scene, frame: Frame) -> Texture {
  if @backdrop is some(kept)
      and (kept.chart_name, kept.camera) == (scene.chart.name, scene.camera)
      and (kept.texture.width, kept.texture.height) == (frame.width, frame.height) {
    return kept.texture
  }

  texture = ground.paint(scene.chart.terrain, scene.camera, frame.width, frame.height)
  @backdrop = Backdrop { texture, chart_name: scene.chart.name, camera: scene.camera }
  texture
}

// Fires pale toward white as they brighten, and the corners fall into darkness.
fn expose(light: Rgb, uv: Vec2) -> Rgb {
  vignette = 0.45 + 0.55 * smoothstep(0.8, 0.35, (uv - 0.5).length())
  (light * (1.3 * vignette)).map(channel => 1 - exp(-channel))
}
