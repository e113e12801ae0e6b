// Puts a frame together: first the light, and then all that it falls on.
import browser
import gpu
import graphics { Fragment, Frame, Texture }
import shading { Camera2d, Rgb, Vec2, black, exp, gray, rgb, smoothstep, vec2 }
import ../rules/charts { Chart }
import ../rules/railway { Railway }
import ../rules/spot { Spot }
import ../rules/traffic { Traffic }
import ./boats
import ./buildings
import ./figures { Figures, Glow }
import ./ground { moonlight }
import ./lighthouses
import ./rails { Piece }
import ./trains

// How much of the light hangs in the air, in front of everything.
const haze: F32 = 0.006

// All that there is to see. `advised` has the posts where the surveyor would put depots, and `time`
// is in seconds.
pub data Scene {
  chart: read Chart,
  railway: read Railway,
  track: [Piece],
  traffic: read Traffic,
  advised: List<Size>,
  pointed_at: Size?,
  camera: Camera2d,
  time: F32,
}

fn Scene.figures(self) -> Figures {
  var all = Figures {}
  for train in @traffic.coal.trains { trains.add(edit all, @chart.terrain, train, @chart.capacity) }
  for at, lumps in @traffic.coal.heaps { buildings.add_heap(edit all, @heap_place(at), lumps) }
  for at in @traffic.abandoned_heaps() {
    buildings.add_smoldering(edit all, @heap_place(at), @time)
  }

  for post in @railway.posts {
    if post.has_depot { buildings.add_depot(edit all, post.at.miles()) }
  }

  buildings.add_mine(edit all, @chart.mine.miles(), @traffic.coal.mined, @time)
  for number, light in @chart.lights {
    boats.add(
      edit all,
      boats.anchorage(@chart.terrain, light.at.miles()),
      @traffic.flame(number),
      @time,
    )
    lighthouses.add(edit all, light.at.miles(), @traffic.flame(number), @time)
  }

  for post in @advised {
    buildings.add_marker(edit all, @railway.posts[post].at.miles(), rgb(0.1, 0.4, 2.5), @time)
  }

  if @pointed_at is some(post) {
    buildings.add_marker(edit all, @railway.posts[post].at.miles(), gray(1), @time)
  }

  all
}

// A heap lies clear of the track, except at a light, where that might put it in the sea.
fn Scene.heap_place(self, at: Spot) -> Vec2 {
  at.miles() + if @chart.lamp_at(at) > 0 { vec2(0.95, 0.15) } else { vec2(-0.5, 1.75) }
}

// The painted ground, and what it's a picture of.
data Backdrop { texture: Texture, chart_name: Text, camera: Camera2d }

pub type Painter { backdrop: Backdrop? = none }

pub fn Painter.new() -> Painter { Painter {} }

pub fn Painter.draw(edit self, canvas: HTMLCanvasElement, scene: Scene) {
  var frame = Frame.new(canvas)
  things = scene.figures()
  land = @ground_for(scene, frame)
  light = gather_light(edit frame, scene.camera, things.lights)
  picture = draw_lit(edit frame, scene, things, land, light)
  frame.render_to_screen(black, (edit pass) => {
    pass.fill(pixel => {
      in_the_air = pixel.sample(light, pixel.uv).rgb() * haze
      expose(pixel.sample(picture, pixel.uv).rgb() + in_the_air, pixel.uv)
    })
  })
}

fn Painter.ground_for(edit self, scene: Scene, frame: Frame) -> Texture {
  if @backdrop is some(kept)
      and (kept.chart_name, kept.camera) == (scene.chart.name, scene.camera)
      and (kept.texture.width, kept.texture.height) == (frame.width, frame.height) {
    return kept.texture
  }

  texture = ground.paint(scene.chart.terrain, scene.camera, frame.width, frame.height)
  @backdrop = Backdrop { texture, chart_name: scene.chart.name, camera: scene.camera }
  texture
}

// Light is soft, so it's gathered at a third of the frame's size.
fn gather_light(edit frame: Frame, camera: Camera2d, lights: [Glow]) -> Texture {
  (width, height) = (frame.width.ceil_div(3), frame.height.ceil_div(3))
  frame.render_to_texture(width, height, black.opaque(), (edit pass) => {
    pass.camera = camera
    pass.draw_quads(
      gpu.Buffer.of(lights),
      :add,
      glow => glow.quad(),
      (pixel, glow) => { glow.color_at(pixel.position_2d()) },
    )
  })
}

fn draw_lit(
  edit frame: Frame,
  scene: Scene,
  things: Figures,
  land: Texture,
  light: Texture,
) -> Texture {
  (camera, time) = (scene.camera, scene.time)
  disused = rails.disused(scene.chart.terrain, scene.traffic.withdrawn_routes())
  track = gpu.Buffer.of(disused + scene.track)
  pixel_size = camera.size.y / F32(frame.height)
  frame.render_to_texture(frame.width, frame.height, black.opaque(), (edit pass) => {
    pass.camera = camera
    pass.fill(pixel => {
      ground.shade(
        pixel.sample(land, pixel.uv),
        light_on(pixel, light, camera),
        pixel.position_2d(),
        time,
      )
    })

    pass.draw_quads(
      track,
      :alpha,
      piece => piece.quad(),
      (pixel, piece) => {
        piece.color_at(pixel.position_2d(), light_on(pixel, light, camera), pixel_size)
      },
    )
    pass.draw_quads(
      gpu.Buffer.of(things.shapes),
      :alpha,
      it => it.quad(pixel_size),
      (pixel, shape) => {
        shape.color_at(pixel.position_2d(), light_on(pixel, light, camera), pixel_size)
      },
    )
    pass.draw_quads(
      gpu.Buffer.of(things.puffs),
      :premultiplied,
      it => it.quad(),
      (pixel, puff) => {
        puff.color_at(pixel.position_2d(), light_on(pixel, light, camera))
      },
    )
  })
}

// The eye adjusts to a crowd of fires, so that the trains can still be made out among them.
fn light_on(pixel: Fragment, light: Texture, camera: Camera2d) -> Rgb {
  fires = light.sample((pixel.position_2d() - camera.top_left) / camera.size).rgb()
  moonlight + fires / (1 + fires.r * 0.3)
}

// Fires pale toward white as they brighten, and the corners fall into darkness.
fn expose(light: Rgb, uv: Vec2) -> Rgb {
  vignette = 0.55 + 0.45 * smoothstep(0.8, 0.35, (uv - 0.5).length())
  (light * (1.3 * vignette)).map(channel => 1 - exp(-channel))
}
