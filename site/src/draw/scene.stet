// Draws one frame.
import browser
import graphics { Frame, RenderPass, Texture }
import shading { Camera2d, Rgb, Vec2, black, exp, gray, transparent }
import ../layout { Layout }
import ../rules/light { Light }
import ../world { World }
import ./bed
import ./water

// `time` is in seconds, and moves the water.
pub fn draw(canvas: HTMLCanvasElement, world: World, layout: Layout, time: F32) {
  var frame = Frame.new(canvas)
  camera = Camera2d { top_left: Vec2.zero(), size: world.pond.pen_size }

  // The floor is drawn once and shown in every pen, so they can't be lit differently.
  floor = draw_floor(edit frame, layout, camera, world.light(), time)
  frame.render_to_screen(black, (edit pass) => {
    pass.camera = camera
    for number in 0..layout.pen_count {
      (left, top) = layout.corner(number)
      pass.set_viewport(left, top, layout.pen_width, layout.pen_height)
      pass.fill(pixel => develop(pixel.sample(floor, pixel.uv).rgb()))
    }
  })
}

fn draw_floor(
  edit frame: Frame,
  layout: Layout,
  camera: Camera2d,
  light: Light,
  time: F32,
) -> Texture {
  pixel_size = layout.pixel_size()
  frame.render_to_texture(layout.pen_width, layout.pen_height, transparent, (edit pass) => {
    pass.camera = camera
    pass.fill(pixel => bed.sand(pixel.position_2d()))
    pass.draw_quads(
      bed.pebbles(camera.size),
      :alpha,
      pebble => pebble.quad(),
      (pixel, pebble) => pebble.color_at(pixel, pixel_size),
    )
    pass.fill_with_alpha(:multiply, pixel => {
      spot = pixel.position_2d()
      water.daylight(light.at(spot), spot, camera.size, time).opaque()
    })
  })
}

// Lets bright colors fade gently to white, as film does.
fn develop(color: Rgb) -> Rgb { color.map(amount => 1 - exp(amount * -1.25)) }
