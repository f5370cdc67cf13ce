// Draws one frame, from the floor up.
import browser
import gpu
import graphics { Frame, RenderPass, Texture }
import shading { Camera2d, Rgb, Rgba, Vec2, black, exp, transparent, vec2 }
import ../layout { Layout }
import ../rules/light { Light, pad_count }
import ../rules/pen { Pen }
import ../world { World }
import ./bamboo
import ./bed
import ./lens
import ./lily { Lily }
import ./minnows { Minnow }
import ./water

// What one frame is drawn from, apart from the fish. `time` is in seconds, and moves the water.
// `lag` is the part of the last step that's yet to show.
pub type Scene { layout: Layout, light: Light, time: F32, lag: F32 }

pub fn Scene.new(world: World, layout: Layout, time: F32) -> Scene {
  Scene { layout, light: world.light(), time, lag: world.lag() }
}

pub fn Scene.draw(self, canvas: HTMLCanvasElement, world: World) {
  var frame = Frame.new(canvas)

  // The floor is drawn once and shown in every pen, so they can't be lit differently.
  floor = @render(edit frame, (edit pass) => @draw_floor(edit pass))

  // With the dividers lifted, the fish of all the pens show in the same water.
  var views = List<Texture>()
  for number in 0..@layout.pen_count {
    pens = if @layout.pen_count == 1 {
      world.pond.pens[..]
    } else {
      world.pond.pens[number..=number]
    }

    views.push(@render(edit frame, (edit pass) => @draw_underwater(edit pass, floor, pens)))
  }

  (width, height) = (frame.width, frame.height)
  frame.render_to_screen(black, (edit pass) => {
    pass.camera = @camera()
    for number, underwater in views {
      (left, top) = @layout.corner(number)
      pass.set_viewport(left, top, @layout.pen_width, @layout.pen_height)
      @draw_surface(edit pass, underwater)
    }

    pass.set_viewport(0, 0, width, height)
    pass.camera.size = vec2(F32(width), F32(height))
    poles = gpu.Buffer.of(bamboo.poles(@layout))
    pass.draw_quads(poles, :alpha, pole => pole, (pixel, pole) => bamboo.color_at(pole, pixel))
  })
}

fn Scene.camera(self) -> Camera2d { Camera2d { top_left: Vec2.zero(), size: @layout.pen_size() } }

// Draws a picture that's the size of a pen.
fn Scene.render(self, edit frame: Frame, draw: fn(edit RenderPass)) -> Texture {
  frame.render_to_texture(@layout.pen_width, @layout.pen_height, transparent, (edit pass) => {
    pass.camera = @camera()
    draw(edit pass)
  })
}

fn Scene.draw_floor(self, edit pass: RenderPass) {
  (size, pixel_size) = (@layout.pen_size(), @layout.pixel_size())
  pass.fill(pixel => bed.sand(pixel.position_2d()))
  pass.draw_quads(
    bed.pebbles(size),
    :alpha,
    pebble => pebble.quad(),
    (pixel, pebble) => pebble.color_at(pixel, pixel_size),
  )
  pass.fill_with_alpha(:multiply, pixel => {
    spot = pixel.position_2d()
    water.daylight(@light.at(spot), spot, size, @time).opaque()
  })
}

fn Scene.draw_underwater(self, edit pass: RenderPass, floor: Texture, pens: [Pen]) {
  pixel_size = @layout.pixel_size()
  school = gpu.Buffer.of(
    pens.flat_map(pen => List.filled_by(pen.fish.size, k => Minnow(pen.fish[k], k, @lag)))
  )
  pass.fill(pixel => pixel.sample(floor, pixel.uv).rgb())
  pass.draw_quads(
    school,
    :alpha,
    fish => fish.shadow_quad(),
    (pixel, fish) => fish.shadow_at(pixel),
  )
  pass.draw_quads(
    school,
    :alpha,
    fish => fish.quad(),
    (pixel, fish) => fish.color_at(pixel, pixel_size),
  )
}

fn Scene.draw_surface(self, edit pass: RenderPass, underwater: Texture) {
  (size, pixel_size) = (@layout.pen_size(), @layout.pixel_size())
  pass.fill(pixel => {
    develop(underwater.sample(lens.refract(@light.lens, pixel.position_2d()) / size).rgb())
  })

  lilies = gpu.Buffer.of(List.filled_by(pad_count, k => Lily(@light.pads[k], k, @time)))
  pass.draw_quads(
    lilies,
    :alpha,
    pad => pad.quad(),
    (pixel, pad) => {
      spot = pixel.position_2d()
      color = pad.color_at(pixel, underwater.sample(spot / size).rgb(), pixel_size)
      develop(color.rgb() * lily.lighting(@light.above_pads(spot))).with_alpha(color.a)
    },
  )
  pass.draw_quads(
    gpu.Buffer.of([@light.lens]),
    :premultiplied,
    disc => lens.quad(disc),
    (pixel, disc) => lens.color_at(disc, pixel, pixel_size),
  )
}

// Deepens the shadows, and lets bright colors fade gently to white, as film does.
fn develop(color: Rgb) -> Rgb { color.map(amount => (1 - exp(amount * -1.6)).pow(1.25)) }
