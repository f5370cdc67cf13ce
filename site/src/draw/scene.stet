// Draws one frame, from the floor up.
import browser
import gpu
import graphics { Extent, Frame, RenderPass, Texture }
import shading { Rgb, Vec2, exp, rgb, sqrt, srgb, transparent, vec2, white }
import ../layout { Layout }
import ../ripples { Ripples }
import ../rules/light { Light, pad_count }
import ../world { World }
import ./bamboo
import ./bed
import ./lens
import ./lily { Lily }
import ./minnows { Minnow }
import ./ribbons
import ./water

// This shows in any pixels that the pens leave over, and matches the page.
const bank = srgb(0x07202e)

// `time` is in seconds, and moves the water. As `dusk` goes from 0.0 to 1.0, the pond dims and the
// trails grow long and bright. That's only in the picture, and the fish feel the same light.
pub data Scene { layout: Layout, light: Light, time: F32, dusk: F32 }

pub fn Scene.draw(self, canvas: HTMLCanvasElement, world: World) {
  var frame = Frame.new(canvas)

  // The lit floor is drawn once and shown in every pen, so the pens can't look differently lit.
  daylight = @render_daylight(edit frame)
  floor = @render(edit frame, (edit pass) => {
    bed.draw(edit pass, @layout.pixel_size())
    pass.fill_with_alpha(:multiply, pixel => daylight.sample(pixel.uv))
  })

  var views = List<Texture>()
  for view in 0..@layout.pen_count {
    views.push(@render(edit frame, (edit pass) => @draw_underwater(edit pass, view, floor, world)))
  }

  slopes = @render_slopes(edit frame, world.props.ripples)
  (width, height) = (frame.width, frame.height)
  frame.render_to_screen(bank, (edit pass) => {
    for view, underwater in views { @draw_surface(edit pass, view, underwater, slopes) }
    @draw_dividers(edit pass, width, height)
  })
}

// Draws a picture of one pen, with `detail` pixels for each of the screen's along a side.
fn Scene.render(self, edit frame: Frame, draw: fn(edit RenderPass), detail: F32 = 1) -> Texture {
  width = (F32(@layout.pen_width) * detail).to_int_clamped(1, 16384)
  height = (F32(@layout.pen_height) * detail).to_int_clamped(1, 16384)
  frame.render_to_texture(width, height, transparent, (edit pass) => {
    pass.camera = @layout.camera()
    draw(edit pass)
  })
}

// The light and the ripples are costly to draw, and have no sharp edges. So however fine the screen
// is, they get no more than 11 pixels for each of the world's units.
fn Scene.soft_detail(self) -> F32 { min(11 * @layout.pixel_size(), 1) }

fn Scene.render_daylight(self, edit frame: Frame) -> Texture {
  size = @layout.pen_size()
  @render(
    edit frame,
    (edit pass) => pass.fill(pixel => {
      spot = pixel.position_2d()
      water.daylight(@light.at(spot), spot, size, @time)
    }),
    detail: @soft_detail(),
  )
}

fn Scene.render_slopes(self, edit frame: Frame, ripples: Ripples) -> Texture {
  (size, rings) = (@layout.pen_size(), gpu.Buffer.of(ripples.rings))
  @render(edit frame, (edit pass) => {
    pass.draw_quads(
      rings,
      :sum,
      ring => ring.quad(size),
      (pixel, ring) => ring.slope_at(pixel, size),
    )
  }, detail: @soft_detail())
}

fn Scene.draw_underwater(self, edit pass: RenderPass, view: Size, floor: Texture, world: World) {
  pass.fill(pixel => floor.sample(pixel.uv).rgb() * @dimming(pixel.position_2d()))
  var school = List<Minnow>()
  for number, pen in world.pond.pens {
    if not @layout.shows(number, view) { continue }
    marks = world.trails[number].latest(ribbons.length_at(@dusk), pen, world.pond.pen_size)
    ribbons.draw(edit pass, gpu.Buffer.of(marks), @dusk, @layout.pixel_size())
    for k, fish in pen.fish { school.push(Minnow(fish, k, world.lag())) }
  }

  @draw_fish(edit pass, gpu.Buffer.of(school))
}

// The lens's beam dims less than the rest, so that it still reads as sunlight.
fn Scene.dimming(self, spot: Vec2) -> Rgb {
  white.mix(rgb(0.022, 0.06, 0.17).mix(rgb(0.45, 0.4, 0.25), @light.beam(spot)), @dusk)
}

fn Scene.draw_fish(self, edit pass: RenderPass, school: gpu.Buffer<Minnow>) {
  pixel_size = @layout.pixel_size()
  pass.draw_quads(
    school,
    :alpha,
    fish => fish.shadow_quad(),
    (pixel, fish) => fish.shadow_at(pixel),
  )
  pass.draw_quads(
    school,
    :alpha,
    fish => fish.quad(),
    (pixel, fish) => fish.color_at(pixel, pixel_size),
  )
}

// Shows one pen in its part of the canvas, with all that floats on it.
fn Scene.draw_surface(
  self,
  edit pass: RenderPass,
  view: Size,
  underwater: Texture,
  slopes: Texture,
) {
  (size, pixel_size) = (@layout.pen_size(), @layout.pixel_size())
  (left, top) = @layout.corner(view)
  pass.set_viewport(left, top, @layout.pen_width, @layout.pen_height)
  pass.camera = @layout.camera()
  pass.fill(pixel => {
    spot = lens.refract(@light.lens, pixel.position_2d())
    ripple = slopes.sample(spot / size).rg()
    below = underwater.sample((spot + (ripple + water.breeze(spot, @time)) * 0.45) / size).rgb()
    develop(water.through_ripple(below, ripple, @dimming(spot)))
  })

  @draw_lilies(edit pass, underwater)
  pass.draw_quads(
    gpu.Buffer.of([@light.lens]),
    :premultiplied,
    disc => lens.quad(disc),
    (pixel, disc) => lens.color_at(disc, pixel, pixel_size),
  )
}

fn Scene.draw_lilies(self, edit pass: RenderPass, underwater: Texture) {
  (size, pixel_size) = (@layout.pen_size(), @layout.pixel_size())
  lilies = gpu.Buffer.of(List.filled_by(pad_count, k => Lily(@light.pads[k], k, @time)))
  pass.draw_quads(
    lilies,
    :alpha,
    pad => pad.quad(),
    (pixel, pad) => {
      spot = pixel.position_2d()
      color = pad.color_at(pixel, underwater.sample(spot / size).rgb(), pixel_size)
      develop(color.rgb() * lily.lighting(@light.above_pads(spot)) * @dimming(spot).map(sqrt))
        .with_alpha(color.a)
    },
  )
}

fn Scene.draw_dividers(self, edit pass: RenderPass, width: Extent, height: Extent) {
  pass.set_viewport(0, 0, width, height)
  pass.camera.size = vec2(F32(width), F32(height))
  poles = gpu.Buffer.of(bamboo.poles(@layout))
  pass.draw_quads(poles, :alpha, pole => pole, (pixel, pole) => bamboo.color_at(pole, pixel))
}

// Deepens the shadows, and lets bright colors fade gently to white, as film does.
fn develop(color: Rgb) -> Rgb { color.map(amount => (1 - exp(amount * -1.6)).pow(1.25)) }
