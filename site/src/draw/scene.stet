// Draws one frame, from the floor up.
import browser
import gpu
import graphics { Frame, RenderPass, Texture }
import shading { Rgb, Vec2, rgb, srgb, transparent, white }
import ../layout { Layout }
import ../ripples { Ripples }
import ../rules/light { Light }
import ../world { World }
import ./bed
import ./surface
import ./underwater
import ./water

// This shows in any pixels that the pens leave over, and matches the page.
const bank = srgb(0x07202e)

// `time` is in seconds, and moves the water. As `dusk` goes from 0.0 to 1.0, the pond dims and the
// trails grow long and bright. That's only in the picture, and the fish feel the same light.
// `lag` is the part of the last step that shouldn't show yet.
pub data Scene { layout: Layout, light: Light, lag: F32, fish_scale: F32, time: F32, dusk: F32 }

pub fn Scene.draw(self, canvas: HTMLCanvasElement, world: World) {
  // The viewer is shown the light that the fish feel.
  proved require identical(@light, world.light())

  var frame = Frame.new(canvas)

  // The lit floor is drawn once and shown in every pen, so the pens can't look differently lit.
  daylight = @render_daylight(edit frame)
  floor = @render(edit frame, (edit pass) => {
    bed.draw(edit pass, @layout.pixel_size())
    pass.fill_with_alpha(:multiply, pixel => daylight.sample(pixel.uv))
  })

  var views = List<Texture>()
  for view in 0..@layout.view_count {
    views.push(
      @render(edit frame, (edit pass) => underwater.draw(self, edit pass, view, floor, world))
    )
  }

  slopes = @render_slopes(edit frame, world.props.ripples)
  (width, height) = (frame.width, frame.height)
  frame.render_to_screen(bank, (edit pass) => {
    for view, picture in views { surface.draw(self, edit pass, view, picture, slopes) }
    surface.draw_dividers(self, edit pass, width, height)
  })
}

// Draws a picture of one pen, with `detail` pixels for each of the screen's along a side.
fn Scene.render(self, edit frame: Frame, draw: fn(edit RenderPass), detail: F32 = 1) -> Texture {
  width = (F32(@layout.pen_width) * detail).to_int_clamped(1, 16384)
  height = (F32(@layout.pen_height) * detail).to_int_clamped(1, 16384)
  frame.render_to_texture(width, height, transparent, (edit pass) => {
    pass.camera = @layout.camera()
    draw(edit pass)
  })
}

// The light and the ripples are costly to draw, and have no sharp edges. So however fine the screen
// is, they get no more than 11 pixels for each of the world's units.
fn Scene.soft_detail(self) -> F32 { min(11 * @layout.pixel_size(), 1) }

fn Scene.render_daylight(self, edit frame: Frame) -> Texture {
  size = @layout.pen_size()
  @render(
    edit frame,
    (edit pass) => pass.fill(pixel => {
      spot = pixel.position_2d()
      water.daylight(@light.at(spot), spot, size, @time)
    }),
    detail: @soft_detail(),
  )
}

fn Scene.render_slopes(self, edit frame: Frame, ripples: Ripples) -> Texture {
  (size, rings) = (@layout.pen_size(), gpu.Buffer.of(ripples.rings))
  @render(edit frame, (edit pass) => {
    pass.draw_quads(
      rings,
      :sum,
      ring => ring.quad(size),
      (pixel, ring) => ring.slope_at(pixel, size),
    )
  }, detail: @soft_detail())
}

// The lens's beam dims less than the rest, so that it still reads as sunlight.
pub fn Scene.dimming(self, spot: Vec2) -> Rgb {
  white.mix(rgb(0.022, 0.06, 0.17).mix(rgb(0.45, 0.4, 0.25), @light.beam(spot)), @dusk)
}
