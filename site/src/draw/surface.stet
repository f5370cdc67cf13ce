// The last pass, which looks down through the surface, and adds what's on it and above it.
import gpu
import graphics { Extent, RenderPass, Texture }
import shading { Rgb, exp, sqrt, vec2 }
import ../rules/light { pad_count }
import ./bamboo
import ./lens
import ./lily { Lily }
import ./scene { Scene }
import ./water

// Shows one pen in its part of the canvas, with all that floats on it.
pub fn draw(scene: Scene, edit pass: RenderPass, view: Size, underwater: Texture, slopes: Texture) {
  (size, pixel_size) = (scene.layout.pen_size(), scene.layout.pixel_size())
  (left, top) = scene.layout.corner(view)
  pass.set_viewport(left, top, scene.layout.pen_width, scene.layout.pen_height)
  pass.camera = scene.layout.camera()
  pass.fill(pixel => {
    spot = lens.refract(scene.light.lens, pixel.position_2d())
    ripple = slopes.sample(spot / size).rg()
    below = underwater.sample((spot + ripple * 0.45) / size).rgb()
    develop(water.through_ripple(below, ripple, scene.dimming(spot)))
  })

  draw_lilies(scene, edit pass, underwater)
  pass.draw_quads(
    gpu.Buffer.of([scene.light.lens]),
    :premultiplied,
    disc => lens.quad(disc),
    (pixel, disc) => lens.color_at(disc, pixel, pixel_size),
  )
}

fn draw_lilies(scene: Scene, edit pass: RenderPass, underwater: Texture) {
  (size, pixel_size) = (scene.layout.pen_size(), scene.layout.pixel_size())
  lilies = gpu.Buffer.of(List.filled_by(pad_count, k => Lily(scene.light.pads[k], k, scene.time)))
  pass.draw_quads(
    lilies,
    :alpha,
    pad => pad.quad(),
    (pixel, pad) => {
      spot = pixel.position_2d()
      color = pad.color_at(pixel, underwater.sample(spot / size).rgb(), pixel_size)
      develop(
        color.rgb() * lily.lighting(scene.light.above_pads(spot)) * scene.dimming(spot).map(sqrt)
      ).with_alpha(color.a)
    },
  )
}

pub fn draw_dividers(scene: Scene, edit pass: RenderPass, width: Extent, height: Extent) {
  pass.set_viewport(0, 0, width, height)
  pass.camera.size = vec2(F32(width), F32(height))
  poles = gpu.Buffer.of(bamboo.poles(scene.layout))
  pass.draw_quads(poles, :alpha, pole => pole, (pixel, pole) => bamboo.color_at(pole, pixel))
}

// Deepens the shadows, and lets bright colors fade gently to white, as film does.
fn develop(color: Rgb) -> Rgb { color.map(amount => (1 - exp(amount * -1.6)).pow(1.25)) }
