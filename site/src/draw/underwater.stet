// What's in the water of one view: the floor, then the trails, and then the fish.
import gpu
import graphics { RenderPass, Texture }
import ../world { World }
import ./minnows { Minnow }
import ./ribbons
import ./scene { Scene }

pub fn draw(scene: Scene, edit pass: RenderPass, view: Size, floor: Texture, world: World) {
  pass.fill(pixel => floor.sample(pixel.uv).rgb() * scene.dimming(pixel.position_2d()))
  var school = List<Minnow>()
  for number, pen in world.pond.pens {
    if not scene.layout.shows(number, view) { continue }
    marks = world.trails[number].latest(ribbons.length_at(scene.dusk), pen, world.pond.pen_size)
    ribbons.draw(edit pass, gpu.Buffer.of(marks), scene.dusk, scene.layout.pixel_size())
    school.append(minnows.of_pen(world, number, scene.lag, scale: scene.fish_scale))
  }

  draw_fish(scene, edit pass, gpu.Buffer.of(school))
}

fn draw_fish(scene: Scene, edit pass: RenderPass, school: gpu.Buffer<Minnow>) {
  pixel_size = scene.layout.pixel_size()
  pass.draw_quads(
    school,
    :alpha,
    fish => fish.shadow_quad(),
    (pixel, fish) => fish.shadow_at(pixel),
  )
  pass.draw_quads(
    school,
    :alpha,
    fish => fish.quad(),
    (pixel, fish) => fish.color_at(pixel, pixel_size),
  )
}
