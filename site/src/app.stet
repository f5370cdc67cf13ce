// The page: it steps the world, and draws it on each frame.
import browser
import gpu
import graphics
import ./draw/scene { Scene }
import ./layout { Layout }
import ./rules/fish { steps_per_second }
import ./world { World }

var screen: HTMLCanvasElement? = none
var has_gpu: Bool? = none

// A browser may take its GPU away, as after a long sleep, and then have none for a while.
task find_gpu {
  loop {
    @has_gpu = await gpu.start()
    if @has_gpu == true {
      await gpu.lost()
      @has_gpu = none
    }

    await sleep(2s)
  }
}

task play {
  run while @has_gpu == true and @screen is some(canvas)

  var world = World()

  // A step comes before the first picture, so that the fish have felt the light by then.
  var last_frame = await Window.next_frame(), steps_due = 1.0
  loop {
    now = await Window.next_frame()

    // A hidden tab gets no frames, so the gap is limited.
    steps_due += min((now - last_frame) / 1000, 0.1) * steps_per_second
    last_frame = now
    graphics.resize_to_display(canvas)
    layout = Layout(canvas.width.clamp(1, 16384), canvas.height.clamp(1, 16384), 1)
    world.resize(layout.pen_size())
    while steps_due >= 1 {
      world.step()
      steps_due -= 1
    }

    Scene { layout, light: world.light(), time: F32(now / 1000), lag: F32(1 - steps_due) }.draw(
      canvas, world,
    )
  }
}

view Page() {
  <main>
    <canvas role="img" aria-label="A shallow pond" on.mount={@screen = element}></canvas>
    if @has_gpu == false { <p>"This page needs WebGPU."</p> }
  </main>
}
