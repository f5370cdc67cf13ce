// The loop that moves the pond on and draws it, once a frame.
import browser
import shading { saturate }
import ./draw/minnows
import ./draw/scene { Scene }
import ./screen
import ./session
import ./switches
import ./world { World }

// This goes on until the task that called it stops.
pub fn play(canvas: HTMLCanvasElement) {
  var last_frame = await Window.next_frame(), dusk: F32 = 0, water_time = 0.0
  loop {
    now = await Window.next_frame()
    seconds = F32(now - last_frame) / 1000
    last_frame = now
    session.advance(seconds)
    if switches.pace != :paused { water_time += seconds }
    dusk = saturate(dusk + (if switches.is_long_exposure { seconds } else { -seconds }) * 2)
    time = F32(water_time)
    session.with_shown((world, lag) => draw(canvas, world, lag, time, dusk))
  }
}

fn draw(canvas: HTMLCanvasElement, world: World, lag: F32, time: F32, dusk: F32) {
  pixel_ratio = F32(canvas.width) / F32(max(canvas.client_width, 1))
  fish_scale = minnows.scale_for(1 / (screen.layout.pixel_size() * pixel_ratio))
  scene = Scene { layout: screen.layout, light: world.light(), lag, fish_scale, time, dusk }
  scene.draw(canvas, world)
}
