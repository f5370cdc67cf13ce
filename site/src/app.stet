// The page.
import browser
import gpu
import ./hands
import ./session

var screen: HTMLCanvasElement? = none
var has_gpu: Bool? = none

// A browser may take its GPU away, as after a long sleep, and then have none for a while.
task find_gpu {
  loop {
    @has_gpu = await gpu.start()
    if @has_gpu == true {
      await gpu.lost()
      @has_gpu = none
    }

    await sleep(2s)
  }
}

task play {
  run while @has_gpu == true and @screen is some(canvas)

  await session.play(canvas)
}

view Page() {
  <main>
    <canvas
      role="img"
      aria-label="A shallow pond"
      class.over-prop={hands.is_over_prop}
      class.dragging={hands.is_dragging}
      on.mount={@screen = element}
      on.pointerdown={hands.press(event)}
      on.pointermove={hands.follow(event)}
      on.pointerup={hands.release(event)}
      on.pointercancel={hands.release(event)}
    ></canvas>
    if @has_gpu == false { <p>"This page needs WebGPU."</p> }
  </main>
}
