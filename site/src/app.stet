// The page.
import browser
import gpu
import widgets/tooltips
import ./about { About }
import ./commands
import ./frames
import ./free_play
import ./hands
import ./layout { Layout }
import ./masthead { Masthead }
import ./notebook { Notebook }
import ./notes
import ./outcome
import ./rules/pond
import ./scoreboard { Scoreboard }
import ./screen
import ./switches
import ./toolbar { Toolbar }
import ./trial
import ./trials
import ./wording
import ./world

// No handler or task can step the fish in a light of its own.
claim never uses pond.Pond.step except [world.World.step]

// Nor can one make up an entry's counts. They come from a trial that has finished.
claim never uses outcome.Outcome.new except [trial.Trial.outcome]

var has_gpu: Bool? = none

// A browser may take its GPU away, as after a long sleep, and then have none for a while.
task find_gpu {
  loop {
    @has_gpu = await gpu.start()
    if @has_gpu == true {
      await gpu.lost()
      @has_gpu = none
    }

    await sleep(2s)
  }
}

task play {
  run while @has_gpu == true and screen.canvas is some(canvas)

  await frames.play(canvas)
}

view Page() {
  <main class="dark" on.keydown={commands.press(event)}>
    <header>
      <Masthead/>
      <Toolbar/>
    </header>
    <Pond/>
    <Scoreboard/>
    if commands.shows_about { <About on.close={commands.close_about()}/> }
    if notes.is_open { <Notebook/> }
    <tooltips.Tooltips/>
  </main>
}

view Pond() {
  <div class="pond" id="pond" tabindex="-1">
    <canvas
      role="img"
      aria-label="A shallow pond with fish, lily pads, a lens and the drifting shade of trees"
      class.over-prop={hands.is_over_prop}
      class.dragging={hands.is_dragging}
      class.locked={trials.is_running}
      on.mount={screen.mount(element)}
      on.pointerdown={hands.press(event)}
      on.pointermove={hands.follow(event)}
      on.pointerup={hands.release(event)}
      on.pointercancel={hands.cancel(event)}
    ></canvas>
    if switches.is_divided { <Signs layout={screen.layout}/> }
    if switches.has_parted_pads {
      <p class="notice" role="alert">
        "Lowering the dividers parted your pads. "
        <strong>"Arrange them, and run the trial."</strong>
      </p>
    } else if @has_gpu == false {
      <p class="notice">"This page needs WebGPU."</p>
    } else if not hands.has_moved_anything and not switches.is_divided {
      <p class="notice">
        "These fish just slow down in shade and stay together. "
        <strong>"Drag the lens or a lily pad."</strong>
      </p>
    }
  </div>
}

// These keep to the pens, which needn't fill the pond during a trial.
view Signs(layout: Layout) {
  live span = layout.span()

  <div
    class="signs"
    class.stacked={layout.is_stacked}
    style.--top="{margin_percent(layout.top, @span.1)}%"
    style.--left="{margin_percent(layout.left, @span.0)}%"
  >
    for k, company in free_play.companies key k { <span>{wording.name_of(company)}</span> }
  </div>
}

fn margin_percent(margin: Size, span: Size) -> F64 { F64(margin) * 100 / F64(span + margin * 2) }
