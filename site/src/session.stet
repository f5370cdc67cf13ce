// The page's state, and the frames that move it on. The world is all on the CPU, so it outlasts a
// GPU that's lost.
import browser
import shading { Vec2, saturate }
import worker
import ./draw/minnows
import ./draw/scene { Scene }
import ./layout { Layout }
import ./notes
import ./pacing { Pace }
import ./props { PadId, PropId }
import ./rules/pen { Company }
import ./screen
import ./setup { Setup, Shape }
import ./switches
import ./trial { Trial }
import ./walks { Arrow, Walk }
import ./world { World }

pub var companies: List<Company> = [:lone, :small_groups, :school]

pub var world = World(@companies)

// While there's a trial, its own world is run and shown in place of `world`.
pub var trial: Trial? = none
pub live is_locked = @trial is not none

// The world changes at every frame, and this only twice a second.
pub live ledger = if @trial is some(trial) { trial.world.ledger } else { @world.ledger }

pub fn restart() { @world.restart(@companies) }

pub fn set_company(pen: Size, company: Company) {
  @companies[pen] = company
  restart()
}

pub fn toggle_trees() { @world.has_trees = not @world.has_trees }

pub fn make_ring(id: PropId) { @world.props.make_ring(id) }

pub fn send_prop(id: PropId, goal: Vec2) {
  before = @world.props.goal(id)
  @world.props.send(id, goal)
  if @world.props.goal(id) != before { switches.end_warning() }
}

pub fn grow_pad(pad: PadId) { @world.props.grow(pad) }

// What the viewer has arranged, in the shape that the pens have with the dividers down.
pub fn current_setup() -> Setup {
  divided = screen.free_layout(true)
  @world.setup(Shape { width: divided.pen_width, height: divided.pen_height })
}

pub fn dividers_would_part_pads() -> Bool {
  not switches.is_divided
    and @world.props.would_part(
      screen.free_layout(false).pen_size(),
      screen.free_layout(true).pen_size(),
    )
}

pub fn start_trial(setup: Setup) {
  started = Trial(setup)
  switches.lower_dividers()
  @companies = setup.companies.list()
  @world = started.world
  @trial = started
}

// The work is done on another core, a third of a round at a time so that its progress shows. If no
// worker can be loaded, as on a device that has gone offline, the page does it between its frames.
pub action skip_to_result() {
  skip if running

  while @trial is some(before) {
    @trial = await worker.run(() => before.after(300)) else break
    finish_trial_if_over()
  }

  while @is_locked {
    await sleep(1ms)
    if edit @trial is some(trial) { trial.run(10) }
    finish_trial_if_over()
  }
}

pub fn stop_trial() {
  skip_to_result.stop()
  end_trial()
}

// Free play restarts with the trial's fish, props and trees.
fn end_trial() {
  ended = @trial.take() else return
  @world = ended.world
  fit()
  restart()
}

fn finish_trial_if_over() {
  outcome = @trial?.outcome() else return
  end_trial()
  notes.record(outcome)
}

// Runs the world on a canvas, until the task that called it stops.
pub fn play(canvas: HTMLCanvasElement) {
  var last_frame = await Window.next_frame(), dusk: F32 = 0, water_time = 0.0
  loop {
    now = await Window.next_frame()
    fit()
    seconds = F32(now - last_frame) / 1000
    last_frame = now
    advance(seconds)
    if switches.pace != :paused { water_time += seconds }
    dusk = saturate(dusk + (if switches.is_long_exposure { seconds } else { -seconds }) * 2)
    if @trial is some(trial) {
      show(canvas, trial.world, trial.lag(), F32(water_time), dusk)
    } else {
      show(canvas, @world, @world.lag(), F32(water_time), dusk)
    }
  }
}

fn advance(seconds: F32) {
  if edit @trial is some(trial) {
    if not skip_to_result.running { trial.advance(seconds, switches.pace) }
  } else {
    @world.advance(seconds, switches.pace)
  }

  finish_trial_if_over()
}

fn show(canvas: HTMLCanvasElement, shown: World, lag: F32, time: F32, dusk: F32) {
  pixel_ratio = F32(canvas.width) / F32(max(canvas.client_width, 1))
  fish_scale = minnows.scale_for(1 / (screen.layout.pixel_size() * pixel_ratio))
  scene = Scene { layout: screen.layout, light: shown.light(), lag, fish_scale, time, dusk }
  scene.draw(canvas, shown)
}

fn fit() {
  if @trial is some(trial) {
    screen.lay_out_trial(trial.setup.shape)
  } else {
    screen.lay_out_free_play(switches.is_divided)
    @world.resize(screen.layout.pen_size())
  }
}
