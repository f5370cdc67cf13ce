// The page's state, and the frames that move it on. The world is all on the CPU, so it outlasts a
// GPU that's lost.
import browser
import graphics
import shading { Vec2, saturate }
import worker
import ./draw/minnows
import ./draw/scene { Scene }
import ./layout { Layout }
import ./notes
import ./pacing { Pace }
import ./props { PadId, PropId }
import ./rules/pen { Company }
import ./setup { Setup, Shape }
import ./trial { Trial }
import ./walks { Arrow, Walk }
import ./world { World }

pub var companies: List<Company> = [:lone, :small_groups, :school]

pub var pace: Pace = if Window.matches_media("(prefers-reduced-motion: reduce)") {
  :paused
} else {
  :normal
}

pub var is_divided = false

// Whether to say that the dividers came down in place of a trial, and parted the viewer's pads.
pub var has_parted_pads = false

pub var is_long_exposure = false
pub var world = World(@companies)
pub var layout = Layout(1600, 900, 1)
pub var screen: HTMLCanvasElement? = none

// Each prop has one. They aren't in `world`, since a trial replaces that.
var last_walks: [Walk?; props.lens + 1] = [none; props.lens + 1]

// While there's a trial, its own world is run and shown in place of `world`.
pub var trial: Trial? = none
pub live is_locked = @trial is not none

// The world changes at every frame, and this only twice a second.
pub live ledger = if @trial is some(trial) { trial.world.ledger } else { @world.ledger }

pub fn set_screen(canvas: HTMLCanvasElement) { @screen = canvas }

pub fn restart() { @world.restart(@companies) }

pub fn set_company(pen: Size, company: Company) {
  @companies[pen] = company
  restart()
}

pub fn toggle_pace(wanted: Pace) {
  @pace = if @pace == wanted { :normal } else { wanted }
}

pub fn toggle_trees() { @world.has_trees = not @world.has_trees }

pub fn toggle_dividers() { (@is_divided, @has_parted_pads) = (not @is_divided, false) }

pub fn toggle_long_exposure() { @is_long_exposure = not @is_long_exposure }

pub fn tap_prop(id: PropId) { @world.props.tap(id) }

pub fn nudge_prop(id: PropId, arrow: Arrow) {
  pen_size = free_layout(@is_divided).pen_size()
  walk = walks.step(@last_walks[id], @world.props.goal(id), pen_size, arrow)
  @last_walks[id] = walk
  send_prop(id, walk.end())
}

// Stops a gliding prop where it is. One that the arrows sent goes on, so that they can undo that.
pub fn catch_prop(id: PropId) {
  if @world.props.is_gliding(id) and @last_walks[id]?.end() != @world.props.goal(id) {
    send_prop(id, @world.props.place(id))
  }
}

pub fn send_prop(id: PropId, goal: Vec2) {
  before = @world.props.goal(id)
  @world.props.send(id, goal)
  if @world.props.goal(id) != before { @has_parted_pads = false }
}

pub fn grow_pad(pad: PadId) { @world.props.grow(pad) }

// Free play's layout with the dividers up or down. `layout` only catches up at the next frame.
fn free_layout(has_dividers: Bool) -> Layout {
  (width, height) = measure(@screen else panic("the pond has no canvas"))
  Layout(width, height, if has_dividers { 3 } else { 1 })
}

// What the viewer has arranged, in the shape that the pens have with the dividers down.
pub fn current_setup() -> Setup {
  divided = free_layout(true)
  @world.setup(Shape { width: divided.pen_width, height: divided.pen_height })
}

pub fn dividers_would_part_pads() -> Bool {
  not @is_divided
    and @world.props.would_part(free_layout(false).pen_size(), free_layout(true).pen_size())
}

pub fn lower_dividers_and_warn() { (@is_divided, @has_parted_pads) = (true, true) }

pub fn start_trial(setup: Setup) {
  started = Trial(setup)
  (@companies, @is_divided, @has_parted_pads) = (setup.companies.list(), true, false)
  @world = started.world
  @trial = started
}

// The work is done on another core, a third of a round at a time so that its progress shows. If no
// worker can be loaded, as on a device that has gone offline, the page does it between its frames.
pub action skip_to_result() {
  skip if running

  while @trial is some(before) {
    @trial = await worker.run(() => before.after(300)) else break
    finish_trial_if_over()
  }

  while @is_locked {
    await sleep(1ms)
    if edit @trial is some(trial) { trial.run(10) }
    finish_trial_if_over()
  }
}

pub fn stop_trial() {
  skip_to_result.stop()
  end_trial()
}

// Free play restarts with the trial's fish, props and trees.
fn end_trial() {
  ended = @trial.take() else return
  @world = ended.world
  if @screen is some(canvas) { fit_to(canvas) }
  restart()
}

fn finish_trial_if_over() {
  outcome = @trial?.outcome() else return
  end_trial()
  notes.record(outcome)
}

// Runs the world on a canvas, until the task that called it stops.
pub fn play(canvas: HTMLCanvasElement) {
  var last_frame = await Window.next_frame(), dusk: F32 = 0, water_time = 0.0
  loop {
    now = await Window.next_frame()
    fit_to(canvas)
    seconds = F32(now - last_frame) / 1000
    last_frame = now
    advance(seconds)
    if @pace != :paused { water_time += seconds }
    dusk = saturate(dusk + (if @is_long_exposure { seconds } else { -seconds }) * 2)
    if @trial is some(trial) {
      show(canvas, trial.world, trial.lag(), F32(water_time), dusk)
    } else {
      show(canvas, @world, @world.lag(), F32(water_time), dusk)
    }
  }
}

fn advance(seconds: F32) {
  if edit @trial is some(trial) {
    if not skip_to_result.running { trial.advance(seconds, @pace) }
  } else {
    @world.advance(seconds, @pace)
  }

  finish_trial_if_over()
}

fn show(canvas: HTMLCanvasElement, shown: World, lag: F32, time: F32, dusk: F32) {
  pixel_ratio = F32(canvas.width) / F32(max(canvas.client_width, 1))
  fish_scale = minnows.scale_for(1 / (@layout.pixel_size() * pixel_ratio))
  scene = Scene { layout: @layout, light: shown.light(), lag, fish_scale, time, dusk }
  scene.draw(canvas, shown)
}

fn fit_to(canvas: HTMLCanvasElement) {
  (width, height) = measure(canvas)
  if @trial is some(trial) {
    @layout = Layout.keeping(trial.setup.shape, width, height)
  } else {
    @layout = Layout(width, height, if @is_divided { 3 } else { 1 })
    @world.resize(@layout.pen_size())
  }
}

fn measure(canvas: HTMLCanvasElement) -> (graphics.Extent, graphics.Extent) {
  graphics.resize_to_display(canvas, most_pixels: 3_000_000)
  (canvas.width.clamp(1, 16384), canvas.height.clamp(1, 16384))
}
