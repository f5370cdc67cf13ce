// The page's state, and the frames that move it on. The world is all on the CPU, so it outlasts a
// GPU that's lost.
import browser
import graphics
import shading { Vec2, saturate }
import ./draw/scene { Scene }
import ./layout { Layout }
import ./pacing { Pace }
import ./props { PropId }
import ./rules/pen { Company }
import ./world { World }

pub var companies: List<Company> = [:lone, :small_groups, :school]

pub var pace: Pace = if Window.matches_media("(prefers-reduced-motion: reduce)") {
  :paused
} else {
  :normal
}

pub var is_divided = false
pub var is_long_exposure = false
pub var world = World(@companies)
pub var layout = Layout(1600, 900, 1)

// The world changes at every frame, and this only twice a second.
pub live ledger = @world.ledger

pub fn restart() { @world.restart(@companies) }

pub fn set_company(pen: Size, company: Company) {
  @companies[pen] = company
  restart()
}

pub fn toggle_pace(wanted: Pace) {
  @pace = if @pace == wanted { :normal } else { wanted }
}

pub fn toggle_trees() { @world.has_trees = not @world.has_trees }

pub fn toggle_dividers() { @is_divided = not @is_divided }

pub fn toggle_long_exposure() { @is_long_exposure = not @is_long_exposure }

pub fn tap_prop(id: PropId) { @world.props.tap(id) }

pub fn nudge_prop(id: PropId, by: Vec2) { @world.props.nudge(id, by) }

pub fn send_prop(id: PropId, goal: Vec2) { @world.props.send(id, goal) }

// Runs the world on a canvas, until the task that called it stops.
pub fn play(canvas: HTMLCanvasElement) {
  var last_frame = await Window.next_frame(), dusk: F32 = 0, water_time = 0.0
  loop {
    now = await Window.next_frame()
    fit_to(canvas)
    seconds = F32(now - last_frame) / 1000
    last_frame = now
    @world.advance(seconds, @pace)
    if @pace != :paused { water_time += seconds }
    dusk = saturate(dusk + (if @is_long_exposure { seconds } else { -seconds }) * 2)
    show(canvas, @world, F32(water_time), dusk)
  }
}

fn show(canvas: HTMLCanvasElement, shown: World, time: F32, dusk: F32) {
  scene = Scene { layout: @layout, light: shown.light(), lag: shown.lag(), time, dusk }
  scene.draw(canvas, shown)
}

fn fit_to(canvas: HTMLCanvasElement) {
  graphics.resize_to_display(canvas, most_pixels: 3_000_000)
  (width, height) = (canvas.width.clamp(1, 16384), canvas.height.clamp(1, 16384))
  @layout = Layout(width, height, if @is_divided { 3 } else { 1 })
  @world.resize(@layout.pen_size())
}
