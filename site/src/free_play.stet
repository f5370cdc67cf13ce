// The pond that the viewer arranges, which runs whenever no trial does. It's all on the CPU, so it
// outlasts a GPU that's lost.
import shading { Vec2 }
import ./props { PadId, PropId }
import ./rules/pen { Company }
import ./screen
import ./switches
import ./world { World }

pub var companies: List<Company> = [:lone, :small_groups, :school]
pub var world = World(@companies)

pub fn restart() { @world.restart(@companies) }

pub fn set_company(pen: Size, company: Company) {
  @companies[pen] = company
  restart()
}

pub fn toggle_trees() { @world.has_trees = not @world.has_trees }

pub fn make_ring(id: PropId) { @world.props.make_ring(id) }

pub fn send_prop(id: PropId, goal: Vec2) {
  before = @world.props.goal(id)
  @world.props.send(id, goal)
  if @world.props.goal(id) != before { switches.end_warning() }
}

pub fn grow_pad(pad: PadId) { @world.props.grow(pad) }

// Gives up the viewer's fish, props and trees for a trial's.
pub fn adopt(take other: World) {
  @companies = other.pond.pens.map(pen => pen.company)
  @world = other
}

pub fn fit_to_screen() {
  screen.lay_out_free_play(switches.is_divided)
  @world.resize(screen.layout.pen_size())
}

// Moves on by the time that one frame took.
pub fn advance(seconds: F32) {
  fit_to_screen()
  @world.advance(seconds, switches.pace)
}
