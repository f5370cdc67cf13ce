// Moving the props and growing the pads, by a mouse, by several fingers at once or by the keys.
import shading { Vec2, vec2 }
import ./clicks { Clicks, Touch }
import ./free_play
import ./grips { Grips, prop_at }
import ./props { PadId, PropId }
import ./screen
import ./switches
import ./trials
import ./walks { Arrow, Walk }

var grips = Grips()
var clicks = Clicks()

// Each prop has one. They outlast a trial, so that arrows on either side of it cancel out.
var last_walks: [Walk?; props.lens + 1] = [none; props.lens + 1]

// This is the one that the arrow keys move, and that G grows.
var chosen: PropId = props.lens

pub var has_moved_anything = false
pub var is_over_prop = false
pub live is_dragging = not @grips.is_empty()

// A pen's menu keeps the arrows for as long as it has the focus.
pub fn focus_pond() { Window.focus("pond") }

// A press on a prop makes a ring around it and takes hold of it, and a pad's second press grows it.
// A press on open water takes hold of the lens. `follow` says how a prop that's held moves.
pub fn press(event: PointerEvent) {
  // The browser would do this for a mouse, but not for a finger that drags.
  focus_pond()
  if event.button != 0 or trials.is_running { return }
  touched = prop_under(event)
  if touched is some(prop) { free_play.make_ring(prop) }
  @grips.press(event.id, on_canvas(event), screen.layout, free_play.world.props)
  @clicks.cancel(event.id)
  @has_moved_anything = true
  follow(event)

  // This comes after the grip, or a pad that shrinks from under the pointer would call the lens.
  pad = PadId.of(touched else return) else return
  if @clicks.press(pad, touch_of(event)) { free_play.grow_pad(pad) }
}

pub fn follow(event: PointerEvent) {
  @clicks.follow(touch_of(event))
  match @grips.follow(event.id, on_canvas(event), screen.layout) {
    some(:pull(prop, goal)) => free_play.send_prop(prop, goal)
    some(:touch(prop)) => stop_gliding(prop)
    none => @is_over_prop = not trials.is_running and prop_under(event) is not none
  }
}

// A prop that the arrows sent glides on, so that the opposite arrows can still undo its steps.
fn stop_gliding(prop: PropId) {
  all = free_play.world.props
  is_sent_by_arrows = @last_walks[prop] is some(walk) and walk.leads_to(all.goal(prop))
  if all.is_gliding(prop) and not is_sent_by_arrows { free_play.send_prop(prop, all.place(prop)) }
}

pub fn release(event: PointerEvent) {
  @grips.release(event.id)
  @clicks.release(touch_of(event))
}

pub fn cancel(event: PointerEvent) {
  @grips.release(event.id)
  @clicks.cancel(event.id)
}

pub fn release_all() {
  (@grips, @clicks, @is_over_prop) = (Grips(), Clicks(), false)
}

pub fn choose_next() {
  @chosen = if @chosen == props.lens { 0 } else { @chosen + 1 }
  free_play.make_ring(@chosen)
}

// The lens keeps its size.
pub fn grow_chosen() {
  if PadId.of(@chosen) is some(pad) { free_play.grow_pad(pad) }
}

pub fn nudge(arrow: Arrow) {
  @has_moved_anything = true

  // `screen.layout` won't do, since the dividers may have moved since the last frame.
  pen_size = screen.free_layout(switches.is_divided).pen_size()
  walk = walks.step(@last_walks[@chosen], free_play.world.props.goal(@chosen), pen_size, arrow)
  @last_walks[@chosen] = walk
  free_play.send_prop(@chosen, walk.end())
}

fn prop_under(event: PointerEvent) -> PropId? {
  prop_at(on_canvas(event), screen.layout, free_play.world.props)
}

// It has the event's own time, since a busy page can hear two presses late and all at once.
fn touch_of(event: PointerEvent) -> Touch {
  Touch { pointer: event.id, x: event.client_x, y: event.client_y, time: event.time_stamp }
}

// From (0, 0) to (1, 1) across the canvas.
fn on_canvas(event: PointerEvent) -> Vec2 {
  vec2(F32(event.x / max(event.width, 1)), F32(event.y / max(event.height, 1)))
}
