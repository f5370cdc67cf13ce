// Moving the props, by a mouse, by several fingers at once or by the keys.
import shading { Vec2, vec2 }
import ./layout { PenCount }
import ./props { PropId }
import ./session

// `offset` goes from the pointer to the prop's center. A drag belongs to the pen that it began in,
// so a prop doesn't jump when the pointer crosses a divider. That's one of `pen_count` pens.
data Grip { prop: PropId, pen: Size, pen_count: PenCount, offset: Vec2 }

// The key is the pointer's id.
var grips = Map<Int, Grip>()

// This is the one that the arrow keys move.
var chosen = props.lens

pub var has_moved_anything = false
pub var is_over_prop = false
pub live is_dragging = @grips.size > 0

// Pressing on open water calls the lens over.
pub fn press(event: PointerEvent) {
  if event.button != 0 { return }
  (pen, pen_count) = (session.layout.pen_at(on_canvas(event)), session.layout.pen_count)
  place = session.layout.place_in(pen, on_canvas(event))
  if prop_at(place) is some(prop) {
    @grips[event.id] = Grip {
      prop,
      pen,
      pen_count,
      offset: session.world.props.place(prop) - place,
    }

    session.tap_prop(prop)
  } else {
    @grips[event.id] = Grip { prop: props.lens, pen, pen_count, offset: Vec2.zero() }
  }

  @has_moved_anything = true
  follow(event)
}

pub fn follow(event: PointerEvent) {
  point = on_canvas(event)
  if edit @grips.get(event.id) is some(grip) {
    // If the dividers have moved since, the drag carries on in the pen that's under the pointer.
    if grip.pen_count != session.layout.pen_count {
      (grip.pen, grip.pen_count) = (session.layout.pen_at(point), session.layout.pen_count)
    }

    session.send_prop(grip.prop, session.layout.place_in(grip.pen, point) + grip.offset)
  } else {
    @is_over_prop =
      prop_at(session.layout.place_in(session.layout.pen_at(point), point)) is not none
  }
}

pub fn release(event: PointerEvent) { _ = @grips.swap_remove(event.id) }

pub fn choose_next() {
  @chosen = if @chosen == props.lens { 0 } else { @chosen + 1 }
  session.tap_prop(@chosen)
}

// Each press moves the prop three of the world's units.
pub fn nudge(x: F32, y: F32) {
  @has_moved_anything = true
  session.nudge_prop(@chosen, vec2(x, y) * 3 / session.world.pond.pen_size)
}

fn prop_at(place: Vec2) -> PropId? { session.world.props.find(place, session.world.pond.pen_size) }

// From (0, 0) to (1, 1) across the canvas.
fn on_canvas(event: PointerEvent) -> Vec2 {
  vec2(F32(event.x / max(event.width, 1)), F32(event.y / max(event.height, 1)))
}
