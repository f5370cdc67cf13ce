// The things that the viewer moves: the lily pads and the lens. There's one set of them, which
// shows in every pen. A place runs from (0, 0) to (1, 1) across a pen, so it survives a change of
// the pen's shape.
import shading { Vec2, exp, vec2 }
import ./ripples { Ripples }
import ./rules/fish { keep_inside }
import ./rules/light { Disc, pad_count }

// The pads come first, and each prop is drawn over the ones before it.
pub type PropId = Int where 0 <= it <= pad_count
pub const lens: PropId = pad_count

pub type Place = Vec2 where 0 <= it.x <= 1 and 0 <= it.y <= 1
pub type Places = [Place; pad_count + 1]

// A prop glides from its `place` toward its `goal`.
data Prop { place: Vec2, goal: Vec2, radius: F32 }

pub type Props { all: [Prop; pad_count + 1], pub readonly ripples: Ripples = Ripples() }

pub fn Props.new() -> Props {
  Props {
    all: [
      resting(vec2(0.82, 0.7), 5.6),
      resting(vec2(0.66, 0.8), 3.8),
      resting(vec2(0.14, 0.2), 4.6),
      resting(vec2(0.87, 0.2), 3.2),
      resting(vec2(0.55, 0.3), 8),
    ],
  }
}

pub fn Props.resting_at(places: Places) -> Props {
  var props = Props()
  for id, place in places { props.all[id] = resting(place, props.all[id].radius) }
  props
}

// Where the props will come to rest.
pub fn Props.goals(self) -> Places {
  var places: Places = [Vec2.zero(); pad_count + 1]
  for id, prop in @all { places[id] = prop.goal }
  places
}

fn resting(place: Vec2, radius: F32) -> Prop { Prop { place, goal: place, radius } }

// Where a prop is in a pen of this size.
pub fn Props.disc(self, id: PropId, pen_size: Vec2) -> Disc {
  claim identical(result.center, @place(id) * pen_size)

  Disc { center: @all[id].place * pen_size, radius: @all[id].radius }
}

pub fn Props.place(self, id: PropId) -> Vec2 { @all[id].place }

// The prop that's at a place. A pad wins over the lens, so that it can be pulled from under the
// glass.
pub fn Props.find(self, place: Vec2, pen_size: Vec2) -> PropId? {
  for id in reverse 0..pad_count {
    if @covers(id, place, pen_size) { return id }
  }

  if @covers(lens, place, pen_size) { lens } else { none }
}

// There's a little slack, for a finger.
fn Props.covers(self, id: PropId, place: Vec2, pen_size: Vec2) -> Bool {
  ((place - @all[id].place) * pen_size).length() < @all[id].radius + 1
}

// A prop can't be sent out of the pen, where nobody could reach it again.
pub fn Props.send(edit self, id: PropId, goal: Vec2) {
  @all[id].goal = keep_inside(goal, vec2(1, 1))
}

pub fn Props.nudge(edit self, id: PropId, by: Vec2) { @send(id, @all[id].goal + by) }

// Makes a ring around a prop, to show that it has been picked.
pub fn Props.tap(edit self, id: PropId) { @ripples.stir(@all[id].place, @all[id].radius) }

// The lens is in the air, so it's quicker than a pad, and leaves no wake.
pub fn Props.glide(edit self, seconds: F32) {
  for id in 0..@all.size {
    eagerness: F32 = if id == lens { 16 } else { 8 }
    edit prop = @all[id]
    if id != lens and (prop.goal - prop.place).length() > 0.004 {
      @ripples.stir(prop.place, prop.radius)
    }

    prop.place = prop.goal.mix(prop.place, exp(-eagerness * seconds))
  }

  @ripples.spread(seconds)
}
