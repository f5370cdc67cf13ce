// The things that the viewer moves: the lily pads and the lens. There's one set of them, which
// shows in every pen. A place runs from (0, 0) to (1, 1) across a pen, so it survives a change of
// the pen's shape.
import shading { Vec2, exp, vec2 }
import ./ripples { Ripples }
import ./rules/fish { keep_inside }
import ./rules/light { Disc, pad_count }

// The pads come first, and each prop is drawn over the ones before it.
pub type PropId = Int where 0 <= it <= pad_count
pub type PadId = Int where 0 <= it < pad_count
pub const lens: PropId = pad_count

pub type Place = Vec2 where 0 <= it.x <= 1 and 0 <= it.y <= 1
pub type Places = [Place; pad_count + 1]

// As a percentage of the pad's first width.
pub type PadSize = Int where it is 100 | 150 | 200 | 250
pub type PadSizes = [PadSize; pad_count]

// A prop glides from its `place` toward its `goal`.
data Prop { place: Vec2, goal: Vec2 }

const first_radii: [F32; pad_count + 1] = [5.6, 3.8, 4.6, 3.2, 8]

pub type Props {
  all: [Prop; pad_count + 1],
  pub readonly pad_sizes: PadSizes = [100; pad_count],
  pub readonly ripples: Ripples = Ripples(),
}

pub fn Props.new() -> Props {
  Props {
    all: [
      resting(vec2(0.82, 0.7)),
      resting(vec2(0.66, 0.8)),
      resting(vec2(0.14, 0.2)),
      resting(vec2(0.87, 0.2)),
      resting(vec2(0.55, 0.3)),
    ],
  }
}

pub fn Props.resting_at(places: Places, pad_sizes: PadSizes) -> Props {
  claim result.pad_sizes == pad_sizes

  var props = Props { ..Props(), pad_sizes }
  for id, place in places { props.all[id] = resting(place) }
  props
}

// Where the props will come to rest.
pub fn Props.goals(self) -> Places {
  var places: Places = [Vec2.zero(); pad_count + 1]
  for id, prop in @all { places[id] = prop.goal }
  places
}

fn resting(place: Vec2) -> Prop { Prop { place, goal: place } }

// Where a prop is in a pen of this size.
pub fn Props.disc(self, id: PropId, pen_size: Vec2) -> Disc {
  claim identical(result.center, @place(id) * pen_size)
  claim identical(result.radius, @radius(id))

  Disc { center: @all[id].place * pen_size, radius: @radius(id) }
}

fn Props.radius(self, id: PropId) -> F32 {
  // The lens keeps its size, and a pad at 100% has its first one to the last bit.
  claim if id == lens or @pad_sizes[id] == 100 { result == first_radii[id] }
  claim if id != lens and @pad_sizes[id] == 150 { result == first_radii[id] * 1.5 }
  claim if id != lens and @pad_sizes[id] == 200 { result == first_radii[id] * 2 }
  claim if id != lens and @pad_sizes[id] == 250 { result == first_radii[id] * 2.5 }

  if id == lens { first_radii[id] } else { first_radii[id] * (F32(@pad_sizes[id]) / 100) }
}

table size_after(size: PadSize) -> PadSize {
  100  => 150
  150  => 200
  200  => 250
  else => 100
}

pub fn Props.grow(edit self, pad: PadId) {
  claim @pad_sizes[pad] == if old @pad_sizes[pad] == 250 { 100 } else { old @pad_sizes[pad] + 50 }

  // Nothing moves, and no other prop changes its size.
  claim identical(@all, old @all)
  claim every other: PropId { other == pad or @radius(other) == old @radius(other) }

  @pad_sizes[pad] = size_after(@pad_sizes[pad])
}

pub fn Props.place(self, id: PropId) -> Vec2 { @all[id].place }

pub fn Props.goal(self, id: PropId) -> Vec2 { @all[id].goal }

// A glide never quite ends, so this leaves out its last few pixels.
pub fn Props.is_gliding(self, id: PropId) -> Bool { (@goal(id) - @place(id)).length() > 0.004 }

// The prop that's at a place. A pad wins over the lens, so that it can be pulled from under the
// glass.
pub fn Props.find(self, place: Vec2, pen_size: Vec2) -> PropId? {
  // A press inside a pad's circle takes that pad, or the upper one where circles overlap.
  claim every pad: PadId {
    if @encloses(pad, place, pen_size)
        and every upper: PadId { upper <= pad or not @encloses(upper, place, pen_size) } {
      result == pad
    }
  }

  // It only takes a prop that it's on or near, and a near miss of a pad still takes a pad.
  claim if result is some(id) { @is_on_or_near(id, place, pen_size) }
  claim if any pad: PadId { @is_on_or_near(pad, place, pen_size) } {
    result is some(id) and id != lens
  }

  for id in reverse 0..pad_count {
    if @encloses(id, place, pen_size) { return id }
  }

  for id in reverse 0..pad_count {
    if @is_on_or_near(id, place, pen_size) { return id }
  }

  if @is_on_or_near(lens, place, pen_size) { lens } else { none }
}

fn Props.encloses(self, id: PropId, place: Vec2, pen_size: Vec2) -> Bool {
  @distance(id, place, pen_size) < @radius(id)
}

// There's a little slack, for a finger.
fn Props.is_on_or_near(self, id: PropId, place: Vec2, pen_size: Vec2) -> Bool {
  @distance(id, place, pen_size) < @radius(id) + 1
}

// From a prop's middle, in the world's units.
fn Props.distance(self, id: PropId, place: Vec2, pen_size: Vec2) -> F32 {
  ((place - @all[id].place) * pen_size).length()
}

// Whether two pads that overlap in a pen of one size wouldn't in a pen of the other.
pub fn Props.would_part(self, before: Vec2, after: Vec2) -> Bool {
  any a in 0..pad_count {
    any b in 0..a { @overlap(a, b, before) and not @overlap(a, b, after) }
  }
}

// This goes by their whole circles, at the places where they'll come to rest.
fn Props.overlap(self, a: PadId, b: PadId, pen_size: Vec2) -> Bool {
  ((@all[a].goal - @all[b].goal) * pen_size).length() < @radius(a) + @radius(b)
}

// A prop can't be sent out of the pen, where nobody could reach it again.
pub fn Props.send(edit self, id: PropId, goal: Vec2) {
  claim @pad_sizes == old @pad_sizes

  @all[id].goal = keep_inside(goal, vec2(1, 1))
}

// The ring spreads from the prop's rim, and shows that it has been picked.
pub fn Props.make_ring(edit self, id: PropId) { @ripples.stir(u8(id), @all[id].place, @radius(id)) }

// The lens is in the air, so it's quicker than a pad, and leaves no wake.
pub fn Props.glide(edit self, seconds: F32) {
  claim @pad_sizes == old @pad_sizes

  for id in 0..@all.size {
    eagerness: F32 = if id == lens { 16 } else { 8 }
    if id != lens and @is_gliding(id) { @ripples.stir(u8(id), @place(id), @radius(id)) }
    edit prop = @all[id]
    prop.place = prop.goal.mix(prop.place, exp(-eagerness * seconds))
  }

  @ripples.spread(seconds)
}
