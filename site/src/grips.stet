// Which pointer is holding which prop. A point runs from (0, 0) to (1, 1) across the canvas.
import shading { Vec2 }
import ./layout { Layout }
import ./props { PropId, Props, lens }

// `offset` goes from the pointer to the prop's center, in the world's units. A drag belongs to the
// pen of `layout` that it began in, so a prop doesn't jump when the pointer crosses a divider.
// `still_at` is the point where the prop was touched, until the pointer moves from there.
data Grip { prop: PropId, pen: Size, layout: Layout, offset: Vec2, still_at: Vec2? }

// What a pointer is doing to its prop. One that was pressed on the prop only touches it, until it
// moves. One that has moved, or was pressed on open water, pulls it to a place.
pub type Hold = touch(PropId) | pull(PropId, goal: Vec2)

// The key is the pointer's id.
pub type Grips { held: Map<Int, Grip> = Map() }
  // No two pointers ever pull at one prop.
  claim every a, left in @held {
    every b, right in @held { a == b or left.prop != right.prop }
  }

pub fn Grips.new() -> Grips { Grips {} }

pub fn Grips.is_empty(self) -> Bool { @held.size == 0 }

pub fn prop_at(point: Vec2, layout: Layout, props: Props) -> PropId? {
  props.find(layout.place_in(layout.pen_at(point), point), layout.pen_size())
}

// Takes hold of the prop that's at a point, unless another pointer has it. On open water, it takes
// the lens by its center.
pub fn Grips.press(edit self, pointer: Int, point: Vec2, layout: Layout, props: Props) {
  spec wanted = prop_at(point, layout, props) else lens

  // It gets the prop whenever that's free, and every other pointer keeps what it has.
  claim if every _, grip in old @held { grip.prop != wanted } { @held.get(pointer)?.prop == wanted }
  claim every other, grip in old @held {
    other == pointer or identical(@held.get(other), some(grip))
  }

  @release(pointer)
  (pen, touched) = (layout.pen_at(point), prop_at(point, layout, props))
  prop = touched else lens
  if @held.any((_, grip) => grip.prop == prop) { return }

  offset = touched.map(id => props.place(id) - layout.place_in(pen, point)) else Vec2.zero()
  still_at = touched.map(_ => point)
  @held[pointer] = Grip { prop, pen, layout, offset: offset * layout.pen_size(), still_at }
}

// Notes where a pointer is now. It's none if the pointer holds nothing.
pub fn Grips.follow(edit self, pointer: Int, point: Vec2, layout: Layout) -> Hold? {
  edit grip = try @held.get(pointer)
  if grip.still_at != point { grip.still_at = none }

  // If the pens have moved since, the drag carries on in the one that's under the pointer.
  if grip.layout != layout { (grip.pen, grip.layout) = (layout.pen_at(point), layout) }

  if grip.still_at is not none { return :touch(grip.prop) }
  :pull(grip.prop, layout.place_in(grip.pen, point) + grip.offset / layout.pen_size())
}

pub fn Grips.release(edit self, pointer: Int) { _ = @held.swap_remove(pointer) }
