// Where the arrow keys have taken a prop. The steps are counted, because a float that has a step
// added and then taken away needn't be what it was, and a trial's counts can turn on its last bit.
import shading { Vec2, vec2 }
import ./props { Place }
import ./rules/pond { PenSize }

// In the world's units.
const stride: F32 = 3

pub table Arrow | rightward: Int | downward: Int {
  left          | -1             | 0
  right         | 1              | 0
  up            | 0              | -1
  down          | 0              | 1
}

// `start` runs from (0, 0) to (1, 1) across a pen. `rightward` counts the steps right from there,
// less those left, and `downward` the steps down, less those up.
pub type Walk { start: Vec2, pen_size: Vec2, rightward: Int = 0, downward: Int = 0 }

// Takes a step from the place that a prop is going to.
pub fn step(last: Walk?, from: Vec2, pen_size: Vec2, arrow: Arrow) -> Walk {
  walk = resumed(last, from, pen_size)
  Walk {
    ..walk,
    rightward: walk.rightward + arrow.rightward,
    downward: walk.downward + arrow.downward,
  }
}

// A prop's last walk goes on if the prop is still on it, and the pens haven't changed shape.
fn resumed(last: Walk?, from: Vec2, pen_size: Vec2) -> Walk {
  if last is some(walk) and walk.leads_to(from) and walk.pen_size == pen_size { return walk }
  Walk { start: from, pen_size }
}

// Whether a prop that's going to `goal` is still on this walk. It isn't if a wall has cut the last
// step short, or anything else has since sent it elsewhere.
pub fn Walk.leads_to(self, goal: Vec2) -> Bool { @end() == goal }

// It may be beyond a wall.
pub fn Walk.end(self) -> Vec2 {
  vec2(stepped(@start.x, @rightward, @pen_size.x), stepped(@start.y, @downward, @pen_size.y))
}

// Multiplying would round differently, and the keys that made a saved entry would no longer give
// its counts.
fn stepped(start: F32, steps: Int, side: F32) -> F32 {
  claim if steps == 0 { identical(result, start) }

  var place = start
  for _ in 0..steps.abs() {
    place += (if steps < 0 { -stride } else { stride }) / side
  }

  place
}

// Presses that cancel out lead back to where they began, whatever their order and whatever walk
// came before, unless the prop meets a wall. This is only a proof, and never runs.
pub fn opposites_cancel(
  last: Walk?,
  from: Place,
  pen_size: PenSize,
  arrows: [Arrow],
) -> ProofOnly<Bool> {
  proved require arrows.sum(arrow => arrow.rightward) == 0
    and arrows.sum(arrow => arrow.downward) == 0
  claim result

  first = resumed(last, from, pen_size)
  var walk = first, place: Vec2 = from
  for done, arrow in arrows {
    invariant identical(walk.start, first.start) and identical(walk.pen_size, first.pen_size)
    invariant walk.rightward == first.rightward + arrows[..done].sum(taken => taken.rightward)
    invariant walk.downward == first.downward + arrows[..done].sum(taken => taken.downward)
    invariant place == walk.end() and (done > 0 or identical(place, from))

    walk = step(if done == 0 { last } else { walk }, place, pen_size, arrow)
    place = Place.of(walk.end()) else return proof_only(true)
  }

  proof_only(place == from)
}
