// Where the arrow keys have taken a prop. The steps are counted, because a float that has a step
// added and then taken away needn't be what it was, and a trial's counts can turn on its last bit.
import shading { Vec2, vec2 }

// In the world's units.
const stride: F32 = 3

pub table Arrow | across: Int | along: Int {
  left          | -1          | 0
  right         | 1           | 0
  up            | 0           | -1
  down          | 0           | 1
}

// `start` runs from (0, 0) to (1, 1) across a pen. `across` counts the steps right from there, less
// those left, and `along` the steps down, less those up.
pub type Walk { start: Vec2, pen_size: Vec2, across: Int = 0, along: Int = 0 }

// Takes a step from the place that a prop is going to. That continues its last walk, unless a wall
// or anything else has since moved it, or the pens have changed shape.
pub fn step(last: Walk?, from: Vec2, pen_size: Vec2, arrow: Arrow) -> Walk {
  walk = if last is some(known) and known.end() == from and known.pen_size == pen_size {
    known
  } else {
    Walk { start: from, pen_size }
  }

  Walk { ..walk, across: walk.across + arrow.across, along: walk.along + arrow.along }
}

// It may be beyond a wall.
pub fn Walk.end(self) -> Vec2 {
  vec2(stepped(@start.x, @across, @pen_size.x), stepped(@start.y, @along, @pen_size.y))
}

// Multiplying would round differently, and the keys that made a saved entry would no longer give
// its counts.
fn stepped(start: F32, steps: Int, side: F32) -> F32 {
  var place = start
  for _ in 0..steps.abs() {
    place += (if steps < 0 { -stride } else { stride }) / side
  }

  place
}
