// The pond and everything above it, as time goes by.
import shading { Vec2, vec2 }
import ./rules/fish { steps_per_second }
import ./rules/light { Disc, Light, pad_count }
import ./rules/pond { PenSize, Pond }
import ./rules/sky

// Places here run from (0, 0) to (1, 1) across a pen, so that they survive a change of its shape.
const first_pads: [Disc; pad_count] = [
  Disc { center: vec2(0.82, 0.7), radius: 5.6 },
  Disc { center: vec2(0.66, 0.8), radius: 3.8 },
  Disc { center: vec2(0.14, 0.2), radius: 4.6 },
  Disc { center: vec2(0.87, 0.2), radius: 3.2 },
]

const first_lens = Disc { center: vec2(0.55, 0.3), radius: 8 }

pub type World {
  pub readonly pond: Pond,
  pads: [Disc; pad_count] = first_pads,
  lens: Disc = first_lens,
  age: Int = 0,
}

pub fn World.new() -> World {
  World { pond: Pond([:lone, :small_groups, :school], vec2(100, 60), 1) }
}

pub fn World.resize(edit self, pen_size: PenSize) {
  if pen_size != @pond.pen_size { @pond.resize(pen_size) }
}

pub fn World.step(edit self) {
  @pond.step(@light())
  @age += 1
}

// The one pattern of light that falls on every pen.
pub fn World.light(self) -> Light {
  (size, time) = (@pond.pen_size, F32(@age) / steps_per_second)
  var pads = @pads
  for edit pad in pads { pad.center *= size }
  lens = Disc { ..@lens, center: @lens.center * size }
  Light { boughs: sky.boughs_at(time, size, 1), pads, lens, time }
}
