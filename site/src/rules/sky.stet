// The boughs above the pond. Their shadows drift about, and take turns to deepen and fade, so no
// fish can rest for long.
import math { tau }
import shading { Vec2, sin, smoothstep, vec2 }
import ./light { Bough, bough_count }

const bough_radius: F32 = 20

// It takes this long for every bough to have its turn.
const cycle_seconds: F32 = 130

// Each bough's shadow at a time in seconds, in a pen of this size. `leafiness` runs from 0.0, for a
// clear sky, to 1.0.
pub fn boughs_at(time: F32, pen_size: Vec2, leafiness: F32) -> [Bough; bough_count] {
  var boughs = [Bough { center: Vec2.zero(), radius: bough_radius, density: 0 }; bough_count]
  for k in 0..bough_count {
    n = F32(k)
    wander =
      vec2(sin(time * (0.031 + n * 0.007) + n * 2.1 - 0.9), sin(time * (0.043 - n * 0.006) + n * 4))
    turn = sin((time / cycle_seconds - n / bough_count) * tau + 1.2)
    boughs[k].center = pen_size * (wander * 0.33 + 0.5)
    boughs[k].density = smoothstep(-0.05, 0.5, turn) * leafiness
  }

  boughs
}
