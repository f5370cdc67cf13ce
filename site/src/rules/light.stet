// The pattern of light on the floor of a pen. The fish and the shaders both ask `Light.at`, so the
// shade that the viewer sees is the shade that the fish feel.
import shading { Vec2, direction, floor, mix, noise, saturate, sin, smoothstep, vec2 }

// Open water gets this much light. Deep shade is near 0.0, and the lens's beam is 1.0.
pub const open_sun: F32 = 0.75

pub const pad_count = 4
pub const bough_count = 3

// The sun isn't quite overhead, so a pad's shadow lies this far from the pad.
pub const slant = vec2(1.5, 2.0)

pub data Disc { center: Vec2, radius: F32 }

// The shadow of a leafy branch. `density` runs from 0.0, for no shadow at all, to 1.0.
pub data Bough { center: Vec2, radius: F32, density: F32 }

// `time` is in seconds, and stirs the leaves.
pub data Light { boughs: [Bough; bough_count], pads: [Disc; pad_count], lens: Disc, time: F32 }

// How much light reaches a spot. The lens burns through the trees' shade, but not through a pad.
pub fn Light.at(self, spot: Vec2) -> F32 {
  var light = @above_pads(spot)
  for pad in @pads {
    distance = (spot - pad.center - slant).length()
    light *= 1 - 0.95 * smoothstep(pad.radius * 1.3, pad.radius * 0.75, distance)
  }

  light
}

// How much light reaches the surface, where the pads float.
pub fn Light.above_pads(self, spot: Vec2) -> F32 {
  mix(open_sun * (1 - 0.94 * @tree_shade(spot)), 1, @beam(spot))
}

// How far a spot is inside the lens's beam, from 0.0 to 1.0.
pub fn Light.beam(self, spot: Vec2) -> F32 {
  smoothstep(@lens.radius * 1.1, @lens.radius * 0.75, (spot - @lens.center).length())
}

// A bough's shadow is solid in the middle, and thins out into single leaves. That makes the light
// at any one spot a poor guide to where the deep shade is.
fn Light.tree_shade(self, spot: Vec2) -> F32 {
  ragged = 0.75 + 0.5 * noise(spot * 0.09 + vec2(@time * 0.03, 0))
  var cover: F32 = 0
  for bough in @boughs {
    reach = (spot - bough.center).length() * ragged / bough.radius
    cover = max(cover, bough.density * smoothstep(1.7, 0.25, reach))
  }

  if cover == 0 { return 0 }
  var gaps = 1 - cover * cover
  for layer in 0..4 {
    gaps *= 1 - 0.5 * leaf_shadow(spot, F32(layer), cover, @time)
  }

  1 - gaps
}

// Each layer of foliage is a tilted grid with one leaf in each cell. The thicker the cover, the
// more of those leaves show.
fn leaf_shadow(spot: Vec2, layer: F32, cover: F32, time: F32) -> F32 {
  sway = vec2(sin(time * 0.7 + layer * 2 + spot.y * 0.06), sin(time * 0.5 + layer + spot.x * 0.05))
  on_grid = (spot + sway * 0.6).rotate(direction(layer * 1.1 + 0.4)) / (4.2 + layer * 0.5)
  cell = on_grid.map(floor)
  chance = noise(cell + vec2(layer * 31, 7))
  on_leaf = (on_grid - cell - 0.5).rotate(direction(chance * 90))
  outline = on_leaf.y.abs() + on_leaf.x * on_leaf.x - 0.22
  smoothstep(0.05, -0.07, outline) * saturate((cover * 1.6 - chance) * 4)
}
