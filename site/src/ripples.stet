// Rings on the surface, where something has stirred it. They bend the picture and catch the sun,
// but the fish don't feel them.
import graphics { Fragment }
import shading { Quad, Rgba, Vec2, exp, rgba, sin, smoothstep }

const lifetime: F32 = 2.4

// In the world's units for each second.
const speed: F32 = 5.5

// A ring spreads from the rim of a disc. `place` runs from (0, 0) to (1, 1) across a pen. `source`
// says what made it.
pub data Ring { source: u8, place: Vec2, radius: F32, age: F32 = 0 }

pub type Ripples { pub readonly rings: List<Ring> }

pub fn Ripples.new() -> Ripples { Ripples { rings: [] } }

// Something that keeps moving makes a ring every so often, and not one at each frame.
pub fn Ripples.stir(edit self, source: u8, place: Vec2, radius: F32) {
  if @rings.any(ring => ring.source == source and ring.age < 0.16) { return }
  @rings.push(Ring { source, place, radius })
}

pub fn Ripples.spread(edit self, seconds: F32) {
  for edit ring in @rings { ring.age += seconds }
  @rings.retain(ring => ring.age < lifetime)
}

pub fn Ring.quad(self, pen_size: Vec2) -> Quad {
  Quad.square(@place * pen_size, @radius + @age * speed + 3)
}

// The slope of the surface, in the red and green channels.
pub fn Ring.slope_at(self, pixel: Fragment, pen_size: Vec2) -> Rgba {
  offset = pixel.position_2d() - @place * pen_size
  from_crest = offset.length() - @radius - @age * speed
  strength = smoothstep(0, 0.1, @age) * (1 - @age / lifetime).powi(2)
  slope = offset.normalize_or_zero()
    * (sin(from_crest * 3.6) * exp(from_crest * from_crest * -0.6) * strength)
  rgba(slope.x, slope.y, 0, 0)
}
