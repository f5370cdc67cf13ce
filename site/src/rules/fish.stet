// One fish. It knows how bright its own spot is, and that sets its speed and nothing else.
import shading { Vec2, vec2 }
import ./light { Light }

pub const steps_per_second = 30

// As a percentage of the lens's beam. Open sun is 75.
pub type Brightness = Int where 0 <= it <= 100

// Anywhere that gets less than half of the open sun counts as shade.
pub const darkest_exposure = 38

// In hundredths of a unit for each second. A fish is about a unit and a half long.
pub type Speed = Int where 1 <= it <= 2000

// Where a fish is and which way it faces, which is all that its companions can see of it.
// `heading` is 1.0 long. The steering reads all of this, so nothing about the light belongs here.
pub data Pose { spot: Vec2, heading: Vec2 }

// How many steps were spent in shade, and how many exposed.
pub data Tally { shade: Int = 0, exposure: Int = 0 }

pub fn Tally.count(edit self, brightness: Brightness) {
  if brightness < darkest_exposure { @shade += 1 } else { @exposure += 1 }
}

// `brightness` is what it felt at its last step.
pub data Fish { pose: Pose, brightness: Brightness = 0, tally: Tally = Tally {} }

// `level` is an amount of light from 0.0 to 1.0.
pub fn brightness_of(level: F32) -> Brightness {
  // It's the level in whole percents, rounded down, with a little room for an F32's own rounding.
  claim if 0 <= level <= 1 { -0.001 <= F64(level) * 100 - F64(result) <= 1.001 }

  (level * 100).to_int_clamped(0, 100)
}

pub fn speed_in(brightness: Brightness) -> Speed { 200 + 13 * brightness }

pub proof fn brighter_is_faster(dim: Brightness, bright: Brightness) {
  claim if dim < bright {
    speed_in(dim) < speed_in(bright) and stride_in(dim) < stride_in(bright)
  }

  // No shade is so deep that a fish stops in it for good.
  claim stride_in(dim) > 0.05
}

// How far a fish swims in one step.
pub fn stride_in(brightness: Brightness) -> F32 {
  F32(speed_in(brightness)) / F32(100 * steps_per_second)
}

// Takes one step along `heading`, in a pen of this size. A wall stops a fish and doesn't turn it,
// since a bounce would come sooner in the sun, and so would let the light set a heading.
pub fn Fish.swim(edit self, heading: Vec2, brightness: Brightness, pen_size: Vec2) {
  claim identical(@pose.heading, heading)
  claim @brightness == brightness and @has_swum(old self, pen_size)
  claim if brightness < darkest_exposure {
    @tally.shade == old @tally.shade + 1 and @tally.exposure == old @tally.exposure
  } else {
    @tally.shade == old @tally.shade and @tally.exposure == old @tally.exposure + 1
  }

  spot = keep_inside(@pose.spot + heading * stride_in(brightness), pen_size)
  @pose = Pose { spot, heading }
  @brightness = brightness
  @tally.count(brightness)
}

// Says that a fish has felt the light at the spot where it was before, and has added one count for
// it: to its shade if the spot was dark, and otherwise to its exposure.
pub spec fn Fish.has_felt(self, light: Light, before: Fish) -> Bool {
  shade = if @brightness < darkest_exposure { 1 } else { 0 }
  @brightness == brightness_of(light.at(before.pose.spot))
    and @tally.shade == before.tally.shade + shade
    and @tally.exposure == before.tally.exposure + 1 - shade
}

// Says that a fish has moved straight along its new heading, by the stride that its brightness
// gives it, unless a wall was in the way.
pub spec fn Fish.has_swum(self, before: Fish, pen_size: Vec2) -> Bool {
  identical(
    @pose.spot,
    keep_inside(before.pose.spot + @pose.heading * stride_in(@brightness), pen_size),
  )
}

pub spec fn Fish.is_inside(self, pen_size: Vec2) -> Bool {
  0 <= @pose.spot.x <= pen_size.x and 0 <= @pose.spot.y <= pen_size.y
}

// The nearest spot that's in a pen of this size.
pub fn keep_inside(spot: Vec2, size: Vec2) -> Vec2 {
  claim if size.x >= 0 and size.y >= 0 { 0 <= result.x <= size.x and 0 <= result.y <= size.y }
  claim if 0 <= spot.x <= size.x and 0 <= spot.y <= size.y { result == spot }

  // A wall only holds a fish back. It never carries one along itself, or across the pen.
  claim if size.x >= 0 and size.y >= 0 {
    is_held_back(result.x, spot.x, size.x) and is_held_back(result.y, spot.y, size.y)
  }

  vec2(keep_within(spot.x, size.x), keep_within(spot.y, size.y))
}

spec fn is_held_back(kept: F32, x: F32, limit: F32) -> Bool {
  (if x < 0 { kept == 0 })
    and (if 0 <= x <= limit { kept == x })
    and (if x > limit { kept == limit })
}

// Unlike `clamp`, this doesn't let a NaN through.
fn keep_within(x: F32, limit: F32) -> F32 {
  if x > limit { limit } else if x >= 0 { x } else { 0 }
}
