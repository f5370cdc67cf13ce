// Where each fish turns next. It keeps out of its companions' way, lines up with them, stays near
// them and avoids the walls. Nothing here is given the light, a brightness or a speed. The weights
// were found by trying many, and world.tests checks that company still pays.
import shading { Vec2, direction, noise, random, saturate, vec2 }
import ./fish { Pose, steps_per_second }
import ./neighbors { Neighbors, reach }

// A fish moves away from a companion that's closer than this.
const elbow_room: F32 = 1.8

// With this many companions in reach, it doesn't feel lonely at all.
const crowd: F32 = 26

// It can see a companion this far away, and glances at a few of them at each step.
const sight: F32 = 40
const glances = 14

// It starts to turn away from a wall at this distance.
const wall_margin: F32 = 5

// In radians for each step.
const sharpest_turn: F32 = 5.5 / F32(steps_per_second)
const strongest_whim: F32 = 7 / F32(steps_per_second)

// The headings of one group of companions after the next step. `seed` tells the group from others,
// so that each has whims of its own.
pub fn next_headings(group: [Pose], pen_size: Vec2, seed: Int, step: Int) -> List<Vec2> {
  require group.size <= i32.max_value()
  claim result.size == group.size

  neighbors = Neighbors(group)
  offsets = glance_offsets(group.size, step)
  seconds = F32(step % 1_000_000) / F32(steps_per_second)
  List.filled_by(group.size, number => {
    pose = group[number]
    (jostle, loneliness) = feel_neighbors(pose, group, neighbors)
    var wish = pose.heading * 0.3 + jostle + away_from_walls(pose.spot, pen_size)
    for offset in offsets {
      wish += glance(pose, group[(number + offset) % group.size], loneliness) / glances
    }

    whim = noise(vec2(seconds * 1.2, F32(seed) + F32(number))) * 2 - 1
    turn_toward(pose.heading, wish, whim)
  })
}

// At each step, every fish glances at the companions that come this many places after it in the
// list. In a large group, each of them is picked from a different part of the list. In a small one
// there are fewer to look at, so they have less pull between them.
fn glance_offsets(group_size: Int, step: Int) -> List<Int> {
  count = (group_size - 1).clamp(0, glances)
  List.filled_by(count, k => {
    first = k * (group_size - 1) / count
    share = (k + 1) * (group_size - 1) / count - first
    1 + first + (random(step *% glances +% k) * F32(share)).to_int_clamped(0, share - 1)
  })
}

// The way that the companions in reach make a fish want to go, and how lonely it is among them,
// from 0.0 to 1.0.
fn feel_neighbors(pose: Pose, group: [Pose], neighbors: Neighbors) -> (Vec2, F32) {
  var push = Vec2.zero(), flow = Vec2.zero(), count: F32 = 0
  neighbors.each_near(pose.spot, number => {
    other = group[number]
    away = pose.spot - other.spot
    square = away.length_squared()
    if 0 < square < reach * reach {
      count += 1
      flow += other.heading
      push += away * max(1 / square.sqrt() - 1 / elbow_room, 0)
    }
  })

  (push * (1.3 / (1 + push.length())) + flow.normalize_or_zero(), saturate(1 - count / crowd))
}

// A fish turns back for a companion that has fallen behind, and gives way to one that's ahead. So
// when one flank of a school is slow, for whatever reason, the whole school swings around it.
fn glance(pose: Pose, other: Pose, loneliness: F32) -> Vec2 {
  offset = other.spot - pose.spot
  distance = offset.length()
  if not (0 < distance < sight) { return Vec2.zero() }

  toward = offset / distance
  longing = (0.3 + 1.2 * loneliness) * saturate(distance / 11)
  toward * (longing * (1 - 1.25 * toward.dot(pose.heading))) + other.heading * 0.8
}

fn away_from_walls(spot: Vec2, pen_size: Vec2) -> Vec2 {
  vec2(dread(spot.x) - dread(pen_size.x - spot.x), dread(spot.y) - dread(pen_size.y - spot.y)) * 8
}

fn dread(distance: F32) -> F32 { saturate(1 - distance / wall_margin).powi(2) }

// `whim` runs from -1.0 to 1.0.
fn turn_toward(heading: Vec2, wish: Vec2, whim: F32) -> Vec2 {
  angle = heading.cross(wish).atan2(heading.dot(wish))
  turn = (angle * 0.5 + whim * strongest_whim).clamp(-sharpest_turn, sharpest_turn)
  heading.rotate(direction(turn)).normalize_or_zero()
}
