const pen_size = vec2(100, 60)
const east = vec2(1, 0)

// How much a fish in mid-pen that faces east turns to the south because of a companion, who's at
// this offset from it. It's a mean over many moments, since a strong whim can hide the swerve.
fn swerve_for(offset: Vec2, heading: Vec2 = east) -> F32 {
  pose = Pose { spot: vec2(50, 30), heading: east }
  companion = Pose { spot: pose.spot + offset, heading }
  var sum: F32 = 0
  for step in 0..1000 by 10 {
    alone = next_headings([pose], pen_size, 0, step)[0]
    sum += next_headings([pose, companion], pen_size, 0, step)[0].y - alone.y
  }

  sum / 100
}

test "a fish makes room for a close companion, and closes in on a distant one" {
  expect swerve_for(vec2(0, 0.4)) < -0.05
  expect swerve_for(vec2(0, 8)) > 0.05
}

test "a fish lines up with its neighbor" {
  expect swerve_for(vec2(1.7, 0), heading: vec2(0, 1)) > 0.05
  expect swerve_for(vec2(1.7, 0), heading: vec2(0, -1)) < -0.05
}

test "a fish turns back for a companion that has fallen behind, and not for one that's ahead" {
  expect swerve_for(vec2(-5, 2)) > 0.05
  expect swerve_for(vec2(5, 2)) < 0
}

test "a companion that's out of sight makes no difference" { expect swerve_for(vec2(-40, 20)) == 0 }

test "a fish in a shoal turns toward the one companion in sight, whichever that is" {
  pose = Pose { spot: vec2(50, 30), heading: east }
  var shoal = List.filled(25, Pose { spot: vec2(5, 5), heading: east })
  shoal[0] = pose
  shoal[each(1..25)].spot = vec2(50, 38)
  expect any step in 0..30 {
    next_headings(shoal, pen_size, 0, step)[0].y > next_headings([pose], pen_size, 0, step)[0].y
  }
}

test "a fish turns away from each wall" {
  outward = each(vec2(1, 0), vec2(0, 1), vec2(-1, 0), vec2(0, -1))
  spot = pen_size / 2 + outward * (pen_size / 2 - 1)
  headings = next_headings([Pose { spot, heading: outward.perpendicular() }], pen_size, 0, 0)
  expect headings[0].dot(outward) < -0.1
}

test "a heading stays 1.0 long, and turns only a little" (fish: List<(u8, u8, u8)>, step: u32) {
  group = fish.map(((x, y, angle)) => {
    Pose { spot: vec2(F32(x), F32(y)) / 32, heading: direction(F32(angle)) }
  })

  for number, heading in next_headings(group, pen_size, 0, step) {
    expect (heading.length() - 1).abs() < 0.001
    expect heading.dot(group[number].heading) > 0.98
  }
}

type GroupSize = Int where 1 <= it <= 1000

test "in a group of any size, a fish glances at every companion in time, and never at itself" (
  size: GroupSize,
) {
  var seen = List.filled(size, false)
  for step in 0..2000 {
    offsets = glance_offsets(size, step)
    expect Set.of(offsets).size == min(size - 1, glances)
    for offset in offsets { seen[offset] = true }
  }

  expect seen == List.filled_by(size, offset => offset > 0)
}
