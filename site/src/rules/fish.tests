const pen_size = vec2(100, 60)
const east = vec2(1, 0)

fn after_a_second(brightness: Brightness, from: Vec2) -> Fish {
  var fish = Fish { pose: Pose { spot: from, heading: east } }
  for _ in 0..steps_per_second { fish.swim(east, brightness, pen_size) }
  fish
}

test "a fish swims several times as far in the sun as in deep shade" {
  (shaded, exposed) = (after_a_second(4, vec2(0, 30)), after_a_second(75, vec2(0, 30)))
  expect shaded.pose.spot.x > 1
  expect exposed.pose.spot.x > 4 * shaded.pose.spot.x
  expect exposed.pose.spot.y == 30
}

test "shade ends at half of the open sun" {
  expect after_a_second(37, vec2(0, 30)).tally == Tally { shade: 30, exposure: 0 }
  expect after_a_second(38, vec2(0, 30)).tally == Tally { shade: 0, exposure: 30 }
}

test "a wall stops a fish without turning it" {
  expect after_a_second(100, vec2(99, 30)).pose == Pose { spot: vec2(100, 30), heading: east }
}

expect brightness_of(0) == 0 and brightness_of(0.75) == 75 and brightness_of(1) == 100
