const far_away = Disc { center: vec2(-500, -500), radius: 5 }

// Open sun everywhere.
pub fn clear_sky() -> Light {
  Light {
    boughs: [Bough { center: far_away.center, radius: 10, density: 0 }; bough_count],
    pads: [far_away; pad_count],
    lens: far_away,
    time: 0,
  }
}

// Open sun, but for one bough's shadow.
pub fn under_bough(center: Vec2, radius: F32) -> Light {
  var light = clear_sky()
  light.boughs[0] = Bough { center, radius, density: 1 }
  light
}

test "a bough's shadow is dark in the middle, and doesn't reach across the pen" {
  light = under_bough(vec2(30, 30), 12)
  expect light.at(vec2(30, 30)) < 0.06
  expect light.at(vec2(70, 30)) == open_sun
}

test "the edge of a bough's shadow is dappled" {
  light = under_bough(vec2(30, 30), 12)
  ring = List.filled_by(200, k => light.at(vec2(30, 30) + direction(F32(k) * 0.0314) * 15))
  expect ring.any(level => level < 0.3) and ring.any(level => level > 0.6)
}

test "each pad casts a shadow, a little to one side" {
  pad = each(0..pad_count)
  var light = clear_sky()
  light.pads[pad] = Disc { center: vec2(30, 30), radius: 6 }
  expect light.at(vec2(30, 30)) < 0.06
  expect light.at(vec2(33, 35)) < 0.06 and light.at(vec2(26, 25)) == open_sun
}

test "the lens burns through a bough's shadow, but not through a pad's" {
  var light = under_bough(vec2(30, 30), 12)
  light.lens = Disc { center: vec2(30, 30), radius: 8 }
  expect light.at(vec2(30, 30)) > 0.99

  light.pads[0] = Disc { center: vec2(30, 30), radius: 6 }
  expect light.at(vec2(30, 30)) < 0.06
}
