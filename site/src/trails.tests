import ./rules/fish { Brightness, Pose }

const size = vec2(100, 60)

test "a mark keeps a fish's place and brightness" (x: u8, y: u8, brightness: Brightness) {
  place = vec2(F32(x), F32(y)) / 255
  mark = mark_of(Fish { pose: Pose { spot: place * size, heading: vec2(1, 0) }, brightness }, size)
  expect (place_of(mark) - place).length() < 0.0002 and brightness_of(mark) == F32(brightness)
}

test "a trail ends at its fish, and forgets its oldest marks" {
  var pen = Pen(:small_groups, size, 1), trails = Trails()
  for moment in 0..most_marks + 5 {
    pen.fish[0].brightness = moment % 100
    trails.extend(pen, size)
  }

  pen.fish[0].brightness = 77
  expect trails.latest(2, pen, size).chunks(trail_count).map(row => brightness_of(row[0]))
    == [3, 4, 77]
  all = trails.latest(1000, pen, size)
  expect all.size == (most_marks + 1) * trail_count and brightness_of(all[0]) == 5
}
