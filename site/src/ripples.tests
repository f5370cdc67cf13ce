import shading { vec2 }

test "steady stirring makes a few rings a second, and they die away" {
  var ripples = Ripples()
  for _ in 0..60 {
    ripples.stir(0, vec2(0.5, 0.5), 4)
    ripples.spread(1.0 / 60)
  }

  expect ripples.rings.size == 6
  ripples.spread(lifetime)
  expect ripples.rings.is_empty()
}
