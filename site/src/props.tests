import shading { direction }

const size = vec2(100, 60)

test "a prop is found where it is, and open water has none" {
  props = Props()
  id = each(0..=lens)
  expect props.find(props.place(id) + vec2(0.03, 0), size) == id
  expect props.find(vec2(0.4, 0.8), size) is none
}

test "a press just inside an upper pad's rim takes it, and one just outside takes the pad below" (
  turn: u8,
) {
  (lower, upper) = each((0, 1), (0, 2), (2, 3))
  var props = Props()
  for _ in 0..3 { props.grow(lower) }
  for _ in 0..each(0, 1) { props.grow(upper) }
  props.send(upper, props.place(lower))
  props.glide(20)

  (disc, way) = (props.disc(upper, size), direction(F32(turn)))
  expect props.find((disc.center + way * (disc.radius - 0.01)) / size, size) == upper
  expect props.find((disc.center + way * (disc.radius + 0.01)) / size, size) == lower
}

test "a prop glides to where it's sent, and the others stay" {
  var props = Props()
  props.send(1, vec2(0.3, 0.8))
  props.glide(0.1)
  expect 0.35 < props.place(1).x < 0.6
  props.glide(20)
  expect props.place(1) == vec2(0.3, 0.8) and props.place(lens) == Props().place(lens)
}

test "a pad can be pulled from under the lens" {
  var props = Props()
  props.send(lens, props.place(3))
  props.glide(20)
  expect props.find(props.place(3), size) == 3
}

test "a prop stops at the pen's edge" {
  var props = Props()
  props.send(lens, vec2(-3, 7))
  props.glide(20)
  expect props.place(lens) == vec2(0, 1)
}

test "a moving pad leaves a wake, and the lens doesn't" {
  var props = Props()
  props.send(lens, vec2(0.1, 0.9))
  props.glide(0.1)
  expect props.ripples.rings.is_empty()

  props.send(0, vec2(0.1, 0.9))
  props.glide(0.1)
  expect props.ripples.rings.map(ring => ring.place) == [Props().place(0)]
}

test "a pad grows to 150%, 200% and 250% around its middle, and then is as it was" {
  var props = Props()
  pad = each(0..pad_count)
  first = props.disc(pad, size)
  for scale in [F32(1.5), 2, 2.5, 1] {
    props.grow(pad)
    expect props.disc(pad, size) == Disc { center: first.center, radius: first.radius * scale }
    expect every id in 0..=lens { id == pad or props.disc(id, size) == Props().disc(id, size) }
  }

  expect props == Props()
}

test "a grown pad is found out to its new rim" {
  var props = Props()
  for _ in 0..3 { props.grow(0) }
  expect props.find(props.place(0) - vec2(0, 13.9) / size, size) == 0
  expect props.find(props.place(0) - vec2(0, 15.1) / size, size) is none
}

test "the lens makes its own ring, even just after a pad that has grown as large as it" {
  var props = Props()
  for _ in 0..3 { props.grow(3) }
  for id in [3, lens] { props.make_ring(id) }
  expect props.ripples.rings.map(ring => ring.radius) == [8, 8]
}
