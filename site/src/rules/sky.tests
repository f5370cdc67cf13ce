const size = vec2(100, 60)

test "there's always a deep shadow somewhere in the pen" (tenths: u16) {
  expect boughs_at(F32(tenths) / 10, size, 1).any(bough => {
    bough.density > 0.99 and bough.center.min(size).max(Vec2.zero()) == bough.center
  })
}

test "every shadow fades away in its turn" {
  k = each(0..bough_count)
  expect any second in 0..130 { boughs_at(F32(second), size, 1)[k].density == 0 }
}

test "a clear sky has no shadows" (tenths: u16) {
  expect boughs_at(F32(tenths) / 10, size, 0).all(bough => bough.density == 0)
}
