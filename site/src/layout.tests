test "three pens stand side by side in a wide window, with dividers between them" {
  layout = Layout(1200, 600, 3)
  expect (layout.pen_width, layout.pen_height) == (393, 600)
  expect [layout.corner(0), layout.corner(1), layout.corner(2)] == [(0, 0), (403, 0), (806, 0)]
}

test "they're stacked in a tall window" {
  layout = Layout(400, 840, 2)
  expect (layout.pen_width, layout.pen_height, layout.corner(1)) == (400, 416, (0, 423))
}

test "a pen has the same area in any window" (width: Extent, height: Extent, count: PenCount) {
  size = Layout(width, height, count).pen_size()
  expect (size.x * size.y - pen_area).abs() < 1
}

test "a point on the canvas is found in its pen" {
  (wide, tall) = (Layout(1200, 600, 3), Layout(600, 1200, 3))
  expect wide.pen_at(vec2(0.75, 0.1)) == 2 and tall.pen_at(vec2(0.75, 0.1)) == 0
  expect (wide.place_in(2, vec2(0.75, 0.1)) - vec2(0.237, 0.1)).length() < 0.002
  expect (tall.place_in(1, vec2(0.75, 0.5)) - vec2(0.75, 0.5)).length() < 0.002
}
