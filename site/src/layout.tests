test "three pens stand side by side in a wide window, with dividers between them" {
  layout = Layout(1200, 600, 3)
  expect (layout.pen_width, layout.pen_height) == (393, 600)
  expect [layout.corner(0), layout.corner(1), layout.corner(2)] == [(0, 0), (403, 0), (806, 0)]
}

test "they're stacked in a tall window" {
  layout = Layout(400, 840, 2)
  expect (layout.pen_width, layout.pen_height, layout.corner(1)) == (400, 416, (0, 423))
}

test "a pen has the same area in any window" (width: Extent, height: Extent, count: PenCount) {
  size = Layout(width, height, count).pen_size()
  expect (size.x * size.y - pen_area).abs() < 1
}
