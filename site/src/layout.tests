test "three pens stand side by side in a wide window, with dividers between them" {
  layout = Layout(1200, 600, 3)
  expect (layout.pen_width, layout.pen_height) == (393, 600)
  expect [layout.corner(0), layout.corner(1), layout.corner(2)] == [(0, 0), (403, 0), (806, 0)]
}

test "they're stacked in a tall window" {
  layout = Layout(400, 840, 2)
  expect (layout.pen_width, layout.pen_height, layout.corner(1)) == (400, 416, (0, 423))
}

test "a pen has the same area in any window" (width: Extent, height: Extent, count: ViewCount) {
  size = Layout(width, height, count).pen_size()
  expect (size.x * size.y - pen_area).abs() < 1
}

test "a point on the canvas is found in its pen" {
  (wide, tall) = (Layout(1200, 600, 3), Layout(600, 1200, 3))
  expect wide.pen_at(vec2(0.75, 0.1)) == 2 and tall.pen_at(vec2(0.75, 0.1)) == 0
  expect (wide.place_in(2, vec2(0.75, 0.1)) - vec2(0.237, 0.1)).length() < 0.002
  expect (tall.place_in(1, vec2(0.75, 0.5)) - vec2(0.75, 0.5)).length() < 0.002
}

test "a trial's pens go whichever way makes them larger, in the middle of the canvas" {
  tall = Layout.keeping(Shape { width: 2, height: 3 }, 700, 900)
  expect (tall.pen_width, tall.pen_height, tall.corner(1)) == (228, 342, (236, 279))
  wide = Layout.keeping(Shape { width: 3, height: 1 }, 1200, 620)
  expect (wide.pen_width, wide.pen_height, wide.corner(1)) == (600, 200, (300, 210))
}

test "in the window where it began, a trial's pens are free play's" (
  width: Extent,
  height: Extent,
) {
  free = Layout(width, height, 3)
  kept = Layout.keeping(free.pen_shape(), width, height)
  expect Layout { ..kept, shape: none, left: 0, top: 0 } == free and kept.left + kept.top <= 1
}

// This is the canvas of a window of 1280 by 800.
test "a trial's pens and free play's differ in their size's last bit" {
  free = Layout(1280, 622, 3)
  kept = Layout.keeping(free.pen_shape(), 1280, 622)
  expect free.pen_size().y == 94.26407 and kept.pen_size().y == 94.26406
  expect free.pen_size() != kept.pen_size()
}

test "in any window, a trial's pens are in view and have their shape to a pixel" (
  shape: Shape,
  width: Extent,
  height: Extent,
) {
  kept = Layout.keeping(shape, width, height)
  expect kept.pen_size() == shape.trial_pen_size()
  skew = kept.pen_width * shape.height - kept.pen_height * shape.width
  expect skew.abs() <= max(shape.width, shape.height)

  // Three pens need three pixels, as in free play.
  (left, top) = kept.corner(2)
  if max(width, height) >= 3 {
    expect left + kept.pen_width <= width and top + kept.pen_height <= height
  }
}
