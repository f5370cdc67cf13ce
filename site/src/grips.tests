import shading { direction, vec2 }

// The pens fill each of these canvases to the last pixel.
table Canvas | width: Int | height: Int {
  wide       | 1202       | 600
  long       | 1503       | 400
  upright    | 600        | 1202
}

data Pointing { canvas: Canvas, is_divided: Bool, x: u8, y: u8 }

fn Pointing.layout(self) -> Layout {
  Layout(@canvas.width, @canvas.height, if @is_divided { 3 } else { 1 })
}

fn Pointing.pixels(self) -> Vec2 { vec2(F32(@canvas.width), F32(@canvas.height)) }

// The pixel where a pen shows one of its places.
fn pixel_of(place: Vec2, pen: Size, layout: Layout) -> Vec2 {
  (left, top) = layout.corner(pen)
  vec2(F32(left), F32(top)) + place * vec2(F32(layout.pen_width), F32(layout.pen_height))
}

test "a prop is held by the spot where it was taken, however the pens are rearranged" (
  start: Pointing,
  prop: PropId,
  moves: List<Pointing>,
) {
  // This is in the world's units, and is inside even the smallest pad.
  reach = direction(F32(start.y)) * 3
  var grips = Grips(), layout = start.layout(), pen = Int(start.x) % layout.view_count
  taken_at = pixel_of(Props().place(prop), pen, layout) - reach / layout.pixel_size()
  grips.press(1, taken_at / start.pixels(), layout, Props())

  for move in moves {
    point = vec2(F32(move.x), F32(move.y)) / 255
    if move.layout() != layout { (layout, pen) = (move.layout(), move.layout().pen_at(point)) }
    some(:pull(held, goal)) = grips.follow(1, point, layout) else panic("it stopped pulling")
    from_pointer = (pixel_of(goal, pen, layout) - point * move.pixels()) * layout.pixel_size()
    expect held == prop and (from_pointer - reach).length() < 0.01
  }
}

test "a prop that's let go can be taken by another pointer, or again by one whose release was lost" {
  (layout, props, prop) = (Layout(1200, 600, 1), Props(), each(0..=lens))
  var grips = Grips(), point = props.place(prop)
  for pointer in [1, 2, 1] { grips.press(pointer, point, layout, props) }
  expect grips.follow(1, point, layout) == :touch(prop) and grips.follow(2, point, layout) is none

  grips.release(1)
  grips.press(2, point, layout, props)
  expect grips.follow(2, point, layout) == :touch(prop) and grips.follow(1, point, layout) is none
}
