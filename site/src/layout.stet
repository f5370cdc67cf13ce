// Where the pens are on the canvas. They're side by side in a wide window, and stacked in a tall
// one.
import graphics { Extent }
import shading { Camera2d, Vec2, sqrt, vec2 }
import ./rules/pond { PenSize }
import ./setup { pen_area }

pub type PenCount = Int where 1 <= it <= 3

// All of these are in pixels. `gap` is the thickness of a divider.
pub data Layout {
  pen_count: PenCount,
  is_stacked: Bool,
  pen_width: Extent,
  pen_height: Extent,
  gap: Size,
}

// Every pen gets the same whole number of pixels, so a pixel or two may be left at the far edge.
pub fn Layout.new(width: Extent, height: Extent, pen_count: PenCount) -> Layout {
  claim result.pen_count == pen_count

  gap = max(width, height) / 120
  share = max((max(width, height) - gap * (pen_count - 1)) / pen_count, 1)
  if height > width {
    Layout { pen_count, is_stacked: true, pen_width: width, pen_height: share, gap }
  } else {
    Layout { pen_count, is_stacked: false, pen_width: share, pen_height: height, gap }
  }
}

// The column and the row of a pen's top left pixel.
pub fn Layout.corner(self, pen: Size) -> (Size, Size) {
  if @is_stacked { (0, pen * (@pen_height + @gap)) } else { (pen * (@pen_width + @gap), 0) }
}

// With the dividers lifted there's one view, and the fish of all the pens show in its water.
pub fn Layout.shows(self, pen: Size, view: Size) -> Bool { @pen_count == 1 or pen == view }

// The pen that's nearest to a point, which runs from (0, 0) to (1, 1) across the canvas.
pub fn Layout.pen_at(self, point: Vec2) -> Size {
  along = if @is_stacked { point.y } else { point.x }
  (along * F32(@pen_count)).to_int_clamped(0, @pen_count - 1)
}

// The same point, measured from (0, 0) to (1, 1) across one pen.
pub fn Layout.place_in(self, pen: Size, point: Vec2) -> Vec2 {
  pixels = vec2(F32(@pen_width), F32(@pen_height))
  ((left, top), (last_left, last_top)) = (@corner(pen), @corner(@pen_count - 1))
  (point * (vec2(F32(last_left), F32(last_top)) + pixels) - vec2(F32(left), F32(top))) / pixels
}

// The width of a pixel, in the world's units.
pub fn Layout.pixel_size(self) -> F32 { sqrt(pen_area / F32(@pen_width * @pen_height)) }

pub fn Layout.pen_size(self) -> PenSize { vec2(F32(@pen_width), F32(@pen_height)) * @pixel_size() }

// Shows one pen.
pub fn Layout.camera(self) -> Camera2d { Camera2d { top_left: Vec2.zero(), size: @pen_size() } }
