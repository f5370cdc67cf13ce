// Where the pens are on the canvas. They're side by side in a wide window, and stacked in a tall
// one.
import graphics { Extent }
import shading { Camera2d, Vec2, sqrt, vec2 }
import ./rules/pond { PenSize }
import ./setup { Shape, pen_area, pen_count }

// The canvas has a view of each pen while the dividers are down, and one of them all otherwise.
pub type ViewCount = Int where 1 <= it <= pen_count

// The lengths are in pixels. `gap` is the thickness of a divider. In a trial the pens have a
// `shape` to keep, which may leave a margin at the `left` and the `top`.
pub data Layout {
  view_count: ViewCount,
  is_stacked: Bool,
  pen_width: Extent,
  pen_height: Extent,
  gap: Size,
  shape: Shape? = none,
  left: Size = 0,
  top: Size = 0,
}

// Every pen gets the same whole number of pixels, so a pixel or two may be left at the far edge.
pub fn Layout.new(width: Extent, height: Extent, view_count: ViewCount) -> Layout {
  claim result.view_count == view_count

  gap = max(width, height) / 120
  share = max((max(width, height) - gap * (view_count - 1)) / view_count, 1)
  if height > width {
    Layout { view_count, is_stacked: true, pen_width: width, pen_height: share, gap }
  } else {
    Layout { view_count, is_stacked: false, pen_width: share, pen_height: height, gap }
  }
}

// Pens of a given shape, in the middle of the canvas. They're side by side or stacked,
// whichever makes them larger.
pub fn Layout.keeping(shape: Shape, width: Extent, height: Extent) -> Layout {
  usual = Layout(width, height, pen_count)
  var best = usual.shrunk_to(shape)
  share = (min(width, height) - usual.gap * (pen_count - 1)) / pen_count
  if share >= 1 {
    (pen_width, pen_height) = if usual.is_stacked { (share, height) } else { (width, share) }
    crosswise = Layout { ..usual, is_stacked: not usual.is_stacked, pen_width, pen_height }
    other = crosswise.shrunk_to(shape)
    if other.pen_width * other.pen_height > best.pen_width * best.pen_height { best = other }
  }

  (across, down) = best.span()
  Layout { ..best, left: max(width - across, 0) / 2, top: max(height - down, 0) / 2 }
}

// Shortens one side of the pens, to give them a shape to the nearest pixel.
fn Layout.shrunk_to(self, shape: Shape) -> Layout {
  width = (@pen_height * shape.width + shape.height / 2) / shape.height
  height = (@pen_width * shape.height + shape.width / 2) / shape.width
  Layout {
    ..self,
    shape,
    pen_width: width.clamp(1, @pen_width),
    pen_height: height.clamp(1, @pen_height),
  }
}

// The width and the height of all the pens together, with their dividers.
pub fn Layout.span(self) -> (Size, Size) {
  (left, top) = @corner(@view_count - 1)
  (left - @left + @pen_width, top - @top + @pen_height)
}

// The column and the row of a pen's top left pixel.
pub fn Layout.corner(self, pen: Size) -> (Size, Size) {
  if @is_stacked {
    (@left, @top + pen * (@pen_height + @gap))
  } else {
    (@left + pen * (@pen_width + @gap), @top)
  }
}

// With the dividers lifted there's one view, and the fish of all the pens show in its water.
pub fn Layout.shows(self, pen: Size, view: Size) -> Bool { @view_count == 1 or pen == view }

// The pen that's nearest to a point, which runs from (0, 0) to (1, 1) across the canvas. This and
// `place_in` are for free play, where the pens fill it.
pub fn Layout.pen_at(self, point: Vec2) -> Size {
  along = if @is_stacked { point.y } else { point.x }
  (along * F32(@view_count)).to_int_clamped(0, @view_count - 1)
}

// The same point, measured from (0, 0) to (1, 1) across one pen.
pub fn Layout.place_in(self, pen: Size, point: Vec2) -> Vec2 {
  pixels = vec2(F32(@pen_width), F32(@pen_height))
  ((left, top), (last_left, last_top)) = (@corner(pen), @corner(@view_count - 1))
  (point * (vec2(F32(last_left), F32(last_top)) + pixels) - vec2(F32(left), F32(top))) / pixels
}

// The width of a pixel, in the world's units.
pub fn Layout.pixel_size(self) -> F32 { sqrt(pen_area / F32(@pen_width * @pen_height)) }

// In the world's units. A trial and free play each have a formula, and the two round differently:
// in a window of 1280 by 800, their heights are 94.26406 and 94.26407. Counts can turn on that bit,
// so don't merge them. A saved entry needs the first to run again to its counts, and the second
// sets free play's counts and the arrows' steps.
pub fn Layout.pen_size(self) -> PenSize { @shape?.trial_pen_size() else @free_pen_size() }

fn Layout.free_pen_size(self) -> PenSize { vec2(F32(@pen_width), F32(@pen_height)) * @pixel_size() }

// The shape that a trial takes from free play's pens.
pub fn Layout.pen_shape(self) -> Shape { Shape { width: @pen_width, height: @pen_height } }

// Shows one pen.
pub fn Layout.camera(self) -> Camera2d { Camera2d { top_left: Vec2.zero(), size: @pen_size() } }
