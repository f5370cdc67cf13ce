// All that a trial's counts depend on.
import shading { sqrt, vec2 }
import ./props { PadSizes, Places }
import ./rules/light { pad_count }
import ./rules/pen { Company }
import ./rules/pond { PenSize }

// It's the same with the dividers lifted, when the pens share one view. A saved entry has this
// many, and scoreboard.css has a column for each.
pub const pen_count = 3

// A pen has this area in the world's units whatever its shape, so that the fish are equally crowded
// in any window.
pub const pen_area: F32 = 6000

// This is the range of a `graphics.Extent`. A setup is saved, and Stet can't compare a saved type
// with its earlier copy if it names that library.
pub type Side = Int where 1 <= it <= 16384

// The proportions of a pen.
pub data Shape { width: Side, height: Side }

// This goes by the ratio alone, so that a shape has the same size at any scale, to the last bit.
// Free play has another formula, and `Layout.pen_size` says why neither can replace the other.
pub fn Shape.trial_pen_size(self) -> PenSize {
  ratio = F32(@width) / F32(@height)
  vec2(sqrt(pen_area * ratio), sqrt(pen_area / ratio))
}

// One that was saved before pads could grow has no `pad_sizes`, and gets the default.
pub data Setup {
  companies: [Company; pen_count],
  places: Places,
  pad_sizes: PadSizes = [100; pad_count],
  has_trees: Bool,
  shape: Shape,
}
