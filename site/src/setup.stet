// All that a trial's counts depend on.
import graphics { Extent }
import shading { sqrt, vec2 }
import ./props { Places }
import ./rules/pen { Company }
import ./rules/pond { PenSize }

// A pen has this area in the world's units whatever its shape, so that the fish are equally crowded
// in any window.
pub const pen_area: F32 = 6000

// The proportions of a pen.
pub data Shape { width: Extent, height: Extent }

// This goes by the ratio alone, so that a shape has the same size at any scale, to the last bit.
pub fn Shape.pen_size(self) -> PenSize {
  ratio = F32(@width) / F32(@height)
  vec2(sqrt(pen_area * ratio), sqrt(pen_area / ratio))
}

pub data Setup { companies: [Company; 3], places: Places, has_trees: Bool, shape: Shape }
