// The dividers, which are poles of bamboo. Everything here is measured in the canvas's pixels.
import graphics { Fragment }
import shading { Quad, Rgba, exp, fract, noise, rgb, saturate, smoothstep, sqrt, vec2 }
import ../layout { Layout }

// A pole is this much wider than the gap that it hides, and its quad is wider again, for a rim of
// dark water.
const overhang: F32 = 1.3

pub fn poles(layout: Layout) -> List<Quad> {
  (width, height, gap) = (F32(layout.pen_width), F32(layout.pen_height), F32(layout.gap))
  List.filled_by(layout.view_count - 1, k => {
    (left, top) = layout.corner(k + 1)
    if layout.is_stacked {
      Quad {
        center: vec2(F32(left) + width / 2, F32(top) - gap / 2),
        across: vec2(0, gap * overhang),
        down: vec2(width / 2, 0),
      }
    } else {
      Quad {
        center: vec2(F32(left) - gap / 2, F32(top) + height / 2),
        across: vec2(gap * overhang, 0),
        down: vec2(0, height / 2),
      }
    }
  })
}

pub fn color_at(pole: Quad, pixel: Fragment) -> Rgba {
  // Both of these are in radii of the pole.
  radius = pole.across.length() / 2
  across = pixel.uv.x * 4 - 2
  along = pixel.uv.y * pole.down.length() * 2 / radius + pole.center.length()

  from_joint = (fract(along / 15) - 0.5) * 15
  half_width = 0.92 + exp(-from_joint * from_joint * 4) * 0.13
  roundness = sqrt(saturate(1 - (across / half_width).powi(2)))
  fibers = noise(vec2(across * 7, along * 0.15)) * 0.25
  gloss = exp(-(across + 0.35).powi(2) * 16) * 0.3
  groove = 1 - 0.75 * exp(-from_joint * from_joint * 70)
  cane =
    rgb(0.62, 0.4, 0.11) * ((0.15 + roundness * 0.65 + fibers) * groove) + rgb(1, 0.9, 0.6) * gloss

  coverage = smoothstep(1, -1, (across.abs() - half_width) * radius)
  rgb(0, 0.02, 0.03)
    .mix(cane, coverage)
    .with_alpha(max(coverage, smoothstep(2, 0.6, across.abs()) * 0.6))
}
