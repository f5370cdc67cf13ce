// The lens: a disc of glass in a brass rim, which hovers over its own beam.
import graphics { Fragment }
import shading { Quad, Rgba, Vec2, exp, rgb, smoothstep }
import ../rules/light { Disc, slant }

const rim_width: F32 = 0.36

// The spot that's seen through the glass at this one. It magnifies most in the middle.
pub fn refract(lens: Disc, spot: Vec2) -> Vec2 {
  offset = spot - lens.center
  reach = offset.length() / lens.radius
  if reach < 1 { lens.center + offset * (0.68 + 0.32 * reach.powi(4)) } else { spot }
}

pub fn quad(lens: Disc) -> Quad { Quad.square(lens.center, lens.radius * 1.7) }

// The color is premultiplied, so that the glints and the halo add light without hiding anything.
pub fn color_at(lens: Disc, pixel: Fragment, pixel_size: F32) -> Rgba {
  offset = pixel.position_2d() - lens.center
  (outside, sunward) =
    (offset.length() - lens.radius, -offset.normalize_or_zero().dot(slant) / slant.length())

  across = outside / rim_width
  polish = exp(-(across - sunward * 0.4).powi(2) * 5) * (0.35 + sunward.powi(4))
  brass = rgb(0.13, 0.05, 0.008) + rgb(0.95, 0.55, 0.13) * polish
  on_rim = smoothstep(pixel_size, -pixel_size, outside.abs() - rim_width)

  glint = smoothstep(0.3, 0.1, (outside + 1.3).abs()) * smoothstep(0.8, 0.98, sunward.abs())
  halo = smoothstep(lens.radius * 0.45, 0, outside.abs()).powi(3) * 0.04
  focus = exp(-(offset / lens.radius).length_squared() * 5) * 0.02
  glow = rgb(1, 0.95, 0.85) * (glint * (0.3 + sunward * 0.2) + focus) + rgb(1, 0.85, 0.25) * halo
  glow.mix(brass, on_rim).with_alpha(on_rim)
}
