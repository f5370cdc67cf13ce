// Lily pads, and the flowers on some of them.
import graphics { Fragment }
import math { tau }
import shading {
  Quad, Rgb, Rgba, Vec2, cos, direction, fract, noise, rgb, saturate, sin, smoothstep, vec2,
}
import ../rules/light { Disc, open_sun, slant }

// A flower stops growing with its pad at this radius, or it would hide the fish that shelter there.
const fullest_bloom: F32 = 5.6

pub data Lily { disc: Disc, turn: F32, has_flower: Bool }

// A pad turns a little as it floats. `number` tells it from the others.
pub fn Lily.new(disc: Disc, number: Int, time: F32) -> Lily {
  turn = F32(number) * 2.3 + 2.2 + sin(time * 0.23 + F32(number) * 4) * 0.18
  Lily { disc, turn, has_flower: number % 2 == 0 }
}

pub fn Lily.quad(self) -> Quad { Quad.square(@disc.center, @disc.radius * 1.1) }

// `below` is what's under this pixel, since the fish show dimly through a leaf.
pub fn Lily.color_at(self, pixel: Fragment, below: Rgb, pixel_size: F32) -> Rgba {
  offset = (pixel.position_2d() - @disc.center) / @disc.radius
  edge = pixel_size / @disc.radius
  on_leaf = offset.rotate(direction(-@turn))
  inside = distance_inside(on_leaf)
  green =
    leaf_color(on_leaf, inside) * (1 - offset.dot(slant) * 0.09) + rgb(0.1, 0.3, 0.3) * below.b

  // Only shaded fish and their trails are this blue, and they should look so through the leaf too.
  leaf = green.mix(rgb(0.16, 0.62, 1.2), smoothstep(0.5, 1.1, below.b - below.r) * 0.45)
  coverage = smoothstep(-edge, edge, inside)
  if not @has_flower { return leaf.with_alpha(coverage) }

  bloom = min(fullest_bloom / @disc.radius, 1)
  flower_offset = (offset / bloom + direction(@turn) * 0.22) / 0.56
  shadow = smoothstep(1, 0.6, (flower_offset - slant * 0.09).length())
  add_flower(leaf * (1 - shadow * 0.7), flower_offset, edge / bloom / 0.56, @turn)
    .with_alpha(coverage)
}

// The color of the light on a pad, where `level` of it reaches the surface.
pub fn lighting(level: F32) -> Rgb {
  rgb(0.2, 0.34, 0.55).mix(rgb(1, 1, 1), saturate(level / open_sun))
    + rgb(7, 3, 1) * max(level - open_sun, 0)
}

// The leaf is a wavy circle of radius 1.0, with a slit that runs out along the x axis.
fn distance_inside(at: Vec2) -> F32 {
  angle = at.y.atan2(at.x)
  rim = 1 + sin(angle * 7) * 0.012 + sin(angle * 3 + 1) * 0.02 - at.length()
  slit = at.y.abs() - (at.x - 0.06) * 0.11 - saturate(at.x).powi(8) * 0.07
  min(rim, slit)
}

fn leaf_color(at: Vec2, inside: F32) -> Rgb {
  (radius, angle) = (at.length(), at.y.atan2(at.x))
  rib = fract(angle / tau * 13 + (noise(at * 3) - 0.5) * 0.25) - 0.5
  from_veins = min(rib.abs(), (rib.abs() - max(radius - 0.55, 0) * 0.75).abs()) * radius
  veins = smoothstep(0.035, 0, from_veins) * (1.1 - radius * 0.7)
  green =
    rgb(0.15, 0.4, 0.035).mix(rgb(0.04, 0.22, 0.035), radius * 0.7 + noise(at * 2.5 + 7) * 0.35)
  quilted = green * (0.92 + rib * 0.2 * radius + noise(at * 14) * 0.12)
  quilted
    .mix(rgb(0.36, 0.58, 0.1), veins * 0.7)
    .mix(rgb(0.42, 0.5, 0.07), smoothstep(0.06, 0.01, inside) * 0.8)
}

// Three rings of pointed petals, each smaller and paler than the last, around a golden heart.
fn add_flower(leaf: Rgb, at: Vec2, edge: F32, turn: F32) -> Rgb {
  (radius, angle) = (at.length(), at.y.atan2(at.x) - turn)
  var color = leaf
  for ring in 0..3 {
    (size, petal_count) = (1 - F32(ring) * 0.23, 10 - F32(ring))
    off_center = (fract(angle / tau * petal_count + F32(ring) * 0.4) * 2 - 1).abs()
    inside = size * (1 - 0.22 * off_center - 0.25 * off_center * off_center) - radius
    blush = rgb(2.2, 1.7, 1.6)
      .mix(rgb(1.7, 0.28, 0.55), saturate(radius / size - F32(ring) * 0.15).powi(2))
    color *= 1 - 0.45 * smoothstep(-0.13, 0, inside)
    color = color.mix(blush * (1 - off_center * 0.35), smoothstep(-edge, edge, inside))
  }

  heart = rgb(2.2, 0.6, 0.02).mix(rgb(2.6, 1.6, 0.08), radius * 4)
  color.mix(heart, smoothstep(edge, -edge, radius - 0.2 - cos(angle * 15) * 0.025))
}
