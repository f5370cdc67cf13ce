// The floor of the pond: sand and pebbles.
import gpu
import graphics { Fragment, RenderPass }
import math { tau }
import shading {
  Quad, Rgb, Rgba, Vec2, direction, mix, noise, random, rgb, saturate, sin, smoothstep, sqrt, vec2,
}

const pebble_count = 900

// Draws the floor of one pen, as it would look in white light.
pub fn draw(edit pass: RenderPass, pixel_size: F32) {
  stones = pebbles(pass.camera.size)
  pass.fill(pixel => sand(pixel.position_2d()))
  pass.draw_quads(
    stones,
    :alpha,
    pebble => pebble.quad(),
    (pixel, pebble) => pebble.color_at(pixel, pixel_size),
  )
}

// Sand, with ridges that the current has left and patches of algae.
fn sand(spot: Vec2) -> Rgb {
  drift = noise(spot * 0.07)
  ridges = sin(spot.dot(vec2(0.9, 1.7)) + drift * 22 + noise(spot * 0.3) * 3)
  grain = noise(spot * 7) * 0.12 + noise(spot * 2.1) * 0.06
  algae = smoothstep(0.5, 0.9, noise(spot * 0.05 + 9) * 0.75 + noise(spot * 0.4) * 0.25)
  rgb(0.66, 0.62, 0.44).mix(rgb(0.36, 0.52, 0.28), algae * 0.7) * (0.88 + ridges * 0.07 + grain)
}

// `luck` runs from 0.0 to 1.0, and picks its color and its outline.
data Pebble { center: Vec2, radius: F32, luck: F32 }

// They lie in drifts, and are largest along the walls, which leaves the middle clear for the fish.
fn pebbles(pen_size: Vec2) -> gpu.Buffer<Pebble> {
  gpu.Buffer.filled_by(pebble_count, k => {
    center = vec2(random(k *% 4), random(k *% 4 +% 1)) * pen_size
    from_walls = center.min(pen_size - center)
    stoniness = smoothstep(9, 0, min(from_walls.x, from_walls.y)) * (0.3 + noise(center * 0.08))
    drift = smoothstep(0.62, 0.85, noise(center * 0.07 + 4))
    radius = (stoniness * 2.1 + drift * 0.8) * (0.25 + random(k *% 4 +% 2).powi(2))
    Pebble { center, radius: if radius < 0.15 { 0 } else { radius }, luck: random(k *% 4 +% 3) }
  })
}

fn Pebble.quad(self) -> Quad { Quad.square(@center, @radius * 1.6) }

fn Pebble.color_at(self, pixel: Fragment, pixel_size: F32) -> Rgba {
  offset = (pixel.position_2d() - @center) / @radius
  outline = @outline(offset)
  coverage = smoothstep(1, 1 - 1.5 * pixel_size / @radius, outline)
  shadow = smoothstep(1.2, 0.8, @outline(offset - vec2(0.15, 0.2))) * 0.55
  dome = sqrt(saturate(1 - outline * outline))
  lit = 0.6 + dome * 0.3 - offset.dot(vec2(0.12, 0.17)) + noise(pixel.position_2d() * 5) * 0.1
  stone = rgb(0.24, 0.25, 0.26).mix(rgb(1, 0.72, 0.46), @luck)
  rgb(0.05, 0.1, 0.1).mix(stone * lit, coverage).with_alpha(mix(shadow, 1, coverage))
}

// This is 1.0 on the pebble's edge, which is a lumpy oval.
fn Pebble.outline(self, offset: Vec2) -> F32 {
  lumps = noise(offset * 0.9 + @luck * 50) * 0.25
  (offset.rotate(direction(@luck * 9 * tau)) * vec2(1, 1.3)).length() + lumps - 0.05
}
