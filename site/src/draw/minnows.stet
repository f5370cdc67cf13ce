// How the fish look. They're orange when they're exposed and fast, and ice blue when they're shaded
// and slow, so the viewer can see a school's slow flank.
import graphics { Fragment }
import math { tau }
import shading { Quad, Rgba, Vec2, black, random, rgb, saturate, sin, smoothstep, sqrt, vec2 }
import ../rules/fish { Fish, brightness_of, darkest_exposure, stride_in }
import ../rules/light { Light, slant }
import ../world { World }

// `beat` is the angle that the tail has reached in its cycle. `warmth` runs from 0.0 in shade to
// 1.0 in the sun, and so does `luck`, which makes some fish larger and brighter than others.
pub data Minnow { center: Vec2, heading: Vec2, beat: F32, warmth: F32, luck: F32, scale: F32 = 1 }

// In a small pen the fish are drawn larger than life, or they'd be specks. `unit` is the length of
// one of the world's units in CSS pixels, which are about the same to the eye on any screen.
pub fn scale_for(unit: F32) -> F32 { sqrt(12 / unit).clamp(1, 2.6) }

// One pen's fish, as they look now.
pub fn of_pen(world: World, pen: Size, lag: F32, scale: F32 = 1) -> List<Minnow> {
  (fish, light) = (world.pond.pens[pen].fish, world.light())
  List.filled_by(fish.size, k => Minnow { ..Minnow(fish[k], k, lag, light), scale })
}

// `lag` is the part of the last step that shouldn't show yet. Frames come more often than
// steps, and this keeps them smooth.
fn Minnow.new(fish: Fish, number: Int, lag: F32, light: Light) -> Minnow {
  (luck, is_shaded) = (random(number), fish.brightness < darkest_exposure)

  // A tail beats twice in 30 steps of shade, and five times in 30 steps of exposure.
  beats = F32((fish.tally.shade * 2 + fish.tally.exposure * 5) % 30)
    - lag * (if is_shaded { 2 } else { 5 })
  center = fish.pose.spot - fish.pose.heading * (stride_in(fish.brightness) * lag)
  Minnow {
    center,
    heading: fish.pose.heading,
    beat: (beats / 30 + luck * 17) * tau,
    // This isn't what the fish last felt, since the light can change while it's paused.
    warmth: warmth_at(F32(brightness_of(light.at(center)))),
    luck,
  }
}

pub fn warmth_at(brightness: F32) -> F32 { smoothstep(-12, 12, brightness - darkest_exposure) }

fn Minnow.half_length(self) -> F32 { (0.66 + @luck * 0.3) * @scale }

pub fn Minnow.quad(self) -> Quad {
  across = @heading * @half_length()
  Quad { center: @center, across, down: across.perpendicular() * 0.5 }
}

pub fn Minnow.shadow_quad(self) -> Quad { Quad { ..@quad(), center: @center + slant * 0.45 } }

pub fn Minnow.shadow_at(self, pixel: Fragment) -> Rgba {
  inside = smoothstep(-0.14, 0.14, body(@unbend(pixel.uv)))
  rgb(0, 0.05, 0.1).with_alpha(inside * @warmth * 0.42)
}

pub fn Minnow.color_at(self, pixel: Fragment, pixel_size: F32) -> Rgba {
  at = @unbend(pixel.uv)
  edge = 0.7 * pixel_size / @half_length()
  (on_body, on_fins) = (smoothstep(-edge, edge, body(at)), smoothstep(-edge, edge, fins(at)))
  back = smoothstep(0.2, 0, at.y)

  // Even the dimmest of the shaded fish has to be much paler than its trail.
  cool = rgb(0.08, 0.42, 0.85).mix(rgb(0.6, 1.4, 1.85), back) * (0.9 + @luck * 0.3)
  warm =
    rgb(0.7, 0.02, 0.004).mix(rgb(1.9, 0.12 + @luck * 0.08, 0.01), back) * (0.34 + @luck * 0.76)
  eye = smoothstep(0.06, 0.025, (at - vec2(0.7, 0.115)).length())
  fish = cool.mix(warm, @warmth).mix(black, eye * 0.85)

  // Orange is nearly as bright as sunlit sand or the lens's beam, so it has a dark outline.
  outline = smoothstep(-edge, edge, max(body(at), fins(at)) + 0.08) * @warmth * 0.92
  coverage = max(on_body, on_fins * 0.7)
  fish.mix(rgb(0.09, 0.004, 0.002), (1 - coverage) * @warmth).with_alpha(max(coverage, outline))
}

// A place on the fish as if it were straight. x runs from -1.0 at the tail to 1.0 at the nose, and
// y is the distance from the spine.
fn Minnow.unbend(self, uv: Vec2) -> Vec2 {
  x = uv.x * 2 - 1
  bend = sin(@beat + x * 2.6) * (0.015 + (1 - x).powi(2) * 0.05)
  vec2(x, (uv.y - 0.5 + bend).abs())
}

// This and `fins` say roughly how far inside a place is, and are negative outside.
fn body(at: Vec2) -> F32 {
  along = saturate((0.93 - at.x) / 1.65)
  min(sqrt(along) * (1 - along) * 0.52 + 0.012 - at.y, min(0.93 - at.x, at.x + 0.75))
}

fn fins(at: Vec2) -> F32 {
  tail = min((-0.5 - at.x) * 0.5 - at.y, at.x + 0.82 + min(at.y * 0.8, 0.16))
  flippers = min(min((0.62 - at.x) * 1.1 - at.y + 0.08, at.x - 0.42 + at.y * 0.45), 0.36 - at.y)
  max(tail, flippers)
}
