// Draws the trails as ribbons, which are orange where a fish was exposed and blue where it wasn't.
import gpu
import graphics { RenderPass }
import shading { Camera2d, Vec4, mix, rgb, saturate, smoothstep }
import ../trails { Mark, brightness_of, marks_per_second, most_marks, place_of, trail_count }
import ./minnows

// These are blended along a ribbon. `side` runs from -1.0 to 1.0 across it, and `age` is
// counted in marks.
data Stripe { side: F32, age: F32, warmth: F32 }

// How many marks long a ribbon is. `dusk` runs from 0.0, for short trails by daylight, to 1.0 for a
// long exposure.
pub fn length_at(dusk: F32) -> Size {
  mix(2.5 * marks_per_second, most_marks, dusk).to_int_clamped(0, most_marks)
}

pub fn draw(edit pass: RenderPass, marks: gpu.Buffer<Mark>, dusk: F32, pixel_size: F32) {
  (camera, row_count) = (pass.camera, marks.size / trail_count)
  (length, half_width) = (F32(length_at(dusk)), max(0.13, pixel_size * 1.1))
  pass.draw(
    :triangle_strip,
    row_count * 2,
    trail_count,
    :premultiplied,
    (vertex, trail) => corner(marks.items(), trail, vertex, camera, half_width),
    (_, stripe, _) => {
      color =
        rgb(0.1, 0.62, 1.3).mix(rgb(1.3, 0.14, 0).mix(rgb(1.6, 0.42, 0.04), dusk), stripe.warmth)

      // A fast fish draws a longer line in the same time, so a long exposure shows it more faintly.
      boldness = mix(0.55, mix(0.9, 0.45, stripe.warmth), dusk)
      strength =
        smoothstep(1, 0.2, stripe.side.abs()) * saturate(1 - stripe.age / length) * boldness

      // By day a ribbon is paint, which shows on bright sand. At dusk it's light, which adds up.
      (color * strength).with_alpha(strength * (1 - dusk * 0.75))
    },
  )
}

// Each mark has two corners, one on either side of the trail.
fn corner(
  marks: [Mark],
  trail: Size,
  vertex: Size,
  camera: Camera2d,
  half_width: F32,
) -> (Vec4, Stripe)? {
  (row, last_row) = (vertex / 2, marks.size / trail_count - 1)
  mark = try marks.get(row * trail_count + trail)
  before = try marks.get(max(row - 1, 0) * trail_count + trail)
  after = try marks.get(min(row + 1, last_row) * trail_count + trail)

  side: F32 = if vertex % 2 == 0 { -1 } else { 1 }
  along = ((place_of(after) - place_of(before)) * camera.size).normalize_or_zero()
  spot = place_of(mark) * camera.size + along.perpendicular() * (side * half_width)
  warmth = minnows.warmth_at(brightness_of(mark))
  (camera.project(spot), Stripe { side, age: F32(last_row - row), warmth })
}
