// What the water does to the light on its way to the floor. It's only for the eye: the fish feel
// the light's level, and not its color or its sparkle.
import math { tau }
import shading {
  Rgb, Vec2, direction, exp, floor, noise, random, rgb, saturate, sin, smoothstep, vec2,
}
import ../rules/light { open_sun, slant }

// The color of the light on the floor, where `level` of it gets through. Shade is lit by the blue
// of the sky, and the lens's beam is golden.
pub fn daylight(level: F32, spot: Vec2, pen_size: Vec2, time: F32) -> Rgb {
  sun = saturate(level / open_sun)
  beam = saturate((level - open_sun) / (1 - open_sun))
  net = caustics(spot, time)
  clear_water = rgb(0.62, 0.86, 0.62).mix(rgb(0.15, 0.66, 0.68), depth(spot, pen_size))
  sunlight = rgb(0.03, 0.42, 0.62).mix(clear_water, sun) + rgb(1, 0.95, 0.6) * (net * sun)
  skylight = rgb(0.008, 0.042, 0.125) * (0.9 + net * 0.8)
  skylight
    + sunlight * sun.pow(1.5)
    + rgb(1.7, 0.5, -0.2) * (beam * beam)
    + rgb(3, 2.4, 1.2) * (beam * net)
}

// The side of a ripple that's tilted toward the sun brightens what's below it, and mirrors the sky.
// The other side darkens it.
pub fn through_ripple(below: Rgb, slope: Vec2, sky: Rgb) -> Rgb {
  tilt = -slope.dot(slant)
  below * exp(tilt * 0.24) + sky * rgb(0.07, 0.2, 0.24) * smoothstep(0.2, 2.2, tilt)
}

// From 0.0 in the shallows along the walls, to 1.0.
fn depth(spot: Vec2, pen_size: Vec2) -> F32 {
  inland = (spot.min(pen_size - spot) / 11).map(tenths => 1 - exp(-tenths))
  saturate(inland.x * inland.y * (0.7 + noise(spot * 0.06 + 3) * 0.7))
}

// The net of bright lines that ripples focus the sun into, from 0.0 to about 1.0.
fn caustics(spot: Vec2, time: F32) -> F32 {
  swell = vec2(
    sin(spot.y * 0.5 + time * 0.9) + sin(spot.x * 0.9 + spot.y * 1.1 - time * 1.3) * 0.5,
    sin(spot.x * 0.45 - time * 0.8) + sin(spot.y * 1.2 - spot.x * 0.8 + time) * 0.5,
  )
  coarse = mesh((spot + swell * 0.55) * 0.2, time * 0.6)
  fine = mesh((spot - swell * 0.5).rotate(direction(0.7)) * 0.37, time * 0.8)
  breeze = smoothstep(0.1, 0.9, noise(spot * 0.07 - vec2(time * 0.1, 0)))
  (coarse * 0.55 + fine * 0.2 + coarse * fine * 0.7) * (0.3 + breeze)
}

// Each cell of a grid has a point that circles inside it. This is bright where the two nearest
// points are about equally near.
fn mesh(at: Vec2, time: F32) -> F32 {
  var nearest: F32 = 9, second: F32 = 9
  for k in 0..9 {
    cell = at.map(floor) + vec2(F32(k % 3 - 1), F32(k / 3 - 1))
    luck = random((cell.x + cell.y * 517).to_int_clamped(-1_000_000, 1_000_000))
    point = cell + 0.5 + direction(luck * 9 * tau + time * (luck * 2 - 1)) * 0.38
    distance = (point - at).length()
    (nearest, second) = (min(nearest, distance), min(second, max(nearest, distance)))
  }

  exp((nearest - second) * 11) * (0.25 + nearest * nearest * 1.8)
}
