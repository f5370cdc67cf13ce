import shading { Vec2, direction, vec2 }
import test_tabs { wait }
import ../props
import ../rules/fish { brightness_of }
import ../visitor {
  catch_up, color_of, colors_in_pens, floor_at, floor_of, is_beam, is_brass, is_clear_of,
  is_in_view, is_leaf, is_shade, is_sunlit_water, layout_of, lens_home, look, open_pond, scores_on,
  twin_of,
}
import ./ribbons

with test_tabs

// The middle of every twelfth pixel of a pen, across and down.
fn grid_of(layout: Layout) -> List<Vec2> {
  columns = layout.pen_width / 12
  List.filled_by(columns * (layout.pen_height / 12), k => {
    (vec2(F32(k % columns), F32(k / columns)) * 12 + 0.5) * layout.pixel_size()
  })
}

test "every pen shows the light that the fish feel, the same to the pixel" {
  set_time_limit(8m)
  tab = open_pond()
  var twin = twin_of(tab, frames: 1)
  tab.click("Lower the dividers")
  wait(100ms)
  catch_up(edit twin, tab, 1, view_count: 3)

  // The keys move a prop by an exact amount, so the twin can follow.
  for (prop, key, stride) in [(props.lens, "down", vec2(0, 3)), (0, "left", vec2(-3, 0))] {
    for _ in 0..6 {
      tab.press(key)
      twin.props.send(prop, twin.props.goal(prop) + stride / twin.pond.pen_size)
    }

    tab.press("n")
  }

  // By now the ripples have died away.
  wait(4s)
  look(tab)
  catch_up(edit twin, tab, 41, view_count: 3)
  expect scores_on(tab) == twin.ledger.pens.map(account => account.total)

  layout = layout_of(tab, 3)
  var shaded = List<Int>(), sunlit = List<Int>(), clear_in_all = 0
  for spot in grid_of(layout) {
    clear = [0, 1, 2].filter(pen => is_clear_of(twin, pen, ribbons.length_at(0), spot))
    if clear.is_empty() or not is_in_view(twin, spot) { continue }
    colors = colors_in_pens(tab, layout, spot)
    color = colors[clear[0]]
    expect clear.all(pen => colors[pen] == color)
    if clear.size == 3 { clear_in_all += 1 }

    brightness = brightness_of(twin.light().at(spot))
    if brightness < 20 { shaded.push(color.g) }
    if brightness > 70 { sunlit.push(color.g) }
  }

  expect shaded.size > 50 and sunlit.size > 50 and clear_in_all > 100
  expect shaded.all(green => green < 100) and sunlit.all(green => green > 100)
}

test "the floor shows open sun, a bough's shadow and the lens's beam" {
  set_time_limit(8m)
  tab = open_pond()
  look(tab)
  expect is_sunlit_water(floor_at(tab, (0.7, 0.55)))
  expect is_shade(floor_at(tab, (0.24, 0.5)))
  expect is_beam(floor_at(tab, lens_home))
}

test "each lily pad is drawn where its shadow falls, and the largest has a flower" {
  set_time_limit(8m)
  tab = open_pond()
  look(tab)
  world = twin_of(tab)
  for pad in world.light().pads {
    around = List.filled_by(
      6,
      k => color_of(tab, world, pad.center + direction(F32(k)) * pad.radius * 0.85),
    )
    expect around.count(is_leaf) >= 5
  }

  largest = world.light().pads[0]
  expect is_shade(floor_of(tab, world, largest.center + vec2(0.6, 0.8) * (largest.radius + 1)))
  petal = color_of(tab, world, largest.center)
  expect petal.r > 200 and petal.r > petal.g and petal.b > 150
}

test "the lens has a brass rim" {
  set_time_limit(8m)
  tab = open_pond()
  look(tab)
  world = twin_of(tab)
  lens = world.light().lens
  for k in 0..6 {
    expect is_brass(color_of(tab, world, lens.center + direction(F32(k)) * lens.radius))
  }
}
