import shading { Vec2 }
import test_tabs { TestColor, wait }
import ../trails { most_marks, place_of }
import ../visitor {
  catch_up, color_of, colors_in_pens, is_clear_of, is_in_view, layout_of, look, open_pond, twin_of,
}

with test_tabs

// Forty spots on one pen's trails, where no other pen's fish have been.
fn spots_on_trails(world: World, owner: Size) -> List<Vec2> {
  (size, others) = (world.pond.pen_size, [0, 1, 2].filter(pen => pen != owner))
  marks = world.trails[owner].latest(most_marks, world.pond.pens[owner], size)
  spots = marks.map(mark => place_of(mark) * size).filter(spot => {
    is_in_view(world, spot) and others.all(pen => is_clear_of(world, pen, most_marks, spot))
  })

  expect spots.size >= 40
  List.filled_by(40, k => spots[k * spots.size / 40])
}

// A long exposure dims the floor to well below this, and a trail is orange or blue.
fn is_glowing(color: TestColor) -> Bool { max(color.r, color.b) > 130 }

test "each pen shows its own trails and no others, until the dividers are lifted" {
  set_time_limit(8m)
  tab = open_pond()
  var twin = twin_of(tab, frames: 1)
  tab.click("Lower the dividers")
  tab.click("Long trails")
  wait(4s)
  look(tab)
  catch_up(edit twin, tab, 41, pen_count: 3)

  // A trail is two pixels wide, so a few samples miss it at its ends and its sharpest bends.
  layout = layout_of(tab, 3)
  for owner in 0..3 {
    samples = spots_on_trails(twin, owner).map(spot => colors_in_pens(tab, layout, spot))
    for pen in 0..3 {
      glowing = samples.count(colors => is_glowing(colors[pen]))
      expect if pen == owner { glowing >= 32 } else { glowing == 0 }
    }
  }

  tab.click("Lift the dividers")
  look(tab)
  catch_up(edit twin, tab, 1)
  for owner in 0..3 {
    expect spots_on_trails(twin, owner).count(spot => is_glowing(color_of(tab, twin, spot))) >= 32
  }
}
