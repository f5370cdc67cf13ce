import shading { Vec2 }
import test_tabs { BrowserTab, TestColor, css, wait }
import ../rules/fish { stride_in }
import ../trails { most_marks, place_of }
import ../visitor {
  catch_up, color_at, color_of, colors_in_pens, drag, floor_at, in_stacked_pen, is_clear_of,
  is_ice_blue, is_in_view, is_orange, layout_of, lens_home, look, open_pond, point_of, twin_of,
}

with test_tabs

// Forty spots on one pen's trails, where no other pen's fish have been.
fn spots_on_trails(world: World, owner: Size) -> List<Vec2> {
  (size, others) = (world.pond.pen_size, [0, 1, 2].filter(pen => pen != owner))
  marks = world.trails[owner].latest(most_marks, world.pond.pens[owner], size)
  spots = marks.map(mark => place_of(mark) * size).filter(spot => {
    is_in_view(world, spot) and others.all(pen => is_clear_of(world, pen, most_marks, spot))
  })

  expect spots.size >= 40
  List.filled_by(40, k => spots[k * spots.size / 40])
}

// A long exposure dims the floor to well below this, and a trail is orange or blue.
fn is_glowing(color: TestColor) -> Bool { max(color.r, color.b) > 130 }

test "each pen shows its own trails and no others, until the dividers are lifted" {
  set_time_limit(8m)
  tab = open_pond()
  var twin = twin_of(tab, frames: 1)
  tab.click("Lower the dividers")
  tab.click("Long trails")
  wait(4s)
  look(tab)
  catch_up(edit twin, tab, 41, view_count: 3)

  // A trail is two pixels wide, so a few samples miss it at its ends and its sharpest bends.
  layout = layout_of(tab, 3)
  for owner in 0..3 {
    samples = spots_on_trails(twin, owner).map(spot => colors_in_pens(tab, layout, spot))
    for pen in 0..3 {
      glowing = samples.count(colors => is_glowing(colors[pen]))
      expect if pen == owner { glowing >= 32 } else { glowing == 0 }
    }
  }

  tab.click("Lift the dividers")
  look(tab)
  catch_up(edit twin, tab, 1)
  for owner in 0..3 {
    expect spots_on_trails(twin, owner).count(spot => is_glowing(color_of(tab, twin, spot))) >= 32
  }
}

// The square of pixels around a spot of the third pen.
fn pixels_near(tab: BrowserTab, spot: Vec2, reach: Int) -> List<TestColor> {
  (layout, side) = (layout_of(tab, 3), reach * 2 + 1)
  ((left, top), middle) = (layout.corner(2), spot / layout.pixel_size())
  List.filled_by(side * side, k => {
    (x, y) = (left + k % side - reach, top + k / side - reach)
    tab.color_at(css("canvas"), F64(x) + F64(middle.x), F64(y) + F64(middle.y))
  })
}

// How many of those are deep orange. The sunlit floor's green is over 140, so these stand out by
// their darkness as well as their hue.
fn bold_pixels(tab: BrowserTab, spot: Vec2, reach: Int) -> Int {
  pixels_near(tab, spot, reach).count(color => color.g < 120 and color.r > color.g + 25)
}

test "on a phone, a sunlit fish is more than a faint speck, even under the lens" {
  set_time_limit(8m)
  tab = open_pond(width: 360, height: 740)
  var twin = twin_of(tab, frames: 1)
  tab.click("Pause")
  tab.type("Fish in pen 3", "Lone fish")
  twin.restart([:lone, :small_groups, :lone])
  tab.click("Lower the dividers")
  look(tab)
  twin.resize(layout_of(tab, 3).pen_size())

  spots = minnows.of_pen(twin, 2, twin.lag()).map(fish => fish.center)
  sunlit = spots.filter(spot => twin.light().at(spot) > 0.7 and is_in_view(twin, spot))
  expect sunlit.size >= 5
  for spot in sunlit { expect bold_pixels(tab, spot, 4) >= 6 }

  place = sunlit[0] / twin.pond.pen_size
  drag(tab, in_stacked_pen(0, lens_home), (F64(place.x), F64(place.y) * 0.326))
  wait(3s)
  look(tab)
  expect bold_pixels(tab, sunlit[0], 6) >= 12
}

test "every lone fish in deep shade is far brighter than a trail" {
  set_time_limit(8m)
  (width, height) = each((1280, 800), (360, 740))
  tab = open_pond(width: width, height: height)
  var twin = twin_of(tab, frames: 1)
  tab.type("Fish in pen 3", "Lone fish")
  twin.restart([:lone, :small_groups, :lone])
  tab.click("Lower the dividers")
  wait(20s)
  look(tab)
  catch_up(edit twin, tab, 201, view_count: 3)

  shaded = minnows.of_pen(twin, 0, twin.lag())
    .filter(fish => { fish.warmth == 0 and is_in_view(twin, fish.center) })

  // Those with little luck are the dimmest.
  expect shaded.size >= 5 and shaded.any(fish => fish.luck < 0.25)
  greens = shaded.map(fish => pixels_near(tab, fish.center, 3).map(color => color.g).max() else 0)
  expect (greens.min() else 0) > 205
}

// The colors of a dozen fish that are out in the open, and that feel this much light.
fn fish_colors(tab: BrowserTab, world: World, darkest: Int, brightest: Int) -> List<TestColor> {
  discs = List.filled_by(4, k => world.light().pads[k])
  found = world.pond.pens[2].fish.filter(fish => {
    darkest <= fish.brightness <= brightest
      and discs.all(pad => (pad.center - fish.pose.spot).length() > pad.radius + 1)
  })

  // A fish is widest just ahead of its middle.
  found[..12].map(fish => {
    color_of(
      tab,
      world,
      fish.pose.spot + fish.pose.heading * (0.25 - stride_in(fish.brightness) * world.lag()),
    )
  })
}

test "a fish is orange in the sun, and ice blue in the shade" {
  set_time_limit(8m)
  tab = open_pond()
  look(tab)
  world = twin_of(tab)
  (exposed, shaded) = (fish_colors(tab, world, 70, 75), fish_colors(tab, world, 0, 10))

  // A few are so small that a pixel's center misses them.
  expect exposed.count(is_orange) >= 9 and not exposed.any(is_ice_blue)
  expect shaded.count(is_ice_blue) >= 9 and not shaded.any(is_orange)
}

test "a paused fish turns orange when its shade is taken away" {
  set_time_limit(8m)
  tab = open_pond()
  tab.click("Pause")
  tab.click("Trees")
  wait(1s)
  look(tab)
  uncovered = fish_colors(tab, twin_of(tab, frames: 1), 0, 10)
  expect uncovered.count(is_orange) >= 9 and not uncovered.any(is_ice_blue)
}

test "only the school's own pen shows the school" {
  set_time_limit(8m)
  tab = open_pond()
  wait(8s)
  tab.click("Pause")
  tab.click("Lower the dividers")
  look(tab)

  var world = twin_of(tab, frames: 81)
  layout = layout_of(tab, 3)
  world.resize(layout.pen_size())
  shaded = world.pond.pens[2].fish
    .filter(fish => fish.brightness < 20)[..20]
    .map(fish => { colors_in_pens(tab, layout, fish.pose.spot) })

  // In a narrow pen a fish is under two pixels wide, so some samples fall between fish.
  found = List.filled_by(3, pen => shaded.count(colors => is_ice_blue(colors[pen])))
  expect found[0] <= 3 and found[1] <= 3 and found[2] > 10
}

test "long trails glow orange and blue on a dimmed pond, and short ones have faded" {
  set_time_limit(8m)
  tab = open_pond()
  wait(4s)
  world = twin_of(tab, frames: 42)

  // These are where the lone fish and the small groups were three seconds before.
  old_marks = [0, 1].flat_map(k => {
    world.trails[k].latest(30, world.pond.pens[k], world.pond.pen_size)[..trails.trail_count].list()
  })

  exposed = old_marks.filter(mark => trails.brightness_of(mark) == 75).map(trails.place_of)
  shaded = old_marks.filter(mark => trails.brightness_of(mark) < 10).map(trails.place_of)
  look(tab)
  expect exposed.count(place => is_orange(color_at(tab, point_of(place)))) <= 1

  tab.click("Long trails")
  wait(500ms)
  look(tab)
  expect floor_at(tab, (0.97, 0.5)).g < 90
  expect exposed.count(place => is_orange(color_at(tab, point_of(place)))) > exposed.size / 2
  expect shaded.count(place => color_at(tab, point_of(place)).b > 110) > shaded.size / 2
}
