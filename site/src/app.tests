import shading { direction, vec2 }
import test_tabs { BrowserTab, TestColor, css, open_blank_tab, open_tab, wait }
import ./ledger
import ./rules/fish { stride_in }
import ./trails
import ./visitor {
  catch_up, color_at, color_of, colors_in_pens, drag, floor_at, floor_of, is_beam, is_ice_blue,
  is_leaf, is_orange, is_shade, is_sunlit_water, layout_of, look, open_pond, point_at, scores_on,
  twin_of,
}
import ./world { World }

with test_tabs

// The colors of a dozen fish that are out in the open, and that feel this much light.
fn fish_colors(tab: BrowserTab, world: World, darkest: Int, brightest: Int) -> List<TestColor> {
  discs = List.filled_by(4, k => world.light().pads[k])
  found = world.pond.pens[2].fish.filter(fish => {
    darkest <= fish.brightness <= brightest
      and discs.all(pad => (pad.center - fish.pose.spot).length() > pad.radius + 1)
  })

  // A fish is widest just ahead of its middle.
  found[..12].map(fish => {
    color_of(
      tab,
      world,
      fish.pose.spot + fish.pose.heading * (0.25 - stride_in(fish.brightness) * world.lag()),
    )
  })
}

test "a fish is orange in the sun, and ice blue in the shade" {
  set_time_limit(8m)
  tab = open_pond()
  look(tab)
  world = twin_of(tab)
  (exposed, shaded) = (fish_colors(tab, world, 70, 75), fish_colors(tab, world, 0, 10))

  // A few are so small that a pixel's center misses them.
  expect exposed.count(is_orange) >= 9 and not exposed.any(is_ice_blue)
  expect shaded.count(is_ice_blue) >= 9 and not shaded.any(is_orange)
}

test "a paused fish turns orange when its shade is taken away" {
  set_time_limit(8m)
  tab = open_pond()
  tab.click("Pause")
  tab.click("Trees")
  wait(1s)
  look(tab)
  uncovered = fish_colors(tab, twin_of(tab, frames: 1), 0, 10)
  expect uncovered.count(is_orange) >= 9 and not uncovered.any(is_ice_blue)
}

test "the floor shows open sun, a bough's shadow and the lens's beam" {
  set_time_limit(8m)
  tab = open_pond()
  look(tab)
  expect is_sunlit_water(floor_at(tab, 0.7, 0.55))
  expect is_shade(floor_at(tab, 0.24, 0.5))
  expect is_beam(floor_at(tab, 0.55, 0.3))
}

test "each lily pad is drawn where its shadow falls, and the largest has a flower" {
  set_time_limit(8m)
  tab = open_pond()
  look(tab)
  world = twin_of(tab)
  for pad in world.light().pads {
    around = List.filled_by(
      6,
      k => color_of(tab, world, pad.center + direction(F32(k)) * pad.radius * 0.85),
    )
    expect around.count(is_leaf) >= 5
  }

  largest = world.light().pads[0]
  expect is_shade(floor_of(tab, world, largest.center + vec2(0.6, 0.8) * (largest.radius + 1)))
  petal = color_of(tab, world, largest.center)
  expect petal.r > 200 and petal.r > petal.g and petal.b > 150
}

test "the lens has a brass rim" {
  set_time_limit(8m)
  tab = open_pond()
  look(tab)
  world = twin_of(tab)
  lens = world.light().lens
  for k in 0..6 {
    rim = color_of(tab, world, lens.center + direction(F32(k)) * lens.radius)
    expect rim.r > rim.g > rim.b and rim.b < 130
  }
}

test "a pad can be dragged, and a press on open water calls the lens" {
  set_time_limit(8m)
  tab = open_pond()
  drag(tab, (0.87, 0.2), (0.85, 0.42))
  drag(tab, (0.1, 0.75), (0.1, 0.75))

  // The pointer has let go, so this moves nothing.
  point_at(tab, 0.5, 0.9)
  wait(1s)
  look(tab)
  expect is_leaf(color_at(tab, 0.84, 0.42)) and is_sunlit_water(floor_at(tab, 0.87, 0.2))
  expect is_beam(floor_at(tab, 0.1, 0.75)) and not is_beam(floor_at(tab, 0.55, 0.3))
}

test "two fingers drag two props at once" {
  set_time_limit(8m)
  tab = open_pond()
  (canvas, box) = (css("canvas"), tab.bounding_box(css("canvas")))
  tab.finger_down(canvas, 0.87 * box.width, 0.2 * box.height, finger: 1)
  tab.finger_down(canvas, 0.55 * box.width, 0.3 * box.height, finger: 2)
  tab.finger_move(canvas, 0.85 * box.width, 0.42 * box.height, finger: 1)
  tab.finger_up(finger: 1)
  tab.finger_move(canvas, 0.1 * box.width, 0.75 * box.height, finger: 2)
  wait(1s)
  look(tab)
  expect is_leaf(color_at(tab, 0.84, 0.42)) and is_beam(floor_at(tab, 0.1, 0.75))
}

test "a second finger on open water doesn't snatch the lens from the first" {
  set_time_limit(8m)
  tab = open_pond()
  (canvas, box) = (css("canvas"), tab.bounding_box(css("canvas")))
  tab.finger_down(canvas, 0.55 * box.width, 0.3 * box.height, finger: 1)
  tab.finger_down(canvas, 0.1 * box.width, 0.75 * box.height, finger: 2)
  tab.finger_move(canvas, 0.7 * box.width, 0.5 * box.height, finger: 1)
  tab.finger_move(canvas, 0.12 * box.width, 0.75 * box.height, finger: 2)
  wait(1s)
  look(tab)
  expect is_beam(floor_at(tab, 0.7, 0.5))
}

test "the dividers make three named pens, which share one lens" {
  set_time_limit(8m)
  tab = open_pond()
  expect tab.count(css(".signs span")) == 0
  tab.click("Lower the dividers")
  look(tab)
  expect tab.texts(css(".signs span")) == ["Lone fish", "Groups of 4", "School of 500"]
  for x in [0.331, 0.669] {
    pole = color_at(tab, x, 0.5)
    expect pole.r > pole.g > pole.b + 20
  }

  // The lens is dragged in the last pen, and moves in all of them.
  drag(tab, (0.85, 0.3), (0.77, 0.62))
  wait(1s)
  look(tab)
  expect [0.1, 0.437, 0.773].all(x => is_beam(floor_at(tab, x, 0.62)))

  tab.click("Lift the dividers")
  look(tab)
  expect tab.count(css(".signs span")) == 0 and is_beam(floor_at(tab, 0.31, 0.62))
}

test "a prop stays under the pointer if the dividers are lowered or lifted during its drag" {
  set_time_limit(8m)
  tab = open_pond()
  point_at(tab, 0.55, 0.3)
  tab.pointer_down()
  for (x, y) in [(0.8, 0.45), (0.7, 0.55)] {
    tab.press("d")
    wait(100ms)
    point_at(tab, x, y)
    wait(1s)
    look(tab)
    expect is_beam(floor_at(tab, x, y))
  }
}

test "a prop stays under the pointer if the window is turned upright during its drag" {
  set_time_limit(8m)
  tab = open_pond()
  tab.click("Lower the dividers")
  wait(100ms)
  point_at(tab, 0.85, 0.3)
  tab.pointer_down()
  tab.resize(500, 900)
  wait(100ms)
  point_at(tab, 0.6, 0.15)
  wait(1s)
  look(tab)
  expect is_beam(floor_at(tab, 0.6, 0.15))
}

test "only the school's own pen shows the school" {
  set_time_limit(8m)
  tab = open_pond()
  wait(8s)
  tab.click("Pause")
  tab.click("Lower the dividers")
  look(tab)

  var world = twin_of(tab, frames: 81)
  layout = layout_of(tab, 3)
  world.resize(layout.pen_size())
  shaded = world.pond.pens[2].fish
    .filter(fish => fish.brightness < 20)[..20]
    .map(fish => { colors_in_pens(tab, layout, fish.pose.spot) })

  // In a narrow pen a fish is under two pixels wide, so some samples fall between fish.
  found = List.filled_by(3, pen => shaded.count(colors => is_ice_blue(colors[pen])))
  expect found[0] <= 3 and found[1] <= 3 and found[2] > 10
}

test "the scoreboard has one count for each fish at each step" {
  set_time_limit(8m)
  tab = open_pond()
  expect tab.texts(css(".share")) == List.filled(3, "– in shade")
  expect tab.texts(css(".counts")) == List.filled(3, "0 shaded, 0 exposed")

  // The last entry was at step 60.
  wait(2s)
  for pen, fish_count in [24, 36, 500] {
    words = tab.texts(css(".counts"))[pen].replace(",", "").words().list()
    (shade, exposure) = (words[0].to_int() else 0, words[2].to_int() else 0)
    expect shade > 0 and exposure > 0 and shade + exposure == fish_count * 60
    percent = (F64(shade) * 100 / F64(shade + exposure)).to_fixed(0)
    expect tab.texts(css(".share"))[pen] == "{percent}% in shade"
  }

  books = twin_of(tab, frames: 21).ledger
  expect scores_on(tab) == books.pens.map(account => account.total)
  floor = ledger.percent_in_shade(books.floor) else 0
  expect 20 < floor < 30
  expect tab.texts(css(".legend .floor")) == ["On average, shade has covered {floor}% of the floor"]

  // Each pen's graph has its four entries, and the floor's line. In an SVG, y runs down.
  for pen, account in books.pens {
    tops = account.recent.map(share => 100 - share)
    graph = "M0 100L0 {tops[0]}L1 {tops[1]}L2 {tops[2]}L3 {tops[3]}V100Z"
    expect tab.attribute(css(".score:nth-child({pen + 1}) path.shade"), "d") == graph
    expect tab.attribute(css(".score:nth-child({pen + 1}) line"), "y1") == "{100 - floor}"
  }
}

test "the scores carry on as the dividers are lowered and lifted" {
  set_time_limit(8m)
  tab = open_pond()
  wait(2s)
  var twin = twin_of(tab, frames: 21)
  tab.click("Lower the dividers")
  wait(2s)
  catch_up(edit twin, tab, 20, pen_count: 3)
  tab.click("Lift the dividers")
  wait(2s)
  catch_up(edit twin, tab, 20)
  expect steps_scored(tab) == 180
  expect scores_on(tab) == twin.ledger.pens.map(account => account.total)
}

test "long trails glow orange and blue on a dimmed pond, and short ones have faded" {
  set_time_limit(8m)
  tab = open_pond()
  wait(4s)
  world = twin_of(tab, frames: 42)

  // These are where the lone fish and the small groups were three seconds before.
  old_marks = [0, 1].flat_map(k => {
    world.trails[k].latest(30, world.pond.pens[k], world.pond.pen_size)[..trails.trail_count].list()
  })

  exposed = old_marks.filter(mark => trails.brightness_of(mark) == 75).map(trails.place_of)
  shaded = old_marks.filter(mark => trails.brightness_of(mark) < 10).map(trails.place_of)
  look(tab)
  expect exposed.count(place => is_orange(color_at(tab, place.x, place.y))) <= 1

  tab.click("Long trails")
  wait(500ms)
  look(tab)
  expect floor_at(tab, 0.97, 0.5).g < 90
  expect exposed.count(place => is_orange(color_at(tab, place.x, place.y))) > exposed.size / 2
  expect shaded.count(place => color_at(tab, place.x, place.y).b > 110) > shaded.size / 2
}

// The steps that a pen of lone fish has been scored for.
fn steps_scored(tab: BrowserTab) -> Int {
  score = scores_on(tab)[0]
  (score.shade + score.exposure) / 24
}

test "the fish can be paused, sped up and restarted" {
  set_time_limit(8m)
  tab = open_pond()
  tab.set_frame_rate(30)
  wait(1100ms)
  expect steps_scored(tab) == 30

  tab.click("Pause")
  wait(1s)
  expect steps_scored(tab) == 30 and tab.attribute("Pause", "aria-pressed") == "true"

  tab.press("f")
  wait(1s)
  expect steps_scored(tab) == 150 and tab.attribute("Pause", "aria-pressed") == "false"

  tab.click("Restart")
  expect steps_scored(tab) == 0
}

test "changing one pen's fish starts every score again" {
  set_time_limit(8m)
  tab = open_pond()
  tab.click("Lower the dividers")
  wait(1s)
  tab.type("Fish in pen 3", "Lone fish")
  expect tab.texts(css(".signs span")) == ["Lone fish", "Groups of 4", "Lone fish"]
  expect tab.texts(css(".share")) == List.filled(3, "– in shade")

  wait(1s)
  counts = tab.texts(css(".counts"))
  expect counts[0] == counts[2] and steps_scored(tab) == 30
}

test "without the trees, a bough's shadow is gone" {
  set_time_limit(8m)
  tab = open_pond()
  tab.click("Trees")
  wait(1s)
  look(tab)
  expect [0.2, 0.24, 0.28].count(x => is_sunlit_water(floor_at(tab, x, 0.5))) >= 2
}

test "once the trees are gone, the legend doesn't pass off the floor's average as its shade now" {
  set_time_limit(8m)
  tab = open_pond()
  wait(3s)
  var twin = twin_of(tab, frames: 31)
  tab.click("Trees")
  twin.has_trees = false
  wait(2s)
  catch_up(edit twin, tab, 20)

  // The pads, which are all that's left, cover about 4%.
  floor = ledger.percent_in_shade(twin.ledger.floor) else 0
  expect floor > 15
  expect tab.texts(css(".legend .floor")) == ["On average, shade has covered {floor}% of the floor"]
}

test "someone who prefers less motion finds the pond paused" {
  tab = open_blank_tab()
  tab.set_reduced_motion(true)
  tab.visit("/")
  expect tab.attribute("Pause", "aria-pressed") == "true"
}

test "a touched pad sends out a ring, in a picture that's otherwise still" {
  set_time_limit(8m)
  tab = open_pond()
  tab.click("Pause")
  look(tab)
  (world, pad) = (twin_of(tab), twin_of(tab).light().pads[3])
  near = List.filled_by(6, k => pad.center - vec2(5 + F32(k) * 0.3, 0))
  before = (near.map(spot => color_of(tab, world, spot)), color_at(tab, 0.5, 0.8))

  drag(tab, (0.87, 0.2), (0.87, 0.2))
  wait(400ms)
  look(tab)
  changes = List.filled_by(6, k => (color_of(tab, world, near[k]).g - before.0[k].g).abs())
  expect changes.count(change => change > 5) >= 3
  expect color_at(tab, 0.5, 0.8) == before.1
}

test "the keys move the lens and then a pad, and the hint goes away" {
  set_time_limit(8m)
  tab = open_pond()
  expect tab.is_visible("Drag the lens or a lily pad.")
  world = twin_of(tab)
  (lens, pad) = (world.light().lens.center, world.light().pads[0].center)
  for _ in 0..6 { tab.press("down") }
  tab.press("n")
  tab.key_down("up")
  for _ in 0..4 { tab.key_repeat("up") }
  wait(1s)
  look(tab)
  expect is_beam(floor_of(tab, world, lens + vec2(0, 18)))
  expect is_leaf(color_of(tab, world, pad + vec2(4.6, -15)))
  expect not tab.is_visible("Drag the lens or a lily pad.")
}

test "a key that's held down throws its switch just once" {
  tab = open_tab("/")
  (key, button) = each(("p", "Pause"), ("f", "Fast"), ("s", "Trees"), ("t", "Long trails"))
  before = tab.attribute(button, "aria-pressed")
  tab.key_down(key)
  for _ in 0..3 {
    tab.key_repeat(key)
    expect tab.attribute(button, "aria-pressed") != before
  }
}

test "the explanation opens and closes" {
  tab = open_tab("/")
  tab.click("About")
  expect tab.is_visible("No fish knows where the shade is")
  tab.click("Back to the pond")
  expect not tab.is_visible("No fish knows where the shade is")
}

test "on a phone the pens are stacked, and everything fits" {
  set_time_limit(8m)
  tab = open_pond()
  tab.resize(360, 740)
  tab.click("Lower the dividers")
  look(tab)
  for y in [0.1, 0.435, 0.77] { expect is_beam(floor_at(tab, 0.55, y)) }
  signs = tab.bounding_boxes(css(".signs span"))
  expect signs[0].y < signs[1].y < signs[2].y
  for box in tab.bounding_boxes(css("button, select, .share, .legend")) {
    expect box.x >= 0 and box.x + box.width <= 360 and box.y + box.height <= 740
  }
}

test "on a phone the menus show their names whole, and the pond is as large as before trials" {
  tab = open_pond(width: 360, height: 740)
  expect tab.bounding_box(css("canvas")).height >= 494

  // A menu is as wide as its longest name needs, unless its column holds it in.
  column = tab.bounding_boxes(css(".score"))[0]
  expect tab.bounding_boxes(css("select")).all(menu => menu.width < column.width - 2)
}

// This leaves room for the first word of any name, beside the menu's arrow.
const narrowest_menu = 90.0

test "in half of a phone's screen, the scores still have their names" {
  set_time_limit(8m)
  tab = open_pond()
  wait(1s)
  tab.resize(360, 400)
  expect tab.bounding_boxes(css("select")).all(box => box.width >= narrowest_menu)
}

// The sizes include both sides of each one at which the styles change.
test "in a window of any size, every control and score is in view and clear of the others" {
  set_time_limit(8m)
  tab = open_pond()
  wait(1s)
  for width in [320, 480, 568, 640, 641, 700, 701, 760, 761, 860, 861, 1150, 1151, 1270, 1271] {
    for height in [256, 400, 520, 521, 900] {
      tab.resize(width, height)
      boxes = tab.bounding_boxes(css("button, canvas, select, .share, .score svg"))
      for k, box in boxes {
        expect box.x >= 0 and box.x + box.width <= F64(width) and box.y + box.height <= F64(height)
        expect not boxes[..k].any(other => other.overlaps(box))
      }

      expect tab.bounding_boxes(css("select")).all(box => box.width >= narrowest_menu)
      expect tab.bounding_box(css("canvas")).height >= 50
    }
  }
}

test "the pond and its scores outlast a lost GPU" {
  set_time_limit(8m)
  tab = open_pond()
  wait(1s)
  tab.lose_gpu(missing_for: 1s)
  wait(3s)
  look(tab)

  // The school is passing under the middle of the lens, so this looks nearer its top.
  expect steps_scored(tab) > 45 and is_beam(floor_at(tab, 0.56, 0.205))
}

test "a browser with no GPU is told what's missing" {
  expect open_tab("/").is_visible("This page needs WebGPU.")
}
