import shading { vec2 }
import test_tabs { css, open_tab, wait }
import ./visitor { color_at, color_of, drag, floor_at, floor_of, is_beam, is_leaf, is_sunlit_water, look, open_pond, point_at, steps_scored, twin_of }

with test_tabs

test "a pad can be dragged, and a press on open water calls the lens" {
  set_time_limit(8m)
  tab = open_pond()
  drag(tab, (0.87, 0.2), (0.85, 0.42))
  drag(tab, (0.1, 0.75), (0.1, 0.75))

  // The pointer has let go, so this moves nothing.
  point_at(tab, 0.5, 0.9)
  wait(1s)
  look(tab)
  expect is_leaf(color_at(tab, 0.84, 0.42)) and is_sunlit_water(floor_at(tab, 0.87, 0.2))
  expect is_beam(floor_at(tab, 0.1, 0.75)) and not is_beam(floor_at(tab, 0.55, 0.3))
}

test "two fingers drag two props at once" {
  set_time_limit(8m)
  tab = open_pond()
  (canvas, box) = (css("canvas"), tab.bounding_box(css("canvas")))
  tab.finger_down(canvas, 0.87 * box.width, 0.2 * box.height, finger: 1)
  tab.finger_down(canvas, 0.55 * box.width, 0.3 * box.height, finger: 2)
  tab.finger_move(canvas, 0.85 * box.width, 0.42 * box.height, finger: 1)
  tab.finger_up(finger: 1)
  tab.finger_move(canvas, 0.1 * box.width, 0.75 * box.height, finger: 2)
  wait(1s)
  look(tab)
  expect is_leaf(color_at(tab, 0.84, 0.42)) and is_beam(floor_at(tab, 0.1, 0.75))
}

test "a second finger on open water doesn't snatch the lens from the first" {
  set_time_limit(8m)
  tab = open_pond()
  (canvas, box) = (css("canvas"), tab.bounding_box(css("canvas")))
  tab.finger_down(canvas, 0.55 * box.width, 0.3 * box.height, finger: 1)
  tab.finger_down(canvas, 0.1 * box.width, 0.75 * box.height, finger: 2)
  tab.finger_move(canvas, 0.7 * box.width, 0.5 * box.height, finger: 1)
  tab.finger_move(canvas, 0.12 * box.width, 0.75 * box.height, finger: 2)
  wait(1s)
  look(tab)
  expect is_beam(floor_at(tab, 0.7, 0.5))
}

test "a prop stays under the pointer if the dividers are lowered or lifted during its drag" {
  set_time_limit(8m)
  tab = open_pond()
  point_at(tab, 0.55, 0.3)
  tab.pointer_down()
  for (x, y) in [(0.8, 0.45), (0.7, 0.55)] {
    tab.press("d")
    wait(100ms)
    point_at(tab, x, y)
    wait(1s)
    look(tab)
    expect is_beam(floor_at(tab, x, y))
  }
}

test "a prop stays under the pointer if the window is turned upright during its drag" {
  set_time_limit(8m)
  tab = open_pond()
  tab.click("Lower the dividers")
  wait(100ms)
  point_at(tab, 0.85, 0.3)
  tab.pointer_down()
  tab.resize(500, 900)
  wait(100ms)
  point_at(tab, 0.6, 0.15)
  wait(1s)
  look(tab)
  expect is_beam(floor_at(tab, 0.6, 0.15))
}

test "a touched pad sends out a ring, in a picture that's otherwise still" {
  set_time_limit(8m)
  tab = open_pond()
  tab.click("Pause")
  look(tab)
  (world, pad) = (twin_of(tab), twin_of(tab).light().pads[3])
  near = List.filled_by(6, k => pad.center - vec2(5 + F32(k) * 0.3, 0))
  before = (near.map(spot => color_of(tab, world, spot)), color_at(tab, 0.5, 0.8))

  drag(tab, (0.87, 0.2), (0.87, 0.2))
  wait(400ms)
  look(tab)
  changes = List.filled_by(6, k => (color_of(tab, world, near[k]).g - before.0[k].g).abs())
  expect changes.count(change => change > 5) >= 3
  expect color_at(tab, 0.5, 0.8) == before.1
}

test "the keys move the lens and then a pad, and the hint goes away" {
  set_time_limit(8m)
  tab = open_pond()
  expect tab.is_visible("Drag the lens or a lily pad.")
  world = twin_of(tab)
  (lens, pad) = (world.light().lens.center, world.light().pads[0].center)
  for _ in 0..6 { tab.press("down") }
  tab.press("n")
  tab.key_down("up")
  for _ in 0..4 { tab.key_repeat("up") }
  wait(1s)
  look(tab)
  expect is_beam(floor_of(tab, world, lens + vec2(0, 18)))
  expect is_leaf(color_of(tab, world, pad + vec2(4.6, -15)))
  expect not tab.is_visible("Drag the lens or a lily pad.")
}

test "on a phone the pens are stacked, and everything fits" {
  set_time_limit(8m)
  tab = open_pond()
  tab.resize(360, 740)
  tab.click("Lower the dividers")
  look(tab)
  for y in [0.1, 0.435, 0.77] { expect is_beam(floor_at(tab, 0.55, y)) }
  signs = tab.bounding_boxes(css(".signs span"))
  expect signs[0].y < signs[1].y < signs[2].y
  for box in tab.bounding_boxes(css("button, select, .share, .legend")) {
    expect box.x >= 0 and box.x + box.width <= 360 and box.y + box.height <= 740
  }
}

test "on a phone the menus show their names whole, and the pond is as large as before trials" {
  tab = open_pond(width: 360, height: 740)
  expect tab.bounding_box(css("canvas")).height >= 494

  // A menu is as wide as its longest name needs, unless its column holds it in.
  column = tab.bounding_boxes(css(".score"))[0]
  expect tab.bounding_boxes(css("select")).all(menu => menu.width < column.width - 2)
}

// This leaves room for the first word of any name, beside the menu's arrow.
const narrowest_menu = 90.0

test "in half of a phone's screen, the scores still have their names" {
  set_time_limit(8m)
  tab = open_pond()
  wait(1s)
  tab.resize(360, 400)
  expect tab.bounding_boxes(css("select")).all(box => box.width >= narrowest_menu)
}

// The sizes include both sides of each one at which the styles change.
test "in a window of any size, every control and score is in view and clear of the others" {
  set_time_limit(8m)
  tab = open_pond()
  wait(1s)
  for width in [320, 480, 568, 640, 641, 700, 701, 760, 761, 860, 861, 1150, 1151, 1270, 1271] {
    for height in [256, 400, 520, 521, 900] {
      tab.resize(width, height)
      boxes = tab.bounding_boxes(css("button, canvas, select, .share, .score svg"))
      for k, box in boxes {
        expect box.x >= 0 and box.x + box.width <= F64(width) and box.y + box.height <= F64(height)
        expect not boxes[..k].any(other => other.overlaps(box))
      }

      expect tab.bounding_boxes(css("select")).all(box => box.width >= narrowest_menu)
      expect tab.bounding_box(css("canvas")).height >= 50
    }
  }
}

test "the pond and its scores outlast a lost GPU" {
  set_time_limit(8m)
  tab = open_pond()
  wait(1s)
  tab.lose_gpu(missing_for: 1s)
  wait(3s)
  look(tab)

  // The school is passing under the middle of the lens, so this looks nearer its top.
  expect steps_scored(tab) > 45 and is_beam(floor_at(tab, 0.56, 0.205))
}

test "a browser with no GPU is told what's missing" {
  expect open_tab("/").is_visible("This page needs WebGPU.")
}
