// What a press takes hold of, and where a drag leaves it. growing.tests and arrows.tests have the
// rest of what hands.stet does.
import shading { vec2 }
import test_tabs { BrowserTab, css, wait }
import ./props { Props }
import ./visitor {
  choose_lone_fish, color_at, color_of, double_click, drag, floor_at, in_window, is_beam, is_leaf,
  is_sunlit_water, look, newest_setup, open_pond, open_wide_pond, point_at, press_keys, run_trial,
  sizes_shown, twin_of,
}

with test_tabs

test "a pad can be dragged, and a press on open water calls the lens" {
  set_time_limit(8m)
  tab = open_pond()
  drag(tab, (0.87, 0.2), (0.85, 0.42))
  drag(tab, (0.1, 0.75), (0.1, 0.75))

  // The pointer has let go, so this moves nothing.
  point_at(tab, 0.5, 0.9)
  wait(1s)
  look(tab)
  expect is_leaf(color_at(tab, 0.84, 0.42)) and is_sunlit_water(floor_at(tab, 0.87, 0.2))
  expect is_beam(floor_at(tab, 0.1, 0.75)) and not is_beam(floor_at(tab, 0.55, 0.3))
}

test "a touched pad sends out a ring, in a picture that's otherwise still" {
  set_time_limit(8m)
  tab = open_pond()
  tab.click("Pause")
  look(tab)
  (world, pad) = (twin_of(tab), twin_of(tab).light().pads[3])
  near = List.filled_by(6, k => pad.center - vec2(5 + F32(k) * 0.3, 0))
  before = (near.map(spot => color_of(tab, world, spot)), color_at(tab, 0.5, 0.8))

  drag(tab, (0.87, 0.2), (0.87, 0.2))
  wait(400ms)
  look(tab)
  changes = List.filled_by(6, k => (color_of(tab, world, near[k]).g - before.0[k].g).abs())
  expect changes.count(change => change > 5) >= 3
  expect color_at(tab, 0.5, 0.8) == before.1
}

test "two fingers drag two props at once" {
  set_time_limit(8m)
  tab = open_pond()
  (canvas, box) = (css("canvas"), tab.bounding_box(css("canvas")))
  tab.finger_down(canvas, 0.87 * box.width, 0.2 * box.height, finger: 1)
  tab.finger_down(canvas, 0.55 * box.width, 0.3 * box.height, finger: 2)
  tab.finger_move(canvas, 0.85 * box.width, 0.42 * box.height, finger: 1)
  tab.finger_up(finger: 1)
  tab.finger_move(canvas, 0.1 * box.width, 0.75 * box.height, finger: 2)
  wait(1s)
  look(tab)
  expect is_leaf(color_at(tab, 0.84, 0.42)) and is_beam(floor_at(tab, 0.1, 0.75))
}

test "a second finger on open water doesn't snatch the lens from the first" {
  set_time_limit(8m)
  tab = open_pond()
  (canvas, box) = (css("canvas"), tab.bounding_box(css("canvas")))
  tab.finger_down(canvas, 0.55 * box.width, 0.3 * box.height, finger: 1)
  tab.finger_down(canvas, 0.1 * box.width, 0.75 * box.height, finger: 2)
  tab.finger_move(canvas, 0.7 * box.width, 0.5 * box.height, finger: 1)
  tab.finger_move(canvas, 0.12 * box.width, 0.75 * box.height, finger: 2)
  wait(1s)
  look(tab)
  expect is_beam(floor_at(tab, 0.7, 0.5))
}

test "a prop stays under the pointer if the dividers are lowered or lifted during its drag" {
  set_time_limit(8m)
  tab = open_pond()
  point_at(tab, 0.55, 0.3)
  tab.pointer_down()
  for (x, y) in [(0.8, 0.45), (0.7, 0.55)] {
    tab.press("d")
    wait(100ms)
    point_at(tab, x, y)
    wait(1s)
    look(tab)
    expect is_beam(floor_at(tab, x, y))
  }
}

test "a prop stays under the pointer if the window is turned upright during its drag" {
  set_time_limit(8m)
  tab = open_pond()
  tab.click("Lower the dividers")
  wait(100ms)
  point_at(tab, 0.85, 0.3)
  tab.pointer_down()
  tab.resize(500, 900)
  wait(100ms)
  point_at(tab, 0.6, 0.15)
  wait(1s)
  look(tab)
  expect is_beam(floor_at(tab, 0.6, 0.15))
}

// The large pad is at 250%, and runs under the small one beside it.
fn open_overlapping_pads() -> BrowserTab {
  tab = open_wide_pond()
  choose_lone_fish(tab)
  press_keys(tab, "n g g g left left")
  wait(2s)
  tab
}

test "a double click grows the pad that it's inside, or the upper one if it's inside both" {
  set_time_limit(16m)
  (x, sizes) = each((895.0, [100, 100, 100, 100]), (880.0, [250, 150, 100, 100]))
  tab = open_overlapping_pads()
  double_click(tab, in_window(x, 535))
  run_trial(tab, after: "d")
  expect newest_setup(tab).pad_sizes.list() == sizes.list()
}

test "a drag from just beside the upper pad moves the lower one alone" {
  set_time_limit(8m)
  tab = open_overlapping_pads()
  drag(tab, in_window(895, 535), in_window(895, 335))
  run_trial(tab, after: "d")
  places = newest_setup(tab).places
  expect (places[0].y - (0.7 - 200 / 621.875)).abs() < 0.001
  expect places[1..] == Props().goals()[1..]
}

test "a double click on open water, just outside a pad, grows it" {
  set_time_limit(8m)
  tab = open_wide_pond()
  double_click(tab, in_window(794, 546))
  expect sizes_shown(tab) == [100, 150, 100, 100]
}
