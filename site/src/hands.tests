// What a press takes hold of, and where a drag leaves it. growing.tests and arrows.tests have the
// rest of what hands.stet does.
import shading { vec2 }
import test_tabs { BrowserTab, wait }
import ./props { Props, lens }
import ./visitor {
  arranged_setup, click, color_at, color_of, double_click, drag, finger_down, finger_move, floor_at,
  in_pen, in_window, is_at, is_beam, is_leaf, is_sunlit_water, large_pad, lens_home, look,
  open_pond, open_water, open_wide_pond, point_at, press_keys, sizes_shown, small_pad, twin_of,
}

with test_tabs

test "a pad can be dragged, and a press on open water calls the lens" {
  set_time_limit(8m)
  tab = open_pond()
  drag(tab, small_pad, (0.85, 0.42))
  click(tab, open_water)

  // The pointer has let go, so this moves nothing.
  point_at(tab, (0.5, 0.9))
  wait(1s)
  look(tab)
  expect is_leaf(color_at(tab, (0.84, 0.42))) and is_sunlit_water(floor_at(tab, small_pad))
  expect is_beam(floor_at(tab, open_water)) and not is_beam(floor_at(tab, lens_home))
}

test "a touched pad sends out a ring, in a picture that's otherwise still" {
  set_time_limit(8m)
  tab = open_pond()
  tab.click("Pause")
  look(tab)
  (world, pad) = (twin_of(tab), twin_of(tab).light().pads[3])
  near = List.filled_by(6, k => pad.center - vec2(5 + F32(k) * 0.3, 0))
  before = (near.map(spot => color_of(tab, world, spot)), color_at(tab, (0.5, 0.8)))

  click(tab, small_pad)
  wait(400ms)
  look(tab)
  changes = List.filled_by(6, k => (color_of(tab, world, near[k]).g - before.0[k].g).abs())
  expect changes.count(change => change > 5) >= 3
  expect color_at(tab, (0.5, 0.8)) == before.1
}

test "two fingers drag two props at once" {
  set_time_limit(8m)
  tab = open_pond()
  finger_down(tab, small_pad, finger: 1)
  finger_down(tab, lens_home, finger: 2)
  finger_move(tab, (0.85, 0.42), finger: 1)
  tab.finger_up(finger: 1)
  finger_move(tab, open_water, finger: 2)
  wait(1s)
  look(tab)
  expect is_leaf(color_at(tab, (0.84, 0.42))) and is_beam(floor_at(tab, open_water))
}

test "a second finger on open water doesn't snatch the lens from the first" {
  set_time_limit(8m)
  tab = open_pond()
  finger_down(tab, lens_home, finger: 1)
  finger_down(tab, open_water, finger: 2)
  finger_move(tab, (0.7, 0.5), finger: 1)
  finger_move(tab, (0.12, 0.75), finger: 2)
  wait(1s)
  look(tab)
  expect is_beam(floor_at(tab, (0.7, 0.5)))
}

test "a prop stays under the pointer if the dividers are lowered or lifted during its drag" {
  set_time_limit(8m)
  tab = open_pond()
  point_at(tab, lens_home)
  tab.pointer_down()
  for to in [(0.8, 0.45), (0.7, 0.55)] {
    tab.press("d")
    wait(100ms)
    point_at(tab, to)
    wait(1s)
    look(tab)
    expect is_beam(floor_at(tab, to))
  }
}

test "a prop stays under the pointer if the window is turned upright during its drag" {
  set_time_limit(8m)
  tab = open_pond()
  tab.click("Lower the dividers")
  wait(100ms)
  point_at(tab, in_pen(2, lens_home))
  tab.pointer_down()
  tab.resize(500, 900)
  wait(100ms)
  point_at(tab, (0.6, 0.15))
  wait(1s)
  look(tab)
  expect is_beam(floor_at(tab, (0.6, 0.15)))
}

// The large pad is at 250%, and runs under the small one beside it.
fn open_overlapping_pads() -> BrowserTab {
  tab = open_wide_pond()
  press_keys(tab, "n g g g left left")
  wait(2s)
  tab
}

test "a double click grows the pad that it's inside, or the upper one if it's inside both" {
  set_time_limit(16m)
  (x, sizes) = each((895.0, [100, 100, 100, 100]), (880.0, [250, 150, 100, 100]))
  tab = open_overlapping_pads()
  double_click(tab, in_window(x, 535))
  expect arranged_setup(tab).pad_sizes.list() == sizes.list()
}

test "a drag from just beside the upper pad moves the lower one alone" {
  set_time_limit(8m)
  tab = open_overlapping_pads()
  drag(tab, in_window(895, 535), in_window(895, 335))
  places = arranged_setup(tab).places
  expect (places[0].y - (large_pad.1 - 200 / 621.875)).abs() < 0.001
  expect places[1..] == Props().goals()[1..]
}

test "a double click on open water, just outside a pad, grows it" {
  set_time_limit(8m)
  tab = open_wide_pond()
  double_click(tab, in_window(794, 546))
  expect sizes_shown(tab) == [100, 150, 100, 100]
}

// The large pad is at 250%, and the lens rests on its middle.
fn open_lens_on_pad() -> BrowserTab {
  tab = open_wide_pond()
  press_keys(tab, "n g g g")
  drag(tab, lens_home, large_pad)
  wait(2s)
  tab
}

test "a drag takes the pad from under a lens that lies wholly on it" {
  set_time_limit(8m)
  tab = open_lens_on_pad()
  drag(tab, large_pad, in_window(400, 450))
  setup = arranged_setup(tab)
  expect is_at(setup.places[0], in_window(400, 450)) and is_at(setup.places[lens], large_pad)
}

test "a double click reaches the pad under the lens, and moves nothing" {
  set_time_limit(8m)
  tab = open_lens_on_pad()
  double_click(tab, large_pad)
  setup = arranged_setup(tab)
  expect setup.pad_sizes == [100, 100, 100, 100] and is_at(setup.places[lens], large_pad)
  expect setup.places[..lens] == Props().goals()[..lens]
}

test "a click on open water calls the lens off a pad, and leaves the pad as it was" {
  set_time_limit(8m)
  tab = open_lens_on_pad()
  click(tab, in_window(400, 400))
  setup = arranged_setup(tab)
  expect is_at(setup.places[lens], in_window(400, 400))
  expect setup.pad_sizes == [250, 100, 100, 100] and is_at(setup.places[0], large_pad)
}
