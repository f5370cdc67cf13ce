// Growing the pads, by a double click, a double tap or G.
import shading { floor, vec2 }
import test_tabs { BrowserTab, css, wait }
import ./draw/minnows
import ./props { lens }
import ./setup { Setup, usual_setup }
import ./trial { totals_for }
import ./visitor {
  arranged_setup, catch_up, click, color_at, color_of, counts_of_trial, double_click, drag,
  finger_down, floor_at, flowered_pad, in_pen, in_window, is_at, is_beam, is_brass, is_ice_blue,
  is_leaf, is_orange, large_pad, layout_of, lens_home, look, open_pond, open_water, open_wide_pond,
  point_at, press_keys, scores_on, size_shown, sizes_shown, skip_to_result, small_pad, twin_of,
}

with test_tabs

// The first and the last column of the large pad's leaf, along the row through its middle.
fn rims_of_large_pad(tab: BrowserTab) -> (Int, Int) {
  columns = List.filled_by(180, k => 870 + k * 2)
  leaf = columns.filter(x => is_leaf(tab.color_at(css("canvas"), F64(x) + 0.5, 435.5)))
  (leaf[0], leaf[leaf.size - 1])
}

test "each double click grows a pad around its middle, and the fourth makes it small again" {
  set_time_limit(16m)
  tab = open_wide_pond()
  tab.click("Trees")
  for (percent, width) in [(150, 195), (200, 260), (250, 325), (100, 130)] {
    double_click(tab, large_pad)
    wait(1s)
    expect sizes_shown(tab) == [percent, 100, 100, 100]

    // A leaf's rim is wavy, by up to 3% of its radius.
    (left, right) = rims_of_large_pad(tab)
    expect (right - left - width).abs() <= width * 3 / 100
    expect ((left + right) / 2 - 1050).abs() <= width * 2 / 100
    for reach in [-0.0722, 0.0722] {
      expect is_brass(color_at(tab, (lens_home.0 + reach, lens_home.1)))
    }
  }
}

test "slow clicks, a drag, two pads, the lens and open water grow nothing" {
  set_time_limit(16m)
  tab = open_wide_pond()
  click(tab, large_pad)
  wait(600ms)
  click(tab, large_pad)
  expect sizes_shown(tab) == [100, 100, 100, 100]

  wait(1s)
  click(tab, large_pad)
  click(tab, small_pad)
  expect sizes_shown(tab) == [100, 100, 100, 100]

  wait(1s)
  double_click(tab, lens_home)
  double_click(tab, open_water)
  wait(1s)
  expect sizes_shown(tab) == [100, 100, 100, 100] and is_beam(floor_at(tab, open_water))

  // This is 50 pixels to the right. The second press catches the pad before it has glided there.
  dragged = (large_pad.0 + 50.0 / 1280, large_pad.1)
  drag(tab, large_pad, dragged)
  click(tab, dragged)
  wait(1s)
  expect sizes_shown(tab) == [100, 100, 100, 100]
}

test "three quick clicks grow a pad once, and a drag that comes back or is canceled is no click" {
  set_time_limit(8m)
  tab = open_wide_pond()
  for _ in 0..3 {
    click(tab, large_pad)
    wait(100ms)
  }

  point_at(tab, small_pad)
  tab.pointer_down()
  for x in [small_pad.0 + 0.01, small_pad.0] { point_at(tab, (x, small_pad.1)) }
  tab.pointer_up()
  click(tab, small_pad)

  finger_down(tab, flowered_pad)
  tab.cancel_touch()
  finger_down(tab, flowered_pad)
  tab.finger_up()
  expect sizes_shown(tab) == [150, 100, 100, 100]
}

test "the press that grows a pad can go on to drag it" {
  set_time_limit(8m)
  tab = open_wide_pond()
  click(tab, large_pad)
  wait(100ms)
  drag(tab, large_pad, in_window(400, 450))
  setup = arranged_setup(tab)
  expect setup.pad_sizes == [150, 100, 100, 100] and is_at(setup.places[0], in_window(400, 450))
  expect is_at(setup.places[lens], lens_home)
}

test "a click on open water between two on a pad calls the lens, and the pad still grows" {
  set_time_limit(8m)
  tab = open_wide_pond()
  for at in [large_pad, in_window(400, 400), large_pad] {
    click(tab, at)
    wait(100ms)
  }

  setup = arranged_setup(tab)
  expect setup.pad_sizes == [150, 100, 100, 100] and is_at(setup.places[0], large_pad)
  expect is_at(setup.places[lens], in_window(400, 400))
}

test "a pad that shrinks from under the pointer doesn't move, or call the lens" {
  set_time_limit(8m)
  tab = open_wide_pond()
  press_keys(tab, "n g g g")
  double_click(tab, (large_pad.0, large_pad.1 - 0.22))
  wait(1s)
  expect sizes_shown(tab) == [100, 100, 100, 100] and is_beam(floor_at(tab, lens_home))
}

test "a pad that's grown in one pen is as large in all three, and shelters the school" {
  set_time_limit(32m)
  tab = open_wide_pond()
  tab.click("Trees")
  tab.click("Lower the dividers")
  wait(100ms)
  for _ in 0..3 { double_click(tab, in_pen(1, large_pad)) }
  for pen in 0..3 {
    expect sizes_shown(tab, view_count: 3, pen: pen) == [250, 100, 100, 100]
  }

  wait(2s)
  tab.click("Restart")
  wait(2m)
  expect tab.texts(css(".legend .floor")) == ["On average, shade has covered 12% of the floor"]
  school = tab.texts(css(".share strong"))[2].strip_suffix("%")?.to_int() else panic("no share")
  expect school > 55
}

test "a pad that grows over a paused fish turns it blue, and the counts go on from where they were" {
  set_time_limit(8m)
  tab = open_wide_pond()
  var twin = twin_of(tab, frames: 1)
  tab.click("Trees")
  twin.has_trees = false
  wait(1s)
  catch_up(edit twin, tab, 10)
  tab.click("Pause")
  look(tab)

  // These are about 100 pixels from the pad's middle. A fish is widest just ahead of its own.
  (middle, counts) = (twin.light().pads[0].center, scores_on(tab))
  spots = minnows.of_pen(twin, 2, twin.lag())
    .filter(
      fish => 8 < (fish.center - middle).length() < 9.5 and twin.light().at(fish.center) > 0.7
    )
    .map(fish => fish.center + fish.heading * 0.25)
  expect spots.size >= 2 and spots.all(spot => is_orange(color_of(tab, twin, spot)))

  for _ in 0..3 {
    double_click(tab, large_pad)
    twin.props.grow(0)
  }

  // By now the rings have died away.
  wait(3s)
  expect sizes_shown(tab) == [250, 100, 100, 100] and scores_on(tab) == counts
  expect spots.all(spot => is_ice_blue(color_of(tab, twin, spot)))

  tab.click("Pause")
  wait(1s)
  catch_up(edit twin, tab, 10)
  expect scores_on(tab) == twin.ledger.pens.map(account => account.total)
    and scores_on(tab) != counts
}

test "on a phone, a double-tapped pad is dragged by its new rim, and keeps its size until a reload" {
  set_time_limit(16m)
  tab = open_pond(width: 360, height: 740)
  (canvas, layout) = (css("canvas"), layout_of(tab, 1))
  (x, y) = (small_pad.0 * 360, small_pad.1 * F64(layout.pen_height))
  for _ in 0..3 {
    for finger in [1, 2] {
      tab.finger_down(canvas, x, y, finger: finger)
      tab.finger_up(finger: finger)
      wait(100ms)
    }

    wait(1s)
  }

  expect sizes_shown(tab) == [100, 100, 100, 250]
  rim = x - F64(7.8 / layout.pixel_size())
  tab.finger_down(canvas, rim, y)
  tab.finger_move(canvas, rim - 0.5 * 360, y + 0.6 * F64(layout.pen_height))
  tab.finger_up()
  wait(1s)

  tab.click("Restart")
  tab.click("Lower the dividers")
  tab.type("Fish in pen 1", "Shoals of 25")
  tab.resize(740, 360)
  look(tab)
  expect size_shown(tab, layout_of(tab, 3), 0, 3, vec2(0.37, 0.8)) == 250

  tab.reload()
  expect sizes_shown(tab) == [100, 100, 100, 100]
}

test "G leaves the lens alone, and grows the chosen pad once however long it's held" {
  set_time_limit(8m)
  tab = open_wide_pond()
  tab.press("g")
  expect sizes_shown(tab) == [100, 100, 100, 100]

  tab.press("n")
  tab.key_down("g")
  for _ in 0..10 {
    wait(200ms)
    tab.key_repeat("g")
  }

  tab.key_up("g")
  expect sizes_shown(tab) == [150, 100, 100, 100]
  press_keys(tab, "n n n g g")
  expect sizes_shown(tab) == [150, 100, 100, 200]
}

test "a trial locks the pads' sizes, and running it again after a reload brings them back" {
  set_time_limit(16m)
  tab = open_wide_pond()
  tab.type("Fish in pen 3", "Lone fish")
  for key in ["n", "g", "g"] { tab.press_in("Restart", key) }
  tab.click("Run a trial")
  tab.press("g")
  double_click(tab, in_pen(0, large_pad))
  expect sizes_shown(tab, view_count: 3) == [200, 100, 100, 100]
  skip_to_result(tab)
  plain = usual_setup(companies: [:lone, :small_groups, :lone])
  counts = totals_for(Setup { ..plain, pad_sizes: [200, 100, 100, 100] })
  expect counts_of_trial(tab, 1) == counts and counts != totals_for(plain)

  tab.reload()
  press_keys(tab, "n n g b")
  tab.click("Run again")
  skip_to_result(tab)
  expect counts_of_trial(tab, 2) == counts
  tab.click("Back to the pond")
  expect sizes_shown(tab, view_count: 3) == [200, 100, 100, 100]
}
