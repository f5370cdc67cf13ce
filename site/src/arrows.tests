// Moving the props by the arrow keys.
import random
import shading { vec2 }
import test_tabs { css, open_tab, wait }
import ./props { PropId, Props }
import ./visitor {
  Point, choose_lone_fish, click, color_of, drag, floor_of, in_window, is_at, is_beam, is_leaf,
  look, newest_setup, newest_shaded_counts, open_pond, open_wide_pond, point_of, run_trial, twin_of,
}

with test_tabs

test "the keys move the lens and then a pad, and the hint goes away" {
  set_time_limit(8m)
  tab = open_pond()
  expect tab.is_visible("Drag the lens or a lily pad.")
  world = twin_of(tab)
  (lens, pad) = (world.light().lens.center, world.light().pads[0].center)
  for _ in 0..6 { tab.press("down") }
  tab.press("n")
  tab.key_down("up")
  for _ in 0..4 { tab.key_repeat("up") }
  wait(1s)
  look(tab)
  expect is_beam(floor_of(tab, world, lens + vec2(0, 18)))
  expect is_leaf(color_of(tab, world, pad + vec2(4.6, -15)))
  expect not tab.is_visible("Drag the lens or a lily pad.")
}

test "a pad that has met a wall steps back from the wall, however long it pushed" {
  set_time_limit(16m)
  tab = open_wide_pond()
  run_trial(tab, after: "n " + "right ".repeat(each(10, 20)) + "left")
  expect is_at(newest_setup(tab).places[0], in_window(1245, 483))
  expect newest_shaded_counts(tab) == [42_253, 84_874, 1_585_167]
}

test "N goes through the pads, and comes round to the lens" {
  set_time_limit(16m)
  tab = open_wide_pond()
  run_trial(tab, after: "s n g left left left up up n n n n down down right")
  setup = newest_setup(tab)
  expect is_at(setup.places[props.lens], in_window(739, 304))
  expect is_at(setup.places[0], in_window(946, 414)) and setup.pad_sizes == [150, 100, 100, 100]
  expect newest_shaded_counts(tab) == [20_878, 44_082, 723_950]
}

test "a step and a step back change no count" {
  set_time_limit(16m)
  tab = open_wide_pond()
  run_trial(tab, after: "s n g g up down")
  expect newest_shaded_counts(tab) == [22_583, 47_010, 1_081_564]
  expect tab.texts(css("td.wins")) == ["0 of 5", "1 of 5", "4 of 5"]

  tab.reload()
  run_trial(tab, after: "n down up")
  expect newest_shaded_counts(tab) == [46_364, 88_861, 1_702_453]
}

test "ten steps and ten steps back change no count, with a trial between them" {
  set_time_limit(16m)
  tab = open_wide_pond()
  run_trial(tab, after: "s d n n n " + "right ".repeat(10))
  moved = newest_shaded_counts(tab)
  run_trial(tab, after: "left ".repeat(10))
  back = newest_shaded_counts(tab)
  expect back == [17_742, 37_420, 401_394] and moved != back
}

test "arrows that cancel out leave the setup as it was, in any order and whatever comes between" {
  set_time_limit(32m)
  var rng = random.new(each(0..4))
  tab = open_wide_pond()
  choose_lone_fish(tab)

  // A pad at 250% is as large as the lens, and none is two steps from where it's clicked.
  var spots = List<Point>(), presses = List<(PropId, Str)>()
  for id in 0..=props.lens {
    to = (0.2 + rng.float() * 0.6, 0.2 + rng.float() * 0.6)
    drag(tab, point_of(Props().place(id)), to)
    spots.push((to.0 * 420 / 1280, to.1))
    for _ in 0..2 {
      pair = if rng.below(2) == 0 { ["left", "right"] } else { ["up", "down"] }
      for arrow in pair { presses.push((id, arrow)) }
    }
  }

  run_trial(tab, after: "d " + "n g g g ".repeat(4) + "n")
  before = newest_setup(tab)
  tab.click("Back to the pond")
  rng.shuffle(edit presses)
  var choice = props.lens
  for (id, arrow) in presses {
    while choice != id {
      tab.press("n")
      choice = (choice + 1) % (props.lens + 1)
    }

    tab.press(arrow)
    wait(100ms)
    match rng.below(6) {
      0 | 1 => click(tab, spots[id])
      2 => tab.press("r")
      3 => {
        tab.press("e")
        tab.click("Stop")
      }
      else => {}
    }

    wait(400ms)
  }

  run_trial(tab)
  expect newest_setup(tab) == before
}

// This pond has no GPU, and so no frames.
test "arrows cancel out around a trial, even if no frame has shown the lowered dividers" {
  set_time_limit(8m)
  tab = open_tab("/")
  choose_lone_fish(tab)
  run_trial(tab, after: "d n up up left")
  expect newest_setup(tab).places != Props().goals()
  run_trial(tab, after: "down right down")
  expect newest_setup(tab).places == Props().goals()
}
