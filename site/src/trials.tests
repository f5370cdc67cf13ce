import shading { direction, floor }
import test_tabs { css, wait }
import ./layout { Layout }
import ./rules/fish { Tally }
import ./setup { usual_setup }
import ./trial { Trial, totals_for }
import ./visitor {
  canvas_pixels, click, color_at, colors_in_pens, counts_of_trial, drag, floor_at, in_pen,
  in_stacked_pen, is_beam, is_brass, is_leaf, lens_home, look, newest_setup, newest_shaded_counts,
  open_wide_pond, point_at, press_keys, progress_on, run_trial, scores_after, scores_on,
  sizes_shown, skip_to_result, small_pad, trials_on,
}

with test_tabs

test "nothing moves a trial's props, and its pens keep their shape in another window" {
  set_time_limit(32m)
  tab = open_wide_pond()
  tab.click("Run a trial")
  wait(1s)
  drag(tab, in_pen(0, small_pad), (0.28, 0.42))
  click(tab, (0.05, 0.9))
  press_keys(tab, "down s r d e")
  wait(30s)
  tab.resize(700, 1100)
  wait(1s)

  // Only a wide window shows the counts.
  tab.resize(1280, 800)
  expect scores_on(tab) == scores_after(960)

  // Every pen has the lens's brass rim on a circle around its old place.
  tab.resize(700, 1100)
  look(tab)
  (width, height) = (canvas_pixels(tab, "width"), canvas_pixels(tab, "height"))
  layout = Layout.keeping(usual_setup().shape, width, height)
  expect (layout.pen_width, layout.pen_height) == (228, 338)
  lens = Trial(usual_setup()).world.light().lens
  for k in 0..6 {
    rims = colors_in_pens(tab, layout, lens.center + direction(F32(k)) * lens.radius)
    expect rims.all(is_brass)
  }

  skip_to_result(tab)
  expect counts_of_trial(tab, 1) == totals_for(usual_setup())

  // Afterward they're stacked to fill the pond, and a pad can be dragged.
  tab.click("Back to the pond")
  expect tab.texts(css(".share")) == List.filled(3, "– in shade")
  drag(tab, in_stacked_pen(0, small_pad), (0.4, 0.28))
  wait(1s)
  look(tab)
  for pen in 0..3 {
    expect is_beam(floor_at(tab, in_stacked_pen(pen, lens_home)))
  }

  expect is_leaf(color_at(tab, (0.41, 0.28)))
}

test "earlier play, the pace, the frame rate, a pause and a skip change no count" {
  set_time_limit(32m)
  tab = open_wide_pond()
  wait(1m)
  tab.click("Restart")
  tab.click("Fast")
  tab.set_frame_rate(24)
  tab.click("Run a trial")
  wait(20s)
  tab.click("Pause")
  wait(1s)
  expect tab.is_visible("Round 3 of 5")
  skip_to_result(tab)
  expect counts_of_trial(tab, 1) == totals_for(usual_setup())
  expect tab.attribute("Pause", "aria-pressed") == "true"
}

test "a trial ends a drag, and takes the lens and the shade as they're about to be" {
  set_time_limit(8m)
  tab = open_wide_pond()
  tab.click("Trees")
  point_at(tab, (0.3, 0.75))
  tab.pointer_down()
  tab.press("e")
  point_at(tab, (0.6, 0.5))
  look(tab)
  expect is_beam(floor_at(tab, in_pen(0, (0.3, 0.75))))

  // The pointer is still down when the trial ends, and it has no hold on the lens.
  tab.press_in("Skip to the result", "enter")
  wait(1s)
  tab.press("escape")
  point_at(tab, (0.5, 0.1))
  tab.pointer_up()
  wait(10s)
  tab.click("Run a trial")
  skip_to_result(tab)
  expect trials_on(tab) == [2, 1] and counts_of_trial(tab, 2) == counts_of_trial(tab, 1)
  summary = "Trees off. On average, shade covered 4% of the floor."
  expect tab.texts(css(".summary p")) == [summary, summary]
}

test "a trial that's stopped in its last second, or during a skip, or by a reload, leaves no entry" {
  set_time_limit(32m)
  tab = open_wide_pond()
  tab.type("Fish in pen 3", "Lone fish")
  tab.click("Run a trial")
  wait(149_500ms)
  expect progress_on(tab) == ("Round 5 of 5", "886")
  tab.click("Stop")
  expect scores_on(tab) == List.filled(3, Tally {}) and tab.value("Fish in pen 3") == "lone"
  drag(tab, in_pen(0, small_pad), (0.1, 0.6))
  wait(1s)
  look(tab)
  expect is_leaf(color_at(tab, (0.095, 0.6)))

  // A skip that was stopped doesn't come back to take over the next trial.
  tab.click("Run a trial")
  tab.click("Skip to the result")
  wait(50ms)
  expect tab.is_visible("Round 2 of 5")
  tab.click("Stop")
  tab.click("Run a trial")
  wait(1s)
  expect progress_on(tab) == ("Round 1 of 5", "31")

  tab.reload()
  tab.click("Notebook")
  expect trials_on(tab) == []
  tab.press("escape")
  tab.click("Run a trial")
  skip_to_result(tab)
  expect trials_on(tab) == [1]
}

test "after five rounds of 30 seconds, the notebook opens on trial 1" {
  set_time_limit(32m)
  tab = open_wide_pond()
  tab.click("Run a trial")
  for round in 1..=5 {
    expect tab.is_visible("Round {round} of 5")
    wait(29_900ms)
    expect tab.is_visible("Round {round} of 5") and tab.count(css("dialog")) == 0
    wait(100ms)
  }

  expect trials_on(tab) == [1] and counts_of_trial(tab, 1) == totals_for(usual_setup())
  expect scores_on(tab) == List.filled(3, Tally {})
}

test "a trial that's run again on a phone has its old counts, and leaves its setup behind" {
  set_time_limit(8m)
  tab = open_wide_pond()
  tab.click("Run a trial")
  skip_to_result(tab)
  tab.resize(360, 740)
  tab.reload()
  wait(200ms)
  drag(tab, small_pad, (0.3, 0.8))
  tab.click("Trees")
  tab.type("Fish in pen 1", "Shoals of 25")
  wait(1s)

  tab.click("Notebook")
  tab.click("Run again")
  tab.click("Notebook")
  expect tab.is_disabled("Run again") and tab.is_enabled("Delete trial 1")
  tab.click("Back to the pond")
  skip_to_result(tab)
  expect trials_on(tab) == [2, 1] and counts_of_trial(tab, 2) == totals_for(usual_setup())

  tab.click("Back to the pond")
  look(tab)
  expect tab.attribute("Trees", "aria-pressed") == "true" and tab.value("Fish in pen 1") == "lone"
  for pen in 0..3 {
    expect is_leaf(color_at(tab, in_stacked_pen(pen, (small_pad.0 + 0.012, small_pad.1))))
  }
}

test "Run again replaces the visitor's arrangement, even if it's stopped at once" {
  set_time_limit(16m)
  tab = open_wide_pond()
  run_trial(tab)
  press_keys(tab, "escape s n g g g left b")
  tab.click("Run again")
  tab.click("Stop")
  expect tab.attribute("Trees", "aria-pressed") == "true"
  expect sizes_shown(tab, view_count: 3) == [100, 100, 100, 100]

  run_trial(tab)
  expect trials_on(tab) == [2, 1] and newest_setup(tab) == usual_setup()
  expect newest_shaded_counts(tab) == [46_364, 88_861, 1_702_453]
}

test "README.md's example runs as it's shown" {
  set_time_limit(16m)
  tab = open_wide_pond()
  for keys in ["s", "n g g"] {
    press_keys(tab, keys)
    tab.click("Run a trial")
    skip_to_result(tab)
    tab.click("Back to the pond")
  }

  tab.click("Notebook")
  expect trials_on(tab) == [2, 1]
  expect tab.texts(css("td.shaded"))
    == ["22,583", "47,010", "1,081,564", "17,742", "37,420", "401,394"]
  expect tab.texts(css("td.overall")) == ["21%", "29%", "48%", "16%", "23%", "18%"]
}
