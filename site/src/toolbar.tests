import test_tabs { css, open_blank_tab, wait }
import ./visitor {
  color_at, drag, floor_at, in_pen, is_beam, is_sunlit_water, lens_home, look, open_pond,
  steps_scored,
}

with test_tabs

test "the fish can be paused, sped up and restarted" {
  set_time_limit(8m)
  tab = open_pond()
  tab.set_frame_rate(30)
  wait(1100ms)
  expect steps_scored(tab) == 30

  tab.click("Pause")
  wait(1s)
  expect steps_scored(tab) == 30 and tab.attribute("Pause", "aria-pressed") == "true"

  tab.press("f")
  wait(1s)
  expect steps_scored(tab) == 150 and tab.attribute("Pause", "aria-pressed") == "false"

  tab.click("Restart")
  expect steps_scored(tab) == 0
}

test "someone who prefers less motion finds the pond paused" {
  tab = open_blank_tab()
  tab.set_reduced_motion(true)
  tab.visit("/")
  expect tab.attribute("Pause", "aria-pressed") == "true"
}

test "without the trees, a bough's shadow is gone" {
  set_time_limit(8m)
  tab = open_pond()
  tab.click("Trees")
  wait(1s)
  look(tab)
  expect [0.2, 0.24, 0.28].count(x => is_sunlit_water(floor_at(tab, (x, 0.5)))) >= 2
}

test "the dividers make three named pens, which share one lens" {
  set_time_limit(8m)
  tab = open_pond()
  expect tab.count(css(".signs span")) == 0
  tab.click("Lower the dividers")
  look(tab)
  expect tab.texts(css(".signs span")) == ["Lone fish", "Groups of 4", "School of 500"]
  for x in [0.331, 0.669] {
    pole = color_at(tab, (x, 0.5))
    expect pole.r > pole.g > pole.b + 20
  }

  // The lens is dragged in the last pen, and moves in all of them.
  drag(tab, in_pen(2, lens_home), (0.77, 0.62))
  wait(1s)
  look(tab)
  expect [0.1, 0.437, 0.773].all(x => is_beam(floor_at(tab, (x, 0.62))))

  tab.click("Lift the dividers")
  look(tab)
  expect tab.count(css(".signs span")) == 0 and is_beam(floor_at(tab, (0.31, 0.62)))
}
