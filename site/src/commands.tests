import shading { vec2 }
import test_tabs { BrowserTab, css, wait }
import ./props { Props }
import ./visitor { layout_of, look, open_wide_pond, scores_on, size_shown }

with test_tabs

const menu = "Fish in pen 3"

test "the keys work from a pen's menu, and the arrows stay with it until N" {
  set_time_limit(16m)
  tab = open_wide_pond()
  tab.type(menu, "Shoals of 25")
  wait(10s)
  var scores = scores_on(tab)
  for key in ["g", "s", "n", "g", "left"] {
    tab.press(key)
    wait(500ms)
    expect tab.value(menu) == "shoals"
    for pen, score in scores_on(tab) {
      expect score.shade >= scores[pen].shade and score.exposure > scores[pen].exposure
    }

    scores = scores_on(tab)
  }

  expect tab.attribute("Trees", "aria-pressed") == "false"
  for _ in 0..3 { tab.press("tab") }
  expect tab.is_focused(menu)
  tab.press("down")
  expect tab.value(menu) == "school"

  wait(1s)
  look(tab)
  layout = layout_of(tab, 1)
  expect size_shown(tab, layout, 0, 0, Props().place(0) - vec2(3, 0) / layout.pen_size()) == 150
}
