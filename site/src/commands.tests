import shading { vec2 }
import test_tabs { BrowserTab, css, open_tab, wait }
import ./props { Props }
import ./visitor {
  layout_of, lens_home, look, open_pond, open_wide_pond, point_at, scores_on, size_shown,
}

with test_tabs

const menu = "Fish in pen 3"

test "the keys work from a pen's menu, and the arrows stay with it until N" {
  set_time_limit(16m)
  tab = open_wide_pond()
  tab.type(menu, "Shoals of 25")
  wait(10s)
  var scores = scores_on(tab)
  for key in ["g", "s", "n", "g", "left"] {
    tab.press(key)
    wait(500ms)
    expect tab.value(menu) == "shoals"
    for pen, score in scores_on(tab) {
      expect score.shade >= scores[pen].shade and score.exposure > scores[pen].exposure
    }

    scores = scores_on(tab)
  }

  expect tab.attribute("Trees", "aria-pressed") == "false"
  for _ in 0..3 { tab.press("tab") }
  expect tab.is_focused(menu)
  tab.press("down")
  expect tab.value(menu) == "school"

  wait(1s)
  look(tab)
  layout = layout_of(tab, 1)
  expect size_shown(tab, layout, 0, 0, Props().place(0) - vec2(3, 0) / layout.pen_size()) == 150
}

// All that the page shows, and each pen's fish.
fn state_of(tab: BrowserTab) -> (Text, List<Text>) {
  (tab.screen(), [1, 2, 3].map(pen => tab.value(css(".score:nth-child({pen}) select"))))
}

test "apart from the arrows, a key does the same whichever control has the focus" {
  set_time_limit(16m)
  command = Command.all[each(0..Command.all.size)]
  if command is :left | :right | :up | :down { return }
  key = each("", "shift+") + command.keys
  (tab, unfocused) = (open_tab("/"), open_tab("/"))
  tab.press_in(each("Fish in pen 1", "Fish in pen 2", menu, "Run a trial", "Restart"), key)
  unfocused.press(key)
  expect state_of(tab) == state_of(unfocused)
}

type Interlude = key(Str) | click_on_pond | finger_on_pond

test "the arrows work a menu until N or a press on the pond, and only then move a prop" {
  set_time_limit(8m)
  (interlude, gives_them_back) = each(
    (Interlude.key("p"), false),
    (Interlude.key("g"), false),
    (Interlude.key("n"), true),
    (Interlude.click_on_pond, true),
    (Interlude.finger_on_pond, true),
  )

  tab = open_pond()
  tab.focus(menu)
  match interlude {
    :key(key) => tab.press(key)
    :click_on_pond => {
      point_at(tab, lens_home)
      tab.pointer_down()
    }
    :finger_on_pond => tab.finger_down(css("canvas"), 100, 300)
  }

  // The hint goes once the visitor has touched the pond or moved a prop.
  tab.press("up")
  expect tab.value(menu) == if gives_them_back { "school" } else { "shoals" }
  expect tab.is_visible("Drag the lens or a lily pad.") != gives_them_back
}

test "a key that's held down throws its switch just once" {
  tab = open_tab("/")
  (key, button) = each(("p", "Pause"), ("f", "Fast"), ("s", "Trees"), ("t", "Long trails"))
  before = tab.attribute(button, "aria-pressed")
  tab.key_down(key)
  for _ in 0..3 {
    tab.key_repeat(key)
    expect tab.attribute(button, "aria-pressed") != before
  }
}
