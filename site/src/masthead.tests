import json
import random
import shading { direction, floor }
import test_tabs { BrowserTab, css, open_tab, wait }
import ./book { book_of }
import ./layout { Layout }
import ./rules/fish { Tally }
import ./setup { usual_setup }
import ./trial { Trial, totals_for }
import ./visitor {
  canvas_pixels, color_at, colors_in_pens, counts_of_trial, drag, floor_at, in_window, is_beam,
  is_leaf, layout_of, look, open_wide_pond, point_at, scores_on, skip_to_result, trials_on,
}

with test_tabs

// The scores that the usual trial has after this many more steps than its first.
fn scores_after(steps: Size) -> List<Tally> {
  var twin = Trial(usual_setup())
  twin.run(steps)
  twin.world.ledger.pens.map(account => account.total)
}

fn progress_on(tab: BrowserTab) -> (Text, Text?) {
  (tab.texts(css(".round [role=status]"))[0], tab.value(css("progress")))
}

test "a trial lowers the dividers, and shows each round's progress and its own scores" {
  set_time_limit(8m)
  tab = open_wide_pond()
  tab.double_click("Run a trial")
  expect tab.count(css(".signs span")) == 3
  wait(2s)
  expect progress_on(tab) == ("Round 1 of 5", "61") and scores_on(tab) == scores_after(60)
  wait(29s)
  expect progress_on(tab) == ("Round 2 of 5", "31") and scores_on(tab) == scores_after(930)
  expect scores_on(tab)[0].shade + scores_on(tab)[0].exposure == 24 * 30
}

test "a paused pond stays paused, and only the controls of the setup look locked" {
  set_time_limit(8m)
  tab = open_wide_pond()
  tab.click("Pause")
  tab.press_in("Restart", "e")
  wait(1s)
  expect progress_on(tab) == ("Round 1 of 5", "1") and tab.count(css("canvas.locked")) == 1

  locked = [
    "Restart", "Trees", "Lift the dividers", "Fish in pen 1", "Fish in pen 2", "Fish in pen 3",
  ]
  expect locked.all(control => tab.is_disabled(control))
  tab.press("f")
  tab.click("Long trails")
  tab.click("About")
  wait(1s)
  tab.click("Back to the pond")
  expect progress_on(tab) == ("Round 1 of 5", "41")
  expect tab.attribute("Long trails", "aria-pressed") == "true"

  tab.click("Stop")
  expect locked.all(control => tab.is_enabled(control)) and tab.count(css("canvas.locked")) == 0
}

test "nothing moves a trial's props, and its pens keep their shape in another window" {
  set_time_limit(32m)
  tab = open_wide_pond()
  tab.click("Run a trial")
  wait(1s)
  drag(tab, (0.285, 0.2), (0.28, 0.42))
  drag(tab, (0.05, 0.9), (0.05, 0.9))
  for key in ["down", "s", "r", "d", "e"] { tab.press(key) }
  wait(30s)
  tab.resize(700, 1100)
  wait(1s)

  // Only a wide window shows the counts.
  tab.resize(1280, 800)
  expect scores_on(tab) == scores_after(960)

  // Every pen has the lens's brass rim on a circle around its old place.
  tab.resize(700, 1100)
  look(tab)
  (width, height) = (canvas_pixels(tab, "width"), canvas_pixels(tab, "height"))
  layout = Layout.keeping(usual_setup().shape, width, height)
  expect (layout.pen_width, layout.pen_height) == (228, 338)
  lens = Trial(usual_setup()).world.light().lens
  for k in 0..6 {
    rims = colors_in_pens(tab, layout, lens.center + direction(F32(k)) * lens.radius)
    expect rims.all(rim => rim.r > rim.g > rim.b and rim.b < 130)
  }

  skip_to_result(tab)
  expect counts_of_trial(tab, 1) == totals_for(usual_setup())

  // Afterward they're stacked to fill the pond, and a pad can be dragged.
  tab.click("Back to the pond")
  expect tab.texts(css(".share")) == List.filled(3, "– in shade")
  drag(tab, (0.87, 0.066), (0.4, 0.28))
  wait(1s)
  look(tab)
  for y in [0.1, 0.435, 0.77] { expect is_beam(floor_at(tab, 0.55, y)) }
  expect is_leaf(color_at(tab, 0.41, 0.28))
}

test "in a window of any size, a trial's controls fit, and neither they nor the scores resize the pond" {
  set_time_limit(8m)
  tab = open_wide_pond()
  for width in [320, 345, 360, 480, 500, 510, 700, 701, 860, 861, 1270, 1271] {
    tab.resize(width, 740)
    wait(500ms)
    pond = tab.bounding_box(css("canvas"))
    tab.click("Run a trial")
    expect tab.bounding_box(css("canvas")) == pond
    expect not tab.overflows_horizontally(css(".masthead, .round, .toolbar"))
    boxes = tab.bounding_boxes(css("button, .round, canvas"))
    for k, box in boxes {
      expect box.x >= 0 and box.x + box.width <= F64(width)
      expect not boxes[..k].any(other => other.overlaps(box))
    }

    tab.click("Stop")
    tab.click("Lift the dividers")
  }
}

test "earlier play, the pace, the frame rate, a pause and a skip change no count" {
  set_time_limit(32m)
  tab = open_wide_pond()
  wait(1m)
  tab.click("Restart")
  tab.click("Fast")
  tab.set_frame_rate(24)
  tab.click("Run a trial")
  wait(20s)
  tab.click("Pause")
  wait(1s)
  expect tab.is_visible("Round 3 of 5")
  skip_to_result(tab)
  expect counts_of_trial(tab, 1) == totals_for(usual_setup())
  expect tab.attribute("Pause", "aria-pressed") == "true"
}

test "a trial ends a drag, and takes the lens and the shade as they're about to be" {
  set_time_limit(8m)
  tab = open_wide_pond()
  tab.click("Trees")
  point_at(tab, 0.3, 0.75)
  tab.pointer_down()
  tab.press("e")
  point_at(tab, 0.6, 0.5)
  look(tab)
  expect is_beam(floor_at(tab, 0.1, 0.75))

  // The pointer is still down when the trial ends, and it has no hold on the lens.
  tab.press_in("Skip to the result", "enter")
  wait(1s)
  tab.press("escape")
  point_at(tab, 0.5, 0.1)
  tab.pointer_up()
  wait(10s)
  tab.click("Run a trial")
  skip_to_result(tab)
  expect trials_on(tab) == [2, 1] and counts_of_trial(tab, 2) == counts_of_trial(tab, 1)
  summary = "Trees off. On average, shade covered 4% of the floor."
  expect tab.texts(css(".summary p")) == [summary, summary]
}

test "a trial that's stopped in its last second, or during a skip, or by a reload, leaves no entry" {
  set_time_limit(32m)
  tab = open_wide_pond()
  tab.type("Fish in pen 3", "Lone fish")
  tab.click("Run a trial")
  wait(149_500ms)
  expect progress_on(tab) == ("Round 5 of 5", "886")
  tab.click("Stop")
  expect scores_on(tab) == List.filled(3, Tally {}) and tab.value("Fish in pen 3") == "lone"
  drag(tab, (0.285, 0.2), (0.1, 0.6))
  wait(1s)
  look(tab)
  expect is_leaf(color_at(tab, 0.095, 0.6))

  // A skip that was stopped doesn't come back to take over the next trial.
  tab.click("Run a trial")
  tab.click("Skip to the result")
  wait(50ms)
  expect tab.is_visible("Round 2 of 5")
  tab.click("Stop")
  tab.click("Run a trial")
  wait(1s)
  expect progress_on(tab) == ("Round 1 of 5", "31")

  tab.reload()
  tab.click("Notebook")
  expect trials_on(tab) == []
  tab.press("escape")
  tab.click("Run a trial")
  skip_to_result(tab)
  expect trials_on(tab) == [1]
}

const parted = "Lowering the dividers parted your pads. Arrange them, and run the trial."

// Drags the large pad to (300, 290), and the other flowered one to this pixel.
fn build_raft(tab: BrowserTab, x: F64, y: F64) {
  drag(tab, (0.82, 0.7), in_window(300, 290))
  drag(tab, (0.14, 0.2), in_window(x, y))
}

test "if the dividers would part a raft, Run a trial only lowers them, and says so" {
  set_time_limit(8m)
  tab = open_wide_pond()
  build_raft(tab, 310, 395)
  wait(2s)
  scores = scores_on(tab)
  tab.press("e")
  expect tab.is_visible(parted) and tab.is_visible("Lift the dividers")
  expect tab.count(css(".round")) == 0 and scores_on(tab) == scores

  wait(1s)
  expect tab.is_visible(parted) and scores_on(tab)[0].shade + scores_on(tab)[0].exposure == 24 * 90
  tab.press("e")
  expect tab.is_visible("Round 1 of 5") and not tab.is_visible(parted)
}

test "a raft that holds with the dividers down goes straight to its trial" {
  set_time_limit(8m)
  tab = open_wide_pond()
  build_raft(tab, 405, 290)
  tab.press("e")
  expect tab.is_visible("Round 1 of 5") and not tab.is_visible(parted)
}

test "the message stays until a prop is moved, the dividers are lifted or a trial starts" {
  set_time_limit(8m)
  tab = open_wide_pond()
  tab.store(:local, "notebook", json.encode(book_of(1)))
  build_raft(tab, 310, 395)

  // The lens is against the top wall, so Up can't move it.
  drag(tab, (0.55, 0.3), (0.55, -0.05))
  for key in ["e", "up", "s", "r", "p", "n", "g"] {
    tab.press(key)
    expect tab.is_visible(parted)
  }

  wait(2s)
  drag(tab, in_window(98, 290), in_window(98, 290))
  expect tab.is_visible(parted)

  match each("arrow", "drag", "call the lens", "lift", "run again") {
    "arrow" => tab.press("left")
    "drag" => drag(tab, in_window(98, 290), in_window(98, 330))
    "call the lens" => drag(tab, (0.1, 0.9), (0.1, 0.9))
    "lift" => tab.press("d")
    else => {
      tab.press("b")
      tab.click("Run again")
    }
  }

  expect not tab.is_visible(parted)
}

test "on a phone, the message is in the pond and covers no pen's name" {
  set_time_limit(8m)
  tab = open_wide_pond()
  build_raft(tab, 310, 395)
  tab.press("e")
  tab.resize(360, 740)
  wait(200ms)
  message = tab.bounding_box(css(".notice", text: parted))
  expect message.x >= 0 and message.x + message.width <= 360
  expect not tab.bounding_boxes(css(".signs span, .scoreboard")).any(box => box.overlaps(message))
}

test "Run again starts from lifted dividers, whatever raft is on the pond" {
  set_time_limit(8m)
  tab = open_wide_pond()
  tab.store(:local, "notebook", json.encode(book_of(1)))
  build_raft(tab, 310, 395)
  tab.press("b")
  tab.click("Run again")
  expect tab.is_visible("Round 1 of 5") and not tab.is_visible(parted)
}

// A pad as the test has arranged it. `x` and `y` run from 0.0 to 1.0 across a pen.
data Leaf { x: F64, y: F64, radius: F64 }

// The water between two pads, in the pixels of a pen that has 6,000 square units.
fn gap_between(a: Leaf, b: Leaf, layout: Layout) -> F64 {
  (width, height) = (F64(layout.pen_width), F64(layout.pen_height))
  (across, down) = ((a.x - b.x) * width, (a.y - b.y) * height)
  (across * across + down * down).sqrt() - (a.radius + b.radius) * (width * height / 6000).sqrt()
}

// This pond has no GPU and so no frames. The pads never leave their first places on the screen.
test "a trial starts from lifted dividers just when lowering them parts no two pads" {
  set_time_limit(16m)
  tab = open_tab("/")
  (width, height) = each((1280, 800), (360, 740))
  tab.resize(width, height)
  var rng = random.new(width), refusals = 0
  for _ in 0..30 {
    tab.reload()
    var leaves = List<Leaf>()
    for (x, y, radius) in [(0.82, 0.7, 5.6), (0.66, 0.8, 3.8), (0.14, 0.2, 4.6), (0.87, 0.2, 3.2)] {
      to = (0.02 + rng.float() * 0.6, 0.02 + rng.float() * 0.6)
      drag(tab, (x, y), to)
      leaves.push(Leaf { x: to.0, y: to.1, radius })
    }

    for edit leaf in leaves {
      growths = rng.below(4)
      tab.press("n")
      for _ in 0..growths { tab.press("g") }
      leaf.radius *= 1 + F64(growths) / 2
    }

    tab.click("Run a trial")
    (lifted, lowered) = (layout_of(tab, 1), layout_of(tab, 3))
    is_parted = leaves.any(a => {
      leaves.any(b => gap_between(a, b, lifted) < 0 and gap_between(a, b, lowered) >= 0)
    })

    expect tab.is_visible(parted) == is_parted and tab.is_visible("Round 1 of 5") != is_parted
    if is_parted { refusals += 1 }
  }

  expect 5 <= refusals <= 25
}
