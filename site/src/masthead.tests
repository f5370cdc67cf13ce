import shading { direction }
import test_tabs { BrowserTab, css, wait }
import ./layout { Layout }
import ./rules/fish { Tally }
import ./setup { usual_setup }
import ./trial { Trial }
import ./visitor {
  canvas_pixels, color_at, colors_in_pens, drag, floor_at, is_beam, is_leaf, look, open_wide_pond,
  scores_on,
}

with test_tabs

// The scores that the usual trial has after this many more steps than its first.
fn scores_after(steps: Size) -> List<Tally> {
  var twin = Trial(usual_setup())
  twin.run(steps)
  twin.world.ledger.pens.map(account => account.total)
}

fn progress_on(tab: BrowserTab) -> (Text, Text?) {
  (tab.texts(css(".round [role=status]"))[0], tab.value(css("progress")))
}

test "a trial lowers the dividers, and shows each round's progress and its own scores" {
  set_time_limit(8m)
  tab = open_wide_pond()
  tab.double_click("Run a trial")
  expect tab.count(css(".signs span")) == 3
  wait(2s)
  expect progress_on(tab) == ("Round 1 of 5", "61") and scores_on(tab) == scores_after(60)
  wait(29s)
  expect progress_on(tab) == ("Round 2 of 5", "31") and scores_on(tab) == scores_after(930)
  expect scores_on(tab)[0].shade + scores_on(tab)[0].exposure == 24 * 30
}

test "a paused pond stays paused, and only the controls of the setup look locked" {
  set_time_limit(8m)
  tab = open_wide_pond()
  tab.click("Pause")
  tab.press_in("Restart", "e")
  wait(1s)
  expect progress_on(tab) == ("Round 1 of 5", "1") and tab.count(css("canvas.locked")) == 1

  locked = [
    "Restart", "Trees", "Lift the dividers", "Fish in pen 1", "Fish in pen 2", "Fish in pen 3",
  ]
  expect locked.all(control => tab.is_disabled(control))
  tab.press("f")
  tab.click("Long trails")
  tab.click("About")
  wait(1s)
  tab.click("Back to the pond")
  expect progress_on(tab) == ("Round 1 of 5", "41")
  expect tab.attribute("Long trails", "aria-pressed") == "true"

  tab.click("Stop")
  expect locked.all(control => tab.is_enabled(control)) and tab.count(css("canvas.locked")) == 0
}

test "nothing moves a trial's props, and its pens keep their shape in another window" {
  set_time_limit(8m)
  tab = open_wide_pond()
  tab.click("Run a trial")
  wait(1s)
  drag(tab, (0.285, 0.2), (0.28, 0.42))
  drag(tab, (0.05, 0.9), (0.05, 0.9))
  for key in ["down", "s", "r", "d", "e"] { tab.press(key) }
  tab.resize(700, 1100)
  wait(1s)

  // Only a wide window shows the counts.
  tab.resize(1280, 800)
  expect scores_on(tab) == scores_after(60)

  // Every pen has the lens's brass rim on a circle around its old place.
  tab.resize(700, 1100)
  look(tab)
  (width, height) = (canvas_pixels(tab, "width"), canvas_pixels(tab, "height"))
  layout = Layout.keeping(usual_setup().shape, width, height)
  expect (layout.pen_width, layout.pen_height) == (228, 338)
  lens = Trial(usual_setup()).world.light().lens
  for k in 0..6 {
    rims = colors_in_pens(tab, layout, lens.center + direction(F32(k)) * lens.radius)
    expect rims.all(rim => rim.r > rim.g > rim.b and rim.b < 130)
  }

  // Afterward they're stacked to fill the pond, and a pad can be dragged.
  tab.click("Stop")
  expect tab.texts(css(".share")) == List.filled(3, "– in shade")
  drag(tab, (0.87, 0.066), (0.4, 0.28))
  wait(1s)
  look(tab)
  for y in [0.1, 0.435, 0.77] { expect is_beam(floor_at(tab, 0.55, y)) }
  expect is_leaf(color_at(tab, 0.41, 0.28))
}

test "in a window of any size, a trial's controls fit, and neither they nor the scores resize the pond" {
  set_time_limit(8m)
  tab = open_wide_pond()
  for width in [320, 345, 360, 480, 500, 510, 700, 701, 860, 861, 1270, 1271] {
    tab.resize(width, 740)
    wait(500ms)
    pond = tab.bounding_box(css("canvas"))
    tab.click("Run a trial")
    expect tab.bounding_box(css("canvas")) == pond
    expect not tab.overflows_horizontally(css(".masthead, .round, .toolbar"))
    boxes = tab.bounding_boxes(css("button, .round, canvas"))
    for k, box in boxes {
      expect box.x >= 0 and box.x + box.width <= F64(width)
      expect not boxes[..k].any(other => other.overlaps(box))
    }

    tab.click("Stop")
    tab.click("Lift the dividers")
  }
}
