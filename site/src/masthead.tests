import test_tabs { css, wait }
import ./visitor { open_wide_pond, progress_on, scores_after, scores_on }

with test_tabs

test "a trial lowers the dividers, and shows each round's progress and its own scores" {
  set_time_limit(8m)
  tab = open_wide_pond()
  tab.double_click("Run a trial")
  expect tab.count(css(".signs span")) == 3
  wait(2s)
  expect progress_on(tab) == ("Round 1 of 5", "61") and scores_on(tab) == scores_after(60)
  wait(29s)
  expect progress_on(tab) == ("Round 2 of 5", "31") and scores_on(tab) == scores_after(930)
  expect scores_on(tab)[0].shade + scores_on(tab)[0].exposure == 24 * 30
}

test "a paused pond stays paused, and only the controls of the setup look locked" {
  set_time_limit(8m)
  tab = open_wide_pond()
  tab.click("Pause")
  tab.press_in("Restart", "e")
  wait(1s)
  expect progress_on(tab) == ("Round 1 of 5", "1") and tab.count(css("canvas.locked")) == 1

  locked = [
    "Restart", "Trees", "Lift the dividers", "Fish in pen 1", "Fish in pen 2", "Fish in pen 3",
  ]
  expect locked.all(control => tab.is_disabled(control))
  tab.press("f")
  tab.click("Long trails")
  tab.click("About")
  wait(1s)
  tab.click("Back to the pond")
  expect progress_on(tab) == ("Round 1 of 5", "41")
  expect tab.attribute("Long trails", "aria-pressed") == "true"

  tab.click("Stop")
  expect locked.all(control => tab.is_enabled(control)) and tab.count(css("canvas.locked")) == 0
}

test "in a window of any size, a trial's controls fit, and neither they nor the scores resize the pond" {
  set_time_limit(8m)
  tab = open_wide_pond()
  for width in [320, 345, 360, 480, 500, 510, 700, 701, 860, 861, 1270, 1271] {
    tab.resize(width, 740)
    wait(500ms)
    pond = tab.bounding_box(css("canvas"))
    tab.click("Run a trial")
    expect tab.bounding_box(css("canvas")) == pond
    expect not tab.overflows_horizontally(css(".masthead, .round, .toolbar"))
    boxes = tab.bounding_boxes(css("button, .round, canvas"))
    for k, box in boxes {
      expect box.x >= 0 and box.x + box.width <= F64(width)
      expect not boxes[..k].any(other => other.overlaps(box))
    }

    tab.click("Stop")
    tab.click("Lift the dividers")
  }
}
