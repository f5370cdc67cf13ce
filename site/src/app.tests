import test_tabs { css, open_tab, wait }
import ./visitor { floor_at, in_stacked_pen, is_beam, lens_home, look, open_pond, steps_scored }

with test_tabs

test "on a phone the pens are stacked, and everything fits" {
  set_time_limit(8m)
  tab = open_pond()
  tab.resize(360, 740)
  tab.click("Lower the dividers")
  look(tab)
  for pen in 0..3 {
    expect is_beam(floor_at(tab, in_stacked_pen(pen, lens_home)))
  }

  signs = tab.bounding_boxes(css(".signs span"))
  expect signs[0].y < signs[1].y < signs[2].y
  for box in tab.bounding_boxes(css("button, select, .share, .legend")) {
    expect box.x >= 0 and box.x + box.width <= 360 and box.y + box.height <= 740
  }
}

test "on a phone the menus show their names whole, and the pond is as large as before trials" {
  tab = open_pond(width: 360, height: 740)
  expect tab.bounding_box(css("canvas")).height >= 494

  // A menu is as wide as its longest name needs, unless its column holds it in.
  column = tab.bounding_boxes(css(".score"))[0]
  expect tab.bounding_boxes(css("select")).all(menu => menu.width < column.width - 2)
}

// This leaves room for the first word of any name, beside the menu's arrow.
const narrowest_menu = 90.0

test "in half of a phone's screen, the scores still have their names" {
  set_time_limit(8m)
  tab = open_pond()
  wait(1s)
  tab.resize(360, 400)
  expect tab.bounding_boxes(css("select")).all(box => box.width >= narrowest_menu)
}

// The sizes include both sides of each one at which the styles change.
test "in a window of any size, every control and score is in view and clear of the others" {
  set_time_limit(8m)
  tab = open_pond()
  wait(1s)
  for width in [320, 480, 568, 640, 641, 700, 701, 760, 761, 860, 861, 1150, 1151, 1270, 1271] {
    for height in [256, 400, 520, 521, 900] {
      tab.resize(width, height)
      boxes = tab.bounding_boxes(css("button, canvas, select, .share, .score svg"))
      for k, box in boxes {
        expect box.x >= 0 and box.x + box.width <= F64(width) and box.y + box.height <= F64(height)
        expect not boxes[..k].any(other => other.overlaps(box))
      }

      expect tab.bounding_boxes(css("select")).all(box => box.width >= narrowest_menu)
      expect tab.bounding_box(css("canvas")).height >= 50
    }
  }
}

test "the pond and its scores outlast a lost GPU" {
  set_time_limit(8m)
  tab = open_pond()
  wait(1s)
  tab.lose_gpu(missing_for: 1s)
  wait(3s)
  look(tab)

  // The school is passing under the middle of the lens, so this looks nearer its top.
  expect steps_scored(tab) > 45 and is_beam(floor_at(tab, (0.56, 0.205)))
}

test "a browser with no GPU is told what's missing" {
  expect open_tab("/").is_visible("This page needs WebGPU.")
}
