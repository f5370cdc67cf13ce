// Run a trial, when lowering the dividers would part pads that the visitor had gathered.
import json
import random
import test_tabs { BrowserTab, css, open_tab, wait }
import ./book { book_of }
import ./layout { Layout }
import ./visitor {
  click, drag, flowered_pad, in_window, large_pad, layout_of, lens_home, open_wide_pond,
  pad_beside_large, scores_on, small_pad,
}

with test_tabs

const parted = "Lowering the dividers parted your pads. Arrange them, and run the trial."

// Drags the large pad to (300, 290), and the other flowered one to this pixel.
fn build_raft(tab: BrowserTab, x: F64, y: F64) {
  drag(tab, large_pad, in_window(300, 290))
  drag(tab, flowered_pad, in_window(x, y))
}

test "if the dividers would part a raft, Run a trial only lowers them, and says so" {
  set_time_limit(8m)
  tab = open_wide_pond()
  build_raft(tab, 310, 395)
  wait(2s)
  scores = scores_on(tab)
  tab.press("e")
  expect tab.is_visible(parted) and tab.is_visible("Lift the dividers")
  expect tab.count(css(".round")) == 0 and scores_on(tab) == scores

  wait(1s)
  expect tab.is_visible(parted) and scores_on(tab)[0].shade + scores_on(tab)[0].exposure == 24 * 90
  tab.press("e")
  expect tab.is_visible("Round 1 of 5") and not tab.is_visible(parted)
}

test "a raft that holds with the dividers down goes straight to its trial" {
  set_time_limit(8m)
  tab = open_wide_pond()
  build_raft(tab, 405, 290)
  tab.press("e")
  expect tab.is_visible("Round 1 of 5") and not tab.is_visible(parted)
}

test "a double click on Run a trial goes straight past the message" {
  set_time_limit(8m)
  tab = open_wide_pond()
  build_raft(tab, 310, 395)
  tab.double_click("Run a trial")
  expect tab.is_visible("Round 1 of 5") and not tab.is_visible(parted)
}

test "the message stays until a prop is moved, the dividers are lifted or a trial starts" {
  set_time_limit(8m)
  tab = open_wide_pond()
  tab.store(:local, "notebook", json.encode(book_of(1)))
  build_raft(tab, 310, 395)

  // The lens is against the top wall, so Up can't move it.
  drag(tab, lens_home, (lens_home.0, -0.05))
  for key in ["e", "up", "s", "r", "p", "n", "g"] {
    tab.press(key)
    expect tab.is_visible(parted)
  }

  wait(2s)
  click(tab, in_window(98, 290))
  expect tab.is_visible(parted)

  match each("arrow", "drag", "call the lens", "lift", "run again") {
    "arrow" => tab.press("left")
    "drag" => drag(tab, in_window(98, 290), in_window(98, 330))
    "call the lens" => click(tab, (0.1, 0.9))
    "lift" => tab.press("d")
    else => {
      tab.press("b")
      tab.click("Run again")
    }
  }

  expect not tab.is_visible(parted)
}

test "on a phone, the message is in the pond and covers no pen's name" {
  set_time_limit(8m)
  tab = open_wide_pond()
  build_raft(tab, 310, 395)
  tab.press("e")
  tab.resize(360, 740)
  wait(200ms)
  message = tab.bounding_box(css(".notice", text: parted))
  expect message.x >= 0 and message.x + message.width <= 360
  expect not tab.bounding_boxes(css(".signs span, .scoreboard")).any(box => box.overlaps(message))
}

test "Run again starts from lifted dividers, whatever raft is on the pond" {
  set_time_limit(8m)
  tab = open_wide_pond()
  tab.store(:local, "notebook", json.encode(book_of(1)))
  build_raft(tab, 310, 395)
  tab.press("b")
  tab.click("Run again")
  expect tab.is_visible("Round 1 of 5") and not tab.is_visible(parted)
}

// A pad as the test has arranged it. `x` and `y` run from 0.0 to 1.0 across a pen.
data Leaf { x: F64, y: F64, radius: F64 }

// The water between two pads, in the pixels of a pen that has 6,000 square units.
fn gap_between(a: Leaf, b: Leaf, layout: Layout) -> F64 {
  (width, height) = (F64(layout.pen_width), F64(layout.pen_height))
  (across, down) = ((a.x - b.x) * width, (a.y - b.y) * height)
  (across * across + down * down).sqrt() - (a.radius + b.radius) * (width * height / 6000).sqrt()
}

const pads_and_radii = [
  (large_pad, 5.6),
  (pad_beside_large, 3.8),
  (flowered_pad, 4.6),
  (small_pad, 3.2),
]

// This pond has no GPU and so no frames. The pads never leave their first places on the screen.
test "a trial starts from lifted dividers just when lowering them parts no two pads" {
  set_time_limit(16m)
  tab = open_tab("/")
  (width, height) = each((1280, 800), (360, 740))
  tab.resize(width, height)
  var rng = random.new(width), refusals = 0
  for _ in 0..30 {
    tab.reload()
    var leaves = List<Leaf>()
    for (pad, radius) in pads_and_radii {
      to = (0.02 + rng.float() * 0.6, 0.02 + rng.float() * 0.6)
      drag(tab, pad, to)
      leaves.push(Leaf { x: to.0, y: to.1, radius })
    }

    for edit leaf in leaves {
      growths = rng.below(4)
      tab.press("n")
      for _ in 0..growths { tab.press("g") }
      leaf.radius *= 1 + F64(growths) / 2
    }

    tab.click("Run a trial")
    (lifted, lowered) = (layout_of(tab, 1), layout_of(tab, 3))
    is_parted = leaves.any(a => {
      leaves.any(b => gap_between(a, b, lifted) < 0 and gap_between(a, b, lowered) >= 0)
    })

    expect tab.is_visible(parted) == is_parted and tab.is_visible("Round 1 of 5") != is_parted
    if is_parted { refusals += 1 }
  }

  expect 5 <= refusals <= 25
}
