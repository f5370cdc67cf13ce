import test_tabs { css, wait }
import ./visitor { catch_up, open_pond, scores_on, steps_scored, twin_of }

with test_tabs

test "the scoreboard has one count for each fish at each step" {
  set_time_limit(8m)
  tab = open_pond()
  expect tab.texts(css(".share")) == List.filled(3, "– in shade")
  expect tab.texts(css(".counts")) == List.filled(3, "0 shaded, 0 exposed")

  // The last entry was at step 60.
  wait(2s)
  for pen, fish_count in [24, 36, 500] {
    words = tab.texts(css(".counts"))[pen].replace(",", "").words().list()
    (shade, exposure) = (words[0].to_int() else 0, words[2].to_int() else 0)
    expect shade > 0 and exposure > 0 and shade + exposure == fish_count * 60
    percent = (F64(shade) * 100 / F64(shade + exposure)).to_fixed(0)
    expect tab.texts(css(".share"))[pen] == "{percent}% in shade"
  }

  books = twin_of(tab, frames: 21).ledger
  expect scores_on(tab) == books.pens.map(account => account.total)
  floor = ledger.percent_in_shade(books.floor) else 0
  expect 20 < floor < 30
  expect tab.texts(css(".legend .floor")) == ["On average, shade has covered {floor}% of the floor"]

  // Each pen's graph has its four entries, and the floor's line. In an SVG, y runs down.
  for pen, account in books.pens {
    tops = account.recent.map(share => 100 - share)
    graph = "M0 100L0 {tops[0]}L1 {tops[1]}L2 {tops[2]}L3 {tops[3]}V100Z"
    expect tab.attribute(css(".score:nth-child({pen + 1}) path.shade"), "d") == graph
    expect tab.attribute(css(".score:nth-child({pen + 1}) line"), "y1") == "{100 - floor}"
  }
}

test "the scores carry on as the dividers are lowered and lifted" {
  set_time_limit(8m)
  tab = open_pond()
  wait(2s)
  var twin = twin_of(tab, frames: 21)
  tab.click("Lower the dividers")
  wait(2s)
  catch_up(edit twin, tab, 20, view_count: 3)
  tab.click("Lift the dividers")
  wait(2s)
  catch_up(edit twin, tab, 20)
  expect steps_scored(tab) == 180
  expect scores_on(tab) == twin.ledger.pens.map(account => account.total)
}

test "changing one pen's fish starts every score again" {
  set_time_limit(8m)
  tab = open_pond()
  tab.click("Lower the dividers")
  wait(1s)
  tab.type("Fish in pen 3", "Lone fish")
  expect tab.texts(css(".signs span")) == ["Lone fish", "Groups of 4", "Lone fish"]
  expect tab.texts(css(".share")) == List.filled(3, "– in shade")

  wait(1s)
  counts = tab.texts(css(".counts"))
  expect counts[0] == counts[2] and steps_scored(tab) == 30
}

test "once the trees are gone, the legend doesn't pass off the floor's average as its shade now" {
  set_time_limit(8m)
  tab = open_pond()
  wait(3s)
  var twin = twin_of(tab, frames: 31)
  tab.click("Trees")
  twin.has_trees = false
  wait(2s)
  catch_up(edit twin, tab, 20)

  // The pads, which are all that's left, cover about 4%.
  floor = ledger.percent_in_shade(twin.ledger.floor) else 0
  expect floor > 15
  expect tab.texts(css(".legend .floor")) == ["On average, shade has covered {floor}% of the floor"]
}
