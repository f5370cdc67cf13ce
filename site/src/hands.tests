import test_tabs { css, open_tab, wait }
import ./setup { Setup, usual_setup }
import ./trial { totals_for }
import ./visitor { counts_of_trial, open_wide_pond, sizes_shown, skip_to_result }

with test_tabs

test "G leaves the lens alone, and grows the chosen pad once however long it's held" {
  set_time_limit(8m)
  tab = open_wide_pond()
  tab.press("g")
  expect sizes_shown(tab) == [100, 100, 100, 100]

  tab.press("n")
  tab.key_down("g")
  for _ in 0..10 {
    wait(200ms)
    tab.key_repeat("g")
  }

  tab.key_up("g")
  expect sizes_shown(tab) == [150, 100, 100, 100]
  for key in ["n", "n", "n", "g", "g"] { tab.press(key) }
  expect sizes_shown(tab) == [150, 100, 100, 200]
}

test "a trial locks the pads' sizes, and running it again after a reload brings them back" {
  set_time_limit(16m)
  tab = open_wide_pond()
  tab.type("Fish in pen 3", "Lone fish")
  for key in ["n", "g", "g"] { tab.press_in("Restart", key) }
  tab.click("Run a trial")
  tab.press("g")
  expect sizes_shown(tab, pen_count: 3) == [200, 100, 100, 100]
  skip_to_result(tab)
  plain = usual_setup(companies: [:lone, :small_groups, :lone])
  counts = totals_for(Setup { ..plain, pad_sizes: [200, 100, 100, 100] })
  expect counts_of_trial(tab, 1) == counts and counts != totals_for(plain)

  tab.reload()
  for key in ["n", "n", "g", "b"] { tab.press(key) }
  tab.click("Run again")
  skip_to_result(tab)
  expect counts_of_trial(tab, 2) == counts
  tab.click("Back to the pond")
  expect sizes_shown(tab, pen_count: 3) == [200, 100, 100, 100]
}

test "About lists the key that grows a pad" {
  tab = open_tab("/")
  tab.click("About")
  tab.click("Keys")
  expect tab.has_text(css("dialog dl"), "Grow the chosen pad to its next size")
  expect tab.texts(css("dialog dl kbd")).has("G")
}
