import json
import test_tabs { BrowserTab, css, in_row, open_blank_tab, open_tab, role, wait }
import ./book { book_of }
import ./outcome { Outcome }
import ./rules/fish { Tally }
import ./setup { usual_setup }
import ./trial { totals_for }
import ./visitor {
  color_at, counts_of_trial, drag, is_leaf, look, open_wide_pond, scores_on, trials_on,
}

with test_tabs

fn open_notebook(saved: Str) -> BrowserTab {
  tab = open_blank_tab()
  tab.store(:local, "notebook", saved)
  tab.visit("/")
  tab.click("Notebook")
  tab
}

test "an entry shows its setup, and each pen's counts, share, rounds and wins" {
  tab = open_notebook(json.encode(book_of(1)))
  expect tab.texts(css(".summary p")) == ["Trees on. On average, shade covered 9% of the floor."]
  expect tab.texts(css("tbody tr > :first-child")) == ["Lone fish", "Groups of 4", "School of 500"]
  expect tab.texts(css("td.shaded")) == ["25,921", "51,840", "1,350,000"]
  expect tab.texts(css("td.exposed")) == ["82,079", "110,160", "900,000"]
  expect tab.texts(css("td.overall")) == ["24%", "32%", "60%"]
  expect tab.texts(css("td.wins")) == ["1 of 5", "0 of 5", "2 of 5"]

  for pen, shares in [[50, 10, 20, 0, 40], [50, 60, 20, 0, 30], [50, 60, 100, 0, 90]] {
    for round, share in shares {
      mark = css("tbody tr:nth-of-type({pen + 1}) circle:nth-of-type({round + 1})")
      expect tab.attribute(mark, "cx") == "{share}%"
    }
  }

  // The pen is 63.7 by 94.3, and the lens is 55% of the way across and 30% of the way down.
  lens = ["cx", "cy", "r"].map(name => tab.attribute(css(".map .lens"), name)?.to_float()?.round())
  expect lens == [35.0, 28.0, 8.0] and tab.count(css(".map circle")) == 5
}

test "after five rounds of 30 seconds, the notebook opens on trial 1" {
  set_time_limit(8m)
  tab = open_wide_pond()
  tab.click("Run a trial")
  for round in 1..=5 {
    expect tab.is_visible("Round {round} of 5")
    wait(29_900ms)
    expect tab.is_visible("Round {round} of 5") and tab.count(css("dialog")) == 0
    wait(100ms)
  }

  expect trials_on(tab) == [1] and counts_of_trial(tab, 1) == totals_for(usual_setup())
  expect scores_on(tab) == List.filled(3, Tally {})
}

test "a deleted entry stays deleted, in every tab and after a reload" {
  (tab, other) = (open_notebook(json.encode(book_of(3))), open_tab("/"))
  other.press("b")
  tab.click("Delete trial 2")
  other.click("Delete trial 3")
  expect trials_on(tab) == [1] and trials_on(other) == [1]
  tab.click("Delete trial 1")
  tab.reload()
  tab.click("Notebook")
  expect trials_on(tab) == [] and tab.has_text(css("dialog"), "No trials yet.")
}

test "a full notebook can be read without scrolling sideways" {
  set_time_limit(8m)
  tab = open_notebook(json.encode(book_of(20)))
  for width in [320, 360, 640, 641, 720, 770, 800, 900, 1280] {
    tab.resize(width, 740)
    box = tab.bounding_box(css("dialog"))
    expect box.x >= 0 and box.x + box.width <= F64(width)
    expect not tab.overflows_horizontally(css("dialog, article, .results, td"))
  }
}
