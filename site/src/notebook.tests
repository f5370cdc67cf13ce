import json
import test_tabs { BrowserTab, becomes_true, css, in_row, open_blank_tab, open_tab, wait }
import ./book { Book, book_of }
import ./outcome { Outcome, close_contest }
import ./setup { Setup, usual_setup }
import ./trial { outcome_for, totals_for }
import ./visitor {
  choose_lone_fish, counts_of_trial, open_wide_pond, press_keys, run_trial, skip_to_result,
  trials_on,
}

with test_tabs

// This browser is quick, but has no layout, so its pens don't have the usual shape.
fn open_notebook(saved: Str) -> BrowserTab {
  tab = open_blank_tab()
  tab.store(:local, "notebook", saved)
  tab.visit("/")
  tab.click("Notebook")
  tab
}

test "an entry shows its setup, and each pen's counts, share, rounds and wins" {
  tab = open_notebook(json.encode(book_of(1)))
  expect tab.texts(css(".summary p")) == ["Trees on. On average, shade covered 9% of the floor."]
  expect tab.texts(css("tbody tr > :first-child")) == ["Lone fish", "Groups of 4", "School of 500"]
  expect tab.texts(css("td.shaded")) == ["25,921", "51,840", "1,350,000"]
  expect tab.texts(css("td.exposed")) == ["82,079", "110,160", "900,000"]
  expect tab.texts(css("td.overall")) == ["24%", "32%", "60%"]
  expect tab.texts(css("td.wins")) == ["1 of 5", "0 of 5", "2 of 5"]

  for pen, shares in [[50, 10, 20, 0, 40], [50, 60, 20, 0, 30], [50, 60, 100, 0, 90]] {
    for round, share in shares {
      mark = css("tbody tr:nth-of-type({pen + 1}) circle:nth-of-type({round + 1})")
      expect tab.attribute(mark, "cx") == "{share}%"
    }
  }

  // The pen is 63.7 by 94.3, and the lens is 55% of the way across and 30% of the way down.
  lens = ["cx", "cy", "r"].map(name => tab.attribute(css(".map .lens"), name)?.to_float()?.round())
  expect lens == [35.0, 28.0, 8.0] and tab.count(css(".map circle")) == 5
}

test "the notebook says what luck can do" {
  tab = open_notebook(json.encode(book_of(each(0, 20))))
  expect tab.is_visible("Luck alone can move a share by 10 points.")
}

test "an entry's map shows each pad at the size that it had" {
  var book = Book()
  setup = Setup { ..usual_setup(), pad_sizes: [250, 100, 150, 200] }
  book.add(Outcome(setup, close_contest().rounds))
  tab = open_notebook(json.encode(book))
  for k, radius in ["14.0", "3.8", "6.9", "6.4", "8.0"] {
    drawn = tab.attribute(css(".map circle:nth-of-type({k + 1})"), "r")
    expect drawn?.to_float()?.to_fixed(1) == radius
  }
}

test "a deleted entry stays deleted, in every tab and after a reload" {
  (tab, other) = (open_notebook(json.encode(book_of(3))), open_tab("/"))
  other.press("b")
  tab.click("Delete trial 2")
  wait(1s)
  other.click("Delete trial 3")
  expect trials_on(tab) == [1] and trials_on(other) == [1]
  wait(1s)
  tab.click("Delete trial 1")
  tab.reload()
  tab.click("Notebook")
  expect trials_on(tab) == [] and tab.has_text(css("dialog"), "No trials yet.")
}

test "a full notebook can be read without scrolling sideways" {
  set_time_limit(8m)
  tab = open_notebook(json.encode(book_of(20)))
  for width in [320, 360, 640, 641, 720, 770, 800, 900, 1280] {
    tab.resize(width, 740)
    box = tab.bounding_box(css("dialog"))
    expect box.x >= 0 and box.x + box.width <= F64(width)
    expect not tab.overflows_horizontally(css("dialog, article, .results, td"))
  }
}

test "the notebook keeps the latest 20, and doesn't reuse the number of one that's deleted" {
  set_time_limit(8m)
  tab = open_notebook(json.encode(book_of(20)))
  run_trial(tab)
  expect trials_on(tab) == List.filled_by(20, k => 21 - k)
  tab.click("Delete trial 21")
  tab.reload()
  run_trial(tab)
  expect trials_on(tab) == [22] + List.filled_by(19, k => 20 - k)
}

test "in a full notebook, running the oldest entry again pushes that entry out" {
  set_time_limit(8m)
  var book = Book()
  book.add(outcome_for(usual_setup(companies: [:lone, :small_groups, :lone])))
  for _ in 2..=20 { book.add(close_contest()) }
  tab = open_notebook(json.encode(book))
  counts = counts_of_trial(tab, 1)
  tab.click(in_row("Trial 1", "Run again"))
  skip_to_result(tab)
  expect trials_on(tab) == List.filled_by(20, k => 21 - k) and counts_of_trial(tab, 21) == counts
}

test "a notebook that can't be read says so, and a trial still gives its counts" {
  set_time_limit(8m)
  tab = open_wide_pond()
  tab.store(:local, "notebook", "nonsense")
  tab.reload()
  tab.click("Notebook")
  warning = "The notebook couldn't read its saved entries, so it has started afresh."
  expect trials_on(tab) == [] and tab.texts(css("dialog .alert")) == [warning]
  run_trial(tab)
  expect counts_of_trial(tab, 1) == totals_for(usual_setup())
  expect tab.texts(css("dialog .alert")) == [warning]

  tab.reload()
  tab.click("Notebook")
  expect trials_on(tab) == [1] and tab.count(css("dialog .alert")) == 0
}

test "a notebook that can't be saved says so, and holds its entries until it can be" {
  set_time_limit(8m)
  tab = open_notebook(json.encode(book_of(1)))
  tab.set_storage_full(true)
  for _ in 0..2 { run_trial(tab) }
  expect trials_on(tab) == [3, 2, 1] and tab.has_text(css("dialog .alert"), "couldn't save")

  tab.set_storage_full(false)
  tab.click("Delete trial 1")
  expect tab.count(css("dialog .alert")) == 0
  tab.reload()
  tab.click("Notebook")
  expect trials_on(tab) == [3, 2]
}

test "trials that run in two tabs at once are both kept, under different numbers" {
  set_time_limit(8m)
  tabs = [open_tab("/"), open_tab("/")]
  for tab in tabs { tab.click("Run a trial") }
  for tab in tabs { tab.click("Skip to the result") }
  wait(1s)
  for tab in tabs { expect trials_on(tab) == [2, 1] }
}

// Clicks wherever the pointer is, whatever has moved under it.
fn click_in_place(tab: BrowserTab) {
  tab.pointer_down()
  tab.pointer_up()
}

test "a click that was aimed before a trial moved the list deletes nothing" {
  set_time_limit(8m)
  tab = open_wide_pond()
  tab.store(:local, "notebook", json.encode(book_of(3)))
  tab.click("Run a trial")
  tab.click("Skip to the result")
  tab.press("b")
  tab.hover("Delete trial 2")
  expect becomes_true(5s, () => trials_on(tab).has(4))
  wait(200ms)
  click_in_place(tab)
  expect trials_on(tab) == [4, 3, 2, 1]

  tab.reload()
  tab.click("Notebook")
  expect trials_on(tab) == [4, 3, 2, 1]
  for number in [2, 1] { tab.click("Delete trial {number}") }
  expect trials_on(tab) == [4, 3]
}

test "Delete is disabled for a second after another tab's trial appears" {
  set_time_limit(8m)
  (tab, other) = (open_notebook(json.encode(book_of(2))), open_tab("/"))
  tab.hover("Delete trial 2")
  other.click("Run a trial")
  other.click("Skip to the result")
  expect becomes_true(5s, () => trials_on(tab).has(3))
  wait(900ms)
  expect [3, 2, 1].all(number => tab.is_disabled("Delete trial {number}"))
  click_in_place(tab)
  expect trials_on(tab) == [3, 2, 1]

  wait(100ms)
  tab.click("Delete trial 2")
  expect trials_on(tab) == [3, 1]
}

test "Delete keeps the focus through its wait, and Enter does nothing until that's over" {
  tab = open_notebook(json.encode(book_of(2)))
  tab.focus("Delete trial 1")
  tab.store(:local, "notebook", json.encode(book_of(3)))
  tab.press("enter")
  wait(1s)
  expect trials_on(tab) == [3, 2, 1] and tab.is_focused("Delete trial 1")
  tab.press("enter")
  expect trials_on(tab) == [3, 2]
}

// What another tab saves. To `add_and_delete` an entry leaves the list as it was.
type OtherSave = add | delete_newest | add_and_delete

// A tab that the browser has frozen doesn't hear a save, and comes upon it when it next saves.
type Happening =
  | open_or_close
  | finish_trial
  | delete_oldest
  | hear(OtherSave)
  | delete_after_missing(OtherSave)
  | pass_600_ms

type Happenings = List<Happening> where it.size <= 5

fn save_elsewhere(tab: BrowserTab, edit book: Book, save: OtherSave, is_heard: Bool) {
  if save != :delete_newest { book.add(close_contest()) }
  if save != :add { book.delete(book.entries[0].number) }
  tab.store(:local, "notebook", json.encode(book), is_heard: is_heard)
}

fn numbers_in(book: Book) -> List<Int> { book.entries.map(entry => entry.number) }

// Checks every Delete after each happening, against the time since the open list last changed in a
// way that the visitor hadn't asked for.
fn check_deletes_through(happenings: [Happening]) {
  var book = book_of(6), is_open = true, since_surprise = 1s
  tab = open_notebook(json.encode(book))
  for happening in happenings {
    var expected = numbers_in(book), was_open = is_open
    match happening {
      :open_or_close => {
        tab.click(if is_open { "Back to the pond" } else { "Notebook" })
        is_open = not is_open
      }
      :finish_trial => {
        if is_open { tab.click("Back to the pond") }
        choose_lone_fish(tab)
        tab.click("Run a trial")
        tab.click("Skip to the result")
        if is_open { tab.click("Notebook") }
        book.add(close_contest())
        while not tab.is_visible("Trial {book.last_number}") {
          wait(50ms)
          since_surprise += 50ms
        }

        is_open = true
      }
      :hear(save) => save_elsewhere(tab, edit book, save, true)
      :delete_oldest | :delete_after_missing(_) => if is_open and since_surprise >= 1s {
        oldest = expected.pop() else panic("the book is empty")
        if happening is :delete_after_missing(save) { save_elsewhere(tab, edit book, save, false) }
        tab.click("Delete trial {oldest}")
        book.delete(oldest)
      }
      :pass_600_ms => {
        wait(600ms)
        since_surprise += 600ms
      }
    }

    if was_open and numbers_in(book) != expected { since_surprise = 0s }
    if not is_open { continue }
    expect trials_on(tab) == numbers_in(book)
    for number in numbers_in(book) {
      expect tab.is_disabled("Delete trial {number}") == (since_surprise < 1s)
    }
  }
}

test "a second change starts Delete's wait again, and the visitor's own changes start none" {
  set_time_limit(8m)
  check_deletes_through([
    :hear(:add), :pass_600_ms, :hear(:delete_newest), :pass_600_ms, :pass_600_ms, :delete_oldest,
    :hear(:add_and_delete), :delete_after_missing(:add), :pass_600_ms, :pass_600_ms, :open_or_close,
    :hear(:add), :finish_trial, :delete_after_missing(:add_and_delete), :finish_trial,
  ])
}

test "Delete waits for a second just when the open list has changed unasked" (
  happenings: Happenings,
) {
  set_time_limit(16m)
  check_deletes_through(happenings)
}

test "the notebook opens over About, and the keys work once both are closed" {
  set_time_limit(8m)
  tab = open_wide_pond()
  tab.type("Fish in pen 3", "Lone fish")
  tab.click("Run a trial")
  tab.click("Skip to the result")
  tab.press("?")
  expect tab.has_text(css("dialog"), "Run a trial with the trees off")
  wait(1s)
  tab.click("Delete trial 1")
  press_keys(tab, "escape escape e")
  expect tab.is_visible("Round 1 of 5") and tab.count(css("dialog")) == 0

  // Running an entry again goes straight to the pond.
  tab.click("Skip to the result")
  tab.click("About")
  wait(1s)
  tab.click("Run again")
  expect tab.is_visible("Round 1 of 5") and tab.count(css("dialog")) == 0
}
