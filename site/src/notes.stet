// The notebook's state. Its book is kept in the browser, and is the same in every tab.
import storage
import ./book { Book }
import ./outcome { Outcome }

live slot = storage.slot(
  "notebook",
  Book(),
  from_text: Book.read,
  shows_notice: false,
  on.outside_change: check_list(),
)

// The entries' numbers, as the visitor expects to find them while the notebook is open.
var expected: List<Int> = []

// A trial that finishes is saved over unreadable text, perhaps before anyone has been told of it.
var was_unreadable = false

pub var is_open = false
pub live entries = @slot.value.entries
pub live could_not_read = @slot.is_unreadable or @was_unreadable
pub live could_not_save = @slot.has_failed

pub live can_delete = not hold_deletes.running
live numbers = @entries.map(entry => entry.number)

pub fn open() { (@is_open, @expected) = (true, @numbers) }

pub fn close() { @is_open = false }

pub fn record(outcome: Outcome) {
  @was_unreadable = @could_not_read
  @slot.change(it => it.add(outcome))
  check_list()
  open()
}

pub fn delete(number: Int) {
  if not @can_delete { return }
  @slot.change(it => it.delete(number))
  @expected = @numbers
}

// If the list has moved unasked, a click that was already on its way would hit the wrong entry.
fn check_list() {
  if @is_open and @numbers != @expected { hold_deletes() }
  @expected = @numbers
}

action hold_deletes() {
  restart if running

  await sleep(1s)
}
