// The notebook's state. Its book is kept in the browser, and is the same in every tab.
import storage
import ./book { Book }
import ./outcome { Outcome }

live slot = storage.slot("notebook", Book(), from_text: Book.read, shows_notice: false)

// A trial that finishes is saved over unreadable text, perhaps before anyone has been told of it.
var was_unreadable = false

pub var is_open = false
pub live entries = @slot.value.entries
pub live could_not_read = @slot.is_unreadable or @was_unreadable
pub live could_not_save = @slot.has_failed

pub fn open() { @is_open = true }

pub fn close() { @is_open = false }

pub fn record(outcome: Outcome) {
  @was_unreadable = @could_not_read
  @slot.change(it => it.add(outcome))
  open()
}

pub fn delete(number: Int) { @slot.change(it => it.delete(number)) }
