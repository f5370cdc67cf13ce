// The notebook's entries, as they're saved.
import json { Json }
import ./outcome { Outcome }

pub const most_entries = 20

pub data Entry { key number: Int, outcome: Outcome }

// `last_number` is the latest that was given out, whether or not its entry is still here.
pub type Book { pub readonly entries: List<Entry>, pub readonly last_number: Int }
  claim @entries.size <= 20 and @last_number >= 0
  claim every entry in @entries { 1 <= entry.number <= @last_number }
  // The newest comes first.
  // allow(slow-guard): the first claim has already limited the size.
  claim every k in 0..@entries.size {
    every newer in 0..k { @entries[newer].number > @entries[k].number }
  }

pub Book is Json

pub fn Book.new() -> Book {
  claim result.entries.is_empty() and result.last_number == 0

  Book { entries: [], last_number: 0 }
}

// It's none for text that breaks any rule of a book or its entries, or leaves no number to give.
pub fn Book.read(text: Str) -> Book? {
  book = try json.try_decode<Book>(text)
  if book.last_number < Int.max_value() { book } else { none }
}

pub fn Book.add(edit self, outcome: Outcome) {
  claim @last_number == old @last_number + 1
  claim @entries.size == min(old @entries.size + 1, 20)
  claim @entries[0].number == @last_number and identical(@entries[0].outcome, outcome)
  claim every k in 1..@entries.size { identical(@entries[k], (old @entries)[k - 1]) }

  @last_number += 1
  @entries.insert(0, Entry { number: @last_number, outcome })
  @entries.truncate(most_entries)
}

pub fn Book.delete(edit self, number: Int) {
  claim @last_number == old @last_number
  claim identical(@entries, (old @entries).filter(entry => entry.number != number))

  @entries.retain(entry => entry.number != number)
}
