import shading { vec2 }
import ./outcome { close_contest }

pub fn book_of(trial_count: Size) -> Book {
  var book = Book()
  for _ in 0..trial_count { book.add(close_contest()) }
  book
}

test "a book keeps the latest 20, and doesn't reuse a deleted number after it's read back" {
  var book = book_of(21)
  expect book.entries.map(entry => entry.number) == List.filled_by(20, k => 21 - k)
  book.delete(21)
  book = Book.read(json.encode(book)) else panic("it can't be read")
  book.add(close_contest())
  expect book.entries.map(entry => entry.number) == [22] + List.filled_by(19, k => 20 - k)
}

test "a setup is read back to the last bit" (x: u32, y: u16) {
  var setup = close_contest().setup, book = Book()
  setup.places[1] = vec2(F32(x) / F32(u32.max_value()), F32(y) / 65_535)
  book.add(Outcome(setup, close_contest().rounds))
  expect Book.read(json.encode(book)) == book
}

test "a book that breaks a rule can't be read" {
  (good, bad) = each(
    (`"last_number":2`, `"last_number":1`),
    (`"last_number":2`, `"last_number":9223372036854775807`),
    (`"number":1`, `"number":2`),
    (`"shade":10801`, `"shade":10802`),
    (`"shade":10801`, `"shade":9223372036854775807`),
    (`"shade":0,"exposure":6000`, `"shade":-1,"exposure":6001`),
    (`"lone"`, `"shoals"`),
    (`"lone",`, ""),
    (`"width":420`, `"width":0`),
    (`0.82`, `1.82`),
    (`"entries"`, `"nonsense"`),
  )

  text = json.encode(book_of(2))
  expect text.contains(good) and Book.read(text.replace(good, bad)) is none
}
