import shading { vec2 }
import ./outcome { close_contest }
import ./props { PadSize }

pub fn book_of(trial_count: Size) -> Book {
  var book = Book()
  for _ in 0..trial_count { book.add(close_contest()) }
  book
}

test "a book keeps the latest 20, and doesn't reuse a deleted number after it's read back" {
  var book = book_of(21)
  expect book.entries.map(entry => entry.number) == List.filled_by(20, k => 21 - k)
  book.delete(21)
  book = Book.read(json.encode(book)) else panic("it can't be read")
  book.add(close_contest())
  expect book.entries.map(entry => entry.number) == [22] + List.filled_by(19, k => 20 - k)
}

test "a setup is read back to the last bit" (x: u32, y: u16, size: PadSize) {
  var setup = close_contest().setup, book = Book()
  setup.places[1] = vec2(F32(x) / F32(u32.max_value()), F32(y) / 65_535)
  setup.pad_sizes[2] = size
  book.add(Outcome(setup, close_contest().rounds))
  expect Book.read(json.encode(book)) == book
}

test "a book that breaks a rule can't be read" {
  (good, bad) = each(
    (`"last_number":2`, `"last_number":1`),
    (`"last_number":2`, `"last_number":9223372036854775807`),
    (`"number":1`, `"number":2`),
    (`"shade":10801`, `"shade":10802`),
    (`"shade":10801`, `"shade":9223372036854775807`),
    (`"shade":0,"exposure":6000`, `"shade":-1,"exposure":6001`),
    (`"lone"`, `"shoals"`),
    (`"lone",`, ""),
    (`"width":420`, `"width":0`),
    (`0.82`, `1.82`),
    (`[100,100,100,100]`, `[100,125,100,100]`),
    (`[100,100,100,100]`, `[100,300,100,100]`),
    (`[100,100,100,100]`, `[100,100,100]`),
    (`"entries"`, `"nonsense"`),
  )

  text = json.encode(book_of(2))
  expect text.contains(good) and Book.read(text.replace(good, bad)) is none
}

test "a book that was saved before pads could grow has them all at their first size" {
  setup = `{"companies":["lone","lone","lone"],"has_trees":true,"shape":{"width":420,"height":622},`
    + `"places":[{"x":0,"y":0},{"x":0,"y":1},{"x":1,"y":0},{"x":1,"y":1},{"x":0.5,"y":0.5}]}`
  pens = List.filled(3, `{"shade":1600,"exposure":20000}`).join(",")
  rounds = List.filled(5, `{"pens":[` + pens + `],"floor":{"shade":0,"exposure":6000}}`).join(",")
  entry = `{"number":7,"outcome":{"setup":` + setup + `,"rounds":[` + rounds + `]}}`

  book = Book.read(`{"entries":[` + entry + `],"last_number":7}`) else panic("it can't be read")
  expect book.entries[0].outcome.setup.pad_sizes == [100, 100, 100, 100]
  expect book.entries[0].outcome.total(2).shade == 8000
}
