fn at(time: F64, x: F64 = 0, y: F64 = 0, pointer: Int = 1) -> Touch {
  Touch { pointer, x: 300 + x, y: 200 + y, time }
}

// Presses and lets go 50 milliseconds later.
fn click(edit clicks: Clicks, pad: PadId, time: F64, pointer: Int = 1) -> Bool {
  is_second = clicks.press(pad, at(time, pointer: pointer))
  clicks.release(at(time + 50, pointer: pointer))
  is_second
}

test "two presses are a pair if they begin at most 400 milliseconds apart, by any two fingers" {
  (gap, is_pair) = each((60.0, true), (400.0, true), (400.1, false), (600.0, false))
  var clicks = Clicks()
  expect not click(edit clicks, 2, 1000)
  expect click(edit clicks, 2, 1000 + gap, pointer: each(1, 2)) == is_pair
}

test "a third press begins a new pair, and so does a second that's too late" {
  var clicks = Clicks(), seconds = List<F64>()
  for time in [0.0, 100, 200, 300, 400, 900, 1000] {
    if click(edit clicks, 0, time) { seconds.push(time) }
  }

  expect seconds == [100.0, 300, 1000]
}

test "the first press may stray 10 pixels and no more, on its way or at its end" {
  (x, y, is_pair) =
    each((6.0, -8.0, true), (-10.0, 0.0, true), (7.0, 8.0, false), (0.0, -11.0, false))
  var clicks = Clicks()
  _ = clicks.press(0, at(0))
  if each(true, false) {
    clicks.follow(at(20, x: x, y: y))
    clicks.release(at(50))
  } else {
    clicks.release(at(50, x: x, y: y))
  }

  // Once it has ended, the pointer can go anywhere.
  clicks.follow(at(70, x: 90))
  expect clicks.press(0, at(100, x: 40)) == is_pair
}

test "a press that's still down, or was canceled, is no first of a pair" {
  var clicks = Clicks()
  _ = clicks.press(0, at(0))
  clicks.release(at(10, pointer: 3))
  if each(true, false) {
    clicks.cancel(1)
    clicks.release(at(50))
  }

  expect not clicks.press(0, at(100, pointer: 2))
}

test "two fingers can double-tap two pads at once, while a third is dragging" {
  var clicks = Clicks()
  expect not clicks.press(0, at(0)) and not clicks.press(1, at(10, pointer: 2))
  clicks.follow(at(20, x: 200, pointer: 3))
  clicks.cancel(3)
  for pointer in [1, 2] { clicks.release(at(50, pointer: pointer)) }
  expect clicks.press(0, at(200, pointer: 4)) and clicks.press(1, at(210, pointer: 5))
}
