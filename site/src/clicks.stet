// Tells a double click or a double tap on a pad from other presses. Each pad has a pair of its own,
// so that other fingers can be busy meanwhile.
import ./props { PadId }
import ./rules/light { pad_count }

// In milliseconds, from the start of one press to the start of the next.
const longest_gap = 400.0

// In CSS pixels, from where a press began.
const furthest_stray = 10.0

// Where a pointer is, and when.
pub data Touch { pointer: Int, x: F64, y: F64, time: F64 }

data Press { start: Touch, has_ended: Bool = false }

fn Press.is_held_by(self, pointer: Int) -> Bool { @start.pointer == pointer and not @has_ended }

fn Press.is_near(self, touch: Touch) -> Bool {
  (right, down) = (touch.x - @start.x, touch.y - @start.y)
  right * right + down * down <= furthest_stray * furthest_stray
}

// `firsts` has each pad's latest press, for as long as that could be the first of a pair.
pub type Clicks { firsts: [Press?; pad_count] = [none; pad_count] }

pub fn Clicks.new() -> Clicks { Clicks {} }

// Returns whether this is the second press of a double click.
pub fn Clicks.press(edit self, pad: PadId, touch: Touch) -> Bool {
  claim result
    == (old @firsts[pad] is some(first)
      and first.has_ended
      and touch.time - first.start.time <= 400)

  // A third press begins a new pair.
  claim identical(@firsts[pad], if result { none } else { some(Press { start: touch }) })
  claim every other: PadId {
    other == pad or identical(@firsts[other], old @firsts[other])
  }

  is_second =
    @firsts[pad] is some(first) and first.has_ended and touch.time - first.start.time <= longest_gap
  @firsts[pad] = if is_second { none } else { Press { start: touch } }
  is_second
}

// A press that strays is a drag, even if it comes back.
pub fn Clicks.follow(edit self, touch: Touch) {
  for edit first in @firsts {
    if first is some(press) and press.is_held_by(touch.pointer) and not press.is_near(touch) {
      first = none
    }
  }
}

pub fn Clicks.release(edit self, touch: Touch) {
  @follow(touch)
  for edit first in @firsts {
    if edit first is some(press) and press.is_held_by(touch.pointer) { press.has_ended = true }
  }
}

// Forgets a press that the browser has taken over, or whose release was lost.
pub fn Clicks.cancel(edit self, pointer: Int) {
  for edit first in @firsts {
    if first is some(press) and press.is_held_by(pointer) { first = none }
  }
}
