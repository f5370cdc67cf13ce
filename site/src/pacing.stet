// Turns the time that frames take into steps of a fixed length.
import ./rules/fish { steps_per_second }

// A slow machine falls behind, rather than spend longer and longer on each frame.
const most_steps_at_once: F32 = 4

pub table Pace | speedup: F32 {
  paused       | 0
  normal       | 1
  fast         | 4
}

// `steps_due` is the part of a step that's owed.
pub type Pacer { steps_due: F32 = 0 }

pub fn Pacer.new() -> Pacer { Pacer {} }

// How many steps to take for a frame that took this long.
pub fn Pacer.steps_for(edit self, seconds: F32, pace: Pace) -> Size {
  @steps_due += min(seconds * pace.speedup * steps_per_second, most_steps_at_once)
  var steps = 0
  while @steps_due >= 1 {
    steps += 1
    @steps_due -= 1
  }

  steps
}

// The part of the last step that shouldn't show yet, from 0.0 to 1.0.
pub fn Pacer.lag(self) -> F32 { 1 - @steps_due }
