// Where some of the fish have been, and how bright it was there.
import shading { Vec2, vec2 }
import ./rules/fish { Fish, steps_per_second }
import ./rules/pen { Pen }

// Every pen has this many trails whatever its company, so that they can be compared by eye.
pub const trail_count = 24

pub const marks_per_second = 10
pub const steps_per_mark = steps_per_second / marks_per_second
pub const most_marks = 30 * marks_per_second

// Thousands of marks go to the GPU at each frame, so each is packed into one word. From the top, it
// has 12 bits of x, 12 of y and 8 of brightness.
pub type Mark = u32

fn mark_of(fish: Fish, pen_size: Vec2) -> Mark {
  place = fish.pose.spot / pen_size * 4095 + 0.5
  (x, y) = (u32(place.x.to_int_clamped(0, 4095)), u32(place.y.to_int_clamped(0, 4095)))
  (x << 20) | (y << 8) | u32(fish.brightness)
}

// From (0, 0) to (1, 1) across the pen.
pub fn place_of(mark: Mark) -> Vec2 { vec2(F32(mark >> 20), F32((mark >> 8) & 4095)) / 4095 }

pub fn brightness_of(mark: Mark) -> F32 { F32(mark & 255) }

// The trails of one pen. `marks` has a row for each moment, oldest first, and a row has one mark
// for each trail.
pub type Trails { marks: List<Mark> = [] }

pub fn Trails.new() -> Trails { Trails {} }

pub fn Trails.extend(edit self, pen: Pen, pen_size: Vec2) {
  @marks.append(row_of(pen, pen_size))
  if @marks.size > most_marks * trail_count { @marks.remove_range(0, trail_count) }
}

// The latest rows, and one more for where the fish are now.
pub fn Trails.latest(self, row_count: Size, pen: Pen, pen_size: Vec2) -> List<Mark> {
  var marks = List<Mark>()
  marks.extend(@marks[max(@marks.size - row_count * trail_count, 0)..])
  marks.append(row_of(pen, pen_size))
  marks
}

// The fish that leave trails are spread through the list, so that every group has its share.
fn row_of(pen: Pen, pen_size: Vec2) -> List<Mark> {
  List.filled_by(trail_count, k => mark_of(pen.fish[k * pen.fish.size / trail_count], pen_size))
}
