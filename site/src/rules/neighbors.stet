// Finds the fish near a spot without looking at all of them, by sorting them into square cells.
import shading { Vec2 }
import ./fish { Pose }

// How far a fish can feel its neighbors, and the width of a cell.
pub const reach: F32 = 2

type Line = Int where 0 <= it <= 1000

// The cells only cover the group, from `corner` on, so that a small group needs few of them.
// `members` has the fish's numbers, cell by cell, and `starts` says where each cell's begin.
pub type Neighbors {
  corner: Vec2,
  last_column: Line,
  last_row: Line,
  starts: List<i32>,
  members: List<i32>,
}
  claim @starts.size == (@last_column + 1) * (@last_row + 1) + 1
  claim every start in @starts { 0 <= start <= @members.size }
  claim every member in @members { 0 <= member < @members.size }

pub fn Neighbors.new(poses: [Pose]) -> Neighbors {
  require poses.size <= i32.max_value()
  claim result.members.size == poses.size

  var corner = poses.first()?.spot else Vec2.zero(), far_corner = corner
  for pose in poses {
    (corner, far_corner) = (corner.min(pose.spot), far_corner.max(pose.spot))
  }

  size = far_corner - corner
  (last_column, last_row) = (line_of(size.x, 1000), line_of(size.y, 1000))
  cells = poses.map(pose => {
    offset = pose.spot - corner
    line_of(offset.y, last_row) * (last_column + 1) + line_of(offset.x, last_column)
  })

  // This is a counting sort. Each start begins at its cell's end, and backs up as the cell fills.
  var starts = List.filled((last_column + 1) * (last_row + 1) + 1, i32(0))
  for number, cell in cells {
    invariant every k, start in starts { start == cells[..number].count(other => other == k) }

    starts[cell] += 1
  }

  for cell in 1..starts.size {
    invariant every k, start in starts {
      if k < cell {
        start == cells.count(other => other <= k)
      } else {
        start == cells.count(other => other == k)
      }
    }

    starts[cell] += starts[cell - 1]
  }

  var members = List.filled(poses.size, i32(0))
  for number, cell in cells {
    invariant every k, start in starts {
      cells[number..].count(other => other == k) <= start <= cells.size
    }

    starts[cell] -= 1
    members[starts[cell]] = i32(number)
  }

  Neighbors { corner, last_column, last_row, starts, members }
}

// Visits every fish that's within `reach` of the spot, once, and some that are a little farther.
pub inline fn Neighbors.each_near(self, spot: Vec2, visit: fn(i32)) {
  (column, row) =
    (line_of(spot.x - @corner.x, @last_column), line_of(spot.y - @corner.y, @last_row))
  (left, right) = (max(column - 1, 0), min(column + 1, @last_column))
  for y in max(row - 1, 0)..=min(row + 1, @last_row) {
    row_start = y * (@last_column + 1)
    for k in @starts[row_start + left]..@starts[row_start + right + 1] { visit(@members[k]) }
  }
}

fn line_of(x: F32, last: Line) -> Line { (x / reach).to_int_clamped(0, last) }
