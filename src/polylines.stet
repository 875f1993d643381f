// Lines of straight pieces whose points aren't rounded yet.
import ./geometry { Vector }

// In micrometers.
pub const max_skipped_offset = 1.0

// How far along the line each of its points is.
pub fn distances(line: [Vector]) -> List<F64> {
  var along: List<F64> = [0.0]
  for i in 1..line.size { along.push(along[i - 1] + (line[i] - line[i - 1]).length()) }
  along
}

// The positions of the points that the line's shape needs, with both ends. Rounding the others
// would only wrinkle it, and a bead would pay friction for that. `may_join` can forbid a shortcut
// between two positions.
pub fn needed(line: [Vector], may_join: fn(Int, Int) -> Bool) -> List<Int> {
  var kept: List<Int> = [0], from = 0
  while from < line.size - 1 {
    // Each piece is made about as long as it can be, since rounding turns a short one most.
    var to = from + 1, stride = 1
    while stride > 0 {
      further = to + stride
      if further < line.size and is_straight(line[from..=further]) and may_join(from, further) {
        (to, stride) = (further, stride * 2)
      } else {
        stride /= 2
      }
    }

    kept.push(to)
    from = to
  }

  kept
}

// A line that doubles back along itself isn't.
fn is_straight(line: [Vector]) -> Bool {
  (from, to) = (line[0], line[line.size - 1])
  var furthest = 0.0
  for point in line {
    progress = (point - from).length()
    furthest = max(furthest, progress)
    if max(furthest - progress, point.distance_to_piece(from, to)) > max_skipped_offset {
      return false
    }
  }

  true
}

test "only corners and turns back are needed" {
  line = [(0.0, 0.0), (10.0, 0.5), (20.0, 0.0), (20.0, 30.0), (20.0, 20.0), (20.0, 40.0)].map(
    ((x, y)) => Vector { x, y }
  )
  expect needed(line, (_, _) => true) == [0, 2, 3, 4, 5]
  expect needed(line, (from, _) => from != 0) == [0, 1, 2, 3, 4, 5]
}
