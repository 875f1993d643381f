// Lines of straight pieces whose points aren't rounded yet.
import ./geometry { Vector }

// In micrometers.
pub const max_skipped_offset = 1.0

// How far along the line each of its points is.
pub fn distances(line: [Vector]) -> List<F64> {
  var along: List<F64> = [0.0]
  for i in 1..line.size { along.push(along[i - 1] + (line[i] - line[i - 1]).length()) }
  along
}

// The positions of the points that the line's shape needs, with both ends. Rounding the others
// would only wrinkle it, and a bead would pay friction for that. `may_join` can forbid a shortcut
// between two positions.
pub fn needed(line: [Vector], may_join: fn(Int, Int) -> Bool) -> List<Int> {
  var kept: List<Int> = [0], targets: List<Int> = [line.size - 1]
  while targets.pop() is some(to) {
    from = kept[kept.size - 1]
    if to == from + 1 or (is_straight(line[from..=to]) and may_join(from, to)) {
      kept.push(to)
    } else {
      targets.extend([to, (from + to) / 2])
    }
  }

  kept
}

// A line that doubles back along itself isn't.
fn is_straight(line: [Vector]) -> Bool {
  (from, to) = (line[0], line[line.size - 1])
  for i in 1..line.size {
    is_back = (line[i] - line[i - 1]).dot(to - from) < 0.0
    if is_back or line[i].distance_to_piece(from, to) > max_skipped_offset { return false }
  }

  true
}

test "only corners and turns back are needed" {
  line = [(0.0, 0.0), (10.0, 0.5), (20.0, 0.0), (20.0, 30.0), (20.0, 20.0), (20.0, 40.0)].map(
    ((x, y)) => Vector { x, y }
  )
  expect needed(line, (_, _) => true) == [0, 2, 3, 4, 5]
  expect needed(line, (from, _) => from != 0) == [0, 1, 2, 3, 4, 5]
}
