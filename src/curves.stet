// Cubic curves, and how to cut them into straight pieces.
import ./geometry { Vector }
import ./transforms { Transform }

// How far a piece may stray from its curve, as a share of its distance from the start. It cuts a
// student's track into a few hundred pieces.
const max_straying = 2e-5

// In micrometers. Two ways of working out one place differ by less than this.
const float_error = 1e-3

// In micrometers, which places are rounded to. A handle that's no longer steers nothing.
const least_handle = 1.0

// A cubic curve, by its ends and the two points that steer it.
pub data Bezier { from: Vector, leaving: Vector, arriving: Vector, to: Vector }

pub fn Bezier.straight(from: Vector, to: Vector) -> Bezier {
  Bezier { from, leaving: from, arriving: to, to }
}

pub fn Bezier.transformed(self, transform: Transform) -> Bezier {
  Bezier {
    from: transform.apply(@from),
    leaving: transform.apply(@leaving),
    arriving: transform.apply(@arriving),
    to: transform.apply(@to),
  }
}

pub fn Bezier.reversed(self) -> Bezier {
  Bezier { from: @to, leaving: @arriving, arriving: @leaving, to: @from }
}

pub fn Bezier.points(self) -> [Vector; 4] { [@from, @leaving, @arriving, @to] }

// From the curve's start to the point that it sets off toward. It's none if the curve goes nowhere.
pub fn Bezier.heading(self) -> Vector? {
  for point in [@leaving, @arriving] {
    if (point - @from).length() > least_handle { return point - @from }
  }

  if (@to - @from).length() > float_error { @to - @from } else { none }
}

// Whether the curve bends, and its first handle is under this share of its size, or of the piece of
// track before it. The shorter a handle is, the tighter its bend.
pub fn Bezier.has_short_handle(self, share: F64, piece_before: Vector) -> Bool {
  handle = @heading() else return false
  lengths = [@arriving - @from, @to - @from, piece_before].map(way => way.length())
  @straying() > float_error and lengths.any(length => handle.length() < length * share)
}

// Where to cut the curve, in order, so that straight pieces follow it closely. They're
// shortest in tight bends and near the track's start, where a small error costs a slow bead most.
pub fn Bezier.cuts(self, start: Vector) -> List<Vector> { @cuts_as_part_of(self, start) }

fn Bezier.cuts_as_part_of(self, whole: Bezier, start: Vector) -> List<Vector> {
  (first, second) = @halves()
  middle = first.to

  // The curve may turn sharply or change sides at either end, and a long piece would hide that.
  is_at_end = @from == whole.from or @to == whole.to
  allowed = if is_at_end { 0.0 } else { (middle - start).length() * max_straying }

  // Within a micrometer, rounding the cut would do more harm than good.
  if @straying() <= max(allowed, 1.0) { return [] }
  first.cuts_as_part_of(whole, start) + [middle] + second.cuts_as_part_of(whole, start)
}

// The curve is at most about this far from the straight piece between its ends.
fn Bezier.straying(self) -> F64 {
  0.75 * max(@leaving.distance_to_piece(@from, @to), @arriving.distance_to_piece(@from, @to))
}

fn Bezier.halves(self) -> (Bezier, Bezier) {
  (leaving, arriving) = ((@from + @leaving) / 2.0, (@arriving + @to) / 2.0)
  between = (@leaving + @arriving) / 2.0
  (before, after) = ((leaving + between) / 2.0, (between + arriving) / 2.0)
  middle = (before + after) / 2.0
  first = Bezier { from: @from, leaving, arriving: before, to: middle }
  (first, Bezier { from: middle, leaving: after, arriving, to: @to })
}
