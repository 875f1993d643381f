// Takes off a shake at the very start of a track. This goes by its shape alone.
//
// Averaging can't remove such a shake. It may leave the rest of the line a little above the start,
// and spreading that climb over a short way makes a slope that's too gentle for a bead at rest.
import ./courses { Course }
import ./drafts { Draft }
import ./easing { Limits }
import ./geometry { Vector }
import ./polylines
import ./tracks { Track }
import ./trends

// Whatever the wobble, an opening that goes further than this share of a line's length was meant.
const max_opening = 0.1

// A shake bends at least so many times as tightly as the line after it.
const tightness = 3.0

// Over so many joints, rounding makes little difference to how tightly a curve bends.
const joints_compared = 4

// The joints where a shake may end, in the part of a track before it gets more than half the wobble
// from its start. A clean curve has neither.
pub data ShakeEnds {
  kink: Size? = none,  // the last corner, or the last place where a curve suddenly straightens
  edge: Size? = none,  // the very last joint, for a shake that fades into the line
}

pub fn shake_ends(track: Track, wobble: F64) -> ShakeEnds {
  line = track.points.map(point => point.vector())
  along = polylines.distances(line)

  // The extra micrometer is for rounding.
  reach = min(wobble / 2.0, along[line.size - 1] * max_opening) + 1.0
  outside = line.find_where(point => (point - line[0]).length() > reach) else return ShakeEnds {}
  if outside < 2 { return ShakeEnds {} }

  kink = List.filled_by(outside, i => i)[1..].last_where(i => {
    (track.corner(i) > 0.0 and not is_facet(line, i))
      or straightens(line, max(i - joints_compared, 0), i, i + joints_compared)
  })

  twice_as_far = along.partition_point(distance => distance < 2.0 * along[outside - 1])
  goes_on = straightens(line, kink else 0, outside - 1, twice_as_far)
  ShakeEnds { kink, edge: if goes_on { outside - 1 } else { none } }
}

// Whether a corner is one of a row of like ones, as on a clean curve that's drawn in straight
// pieces.
fn is_facet(line: [Vector], joint: Int) -> Bool {
  if joint + joints_compared + 1 >= line.size { return false }
  for i in joint..joint + joints_compared {
    (before, after, next) =
      (line[i] - line[i - 1], line[i + 1] - line[i], line[i + 2] - line[i + 1])
    is_alike = after.length() <= tightness * before.length()
      and tightness * after.angle_to(next) / before.angle_to(after) >= 1.0
    if not is_alike { return false }
  }

  true
}

// Whether a line bends much less from `joint` to `to` than it did from `from`.
fn straightens(line: [Vector], from: Int, joint: Int, to: Int) -> Bool {
  bending(line[from..=joint + 1]) > tightness * bending(line[joint..].first_items(to - joint + 2))
}

// In radians for each micrometer, from the middle of the first piece to the middle of the last.
fn bending(line: [Vector]) -> F64 {
  var angle = 0.0, length = 0.0
  for i in 1..line.size - 1 {
    (before, after) = (line[i] - line[i - 1], line[i + 1] - line[i])
    angle += before.angle_to(after).abs()
    length += (before.length() + after.length()) / 2.0
  }

  if line.size > 2 { angle / length } else { 0.0 }
}

// The track from a joint on, moved to begin at the start. Returns none if the limits forbid that.
pub fn cut_off(track: Track, joint: Int, course: Course) -> Draft? {
  start = track.start().vector()
  var draft = Draft.of(track, joint, course)
  draft.line = trends.begun_on_trend(draft.line, draft.end_of_first_piece(), start)
  draft.shift(try shifts_onto(start, draft.line, draft.limits))
  draft
}

// The least share of a line that its shift may be spread over.
const least_spread = 0.001

// A shift for each point, that puts the first on the start and keeps the slope that it sets off at.
// They fade over as much of the line as the obstacles allow. Returns none if that's too little.
fn shifts_onto(start: Vector, line: [Vector], limits: Limits) -> List<Vector>? {
  along = polylines.distances(line)
  var spread = along[line.size - 1]
  while spread > along[line.size - 1] * least_spread {
    shifts = along.map(distance => (start - line[0]) * max(1.0 - (distance / spread).powi(2), 0.0))
    if limits.allows(List.filled_by(line.size, i => line[i] + shifts[i])) { return shifts }
    spread *= 0.75
  }

  none
}
