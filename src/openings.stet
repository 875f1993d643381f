// The rules for a shake at the very start of a track: where it may end, when it's cut off, and how
// the rest of the line is brought back to the start.
//
// Averaging can't remove such a shake. It may leave the rest of the line a little above the start,
// and spreading that climb over a short way makes a slope that's too gentle for a bead at rest.
import ./courses { Course }
import ./descents
import ./drafts { Draft }
import ./easing { Limits }
import ./geometry { Vector }
import ./polylines
import ./tracks { Track }
import ./trends

// Whatever the wobble, an opening that goes further than this share of a line's length was meant.
const max_opening = 0.1

// A shake bends at least so many times as tightly as the line after it.
const tightness = 3.0

// Over so many joints, rounding makes little difference to how tightly a curve bends.
const joints_compared = 4

// A joint where an opening shake may end.
pub data Cut { joint: Int, is_last_resort: Bool = false }

// The cuts to try, in order. They go by shape alone, in the part of a track before it gets more
// than half the wobble from its start. A clean curve has none.
pub fn cuts(track: Track, wobble: F64) -> List<Cut> {
  line = track.points.map(point => point.vector())
  along = polylines.distances(line)

  // The extra micrometer is for rounding.
  reach = min(wobble / 2.0, along[line.size - 1] * max_opening) + 1.0
  outside = line.find_where(point => (point - line[0]).length() > reach) else return []
  if outside < 2 { return [] }

  // The last corner, or the last place where a curve suddenly straightens.
  kink = List.filled_by(outside, i => i)[1..].last_where(i => {
    (track.corner(i) > 0.0 and not is_facet(line, i))
      or straightens(line, max(i - joints_compared, 0), i, i + joints_compared)
  })

  var found = List<Cut>()
  if kink is some(joint) { found.push(Cut { joint }) }

  // A shake may fade into the line instead, and then it's cut at the very last joint.
  twice_as_far = along.partition_point(distance => distance < 2.0 * along[outside - 1])
  if straightens(line, kink else 0, outside - 1, twice_as_far) {
    found.push(Cut { joint: outside - 1, is_last_resort: true })
  }

  found
}

// Whether a corner is one of a row of like ones, as on a clean curve that's drawn in straight
// pieces.
fn is_facet(line: [Vector], joint: Int) -> Bool {
  if joint + joints_compared + 1 >= line.size { return false }
  for i in joint..joint + joints_compared {
    (before, after, next) =
      (line[i] - line[i - 1], line[i + 1] - line[i], line[i + 2] - line[i + 1])
    is_alike = after.length() <= tightness * before.length()
      and tightness * after.angle_to(next) / before.angle_to(after) >= 1.0
    if not is_alike { return false }
  }

  true
}

// Whether a line bends much less from `joint` to `to` than it did from `from`.
fn straightens(line: [Vector], from: Int, joint: Int, to: Int) -> Bool {
  bending(line[from..=joint + 1]) > tightness * bending(line[joint..].first_items(to - joint + 2))
}

// In radians for each micrometer, from the middle of the first piece to the middle of the last.
fn bending(line: [Vector]) -> F64 {
  var angle = 0.0, length = 0.0
  for i in 1..line.size - 1 {
    (before, after) = (line[i] - line[i - 1], line[i + 1] - line[i])
    angle += before.angle_to(after).abs()
    length += (before.length() + after.length()) / 2.0
  }

  if line.size > 2 { angle / length } else { 0.0 }
}

// A last resort may take off some of the line that was meant, so it's only for a bead that the best
// track so far leaves stuck.
pub fn Cut.is_worth_trying(self, best: Track, course: Course) -> Bool {
  not @is_last_resort or is_stuck(best, course)
}

// Whether an opening plainly held its bead back: by 0.5% of its time, from a finish, or from
// getting under way. Only then is it cut off.
pub fn held_back(whole: Track, trimmed: Track, course: Course) -> Bool {
  after = descents.descend(trimmed, course.friction).finishing_time()
    else return is_stuck(whole, course) and not is_stuck(trimmed, course)
  before = descents.descend(whole, course.friction).finishing_time() else return true
  after < before - before / 200
}

fn is_stuck(track: Track, course: Course) -> Bool {
  descents.descend(track, course.friction) is :stalled(stall)
    and track.start().offset_to(stall.at).length() <= F64(course.wobble)
}

// The track from a joint on, moved to begin at the start. Returns none if the limits forbid that.
pub fn cut_off(track: Track, joint: Int, course: Course) -> Draft? {
  start = track.start().vector()
  var draft = Draft.of(track, joint, course)
  swing_onto_trend(edit draft, start)
  draft.shift(try shifts_onto(start, draft.line, draft.limits))
  draft
}

// A shaky line's own first point is a poor guide to where it was meant to begin. This swings its
// first straight piece to begin on the trend. A steady line is left alone.
fn swing_onto_trend(edit draft: Draft, start: Vector) {
  meant = trends.beginning(draft.line, start) else return
  (miss, hinge) = (meant - draft.line[0], draft.end_of_first_piece())
  for i in 0..hinge { draft.line[i] += miss * (1.0 - F64(i) / F64(hinge)) }
}

// The least share of a line that its shift may be spread over.
const least_spread = 0.001

// A shift for each point, that puts the first on the start and keeps the slope that it sets off at.
// They fade over as much of the line as the obstacles allow. Returns none if that's too little.
fn shifts_onto(start: Vector, line: [Vector], limits: Limits) -> List<Vector>? {
  along = polylines.distances(line)
  var spread = along[line.size - 1]
  while spread > along[line.size - 1] * least_spread {
    shifts = along.map(distance => (start - line[0]) * max(1.0 - (distance / spread).powi(2), 0.0))
    if limits.allows(List.filled_by(line.size, i => line[i] + shifts[i])) { return shifts }
    spread *= 0.75
  }

  none
}
