// Takes the shakes out of freehand tracks. The smoothing only proposes a track, and exact checks
// decide whether it's used.
import ./courses { Course, Entry }
import ./descents
import ./easing { Limits }
import ./geometry { Point, Vector }
import ./nearness
import ./obstacles { Obstacle }
import ./openings
import ./polylines
import ./shakes
import ./tracks { Track }
import ./trends

pub fn steadied(course: Course) -> Course {
  claim identical(result, Course { ..course, entries: result.entries })
  claim result.entries.size == course.entries.size
  claim every i, entry in course.entries {
    result.entries[i].name == entry.name
      and identical(
        result.entries[i].track,
        if entry.is_ruled { entry.track } else { steady(entry.track, course) },
      )
  }

  entries = course.entries.map(entry => {
    if entry.is_ruled { entry } else { Entry { ..entry, track: steady(entry.track, course) } }
  })

  Course { ..course, entries }
}

fn steady(track: Track, course: Course) -> Track {
  claim result.start() == track.start() and result.finish() == track.finish()
  claim if course.wobble == 0 { identical(result, track) }

  // No point of either track is further than the wobble from the other.
  claim nearness.stays_near(result.points, track.points, course.wobble)
  claim nearness.stays_near(track.points, result.points, course.wobble)

  // The student loses no time and no finish.
  claim if descents.descend(track, course.friction) is :finished(before) {
    descents.descend(result, course.friction) is :finished(after) and after <= before
  }

  // The entry is as legal as it was, and its note names the same obstacle.
  claim obstacles.avoids(result.points, course.obstacles)
    == obstacles.avoids(track.points, course.obstacles)
  claim obstacles.first_touched(result.points, course.obstacles)
    == obstacles.first_touched(track.points, course.obstacles)

  proof nearness.stays_near_itself(track.points, course.wobble)
  var best = fairly_redrawn(track, Redrawing {}, course) else copy track
  ends = openings.shake_ends(track, F64(course.wobble))
  if ends.kink is some(joint)
      and begun_at(joint, track, course) is some(trimmed)
      and does_better(trimmed, best, course) {
    best = trimmed
  }

  // This may take off some of the line that was meant, so it's a last resort.
  if ends.edge is some(joint)
      and is_stuck(best, course)
      and begun_at(joint, track, course) is some(trimmed)
      and does_better(trimmed, best, course) {
    best = trimmed
  }

  best
}

// The track without its opening. Like one that never had a shake, it's only smoothed if that costs
// it nothing.
fn begun_at(joint: Int, track: Track, course: Course) -> Track? {
  calmer = fairly_redrawn(track, Redrawing { from: joint }, course)
  plain =
    fairly_redrawn(track, Redrawing { from: joint, is_smoothed: false }, course) else return calmer
  if calmer is some(line) and is_no_slower(line, plain, course) { line } else { plain }
}

// Whether an opening plainly held its bead back: by 0.5% of its time, or from getting under way.
fn does_better(trimmed: Track, whole: Track, course: Course) -> Bool {
  after = descents.descend(trimmed, course.friction).finishing_time()
    else return is_stuck(whole, course) and not is_stuck(trimmed, course)
  before = descents.descend(whole, course.friction).finishing_time() else return true
  after < before - before / 200
}

fn is_stuck(track: Track, course: Course) -> Bool {
  descents.descend(track, course.friction) is :stalled(stall)
    and track.start().offset_to(stall.at).length() <= F64(course.wobble)
}

data Redrawing {
  from: Int = 0,  // all that comes before this joint is left out
  is_smoothed: Bool = true,
}

// Returns none if the new track would break one of the rules that `steady` keeps.
fn fairly_redrawn(track: Track, how: Redrawing, course: Course) -> Track? {
  (calmer, beside) = try redrawn(track, how, course)
  is_fair = nearness.follows(calmer.points, beside, track.points, course.wobble)
    and obstacles.first_touched(calmer.points, course.obstacles)
      == obstacles.first_touched(track.points, course.obstacles)
    and is_no_slower(calmer, track, course)
  if is_fair { calmer } else { none }
}

fn is_no_slower(calmer: Track, track: Track, course: Course) -> Bool {
  before = descents.descend(track, course.friction).finishing_time() else return true
  descents.descend(calmer, course.friction) is :finished(after) and after <= before
}

// In micrometers. Skipping needless points and rounding the rest moves a line by less than this.
const rounding_room = 2.0

// How much longer or shorter the shakes that are looked for get in each round.
const size_ratio = 1.3

// A line is cut into at least so many pieces, so that any part of it can bend.
const least_pieces = 500.0

// Returns the new track, and the piece of the old one that each of its points came from. It's none
// if there's nothing to change, or no room to.
fn redrawn(track: Track, how: Redrawing, course: Course) -> (Track, List<Int>)? {
  (from, start, wobble) = (how.from, track.start().vector(), F64(course.wobble))
  if wobble <= rounding_room or track.points.size == 2 { return none }
  step = step_along(track.points.map(point => point.vector()))
  (origins, pieces) = subdivided(track.points, from, step, course.obstacles)
  touched = obstacles.first_touched(track.points, course.obstacles)
  limits = Limits {
    origins,
    slack: wobble - rounding_room,
    avoided: course.obstacles[..touched else course.obstacles.size],
    touched: touched.map(index => course.obstacles[index]),
  }

  var line = copy origins, shifts = List<Vector>()
  if from > 0 {
    line = trends.begun_on_trend(origins, pieces.count(piece => piece == from + 1) - 1, start)
    shifts = try openings.shifts_onto(start, line, limits)
    for i, shift in shifts { line[i] += shift }
  }

  if how.is_smoothed {
    line = easing.eased(line, shakes.facet_blurs(track, line, pieces, wobble), limits)
    for size in sizes(step, wobble) {
      // The shifts bow the line very slightly, which mustn't be taken for a wave.
      var drawn = copy line
      for i, shift in shifts { drawn[i] -= shift }
      line = easing.eased(line, shakes.blurs(drawn, min(wobble, size), size), limits)
    }
  }

  if from == 0 and line == origins { return none }
  kept = needed(line, limits)
  points = kept.map(i => easing.rounded(line[i]))
  (try Track.joining(points, :smooth), kept.map(i => pieces[i]))
}

// The longest shake to look for in each round. Short ones go first, since they chop the line's real
// bends into what look like shakes. They also go last, to iron out any creases around the pins.
fn sizes(step: F64, wobble: F64) -> List<F64> {
  var found = List<F64>(), size = step
  while size < 2.0 * least_pieces * step {
    found.push(size)
    size *= size_ratio
  }

  while size > min(step, wobble) / 8.0 {
    size /= size_ratio
    found.push(size)
  }

  found
}

// The positions of the points to keep. Skipping the others mustn't make a contact or lose one. And
// a turn is timed as if it were spread over its pieces, so those have to stay short.
fn needed(line: [Vector], limits: Limits) -> List<Int> {
  (start, step) = (easing.rounded(line[0]), step_along(line))
  contact =
    List.filled_by(line.size, i => i > 0 and limits.is_contact(line[i - 1], line[i])).find(true)
  polylines.needed(line, (from, to) => {
    longest = 2.0 * max(step, tracks.shortest_piece(start, easing.rounded(line[to])))
    has_contact = contact is some(i) and from < i <= to
    (line[to] - line[from]).length() <= longest
      and not limits.blocks(line[from], line[to])
      and (not has_contact or limits.is_contact(line[from], line[to]))
  })
}

fn step_along(line: [Vector]) -> F64 { polylines.distances(line)[line.size - 1] / least_pieces }

// The line from one of its joints on, in pieces of about `step` at most, and the old piece that
// each point is on.
fn subdivided(
  line: [Point],
  from: Int,
  step: F64,
  in_the_way: [Obstacle],
) -> (List<Vector>, List<Int>) {
  var points: List<Vector> = [line[from].vector()], pieces: List<Int> = [from + 1]
  for i in from + 1..line.size {
    points.extend(cuts(line[i - 1], line[i], step, in_the_way)[1..])
    pieces.grow_to(points.size, i)
  }

  (points, pieces)
}

// Evenly spaced points, with both ends. There are fewer if rounding them would change what the
// piece touches, as it can within a micrometer of an obstacle.
fn cuts(from: Point, to: Point, step: F64, in_the_way: [Obstacle]) -> List<Vector> {
  piece = from.offset_to(to)
  most = (piece.length() / step).ceil().to_int() else panic("a track has a length")
  for parts in reverse 2..most + 1 {
    found = List.filled_by(parts + 1, part => from.vector() + piece * (F64(part) / F64(parts)))
    rounded = found.map(cut => easing.rounded(cut))
    is_faithful = in_the_way.all(obstacle => {
      obstacle.touches(from, to) == (obstacles.first_touched(rounded, [obstacle]) is not none)
    })

    if is_faithful { return found }
  }

  [from.vector(), to.vector()]
}
