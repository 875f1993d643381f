// Takes the shakes out of freehand tracks. The smoothing only proposes a track, and exact checks
// decide whether it's used.
import ./courses { Course, Entry }
import ./descents
import ./easing { Limits }
import ./geometry { Vector }
import ./nearness
import ./obstacles
import ./polylines
import ./shakes
import ./tracks { Track }

pub fn steadied(course: Course) -> Course {
  entries = course.entries.map(entry => {
    if entry.is_ruled { entry } else { Entry { ..entry, track: steady(entry.track, course) } }
  })

  Course { ..course, entries }
}

fn steady(track: Track, course: Course) -> Track {
  claim result.start() == track.start() and result.finish() == track.finish()

  (calmer, beside) = smoothed(track, course) else return track
  is_fair = nearness.follows(calmer.points, beside, track.points, course.wobble)
    and obstacles.first_touched(calmer.points, course.obstacles)
      == obstacles.first_touched(track.points, course.obstacles)
    and is_no_slower(calmer, track, course)
  if is_fair { calmer } else { track }
}

fn is_no_slower(calmer: Track, track: Track, course: Course) -> Bool {
  before = descents.descend(track, course.friction).finishing_time() else return true
  descents.descend(calmer, course.friction) is :finished(after) and after <= before
}

// In micrometers. Skipping needless points and rounding the rest moves a line by less than this.
const rounding_room = 2.0

// How much longer or shorter the shakes that are looked for get in each round.
const size_ratio = 1.3

// A line is cut into at least so many pieces, so that any part of it can bend.
const least_pieces = 500.0

// Returns the smoother track, and the piece of the old one that each of its points came from. It's
// none if there's nothing to smooth.
fn smoothed(track: Track, course: Course) -> (Track, List<Int>)? {
  wobble = F64(course.wobble)
  if wobble <= rounding_room or track.points.size == 2 { return none }
  drawn = track.points.map(point => point.vector())
  step = polylines.distances(drawn)[drawn.size - 1] / least_pieces
  (origins, pieces) = subdivided(drawn, step)
  limits = Limits { origins, slack: wobble - rounding_room }
  var line = easing.eased(origins, shakes.facet_blurs(track, origins, pieces, wobble), limits)
  for size in sizes(step, wobble) {
    line = easing.eased(line, shakes.blurs(line, min(wobble, size), size), limits)
  }

  if line == origins { return none }

  // A turn is timed as if it were spread over its pieces, so those have to stay short.
  kept = polylines.needed(line, (from, to) => {
    (line[to] - line[from]).length()
      <= 2.0 * max(step, tracks.shortest_piece(track.start(), track.points[pieces[to]]))
  })

  points = kept.map(i => line[i].nearest_point() else panic("averages stay on the board"))
  (try Track.joining(points, :smooth), kept.map(i => pieces[i]))
}

// The longest shake to look for in each round. Short ones go first, since they chop the line's real
// bends into what look like shakes. They also go last, to iron out any creases around the pins.
fn sizes(step: F64, wobble: F64) -> List<F64> {
  var found = List<F64>(), size = step
  while size < 2.0 * least_pieces * step {
    found.push(size)
    size *= size_ratio
  }

  while size > min(step, wobble) / 8.0 {
    size /= size_ratio
    found.push(size)
  }

  found
}

// The same line with no piece longer than `step`, and the old piece that each point is on.
fn subdivided(line: [Vector], step: F64) -> (List<Vector>, List<Int>) {
  var points: List<Vector> = [line[0]], pieces: List<Int> = [1]
  for i in 1..line.size {
    piece = line[i] - line[i - 1]
    parts = (piece.length() / step).ceil().to_int() else panic("a track has a length")
    for part in 1..=parts { points.push(line[i - 1] + piece * (F64(part) / F64(parts))) }
    pieces.grow_to(points.size, i)
  }

  (points, pieces)
}
