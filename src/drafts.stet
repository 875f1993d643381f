// A track while it's being redrawn. It's cut into short pieces that can move, smoothed, and thinned
// out into a track again.
import ./courses { Course }
import ./easing { Limits }
import ./geometry { Point, Vector }
import ./obstacles { Obstacle }
import ./polylines
import ./shakes
import ./tracks { Track }

// In micrometers. Skipping needless points and rounding the rest moves a line by less than this.
const rounding_room = 2.0

// How much longer or shorter the shakes that are looked for get in each round.
const size_ratio = 1.3

// A line is cut into at least so many pieces, so that any part of it can bend.
const least_pieces = 500.0

pub data Draft {
  line: List<Vector>,
  pieces: List<Int>,     // for each point, the piece of the old track that it came from
  shifts: List<Vector>,  // for each point, how far `shift` has moved it
  step: F64,             // about the longest that a piece was cut to
  limits: Limits,
}

// Whether the track has a joint to move, and room to move it.
pub fn can_redraw(track: Track, course: Course) -> Bool {
  F64(course.wobble) > rounding_room and track.points.size > 2
}

// The track from one of its points on, with its shape unchanged.
pub fn Draft.of(track: Track, from: Int, course: Course) -> Draft {
  step = step_along(track.points.map(point => point.vector()))
  (line, pieces) = subdivided(track.points, from, step, course.obstacles)
  touched = obstacles.first_touched(track.points, course.obstacles)
  limits = Limits {
    origins: line,
    slack: F64(course.wobble) - rounding_room,
    avoided: course.obstacles[..touched else course.obstacles.size],
    touched: touched.map(index => course.obstacles[index]),
  }

  Draft { line, pieces, shifts: List.filled(line.size, Vector { x: 0.0, y: 0.0 }), step, limits }
}

// The position of the last point that's on the same piece of the old track as the first.
pub fn Draft.end_of_first_piece(self) -> Int { @pieces.count(piece => piece == @pieces[0]) - 1 }

pub fn Draft.shift(edit self, shifts: [Vector]) {
  for i, shift in shifts {
    @line[i] += shift
    @shifts[i] += shift
  }
}

// `track` is the one that the draft was made of.
pub fn Draft.smoothed(self, track: Track, wobble: F64) -> Draft {
  var line = easing.eased(@line, shakes.facet_blurs(track, @line, @pieces, wobble), @limits)
  for size in sizes(@step, wobble) {
    // The shifts bow the line very slightly, which mustn't be taken for a wave.
    unshifted = List.filled_by(line.size, i => line[i] - @shifts[i])
    line = easing.eased(line, shakes.blurs(unshifted, min(wobble, size), size), @limits)
  }

  Draft { ..self, line }
}

// Returns the new track, and the piece of the old one that each of its points came from.
pub fn Draft.thinned(self) -> (Track, List<Int>)? {
  kept = needed(@line, @limits)
  points = kept.map(i => easing.rounded(@line[i]))
  (try Track.joining(points, :smooth), kept.map(i => @pieces[i]))
}

// The longest shake to look for in each round. Short ones go first, since they chop the line's real
// bends into what look like shakes. They also go last, to iron out any creases around the pins.
fn sizes(step: F64, wobble: F64) -> List<F64> {
  var found = List<F64>(), size = step
  while size < 2.0 * least_pieces * step {
    found.push(size)
    size *= size_ratio
  }

  while size > min(step, wobble) / 8.0 {
    size /= size_ratio
    found.push(size)
  }

  found
}

// The positions of the points to keep. Skipping the others mustn't make a contact or lose one. And
// a turn is timed as if it were spread over its pieces, so those have to stay short.
fn needed(line: [Vector], limits: Limits) -> List<Int> {
  (start, step) = (easing.rounded(line[0]), step_along(line))
  contact =
    List.filled_by(line.size, i => i > 0 and limits.is_contact(line[i - 1], line[i])).find(true)
  polylines.needed(line, (from, to) => {
    longest = 2.0 * max(step, tracks.shortest_piece(start, easing.rounded(line[to])))
    has_contact = contact is some(i) and from < i <= to
    (line[to] - line[from]).length() <= longest
      and not limits.blocks(line[from], line[to])
      and (not has_contact or limits.is_contact(line[from], line[to]))
  })
}

fn step_along(line: [Vector]) -> F64 { polylines.distances(line)[line.size - 1] / least_pieces }

// The line from one of its joints on, in pieces of about `step` at most, and the old piece that
// each point is on. A piece is numbered by the point that ends it.
fn subdivided(
  line: [Point],
  from: Int,
  step: F64,
  in_the_way: [Obstacle],
) -> (List<Vector>, List<Int>) {
  var points: List<Vector> = [line[from].vector()], pieces: List<Int> = [from + 1]
  for i in from + 1..line.size {
    points.extend(cuts(line[i - 1], line[i], step, in_the_way)[1..])
    pieces.grow_to(points.size, i)
  }

  (points, pieces)
}

// Evenly spaced points, with both ends. There are fewer if rounding them would change what the
// piece touches, as it can within a micrometer of an obstacle.
fn cuts(from: Point, to: Point, step: F64, in_the_way: [Obstacle]) -> List<Vector> {
  piece = from.offset_to(to)
  most = (piece.length() / step).ceil().to_int() else panic("a track has a length")
  for parts in reverse 2..most + 1 {
    found = List.filled_by(parts + 1, part => from.vector() + piece * (F64(part) / F64(parts)))
    rounded = found.map(cut => easing.rounded(cut))
    is_faithful = in_the_way.all(obstacle => {
      obstacle.touches(from, to) == (obstacles.first_touched(rounded, [obstacle]) is not none)
    })

    if is_faithful { return found }
  }

  [from.vector(), to.vector()]
}
