// Finds where a line is shaky. This goes by its shape alone, and never by a bead's time.
//
// The answer is a blur for each point: about how far along the line it should be averaged. That's
// zero far from any shake, so a clean line is left as it was drawn.
import ./geometry { Vector }
import ./polylines
import ./tracks { Track }

// How quickly a blur fades along the line. Fading much faster would leave a kink where it ends.
const fading = 1.0 / 3.0

// Whatever the wobble, what's over this share of a line's length isn't a mere slip of the pen.
const max_slip = 0.01

// In micrometers. Rounding can put a point of a straight line this far from its neighbors' chord.
const max_wrinkle = 1.5

// It leaves any wave that's longer than `longest`.
pub fn blurs(line: [Vector], wobble: F64, longest: F64) -> List<F64> {
  along = polylines.distances(line)
  length = along[line.size - 1]
  slip = min(wobble, length * max_slip)
  turns = turns_of(line)
  var found = List.filled(line.size, 0.0)

  // A curl or a hook turns more tightly than a steady hand would.
  for turn in turns {
    if turn.radius < slip { found[turn.at] = 2.0 * slip }
  }

  // A wave is a shallow bow. But a bow that's most of the line is what the student meant to draw.
  ends = bow_ends(turns, along)
  for i in 1..ends.size {
    (from, to) = (ends[i - 1], ends[i])
    span = along[to] - along[from]
    if span > longest { continue }
    limit = if span > length / 2.0 { slip } else { wobble }
    if line[from..to].all(point => point.distance_to_piece(line[from], line[to]) <= limit) {
      for edit blur in found[from..=to] { blur = max(blur, span / 2.0) }
    }
  }

  faded(found, along)
}

// A curve that's drawn as straight pieces has a slight corner at each joint. `line` is the track
// cut finer, and `pieces` has the piece that each of its points is on.
pub fn facet_blurs(track: Track, line: [Vector], pieces: [Int], wobble: F64) -> List<F64> {
  along = polylines.distances(line)
  slip = min(wobble, along[line.size - 1] * max_slip)
  var found = List.filled(line.size, 0.0)
  for i in 1..line.size - 1 {
    joint = pieces[i]
    if pieces[i + 1] == joint or track.corner(joint) == 0.0 { continue }
    here = track.points[joint]
    side = min(
      here.offset_to(track.points[joint - 1]).length(),
      here.offset_to(track.points[joint + 1]).length(),
    )

    // This is about how far the corner stands out from the middles of its sides.
    if side * track.corner(joint) / 4.0 <= slip { found[i] = side / 3.0 }
  }

  faded(found, along)
}

// Spreads each blur to the points around it.
fn faded(take found: List<F64>, along: [F64]) -> List<F64> {
  for i in 1..found.size {
    found[i] = max(found[i], found[i - 1] - (along[i] - along[i - 1]) * fading)
  }

  for i in reverse 1..found.size {
    found[i - 1] = max(found[i - 1], found[i] - (along[i] - along[i - 1]) * fading)
  }

  found
}

data Turn { at: Int, is_left: Bool, radius: F64 }

// The turns that are too large to come from rounding to micrometers.
fn turns_of(line: [Vector]) -> List<Turn> {
  kept = polylines.needed(line, (_, _) => true)
  var turns = List<Turn>()
  for i in 1..kept.size - 1 {
    (before, here, after) = (line[kept[i - 1]], line[kept[i]], line[kept[i + 1]])
    if here.distance_to_piece(before, after) <= max_wrinkle { continue }
    angle = (here - before).angle_to(after - here)
    radius = ((here - before).length() + (after - here).length()) / 2.0 / angle.abs()
    turns.push(Turn { at: kept[i], is_left: angle > 0.0, radius })
  }

  turns
}

// A bow is a stretch that only turns one way. It ends halfway to the first turn the other way.
fn bow_ends(turns: [Turn], along: [F64]) -> List<Int> {
  var ends: List<Int> = [0]
  for i in 1..turns.size {
    if turns[i - 1].is_left == turns[i].is_left { continue }
    halfway = (along[turns[i - 1].at] + along[turns[i].at]) / 2.0
    ends.push(along.partition_point(distance => distance < halfway))
  }

  ends + [along.size - 1]
}
