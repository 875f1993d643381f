// Small random changes to a track. Nothing here has to be right for the challenger to keep its
// promises, since each proposal is timed and checked before it's used.
import math { pi }
import random
import ./geometry { Distance, Point, Vector }
import ./obstacles { Obstacle }
import ./tracks { Track }

// Enough pieces to look and behave like a curve, and few enough to time thousands of tracks.
const working_pieces = 120

// Returns the same shape with its long pieces cut up, so that any part of it can bend. The cuts are
// evenly spaced in the square root of the distance, so they're closest at the start, where the bead
// is slow and a good track curves most tightly.
pub fn made_flexible(track: Track) -> Track? {
  points = track.points
  var total = 0.0
  for i in 1..points.size { total += points[i - 1].offset_to(points[i]).length() }

  var finer: List<Point> = [points[0]], distance = 0.0
  for i in 1..points.size {
    piece = points[i - 1].offset_to(points[i])
    (first_root, last_root) = (distance.sqrt(), (distance + piece.length()).sqrt())
    share = (last_root - first_root) / total.sqrt()
    parts = (share * F64(working_pieces)).ceil().to_int() else panic("a track has a length")
    for part in 1..parts {
      root = first_root + (last_root - first_root) * F64(part) / F64(parts)
      cut = points[i - 1].vector() + piece * ((root * root - distance) / piece.length())
      finer.push(try cut.nearest_point())
    }

    finer.push(points[i])
    distance += piece.length()
  }

  Track.joining(finer, :smooth)
}

// Moves a track that touches no obstacle out of the clearance, on the same side of each one.
pub fn pushed_clear(track: Track, in_the_way: [Obstacle], clearance: Distance) -> Track? {
  points = (try made_flexible(track)).points

  // Only the joints are moved, so they need room to spare for the pieces between them.
  for spare in [0.01, 0.03, 0.1, 0.3, 1.0, 3.0] {
    var pushed = copy points
    for i in 1..points.size - 1 {
      var place = points[i].vector()
      for obstacle in in_the_way {
        place = kept_off(place, obstacle, F64(clearance) * (1.0 + spare))
      }

      pushed[i] = try place.nearest_point()
    }

    if obstacles.is_clear(pushed, in_the_way, clearance) { return Track.joining(pushed, :smooth) }
  }

  none
}

// The nearest place that's at least this far from the obstacle.
fn kept_off(place: Vector, obstacle: Obstacle, distance: F64) -> Vector {
  (core, reach) = match obstacle {
    :circle(circle) => (circle.center.vector(), F64(circle.radius) + distance)
    :rectangle(box) => (place.clamped(box.low.vector(), box.high.vector()), distance)
  }

  away = place - core
  if 0.0 < away.length() < reach { core + away * (reach / away.length()) } else { place }
}

// Changes one stretch of the track, of any length, and leaves its ends alone.
pub fn propose(track: Track, edit rng: random.Rng) -> Track? {
  last = track.points.size - 1
  middle = rng.between(0, last)
  reach = spread(1.0, F64(last), edit rng).ceil().to_int() else panic("it's at most `last`")
  (from, to) = (max(middle - reach, 0), min(middle + reach, last))

  stretch = track.points[from..=to]
  is_ironing = rng.chance(0.2)
  strength = rng.float()
  push = random_push(track.points[from].offset_to(track.points[to]), edit rng)

  var points = copy track.points
  for i in 1..stretch.size - 1 {
    offset = if is_ironing { ironing(stretch, i) * strength } else { push }
    points[from + i] = try (stretch[i].vector() + offset * bump(i, stretch.size)).nearest_point()
  }

  Track.joining(points, :smooth)
}

// A number between the two, with each order of magnitude as likely as any other.
fn spread(low: F64, high: F64, edit rng: random.Rng) -> F64 { low * (high / low).pow(rng.float()) }

// A push that's mostly across the chord, and at most a fifth as long.
fn random_push(chord: Vector, edit rng: random.Rng) -> Vector {
  across = Vector { x: -chord.y, y: chord.x }
  direction = across + chord * (rng.float() - 0.5)
  direction * spread(0.0003, 0.2, edit rng) * if rng.chance(0.5) { 1.0 } else { -1.0 }
}

// Rises smoothly from 0 at the ends of a stretch to 1 in its middle.
fn bump(i: Int, size: Int) -> F64 { (pi * F64(i) / F64(size - 1)).sin().powi(2) }

// The way to the middle of a point's neighbors. Moving there rounds off corners and wrinkles.
fn ironing(stretch: [Point], i: Int) -> Vector {
  (stretch[i].offset_to(stretch[i - 1]) + stretch[i].offset_to(stretch[i + 1])) / 2.0
}
