// Smooths a line as a stretched string would, while keeping it within limits.
import ./geometry { Point, Vector }
import ./obstacles { Obstacle }

pub data Limits {
  origins: List<Vector>,
  slack: F64,  // how far a point may be from its origin
  avoided: List<Obstacle>,
  touched: Obstacle?,  // the line has to go on touching this
}

pub fn Limits.blocks(self, from: Vector, to: Vector) -> Bool {
  (a, b) = (rounded(from), rounded(to))
  @avoided.any(obstacle => obstacle.touches(a, b))
}

pub fn Limits.is_contact(self, from: Vector, to: Vector) -> Bool {
  @touched is some(obstacle) and obstacle.touches(rounded(from), rounded(to))
}

// Whether a whole line is within the limits, and on the board.
pub fn Limits.allows(self, line: [Vector]) -> Bool {
  ends = List.filled_by(line.size - 1, i => i + 1)
  ends.all(i => (line[i] - @origins[i]).length() <= @slack and line[i].nearest_point() is not none)
    and not ends.any(i => @blocks(line[i - 1], line[i]))
    and (@touched is none or ends.any(i => @is_contact(line[i - 1], line[i])))
}

// Cutting and averaging keep a line on the board. Where a point is shifted, that's checked first.
pub fn rounded(position: Vector) -> Point {
  position.nearest_point() else panic("a line that's being redrawn stays on the board")
}

// How many times half of the pins are pulled out and placed again.
const repinnings = 6

// Averages each point over its blur. Points that would break a limit are pinned, and the rest are
// averaged again between those.
pub fn eased(line: [Vector], blurs: [F64], limits: Limits) -> List<Vector> {
  var pins: List<Vector?> = List.filled(line.size, none)
  var next = pinned_within(limits, line, blurs, edit pins)

  // A pin was placed before the later ones were known, so each is tried again between its
  // neighbors.
  for pass in 0..repinnings {
    pinned = List.filled_by(pins.size, i => i).filter(i => pins[i] is not none)
    if pinned.size < 2 { break }
    for k in pass % 2..pinned.size by 2 { pins[pinned[k]] = none }
    next = pinned_within(limits, line, blurs, edit pins)
  }

  next
}

// This ends, since a point can only be pinned once, and then put back where it was.
fn pinned_within(
  limits: Limits,
  line: [Vector],
  blurs: [F64],
  edit pins: List<Vector?>,
) -> List<Vector> {
  loop {
    next = blurred(line, blurs, pins)
    has_pinned = pin_strays(next, limits, edit pins)
      or pin_clear(line, next, limits, edit pins)
      or pin_contact(line, next, limits, edit pins)
    if not has_pinned { return next }
  }
}

// In micrometers. It stands in for the length of a piece that has shrunk to nothing.
const least_gap = 1e-3

// One implicit step of diffusion along the line, solved by the Thomas algorithm. Every result is a
// weighted average, so unlike a fitted curve it can't overshoot at a corner. The ends stay put.
fn blurred(line: [Vector], blurs: [F64], pins: [Vector?]) -> List<Vector> {
  // After the first pass, a point is its own share of `next[i]`, and the rest of the point after
  // it.
  var next = copy line, own_shares = List.filled(line.size, 1.0)
  for i in 1..line.size - 1 {
    if pins[i] is some(pin) {
      next[i] = pin
      continue
    }

    before = max((line[i] - line[i - 1]).length(), least_gap)
    after = max((line[i + 1] - line[i]).length(), least_gap)
    tension = 2.0 * blurs[i] * blurs[i] / (before + after)
    (pull_back, pull_on) = (tension / before * own_shares[i - 1], tension / after)
    next[i] = (line[i] + next[i - 1] * pull_back) / (1.0 + pull_back)
    own_shares[i] = (1.0 + pull_back) / (1.0 + pull_back + pull_on)
  }

  for i in reverse 1..line.size - 1 {
    next[i] = next[i] * own_shares[i] + next[i + 1] * (1.0 - own_shares[i])
  }

  next
}

// Pins points that went too far at the end of their slack. Returns whether there were any.
fn pin_strays(next: [Vector], limits: Limits, edit pins: List<Vector?>) -> Bool {
  strays = worst_of_each_run(List.filled_by(next.size, i => {
    if pins[i] is none { (next[i] - limits.origins[i]).length() - limits.slack } else { 0.0 }
  }))

  for i in strays {
    offset = next[i] - limits.origins[i]
    pins[i] = limits.origins[i] + offset * (limits.slack / offset.length())
  }

  not strays.is_empty()
}

// Pins pieces that ran into an obstacle just short of it. Returns whether that changed any pin.
fn pin_clear(line: [Vector], next: [Vector], limits: Limits, edit pins: List<Vector?>) -> Bool {
  var faults = List.filled(line.size, 0.0), retreats = Map<Int, (Vector, Vector)>()
  for i in 1..line.size {
    if next[i - 1..=i] == line[i - 1..=i] or not limits.blocks(next[i - 1], next[i]) { continue }
    (from, to) = retreat(i, line, next, pins, limits, (a, b) => not limits.blocks(a, b))
    faults[i] = max((from - next[i - 1]).length(), (to - next[i]).length())
    retreats[i] = (from, to)
  }

  worst = worst_of_each_run(faults)
  for i in worst {
    (from, to) = retreats.get(i) else panic("it's at fault")
    (pins[i - 1], pins[i]) = (from, to)
  }

  not worst.is_empty()
}

// If the line has left the obstacle that it touched, this pins the piece that moved least back on
// it.
fn pin_contact(line: [Vector], next: [Vector], limits: Limits, edit pins: List<Vector?>) -> Bool {
  var lost = List<Int>()
  for i in 1..line.size {
    if limits.is_contact(next[i - 1], next[i]) { return false }
    if limits.is_contact(line[i - 1], line[i]) { lost.push(i) }
  }

  least = lost.min_by(i => (next[i - 1] - line[i - 1]).length() + (next[i] - line[i]).length())
    else return false
  (from, to) = retreat(least, line, next, pins, limits, (a, b) => limits.is_contact(a, b))
  (pins[least - 1], pins[least]) = (from, to)
  true
}

const retreat_steps = 16

// Moves the piece that ends at `i` back toward where it was, until it's acceptable. It keeps its
// new direction if it can, since its old one may have been a shake's.
fn retreat(
  i: Int,
  line: [Vector],
  next: [Vector],
  pins: [Vector?],
  limits: Limits,
  is_acceptable: fn(Vector, Vector) -> Bool,
) -> (Vector, Vector) {
  free = [i - 1, i].filter(end => 0 < end < line.size - 1 and pins[end] is none)
  if free.map(end => line[end] - next[end]).max_by(way => way.length()) is some(way_back) {
    for step in 1..=retreat_steps {
      shift = way_back * (F64(step) / F64(retreat_steps))
      is_allowed = free.all(end => {
        place = next[end] + shift
        (place - limits.origins[end]).length() <= limits.slack and place.nearest_point() is not none
      })

      ends = [i - 1, i].map(end => if free.has(end) { next[end] + shift } else { next[end] })
      if is_allowed and is_acceptable(ends[0], ends[1]) { return (ends[0], ends[1]) }
    }
  }

  (line[i - 1], line[i])
}

// The position of the largest in each run of positive faults. Mending that one often mends the
// rest, and pinning them all would copy the shakes back in.
fn worst_of_each_run(faults: [F64]) -> List<Int> {
  var worst = List<Int>()
  for i, fault in faults {
    if fault <= 0.0 { continue }
    if i == 0 or faults[i - 1] <= 0.0 {
      worst.push(i)
    } else if fault > faults[worst[worst.size - 1]] {
      worst[worst.size - 1] = i
    }
  }

  worst
}
