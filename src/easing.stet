// Smooths a line as a stretched string would, while keeping it within limits.
import ./geometry { Vector }

// Each point has to stay within `slack` of its origin.
pub data Limits { origins: List<Vector>, slack: F64 }

// How many times half of the pins are pulled out and placed again.
const repinnings = 6

// Averages each point over its blur. Points that would break a limit are pinned, and the rest are
// averaged again between those.
pub fn eased(line: [Vector], blurs: [F64], limits: Limits) -> List<Vector> {
  var pins: List<Vector?> = List.filled(line.size, none)
  var next = pinned_within(limits, line, blurs, edit pins)

  // A pin was placed before the later ones were known, so each is tried again between its
  // neighbors.
  for pass in 0..repinnings {
    pinned = List.filled_by(pins.size, i => i).filter(i => pins[i] is not none)
    if pinned.size < 2 { break }
    for k in pass % 2..pinned.size by 2 { pins[pinned[k]] = none }
    next = pinned_within(limits, line, blurs, edit pins)
  }

  next
}

fn pinned_within(
  limits: Limits,
  line: [Vector],
  blurs: [F64],
  edit pins: List<Vector?>,
) -> List<Vector> {
  loop {
    next = blurred(line, blurs, pins)
    if not pin_strays(next, limits, edit pins) { return next }
  }
}

// In micrometers. It stands in for the length of a piece that has shrunk to nothing.
const least_gap = 1e-3

// One implicit step of diffusion along the line, solved by the Thomas algorithm. Every result is a
// weighted average, so unlike a fitted curve it can't overshoot at a corner. The ends stay put.
fn blurred(line: [Vector], blurs: [F64], pins: [Vector?]) -> List<Vector> {
  // After the first pass, a point is its own share of `next[i]`, and the rest of the point after
  // it.
  var next = copy line, own_shares = List.filled(line.size, 1.0)
  for i in 1..line.size - 1 {
    if pins[i] is some(pin) {
      next[i] = pin
      continue
    }

    before = max((line[i] - line[i - 1]).length(), least_gap)
    after = max((line[i + 1] - line[i]).length(), least_gap)
    tension = 2.0 * blurs[i] * blurs[i] / (before + after)
    (pull_back, pull_on) = (tension / before * own_shares[i - 1], tension / after)
    next[i] = (line[i] + next[i - 1] * pull_back) / (1.0 + pull_back)
    own_shares[i] = (1.0 + pull_back) / (1.0 + pull_back + pull_on)
  }

  for i in reverse 1..line.size - 1 {
    next[i] = next[i] * own_shares[i] + next[i + 1] * (1.0 - own_shares[i])
  }

  next
}

// Pins points that went too far at the end of their slack. Returns whether there were any.
fn pin_strays(next: [Vector], limits: Limits, edit pins: List<Vector?>) -> Bool {
  strays = worst_of_each_run(List.filled_by(next.size, i => {
    if pins[i] is none { (next[i] - limits.origins[i]).length() - limits.slack } else { 0.0 }
  }))

  for i in strays {
    offset = next[i] - limits.origins[i]
    pins[i] = limits.origins[i] + offset * (limits.slack / offset.length())
  }

  not strays.is_empty()
}

// The position of the largest in each run of positive faults. Mending that one often mends the
// rest, and pinning them all would copy the shakes back in.
fn worst_of_each_run(faults: [F64]) -> List<Int> {
  var worst = List<Int>()
  for i, fault in faults {
    if fault <= 0.0 { continue }
    if i == 0 or faults[i - 1] <= 0.0 {
      worst.push(i)
    } else if fault > faults[worst[worst.size - 1]] {
      worst[worst.size - 1] = i
    }
  }

  worst
}
