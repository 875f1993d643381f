// Follows a bead for the picture: past its first stall, back and forth, until it comes to rest.
import ./beads { Bead, Friction, energy_of }
import ./descents { Outcome }
import ./tracks { Track }

pub type Phase = descending | swinging | finished | resting
pub data Frame { bead: Bead, phase: Phase }

// A bead that got a time never turns back or stops short. One that stalled never finishes on a
// later swing, and never again climbs above the place where it stalled.
pub spec fn agrees(frame: Frame, outcome: Outcome, track: Track) -> Bool {
  match frame.phase {
    :descending => true
    :finished => outcome is :finished(_) and frame.bead.at == track.finish()
    :swinging | :resting =>
      outcome is :stalled(stall) and frame.bead.motion <= energy_of(stall.at.y - frame.bead.at.y)
  }
}

// The bead at 0 seconds, and after each of `count` equal intervals.
pub fn shoot(track: Track, friction: Friction, interval: F64, count: Size) -> List<Frame> {
  claim result.size == count + 1

  // In no frame is a bead higher than its start, less what friction has taken.
  claim every frame in result { frame.bead.at.y <= track.start().y }
  claim every frame in result {
    0 <= frame.bead.heat <= energy_of(track.start().y - frame.bead.at.y)
  }

  // The bead never leaves its track.
  claim every frame in result { track.holds(frame.bead.at) }

  claim if descents.descend(track, friction) returns outcome {
    every frame in result { agrees(frame, outcome, track) }
  }

  var frames = List<Frame>(), phase = Phase.descending
  var bead = Bead.released_at(track.start()), now = 0.0

  // The bead is on the piece between these two points, and is heading for the second.
  var from = 0, to = 1
  spec var furthest = 1
  while frames.size <= count and phase is :descending | :swinging {
    invariant bead.release_height == track.start().y and frames.size <= count + 1
    invariant every frame in frames { frame.bead.release_height == track.start().y }
    invariant 0 <= from < track.points.size
      and 0 <= to < track.points.size
      and (to - from).abs() == 1
    invariant bead.at.is_between(track.points[min(from, to)], track.points[max(from, to)], 1)
    invariant bead.motion == 0 or bead.at == track.points[from] or phase is :finished
    invariant every frame in frames { track.holds(frame.bead.at) }
    invariant phase is :finished | :resting
      or is_under_way(Frame { bead, phase }, from, to, furthest, track, friction)
    invariant if descents.descend(track, friction) returns outcome {
      agrees(Frame { bead, phase }, outcome, track)
        and every frame in frames { agrees(frame, outcome, track) }
    }

    next = descents.slide(bead, track, from, to, friction)
    seconds = bead.seconds_until(next)
    while frames.size <= count and F64(frames.size) * interval < now + seconds {
      share = (F64(frames.size) * interval - now) / seconds
      frames.push(Frame { bead: bead.on_way_to(next, min(share, 1.0)), phase })
    }

    has_moved = next.at != bead.at or bead.motion > 0
    (bead, now) = (next.cornered(track.corner(to), friction), now + seconds)
    if to == track.points.size - 1 and bead.at == track.finish() {
      phase = :finished
    } else if bead.motion > 0 {
      (from, to) = (to, to + to - from)
      spec furthest = max(furthest, to)
    } else if has_moved {
      phase = :swinging
      if descents.slips_past_joint(bead, track, from, to, friction) {
        bead = bead.settled_at(track.points[from])
        to = from + from - to
      } else {
        (from, to) = (to, from)
      }
    } else {
      phase = :resting
    }
  }

  frames.grow_to(count + 1, Frame { bead, phase })
  frames
}

// What's known of a bead that's heading from one point to another. `furthest` is the furthest point
// that it has ever headed for.
spec fn is_under_way(
  frame: Frame,
  from: Int,
  to: Int,
  furthest: Int,
  track: Track,
  friction: Friction,
) -> Bool {
  if min(from, to) < 0 or not max(from, to) <= furthest < track.points.size { return false }
  bead = frame.bead

  // Until it stops, it's the bead that was timed.
  if frame.phase is :descending {
    return to == from + 1
      and to == furthest
      and bead == descents.bead_leaving(from, track, friction)
      and every i in 1..to { descents.passes(i, track, friction) }
  }

  if from == furthest and bead.motion > 0 { return false }

  // After that, it either lacks the energy to get any further, or is stuck on a downward slope.
  (reach, top) = (energy_of(bead.at.y) + bead.motion, energy_of(track.points[furthest].y))
  reach < top
    or (reach == top and furthest < track.points.size - 1)
    or (bead.motion == 0 and to < from and track.points[to].y >= bead.at.y)
}
