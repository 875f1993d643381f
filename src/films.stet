// Follows a bead for the picture: past its first stall, back and forth, until it comes to rest.
import ./beads { Bead, Friction }
import ./descents
import ./tracks { Track }

pub type Phase = descending | swinging | finished | resting
pub data Frame { bead: Bead, phase: Phase }

// The bead at 0 seconds, and after each of `count` equal intervals.
pub fn shoot(track: Track, friction: Friction, interval: F64, count: Size) -> List<Frame> {
  claim result.size == count + 1

  // In no frame is a bead higher than its start, less what friction has taken.
  claim every frame in result {
    frame.bead.heat >= 0 and frame.bead.at.y <= track.start().y - frame.bead.heat
  }

  // The bead never leaves its track.
  claim every frame in result { track.holds(frame.bead.at) }

  var frames = List<Frame>(), phase = Phase.descending
  var bead = Bead.released_at(track.start()), now = 0.0

  // The bead is on the piece between these two points, and is heading for the second.
  var from = 0, to = 1
  while frames.size <= count and phase is :descending | :swinging {
    invariant bead.release_height == track.start().y and frames.size <= count + 1
    invariant every frame in frames { frame.bead.release_height == track.start().y }
    invariant 0 <= from < track.points.size
      and 0 <= to < track.points.size
      and (to - from).abs() == 1
    invariant bead.at.is_between(track.points[min(from, to)], track.points[max(from, to)], 1)
    invariant bead.motion == 0 or bead.at == track.points[from] or phase is :finished
    invariant every frame in frames { track.holds(frame.bead.at) }

    next = descents.slide(bead, track, from, to, friction)
    seconds = bead.seconds_until(next)
    while frames.size <= count and F64(frames.size) * interval < now + seconds {
      share = (F64(frames.size) * interval - now) / seconds
      frames.push(Frame { bead: bead.on_way_to(next, min(share, 1.0)), phase })
    }

    has_moved = next.at != bead.at or bead.motion > 0
    (bead, now) = (next, now + seconds)
    if to == track.points.size - 1 and bead.at == track.finish() {
      phase = :finished
    } else if bead.motion > 0 {
      bead = bead.cornered(track.corner(to), friction)
      (from, to) = (to, to + to - from)
    } else if has_moved {
      phase = :swinging
      (from, to) = (to, from)
    } else {
      phase = :resting
    }
  }

  frames.grow_to(count + 1, Frame { bead, phase })
  frames
}
