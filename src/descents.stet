// Times a bead from its release until it finishes or first stops. A bead that has stopped once
// can't finish later, since it never again has the energy to pass that place.
import ./beads { Bead, Friction, energy_of }
import ./geometry { Point }
import ./splines
import ./tracks { Lines, Track }

pub type Microseconds = Int where 0 <= it <= 1 << 62
pub type Outcome = finished(Microseconds) | stalled(Stall)
pub data Stall { after: Microseconds, at: Point, slides_back: Bool }

pub fn Outcome.finishing_time(self) -> Microseconds? {
  match self {
    :finished(time) => time
    :stalled(_) => none
  }
}

// Whether the track stays below its start until the finish, which may be level with it.
pub spec fn stays_low(points: [Point]) -> Bool {
  every i in 1..points.size {
    points[i].y < points[0].y or (i > 1 and i == points.size - 1 and points[i].y == points[0].y)
  }
}

// The bead as it leaves a point, if it has slid along every piece before it.
pub spec fn bead_leaving(point: Int, track: Track, friction: Friction) -> Bead {
  if point <= 0 or point >= track.points.size { return Bead.released_at(track.start()) }
  before = bead_leaving(point - 1, track, friction)
  slide(before, track, point - 1, point, friction).cornered(track.corner(point), friction)
}

// Whether the bead gets to a point, and is still moving there unless that's the finish.
pub spec fn passes(point: Int, track: Track, friction: Friction) -> Bool {
  bead = bead_leaving(point, track, friction)
  bead.at == track.points.get(point) and (bead.motion > 0 or point == track.points.size - 1)
}

pub spec fn never_stalls(track: Track, friction: Friction) -> Bool {
  every i in 1..track.points.size { passes(i, track, friction) }
}

// Whether this is the first point that the bead doesn't pass.
pub spec fn first_misses(point: Int, track: Track, friction: Friction) -> Bool {
  not passes(point, track, friction) and every i in 1..point { passes(i, track, friction) }
}

pub fn descend(track: Track, friction: Friction) -> Outcome {
  // With any friction, a bead gets a time just if it reaches each point, still moving until the
  // last.
  claim (result is :finished(_)) == never_stalls(track, friction)

  // A bead gets no time if its track climbs back to where it would have to stand still.
  claim if result is :finished(_) { stays_low(track.points) }

  // Nothing but friction stops a bead on any other track.
  claim if friction == 0.0 and stays_low(track.points) { result is :finished(_) }

  // A stall is reported where the bead first stops.
  claim every i in 1..track.points.size {
    if first_misses(i, track, friction) {
      result is :stalled(stall) and stall.at == bead_leaving(i, track, friction).at
    }
  }

  claim if result is :stalled(stall) { stall.at.y <= track.start().y and track.holds(stall.at) }

  last = track.points.size - 1
  var bead = Bead.released_at(track.start()), seconds = 0.0
  for to in 1..track.points.size {
    invariant bead.release_height == track.points[0].y and bead.at == track.points[to - 1]
    invariant bead == bead_leaving(to - 1, track, friction)
    invariant every i in 1..to { passes(i, track, friction) }
    invariant every i in 1..to {
      track.points[i].y < track.points[0].y
        or (i > 1 and i == last and track.points[i].y == track.points[0].y)
    }

    invariant if friction == 0.0 { bead.heat == 0 }

    next = slide(bead, track, to - 1, to, friction)
    seconds += bead.seconds_until(next)
    has_arrived = to == last and next.at == track.finish() and bead.at != next.at
    if next.motion == 0 and not has_arrived {
      slides_back = moves(next, track, to, to - 1, friction)
        or slips_past_joint(next, track, to - 1, to, friction)
      return :stalled(Stall { after: microseconds(seconds), at: next.at, slides_back })
    }

    bead = next.cornered(track.corner(to), friction)
  }

  :finished(microseconds(seconds))
}

// A student never loses to a hill that they didn't type: with no friction, a typed track finishes
// if its places and the finish are all below the start.
pub proof fn low_typed_tracks_finish(path: [Point], lines: Lines) {
  require path.size <= 1 << 48, tracks.is_below_start(path)
  claim if splines.typed_track(path, lines) returns some(track) {
    if descend(track, 0.0) returns outcome { outcome is :finished(_) }
  }
}

// Slides a bead that's on the piece between two neighboring points toward the second.
pub fn slide(bead: Bead, track: Track, from: Int, to: Int, friction: Friction) -> Bead {
  bead.slid_toward(track.points[to], track.curvature(from, to), friction)
}

fn moves(bead: Bead, track: Track, from: Int, to: Int, friction: Friction) -> Bool {
  slide(bead, track, from, to, friction).at != bead.at
}

// In micrometers. Over a longer way than this, rounding changes a slope by about a degree at most.
const joint_reach = 100.0

// A bead may stop so soon after the joint at `from` that rounding hides the slope back to it, and
// the way there gains it less than a micrometer. This says whether such a bead slides back all the
// same, in which case it sets off from the joint.
pub fn slips_past_joint(
  stopped: Bead,
  track: Track,
  from: Int,
  to: Int,
  friction: Friction,
) -> Bool {
  (joint, behind) = (track.points[from], from + from - to)
  0 <= behind < track.points.size
    and joint.y <= stopped.at.y
    and joint.offset_to(stopped.at).length() <= joint_reach
    and slide(stopped, track, to, from, friction).motion < energy_of(1)
    and moves(Bead.released_at(track.points[to]), track, to, from, friction)
    and moves(stopped.settled_at(joint), track, from, behind, friction)
}

fn microseconds(seconds: F64) -> Microseconds {
  (seconds * 1e6).round().to_int(0, 1 << 62) else panic("no track takes 100,000 years")
}
