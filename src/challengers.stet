// The program's own track. It starts from each of a few tracks, and keeps every small adjustment
// that's legal and quicker.
import random
import ./adjustments
import ./courses { Course }
import ./descents { Microseconds }
import ./obstacles
import ./tracks { Track }

pub data Effort { adjustments: Size, seed: Int }

pub data Challenger {
  track: Track,
  time: Microseconds,
  first_time: Microseconds,  // the time of the track that it started from
  kept: Size,                // how many adjustments helped
}

// Whether the track is allowed on the course, and its bead finishes in that time.
pub spec fn is_legal_run(track: Track, time: Int, course: Course) -> Bool {
  track.start() == course.start
    and track.finish() == course.finish
    and obstacles.avoids(track.points, course.obstacles)
    and descents.descend(track, course.friction) is :finished(taken)
    and taken == time
}

// The same, for a track that also keeps the clearance.
pub spec fn is_clear_run(track: Track, time: Int, course: Course) -> Bool {
  is_legal_run(track, time, course)
    and obstacles.keeps_clear(track.points, course.obstacles, course.clearance)
}

// Returns the quickest track that it can make from the sketches, or none if none of them is legal
// and clear.
pub fn best_from(sketches: [Track], course: Course, effort: Effort) -> Challenger? {
  claim if result is some(best) { is_clear_run(best.track, best.time, course) }
  claim every sketch in sketches {
    if descents.descend(sketch, course.friction) is :finished(time)
        and is_clear_run(sketch, time, course) {
      result is some(best) and best.time <= time
    }
  }

  var best: Challenger? = none
  for sketch in sketches {
    time = legal_time(sketch, course) else continue
    rival = refine(sketch, time, course, effort)
    if best is some(so_far) and so_far.time <= rival.time { continue }
    best = rival
  }

  best
}

fn refine(sketch: Track, first_time: Microseconds, course: Course, effort: Effort) -> Challenger {
  proved require is_clear_run(sketch, first_time, course)
  claim is_clear_run(result.track, result.time, course) and result.time <= first_time

  // Cutting the sketch up rounds its points, which can make it slower or graze an obstacle.
  unchanged = Challenger { track: sketch, time: first_time, first_time, kept: 0 }
  var track = adjustments.made_flexible(sketch) else return unchanged
  var time = legal_time(track, course) else return unchanged
  var rng = random.new(effort.seed), kept = 0
  for _ in 0..effort.adjustments {
    // The track is legal after every adjustment, so the search can stop at any point.
    invariant is_clear_run(track, time, course)

    proposal = adjustments.propose(track, edit rng) else continue
    time = legal_time(proposal, course, to_beat: time) else continue
    track = proposal
    kept += 1
  }

  if kept > 0 and time < first_time {
    Challenger { track, time, first_time, kept }
  } else {
    unchanged
  }
}

// The track's time, if it keeps the clearance and its bead finishes sooner than `to_beat`.
pub fn legal_time(track: Track, course: Course, to_beat: Microseconds? = none) -> Microseconds? {
  claim if result is some(time) { is_clear_run(track, time, course) }

  if track.start() != course.start or track.finish() != course.finish { return none }
  time = try descents.descend(track, course.friction).finishing_time()

  // Most proposals end here, before the obstacles, which may be many.
  if to_beat is some(limit) and time >= limit { return none }
  if obstacles.is_clear(track.points, course.obstacles, course.clearance) { time } else { none }
}
