// The program's own track. It starts from each of a few tracks, and keeps every small adjustment
// that's legal and quicker. It keeps the clearance too, unless an entry would then beat it.
import random
import ./adjustments
import ./courses { Course }
import ./descents { Microseconds }
import ./geometry { Distance }
import ./obstacles
import ./routes { Aim }
import ./standings { Run }
import ./tracks { Track }

pub data Effort { adjustments: Size, seed: Int }

pub data Challenger {
  track: Track,
  time: Microseconds,
  first_time: Microseconds,  // the time of the track that it started from
  kept: Size,                // how many adjustments helped
}

// Whether the track is allowed on the course, and its bead finishes in that time.
pub spec fn is_legal_run(track: Track, time: Int, course: Course) -> Bool {
  track.start() == course.start
    and track.finish() == course.finish
    and obstacles.avoids(track.points, course.obstacles)
    and descents.descend(track, course.friction) is :finished(taken)
    and taken == time
}

// The same, for a track that also keeps the clearance.
spec fn is_clear_run(track: Track, time: Int, course: Course) -> Bool {
  is_legal_run(track, time, course)
    and obstacles.keeps_clear(track.points, course.obstacles, course.clearance)
}

// Whether each run is its entry's own on this course.
pub spec fn are_true(runs: [Run], course: Course) -> Bool {
  every run in runs {
    if run.legal_time() is some(time) { is_legal_run(run.entry.track, time, course) }
  }
}

// An entry may go inside the clearance, and so beat every track that keeps it. The challenger must
// never be slower, so it then gives up as little of the clearance as it can.
pub fn challenge(course: Course, runs: [Run], effort: Effort) -> Challenger? {
  proved require are_true(runs, course)
  claim if result is some(own) { is_legal_run(own.track, own.time, course) }
  claim every run in runs {
    if run.legal_time() is some(time) { result is some(own) and own.time <= time }
  }

  // It keeps as much of the clearance as the best entry does, and all of it if there's none.
  claim if result is some(own) {
    every distance in 0..=course.clearance {
      obstacles.keeps_clear(own.track.points, course.obstacles, distance)
        or (standings.winner(runs) is some(best)
          and not obstacles.keeps_clear(runs[best].entry.track.points, course.obstacles, distance))
    }
  }

  // It never gives way if the track that it finds with the whole clearance is quick enough.
  claim if search(course, runs, effort) is some(clear) and every run in runs {
    if run.legal_time() is some(time) { clear.time <= time }
  } {
    result is some(own)
      and obstacles.keeps_clear(own.track.points, course.obstacles, course.clearance)
  }

  best = standings.winner(runs) else return search(course, runs, effort)
  record = runs[best].legal_time() else panic("the winner has a time")
  if search(course, runs, effort) is some(own) and own.time <= record { return own }

  room = obstacles.room_kept(runs[best].entry.track.points, course.obstacles, course.clearance)
  widest = widest_between(room, course.clearance, clearance => {
    can_match(record, Course { ..course, clearance }, runs, effort)
  })

  if search(Course { ..course, clearance: widest }, runs, effort) is some(own)
      and own.time <= record {
    return own
  }

  // This starts from the entry's own track, so it can't lose.
  search(Course { ..course, clearance: room }, runs, effort)
}

// The widest distance that works, to within 5%. It bisects the powers of 2^(1/16). Those don't
// depend on `too_much`, so raising that never lowers the answer, even if what works is patchy.
fn widest_between(enough: Distance, too_much: Distance, works: fn(Distance) -> Bool) -> Distance {
  require enough <= too_much
  claim enough <= result <= too_much

  var widest = enough, exponent = 0.0, step = 16.0
  while step >= 1.0 / 16.0 {
    if 2.0.pow(exponent + step).floor().to_int(0, too_much) is some(distance)
        and (distance <= enough or works(distance)) {
      widest = max(enough, distance)
      exponent += step
    }

    step /= 2.0
  }

  widest
}

// After so many adjustments, a track is within about 0.1% of the time that it would end up with.
const trial_adjustments = 5000

// Whether the beginning of `search` would find a track that's as quick as the record.
fn can_match(record: Int, course: Course, runs: [Run], effort: Effort) -> Bool {
  trial = Effort { ..effort, adjustments: min(effort.adjustments, trial_adjustments) }

  // Its own routes come last, since they're slow to find among many obstacles.
  borrowed_routes(course, runs).any(sketch => reaches(record, sketch, course, trial))
    or Aim.all.any(
      aim => routes.find(course, aim) is some(sketch) and reaches(record, sketch, course, trial)
    )
}

fn reaches(record: Int, sketch: Track, course: Course, effort: Effort) -> Bool {
  best_from([sketch], course, effort) is some(own) and own.time <= record
}

// The quickest track that it can find that keeps the clearance.
fn search(course: Course, runs: [Run], effort: Effort) -> Challenger? {
  proved require are_true(runs, course)
  claim if result is some(own) { is_clear_run(own.track, own.time, course) }
  claim if result is some(own) {
    every less in 0..=course.clearance {
      obstacles.keeps_clear(own.track.points, course.obstacles, less)
    }
  } by {
    if result is some(own) {
      obstacles.clear_by_less(own.track.points, course.obstacles, course.clearance)
    }
  }

  claim every run in runs {
    if run.legal_time() is some(time) and keeps_clear(run, course) {
      result is some(own) and own.time <= time
    }
  }

  own_routes = Aim.all.filter_map(aim => routes.find(course, aim))
  best_from(own_routes + borrowed_routes(course, runs), course, effort)
}

// The tracks to start from that it takes from the entries.
fn borrowed_routes(course: Course, runs: [Run]) -> List<Track> {
  var sketches = List<Track>()
  if best_clear(runs, course) is some(best) { sketches.push(runs[best].entry.track) }

  // The best entry may show a quicker way round, even if it goes too near.
  if standings.winner(runs) is some(best) {
    track = runs[best].entry.track
    if not is_clear(track, course)
        and adjustments.pushed_clear(track, course.obstacles, course.clearance) is some(moved) {
      sketches.push(moved)
    }
  }

  sketches
}

// The position of the quickest legal finisher that keeps the clearance.
fn best_clear(runs: [Run], course: Course) -> Size? {
  claim if result is some(best) { best < runs.size and keeps_clear(runs[best], course) }
  claim every run in runs {
    if run.legal_time() is some(time) and keeps_clear(run, course) {
      result is some(best) and runs[best].legal_time() is some(record) and record <= time
    }
  }

  standings.winner_among(runs, run => is_clear(run.entry.track, course))
}

spec fn keeps_clear(run: Run, course: Course) -> Bool {
  obstacles.keeps_clear(run.entry.track.points, course.obstacles, course.clearance)
}

// Returns the quickest track that it can make from the sketches, or none if none of them is legal
// and clear.
fn best_from(sketches: [Track], course: Course, effort: Effort) -> Challenger? {
  claim if result is some(best) { is_clear_run(best.track, best.time, course) }
  claim every sketch in sketches {
    if descents.descend(sketch, course.friction) is :finished(time)
        and is_clear_run(sketch, time, course) {
      result is some(best) and best.time <= time
    }
  }

  var best: Challenger? = none
  for sketch in sketches {
    time = clear_time(sketch, course) else continue
    rival = refine(sketch, time, course, effort)
    if best is some(so_far) and so_far.time <= rival.time { continue }
    best = rival
  }

  best
}

fn refine(sketch: Track, first_time: Microseconds, course: Course, effort: Effort) -> Challenger {
  proved require is_clear_run(sketch, first_time, course)
  claim is_clear_run(result.track, result.time, course) and result.time <= first_time

  // Cutting the sketch up rounds its points, which can make it slower or graze an obstacle.
  unchanged = Challenger { track: sketch, time: first_time, first_time, kept: 0 }
  var track = adjustments.made_flexible(sketch) else return unchanged
  var time = clear_time(track, course) else return unchanged
  var rng = random.new(effort.seed), kept = 0
  for _ in 0..effort.adjustments {
    // The track is legal after every adjustment, so the search can stop at any point.
    invariant is_clear_run(track, time, course)

    proposal = adjustments.propose(track, edit rng) else continue
    time = clear_time(proposal, course, to_beat: time) else continue
    track = proposal
    kept += 1
  }

  if kept > 0 and time < first_time {
    Challenger { track, time, first_time, kept }
  } else {
    unchanged
  }
}

// The track's time, if it keeps the clearance and its bead finishes sooner than `to_beat`.
pub fn clear_time(track: Track, course: Course, to_beat: Microseconds? = none) -> Microseconds? {
  claim if result is some(time) { is_clear_run(track, time, course) }

  if track.start() != course.start or track.finish() != course.finish { return none }
  time = try descents.descend(track, course.friction).finishing_time()

  // Most proposals end here, before the obstacles, which may be many.
  if to_beat is some(limit) and time >= limit { return none }
  if is_clear(track, course) { time } else { none }
}

fn is_clear(track: Track, course: Course) -> Bool {
  obstacles.is_clear(track.points, course.obstacles, course.clearance)
}
