// A whole race: everything that the report and the picture show.
import ./adjustments
import ./challengers { Challenger, Effort }
import ./courses { Course }
import ./descents
import ./geometry { Distance }
import ./obstacles
import ./routes { Aim }
import ./standings { Run, Standing }
import ./tracks { Track }

pub data Race { course: Course, standings: List<Standing>, challenger: Challenger? }

pub fn hold(course: Course, effort: Effort) -> Race {
  claim identical(result.course, course)

  // Each entry gets the outcome of its own track, and is legal just if that avoids the obstacles.
  claim result.standings.size == course.entries.size
  claim every i, entry in course.entries {
    run = result.standings[i].run
    identical(run.entry, entry)
      and run.outcome == descents.descend(entry.track, course.friction)
      and (run.touched is none) == obstacles.avoids(entry.track.points, course.obstacles)
      and run.touched == obstacles.first_touched(entry.track.points, course.obstacles)
  }

  claim standings.ranks_legal_finishers(result.standings)
  claim standings.ranks_by_time(result.standings)
  claim standings.ranks_count_those_ahead(result.standings)

  // The challenger joins the start to the finish, avoids every obstacle and has its true time.
  claim if result.challenger is some(own) { challengers.is_legal_run(own.track, own.time, course) }

  // If any legal entry finishes, there's a challenger, and it's no slower.
  claim every standing in result.standings {
    if standing.run.touched is none and standing.run.outcome is :finished(time) {
      result.challenger is some(own) and own.time <= time
    }
  }

  // It only comes within the clearance, or any part of it, if a winner of the race does too.
  claim if result.challenger is some(own) {
    every distance in 0..=course.clearance {
      obstacles.keeps_clear(own.track.points, course.obstacles, distance)
        or any standing in result.standings {
          standing.rank == 1
            and not obstacles.keeps_clear(
              standing.run.entry.track.points, course.obstacles, distance,
            )
        }
    }
  }

  runs = course.entries.map(entry => standings.run_entry(entry, course))
  challenger = challenge(course, runs, effort)
  ranked = standings.ranked(runs)
  prove if standings.winner(runs) is some(best) {
    ranked[best].rank == 1 and identical(ranked[best].run, runs[best])
  }

  Race { course, standings: ranked, challenger }
}

// Whether each run is its entry's own on this course.
spec fn are_true(runs: [Run], course: Course) -> Bool {
  every run in runs {
    if run.legal_time() is some(time) { challengers.is_legal_run(run.entry.track, time, course) }
  }
}

// An entry may go inside the clearance, and so beat every track that keeps it. The challenger must
// never be slower, so it then gives up as little of the clearance as it can.
fn challenge(course: Course, runs: [Run], effort: Effort) -> Challenger? {
  proved require are_true(runs, course)
  claim if result is some(own) { challengers.is_legal_run(own.track, own.time, course) }
  claim every run in runs {
    if run.legal_time() is some(time) { result is some(own) and own.time <= time }
  }

  // It keeps as much of the clearance as the best entry does, and all of it if there's none.
  claim if result is some(own) {
    every distance in 0..=course.clearance {
      obstacles.keeps_clear(own.track.points, course.obstacles, distance)
        or (standings.winner(runs) is some(best)
          and not obstacles.keeps_clear(runs[best].entry.track.points, course.obstacles, distance))
    }
  }

  // It never gives way if the track that it finds with the whole clearance is quick enough.
  claim if search(course, runs, effort) is some(clear) and every run in runs {
    if run.legal_time() is some(time) { clear.time <= time }
  } {
    result is some(own)
      and obstacles.keeps_clear(own.track.points, course.obstacles, course.clearance)
  }

  best = standings.winner(runs) else return search(course, runs, effort)
  record = runs[best].legal_time() else panic("the winner has a time")
  if search(course, runs, effort) is some(own) and own.time <= record { return own }

  room = obstacles.room_kept(runs[best].entry.track.points, course.obstacles, course.clearance)
  widest = widest_between(room, course.clearance, clearance => {
    can_match(record, Course { ..course, clearance }, runs, effort)
  })

  if search(Course { ..course, clearance: widest }, runs, effort) is some(own)
      and own.time <= record {
    return own
  }

  // This starts from the entry's own track, so it can't lose.
  search(Course { ..course, clearance: room }, runs, effort)
}

// The widest distance that works, to within 5%. It bisects the powers of 2^(1/16). Those don't
// depend on `too_much`, so raising that never lowers the answer, even if what works is patchy.
fn widest_between(enough: Distance, too_much: Distance, works: fn(Distance) -> Bool) -> Distance {
  require enough <= too_much
  claim enough <= result <= too_much

  var widest = enough, exponent = 0.0, step = 16.0
  while step >= 1.0 / 16.0 {
    if 2.0.pow(exponent + step).floor().to_int(0, too_much) is some(distance)
        and (distance <= enough or works(distance)) {
      widest = max(enough, distance)
      exponent += step
    }

    step /= 2.0
  }

  widest
}

// After so many adjustments, a track is within about 0.1% of the time that it would end up with.
const trial_adjustments = 5000

// Whether the beginning of `search` would find a track that's as quick as the record.
fn can_match(record: Int, course: Course, runs: [Run], effort: Effort) -> Bool {
  trial = Effort { ..effort, adjustments: min(effort.adjustments, trial_adjustments) }

  // Its own routes come last, since they're slow to find among many obstacles.
  borrowed_routes(course, runs).any(sketch => reaches(record, sketch, course, trial))
    or Aim.all.any(
      aim => routes.find(course, aim) is some(sketch) and reaches(record, sketch, course, trial)
    )
}

fn reaches(record: Int, sketch: Track, course: Course, effort: Effort) -> Bool {
  challengers.best_from([sketch], course, effort) is some(own) and own.time <= record
}

// The quickest track that it can find that keeps the clearance.
fn search(course: Course, runs: [Run], effort: Effort) -> Challenger? {
  proved require are_true(runs, course)
  claim if result is some(own) { challengers.is_clear_run(own.track, own.time, course) }
  claim if result is some(own) {
    every less in 0..=course.clearance {
      obstacles.keeps_clear(own.track.points, course.obstacles, less)
    }
  } by {
    if result is some(own) {
      obstacles.clear_by_less(own.track.points, course.obstacles, course.clearance)
    }
  }

  claim every run in runs {
    if run.legal_time() is some(time) and keeps_clear(run, course) {
      result is some(own) and own.time <= time
    }
  }

  own_routes = Aim.all.filter_map(aim => routes.find(course, aim))
  challengers.best_from(own_routes + borrowed_routes(course, runs), course, effort)
}

// The tracks to start from that it takes from the entries.
fn borrowed_routes(course: Course, runs: [Run]) -> List<Track> {
  var sketches = List<Track>()
  if best_clear(runs, course) is some(best) { sketches.push(runs[best].entry.track) }

  // The best entry may show a quicker way round, even if it goes too near.
  if standings.winner(runs) is some(best) {
    track = runs[best].entry.track
    if not obstacles.is_clear(track.points, course.obstacles, course.clearance)
        and adjustments.pushed_clear(track, course.obstacles, course.clearance) is some(moved) {
      sketches.push(moved)
    }
  }

  sketches
}

// The position of the quickest legal finisher that keeps the clearance.
fn best_clear(runs: [Run], course: Course) -> Size? {
  claim if result is some(best) { best < runs.size and keeps_clear(runs[best], course) }
  claim every run in runs {
    if run.legal_time() is some(time) and keeps_clear(run, course) {
      result is some(best) and runs[best].legal_time() is some(record) and record <= time
    }
  }

  var best: Size? = none, record = Int.max_value()
  for i, run in runs {
    invariant if best is some(so_far) {
      so_far < i
        and keeps_clear(runs[so_far], course)
        and runs[so_far].legal_time() is some(time)
        and time == record
    } else {
      record == Int.max_value()
    }

    time = run.legal_time() else continue
    if time < record
        and obstacles.is_clear(run.entry.track.points, course.obstacles, course.clearance) {
      (best, record) = (i, time)
    }
  }

  best
}

spec fn keeps_clear(run: Run, course: Course) -> Bool {
  obstacles.keeps_clear(run.entry.track.points, course.obstacles, course.clearance)
}
