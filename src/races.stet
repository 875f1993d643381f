// A whole race: everything that the report and the picture show.
import ./adjustments
import ./challengers { Challenger, Effort }
import ./courses { Course }
import ./descents
import ./obstacles
import ./routes { Aim }
import ./standings { Run, Standing }
import ./tracks { Track }

pub data Race { course: Course, standings: List<Standing>, challenger: Challenger? }

pub fn hold(course: Course, effort: Effort) -> Race {
  claim identical(result.course, course)

  // Each entry gets the outcome of its own track, and is legal just if that avoids the obstacles.
  claim result.standings.size == course.entries.size
  claim every i, entry in course.entries {
    run = result.standings[i].run
    identical(run.entry, entry)
      and run.outcome == descents.descend(entry.track, course.friction)
      and (run.touched is none) == obstacles.avoids(entry.track.points, course.obstacles)
      and run.touched == obstacles.first_touched(entry.track.points, course.obstacles)
  }

  claim standings.ranks_legal_finishers(result.standings)
  claim standings.ranks_by_time(result.standings)
  claim standings.ranks_count_those_ahead(result.standings)

  // The challenger joins the start to the finish, avoids every obstacle and has its true time.
  claim if result.challenger is some(own) { challengers.is_legal_run(own.track, own.time, course) }

  // If any legal entry finishes, there's a challenger, and it's no slower.
  claim every standing in result.standings {
    if standing.run.touched is none and standing.run.outcome is :finished(time) {
      result.challenger is some(own) and own.time <= time
    }
  }

  // It only comes within the clearance, or any part of it, if a winner of the race does too.
  claim if result.challenger is some(own) {
    every distance in 0..=course.clearance {
      obstacles.keeps_clear(own.track.points, course.obstacles, distance)
        or any standing in result.standings {
          standing.rank == 1
            and not obstacles.keeps_clear(
              standing.run.entry.track.points, course.obstacles, distance,
            )
        }
    }
  }

  runs = course.entries.map(entry => standings.run_entry(entry, course))
  challenger = challenge(course, runs, effort)
  ranked = standings.ranked(runs)
  prove if standings.winner(runs) is some(best) {
    ranked[best].rank == 1 and identical(ranked[best].run, runs[best])
  }

  Race { course, standings: ranked, challenger }
}

// Whether each run is its entry's own on this course.
spec fn are_true(runs: [Run], course: Course) -> Bool {
  every run in runs {
    if run.legal_time() is some(time) { challengers.is_legal_run(run.entry.track, time, course) }
  }
}

// An entry may go inside the clearance, and so beat every track that keeps it. The challenger must
// never be slower, so it then gives way a quarter at a time, toward the room that the entry keeps.
fn challenge(course: Course, runs: [Run], effort: Effort) -> Challenger? {
  proved require are_true(runs, course)
  claim if result is some(own) { challengers.is_legal_run(own.track, own.time, course) }
  claim every run in runs {
    if run.legal_time() is some(time) { result is some(own) and own.time <= time }
  }

  // It keeps as much of the clearance as the best entry does, and all of it if there's none.
  claim if result is some(own) {
    every distance in 0..=course.clearance {
      obstacles.keeps_clear(own.track.points, course.obstacles, distance)
        or (standings.winner(runs) is some(best)
          and not obstacles.keeps_clear(runs[best].entry.track.points, course.obstacles, distance))
    }
  }

  // It never gives way if the track that it finds with the whole clearance is quick enough.
  claim if search(course, runs, effort) is some(clear) and every run in runs {
    if run.legal_time() is some(time) { clear.time <= time }
  } {
    result is some(own)
      and obstacles.keeps_clear(own.track.points, course.obstacles, course.clearance)
  }

  best = standings.winner(runs) else return search(course, runs, effort)
  record = runs[best].legal_time() else panic("the winner has a time")
  room = obstacles.room_kept(runs[best].entry.track.points, course.obstacles, course.clearance)
  var eased = copy course
  for quarters in reverse 1..=4 {
    eased.clearance = room + (course.clearance - room) * quarters / 4
    own = search(eased, runs, effort) else continue
    if own.time <= record { return own }
  }

  // This starts from the entry's own track, so it can't lose.
  eased.clearance = room
  search(eased, runs, effort)
}

// The quickest track that it can find that keeps the clearance.
fn search(course: Course, runs: [Run], effort: Effort) -> Challenger? {
  proved require are_true(runs, course)
  claim if result is some(own) { challengers.is_clear_run(own.track, own.time, course) }
  claim if result is some(own) {
    every less in 0..=course.clearance {
      obstacles.keeps_clear(own.track.points, course.obstacles, less)
    }
  } by {
    if result is some(own) {
      obstacles.clear_by_less(own.track.points, course.obstacles, course.clearance)
    }
  }

  claim every run in runs {
    if run.legal_time() is some(time) and keeps_clear(run, course) {
      result is some(own) and own.time <= time
    }
  }

  var sketches: List<Track> = Aim.all.filter_map(aim => routes.find(course, aim))
  if best_clear(runs, course) is some(best) { sketches.push(runs[best].entry.track) }

  // The best entry may show a quicker way round, even if it goes too near.
  if standings.winner(runs) is some(best) {
    track = runs[best].entry.track
    if not obstacles.is_clear(track.points, course.obstacles, course.clearance)
        and adjustments.pushed_clear(track, course.obstacles, course.clearance) is some(moved) {
      sketches.push(moved)
    }
  }

  challengers.best_from(sketches, course, effort)
}

// The position of the quickest legal finisher that keeps the clearance.
fn best_clear(runs: [Run], course: Course) -> Size? {
  claim if result is some(best) { best < runs.size and keeps_clear(runs[best], course) }
  claim every run in runs {
    if run.legal_time() is some(time) and keeps_clear(run, course) {
      result is some(best) and runs[best].legal_time() is some(record) and record <= time
    }
  }

  var best: Size? = none, record = Int.max_value()
  for i, run in runs {
    invariant if best is some(so_far) {
      so_far < i
        and keeps_clear(runs[so_far], course)
        and runs[so_far].legal_time() is some(time)
        and time == record
    } else {
      record == Int.max_value()
    }

    time = run.legal_time() else continue
    if time < record
        and obstacles.is_clear(run.entry.track.points, course.obstacles, course.clearance) {
      (best, record) = (i, time)
    }
  }

  best
}

spec fn keeps_clear(run: Run, course: Course) -> Bool {
  obstacles.keeps_clear(run.entry.track.points, course.obstacles, course.clearance)
}
