// A whole race: everything that the report and the picture show.
import ./adjustments
import ./challengers { Challenger, Effort }
import ./courses { Course }
import ./descents
import ./obstacles
import ./routes { Aim }
import ./standings { Run, Standing }
import ./tracks { Track }

pub data Race { course: Course, standings: List<Standing>, challenger: Challenger? }

pub fn hold(course: Course, effort: Effort) -> Race {
  claim identical(result.course, course)

  // Each entry gets the outcome of its own track, and is legal just if that avoids the obstacles.
  claim result.standings.size == course.entries.size
  claim every i, entry in course.entries {
    run = result.standings[i].run
    identical(run.entry, entry)
      and run.outcome == descents.descend(entry.track, course.friction)
      and (run.touched is none) == obstacles.avoids(entry.track.points, course.obstacles)
      and run.touched == obstacles.first_touched(entry.track.points, course.obstacles)
  }

  claim standings.ranks_legal_finishers(result.standings)
  claim standings.ranks_by_time(result.standings)
  claim standings.ranks_count_those_ahead(result.standings)

  // The challenger joins the start to the finish, avoids every obstacle and has its true time.
  claim if result.challenger is some(own) { challengers.is_legal_run(own.track, own.time, course) }

  // If any legal entry finishes, there's a challenger, and it's no slower.
  claim every standing in result.standings {
    if standing.run.touched is none and standing.run.outcome is :finished(time) {
      result.challenger is some(own) and own.time <= time
    }
  }

  runs = course.entries.map(entry => standings.run_entry(entry, course))
  challenger = challenge(course, runs, effort)
  Race { course, standings: standings.ranked(runs), challenger }
}

// An entry may go inside the clearance, and so beat every track that keeps it. The challenger must
// never be slower, so it then gives way a quarter at a time, toward the room that the entry keeps.
fn challenge(course: Course, runs: [Run], effort: Effort) -> Challenger? {
  best = standings.winner(runs) else return search(course, runs, effort)
  record = runs[best].legal_time() else panic("the winner has a time")
  room = obstacles.room_kept(runs[best].entry.track.points, course.obstacles, course.clearance)
  var eased = copy course
  for quarters in reverse 1..=4 {
    eased.clearance = room + (course.clearance - room) * quarters / 4
    own = search(eased, runs, effort) else continue
    if own.time <= record { return own }
  }

  // This starts from the entry's own track, so it can't lose.
  eased.clearance = room
  search(eased, runs, effort)
}

// The quickest track that it can find that keeps the clearance.
fn search(course: Course, runs: [Run], effort: Effort) -> Challenger? {
  var sketches: List<Track> = Aim.all.filter_map(aim => routes.find(course, aim))
  clear = runs.filter(
    run => obstacles.is_clear(run.entry.track.points, course.obstacles, course.clearance)
  )
  if standings.winner(clear) is some(best) { sketches.push(clear[best].entry.track) }

  // The best entry may show a quicker way round, even if it goes too near.
  if standings.winner(runs) is some(best) {
    track = runs[best].entry.track
    if not obstacles.is_clear(track.points, course.obstacles, course.clearance)
        and adjustments.pushed_clear(track, course.obstacles, course.clearance) is some(moved) {
      sketches.push(moved)
    }
  }

  challengers.best_from(sketches, course, effort)
}
