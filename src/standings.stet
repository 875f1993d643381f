// Times each entry, checks it against the obstacles, and ranks it.
import ./courses { Course, Entry }
import ./descents { Microseconds, Outcome }
import ./obstacles

pub data Run {
  entry: Entry,
  outcome: Outcome,
  touched: Size?,  // the first obstacle in the way, which makes the entry illegal
}

pub data Standing { run: Run, rank: Int? }

// The time that counts: none if the entry is illegal or its bead stalled.
pub fn Run.legal_time(self) -> Microseconds? {
  if @touched is none { @outcome.finishing_time() } else { none }
}

// Times are shown and ranked to the nearest millisecond, and a half goes up.
pub fn milliseconds(time: Microseconds) -> Int {
  claim result * 1000 - 500 <= time < result * 1000 + 500

  (time + 500) / 1000
}

pub fn run_entry(entry: Entry, course: Course) -> Run {
  Run {
    entry,
    outcome: descents.descend(entry.track, course.friction),
    touched: obstacles.first_touched(entry.track.points, course.obstacles),
  }
}

// The position of the quickest legal finisher.
pub fn winner(runs: [Run]) -> Size? {
  claim if result is some(best) { best < runs.size }
  claim every run in runs {
    if run.legal_time() is some(time) {
      result is some(best) and runs[best].legal_time() is some(record) and record <= time
    }
  }

  winner_among(runs, _ => true)
}

// The same among the runs that qualify, and the first of them in a tie. The test may be slow, so a
// run is only put to it if it would take the lead.
pub fn winner_among(runs: [Run], qualifies: fn(Run) -> Bool) -> Size? {
  claim if result is some(best) { best < runs.size and qualifies(runs[best]) }
  claim every run in runs {
    if run.legal_time() is some(time) and qualifies(run) {
      result is some(best) and runs[best].legal_time() is some(record) and record <= time
    }
  }

  var best: Size? = none, record = Int.max_value()
  for i, run in runs {
    invariant if best is some(so_far) {
      so_far < i
        and qualifies(runs[so_far])
        and runs[so_far].legal_time() is some(time)
        and time == record
    } else {
      record == Int.max_value()
    }

    time = run.legal_time() else continue
    if time < record and qualifies(run) { (best, record) = (i, time) }
  }

  best
}

// Just the legal finishers have a rank, so a bead that stalled never does.
pub spec fn ranks_legal_finishers(standings: [Standing]) -> Bool {
  every standing in standings {
    (standing.rank is not none)
      == (standing.run.touched is none and standing.run.outcome is :finished(_))
  }
}

// Equal rounded times share a rank, and a quicker one is ranked ahead.
pub spec fn ranks_by_time(standings: [Standing]) -> Bool {
  every a in standings {
    every b in standings {
      if a.run.outcome is :finished(time_a)
          and b.run.outcome is :finished(time_b)
          and a.rank is some(rank_a)
          and b.rank is some(rank_b) {
        (rank_a == rank_b) == (milliseconds(time_a) == milliseconds(time_b))
          and (rank_a < rank_b) == (milliseconds(time_a) < milliseconds(time_b))
      }
    }
  }
}

// Ranks are as in sport: the best is first, and after two share first place, the next is third.
pub spec fn ranks_count_those_ahead(standings: [Standing]) -> Bool {
  every standing in standings {
    if standing.run.legal_time() is some(time) {
      standing.rank is some(rank)
        and rank == 1 + standings.count(other => other.run.is_ahead_of(time))
    }
  }
}

spec fn Run.is_ahead_of(self, time: Microseconds) -> Bool {
  @touched is none and @outcome is :finished(own) and milliseconds(own) < milliseconds(time)
}

// The order is kept.
pub fn ranked(runs: [Run]) -> List<Standing> {
  claim result.size == runs.size
  claim every i in 0..runs.size { identical(result[i].run, runs[i]) }
  claim ranks_legal_finishers(result)
  claim ranks_by_time(result)
  claim ranks_count_those_ahead(result)

  times = runs.map(run => run.legal_time().map(time => milliseconds(time)))

  List.filled_by(runs.size, i => Standing {
    run: runs[i],
    rank: times[i].map(time => rank_among(times, time)),
  })
}

fn rank_among(times: [Int?], time: Int) -> Int {
  1 + times.count(other => other is some(rival) and rival < time)
}

// Ranked entries first, then those that stalled, then the illegal ones. Ties keep the file's order.
pub fn in_display_order(standings: [Standing]) -> List<Standing> {
  // Nobody is left out or listed twice.
  claim is_permutation(result, standings)

  standings.sorted_by(
    standing => (standing.run.touched is not none, standing.rank is none, standing.rank else 0)
  )
}
