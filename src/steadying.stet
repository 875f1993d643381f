// Takes the shakes out of freehand tracks. The smoothing only proposes a track, and exact checks
// decide whether it's used.
import ./courses { Course, Entry }
import ./descents
import ./drafts { Draft }
import ./nearness
import ./obstacles
import ./openings
import ./tracks { Track }

pub fn steadied(course: Course) -> Course {
  claim identical(result, Course { ..course, entries: result.entries })
  claim result.entries.size == course.entries.size
  claim every i, entry in course.entries {
    result.entries[i].name == entry.name
      and identical(
        result.entries[i].track,
        if entry.is_ruled { entry.track } else { steady(entry.track, course) },
      )
  }

  entries = course.entries.map(entry => {
    if entry.is_ruled { entry } else { Entry { ..entry, track: steady(entry.track, course) } }
  })

  Course { ..course, entries }
}

fn steady(track: Track, course: Course) -> Track {
  claim result.start() == track.start() and result.finish() == track.finish()
  claim if course.wobble == 0 { identical(result, track) }

  // No point of either track is further than the wobble from the other.
  claim nearness.stays_near(result.points, track.points, course.wobble)
  claim nearness.stays_near(track.points, result.points, course.wobble)

  // The student loses no time and no finish.
  claim if descents.descend(track, course.friction) is :finished(before) {
    descents.descend(result, course.friction) is :finished(after) and after <= before
  }

  // The entry is as legal as it was, and its note names the same obstacle.
  claim obstacles.avoids(result.points, course.obstacles)
    == obstacles.avoids(track.points, course.obstacles)
  claim obstacles.first_touched(result.points, course.obstacles)
    == obstacles.first_touched(track.points, course.obstacles)

  proof nearness.stays_near_itself(track.points, course.wobble)
  if not drafts.can_redraw(track, course) { return track }
  var best = smoothed(track, course) else copy track
  for cut in openings.cuts(track, F64(course.wobble)) {
    if cut.is_worth_trying(best, course)
        and begun_at(cut.joint, track, course) is some(trimmed)
        and openings.held_back(best, trimmed, course) {
      best = trimmed
    }
  }

  best
}

// The whole track, smoothed. Returns none if it has no shakes, or can't fairly lose them.
fn smoothed(track: Track, course: Course) -> Track? {
  draft = Draft.of(track, 0, course)
  calmer = draft.smoothed(track, F64(course.wobble))
  if calmer.line == draft.line { none } else { accepted(calmer, track, course) }
}

// The track without its opening. Like one that never had a shake, it's only smoothed if that costs
// it nothing.
fn begun_at(joint: Int, track: Track, course: Course) -> Track? {
  draft = try openings.cut_off(track, joint, course)
  calmer = accepted(draft.smoothed(track, F64(course.wobble)), track, course)
  plain = accepted(draft, track, course) else return calmer
  if calmer is some(line) and is_no_slower(line, plain, course) { line } else { plain }
}

// The draft as a track. Returns none if that would break one of the rules that `steady` keeps.
fn accepted(draft: Draft, track: Track, course: Course) -> Track? {
  (calmer, beside) = try draft.thinned()
  is_fair = nearness.follows(calmer.points, beside, track.points, course.wobble)
    and obstacles.first_touched(calmer.points, course.obstacles)
      == obstacles.first_touched(track.points, course.obstacles)
    and is_no_slower(calmer, track, course)
  if is_fair { calmer } else { none }
}

fn is_no_slower(calmer: Track, track: Track, course: Course) -> Bool {
  before = descents.descend(track, course.friction).finishing_time() else return true
  descents.descend(calmer, course.friction) is :finished(after) and after <= before
}
