// These tests read the board back from a whole picture, and compare it with the race.
import ./picture
import ./races { Race }
import ./samples { Kind, Plan, Racer }
import ./viewer { Element }

test "the board has the ranks and times, and no time for a bead that stalled" {
  race = Race { ..samples.mixed(), challenger: none }
  expect viewer.open(picture.svg(race)).board().results() == [
    "1|Ramp|1.400 s",
    "1|Twin|1.400 s",
    "3|Detour|2.253 s",
    "|Hill|stalls",
    "|Flat|stalls",
    "|Shelf|stalls",
    "|Cheat|1.423 s, illegal",
    "|Wall|stalls, illegal",
  ]
}

test "the board shows each kind of race" { check_board(each(Kind.all).race()) }

test "the board shows any race" (plan: Plan) { check_board(plan.race()) }

fn check_board(race: Race) {
  page = viewer.open(picture.svg(race))
  field = samples.racers(race)
  span = samples.span(field)
  check_clock(page.board(), span)
  check_rows_fit(page)

  var floor = min(race.course.start.y - 1, race.course.finish.y)
  for racer in field {
    for point in racer.track.points { floor = min(floor, point.y) }
  }

  rows = page.board().named("g")
  expect rows.size == field.size
  for i, racer in field {
    check_result(rows[i], racer, span)
    film = films.shoot(racer.track, race.course.friction, span.seconds / 250.0, 250)
    check_bar(rows[i].named("g")[1], film, floor)
  }
}

// The clock runs steadily from end to end, and has a notch at the time of each mark.
fn check_clock(shown: Element, span: Span) {
  [dial, hand, ..] = shown.named("rect") else panic("there's a clock")
  width = dial.number("width")
  for frame, elapsed in hand.frames("width") {
    expect elapsed.is_near(width * F64(frame) / 250.0, 0.051)
  }

  notches = shown.of_class("notch")
  expect notches.size == span.marks() + 1
  for mark, notch in notches {
    expect notch.numbers("d")[0]
      .is_near(width * F64(mark) * span.mark_interval / span.seconds, 0.051)
  }

  labels = shown.of_class("time")
  expect 2 <= labels.size <= 24
  for label in labels {
    seconds = viewer.number(label.text.trim_suffix(" s"))
    expect label.number("x").is_near(width * seconds / span.seconds, 0.051)
  }
}

// No row hides another or is off the page. A row takes up to 500 pixels by 20.
fn check_rows_fit(page: Element) {
  [_, _, width, bottom] = page.numbers("viewbox") else panic("the page has a size")
  [left, top] = page.board().numbers("transform") else panic("the board has a place")
  expect top >= page.scene().number("y") + page.scene().number("height")

  corners = page.board().named("g").map(shown => shown.numbers("transform"))
  for i, corner in corners {
    expect left + corner[0] + 500.0 <= width and top + corner[1] + 20.0 <= bottom
    for other in corners[..i] {
      expect corner[0] >= other[0] + 500.0 or corner[1] >= other[1] + 20.0
    }
  }
}

fn check_result(shown: Element, racer: Racer, span: Span) {
  [rank, name, outcome] = shown.named("text") else panic("a row has three cells")
  expect rank.text.to_int() == racer.rank and name.text == racer.name
  bar_start = shown.named("g")[1].numbers("transform")[0]
  expect rank.number("x") < name.number("x") < bar_start < outcome.number("x") - bar_width
  expect outcome.text.ends_with(", illegal") == (racer.role == "illegal")

  said = outcome.text.trim_suffix(", illegal")
  decided = match racer.outcome {
    :finished(time) => {
      expect viewer.number(said.trim_suffix(" s")).is_near(F64(time) / 1e6, 0.000_500_1)
      time
    }
    :stalled(stall) => {
      expect said == "stalls"
      stall.after
    }
  }

  // The result lights up when the clock reaches it. Times are rounded to microseconds.
  for frame, opacity in outcome.frames("opacity") {
    late = span.seconds * 1e6 * F64(frame) / 250.0 - F64(decided)
    if late.abs() >= 1.0 {
      expect opacity == if late > 0.0 { 1.0 } else { 0.25 }
    }
  }
}

// Each part of the bar that's left showing is in proportion to that kind of energy.
fn check_bar(bar: Element, film: [Frame], floor: Int) {
  expect bar.children.map(part => part.get("class")) == ["heat", "motion", "height"]
  whole = bar.children[0].number("width")
  (middles, fronts) = (bar.children[1].frames("width"), bar.children[2].frames("width"))
  scale = whole / F64(film[0].bead.release_height - floor)
  for i, frame in film {
    expect 0.0 <= fronts[i] <= middles[i] <= whole
    expect fronts[i].is_near(F64(frame.bead.at.y - floor) * scale, 0.051)
    expect (middles[i] - fronts[i]).is_near(beads.height_of(frame.bead.motion) * scale, 0.101)
    expect (whole - middles[i]).is_near(beads.height_of(frame.bead.heat) * scale, 0.051)
  }

  // A viewer that can't animate shows the last frame.
  expect bar.children[1].number("width") == middles[250]
  expect bar.children[2].number("width") == fronts[250]
}
