// These tests read the board back from a whole picture, and compare it with the race.
import ./challengers { Effort }
import ./courses { Course, Entry }
import ./helpers { course_to, track }
import ./picture
import ./races { Race }
import ./samples { Kind, Plan, Racer }
import ./viewer { Element }

test "the board has the ranks and times, and no time for a bead that stalled" {
  race = Race { ..samples.mixed(), challenger: none }
  expect viewer.open(picture.svg(race)).board().results() == [
    "1|Ramp|1.400 s",
    "1|Twin|1.400 s",
    "3|Detour|2.253 s",
    "|Hill|stalls",
    "|Flat|stalls",
    "|Shelf|stalls",
    "|Cheat|1.423 s, illegal",
    "|Wall|stalls, illegal",
  ]
}

test "the board shows each kind of race" { check_board(each(Kind.all).race()) }

test "the board shows any race" (plan: Plan) { check_board(plan.race()) }

fn check_board(race: Race) {
  page = viewer.open(picture.svg(race))
  field = samples.racers(race)
  span = samples.span(field)
  check_clock(page.board(), span)
  check_rows_fit(page)

  var floor = min(race.course.start.y - 1, race.course.finish.y)
  for racer in field {
    for point in racer.track.points { floor = min(floor, point.y) }
  }

  rows = page.board().named("g")
  expect rows.size == field.size
  for i, racer in field {
    check_result(rows[i], racer, span)
    film = films.shoot(racer.track, race.course.friction, span.seconds / 250.0, 250)
    check_bar(rows[i].named("g")[1], film, floor)
  }
}

// The clock runs steadily from end to end, and has a notch at the time of each mark.
fn check_clock(shown: Element, span: Span) {
  [dial, hand, ..] = shown.named("rect") else panic("there's a clock")
  width = dial.number("width")
  for frame, elapsed in hand.frames("width") {
    expect elapsed.is_near(width * F64(frame) / 250.0, 0.051)
  }

  notches = shown.of_class("notch")
  expect notches.size == span.marks() + 1
  for mark, notch in notches {
    expect notch.numbers("d")[0]
      .is_near(width * F64(mark) * span.mark_interval / span.seconds, 0.051)
  }

  labels = shown.of_class("time")
  expect 2 <= labels.size <= 24
  for label in labels {
    seconds = viewer.number(label.text.trim_suffix(" s"))
    expect label.number("x").is_near(width * seconds / span.seconds, 0.051)
  }
}

// No row hides another or is off the page. A row is 20 pixels high, and its result is up to 130
// wide.
fn check_rows_fit(page: Element) {
  [_, _, width, bottom] = page.numbers("viewbox") else panic("the page has a size")
  [left, top] = page.board().numbers("transform") else panic("the board has a place")
  expect top >= page.scene().number("y") + page.scene().number("height")

  rows = page.board().named("g")
  corners = rows.map(shown => shown.numbers("transform"))
  for i, corner in corners {
    length = rows[i].named("text")[2].number("x") + 130.0
    expect left + corner[0] + length <= width and top + corner[1] + 20.0 <= bottom
    for other in corners[..i] {
      expect corner[0] >= other[0] + length or corner[1] >= other[1] + 20.0
    }
  }
}

fn check_result(shown: Element, racer: Racer, span: Span) {
  [rank, name, outcome] = shown.named("text") else panic("a row has three cells")
  expect rank.text.to_int() == racer.rank and name.text == racer.name
  bar_start = shown.named("g")[1].numbers("transform")[0]
  expect rank.number("x") < name.number("x") < bar_start < outcome.number("x") - bar_width
  expect outcome.text.ends_with(", illegal") == (racer.role == "illegal")

  said = outcome.text.trim_suffix(", illegal")
  decided = match racer.outcome {
    :finished(time) => {
      expect viewer.number(said.trim_suffix(" s")).is_near(F64(time) / 1e6, 0.000_500_1)
      time
    }
    :stalled(stall) => {
      expect said == "stalls"
      stall.after
    }
  }

  // The result lights up when the clock reaches it. Times are rounded to microseconds.
  for frame, opacity in outcome.frames("opacity") {
    late = span.seconds * 1e6 * F64(frame) / 250.0 - F64(decided)
    if late.abs() >= 1.0 {
      expect opacity == if late > 0.0 { 1.0 } else { 0.25 }
    }
  }
}

// Each part of the bar that's left showing is in proportion to that kind of energy.
fn check_bar(bar: Element, film: [Frame], floor: Int) {
  expect bar.children.map(part => part.get("class")) == ["heat", "motion", "height"]
  whole = bar.children[0].number("width")
  (middles, fronts) = (bar.children[1].frames("width"), bar.children[2].frames("width"))
  scale = whole / F64(film[0].bead.release_height - floor)
  for i, frame in film {
    expect 0.0 <= fronts[i] <= middles[i] <= whole
    expect fronts[i].is_near(F64(frame.bead.at.y - floor) * scale, 0.051)
    expect (middles[i] - fronts[i]).is_near(beads.height_of(frame.bead.motion) * scale, 0.101)
    expect (whole - middles[i]).is_near(beads.height_of(frame.bead.heat) * scale, 0.051)
  }

  // A viewer that can't animate shows the last frame.
  expect bar.children[1].number("width") == middles[250]
  expect bar.children[2].number("width") == fronts[250]
}

// What can be in a name. The pixels are the most that Chromium gave it, in Helvetica's widths or in
// DejaVu Sans.
table Glyph | typed: Str               | shown: Str               | columns: Int | pixels: F64 {
  plain     | "d"                      | "d"                      | 1            | 8.9
  small_m   | "m"                      | "m"                      | 1            | 13.6
  capital   | "W"                      | "W"                      | 1            | 13.8
  sign      | "@"                      | "@"                      | 1            | 14.2
  accented  | "e\u{301}"               | "e\u{301}"               | 1            | 8.7
  digraph   | "Ǆ"                      | "Ǆ"                      | 1            | 19.9
  chinese   | "語"                     | "語"                     | 2            | 14.0
  family    | "👨\u{200D}👩\u{200D}👧" | "👨\u{200D}👩\u{200D}👧" | 2            | 17.5
  control   | "\u{1}"                  | "\u{FFFD}"               | 1            | 14.4
}

type Repeats = Int where 1 <= it <= 32
type Name = List<(Glyph, Repeats)> where 1 <= it.size <= 2
type Names = List<Name> where 1 <= it.size <= 3

fn spelled(name: Name) -> List<Glyph> {
  name.flat_map(((glyph, count)) => List.filled(count, glyph))
}

// The label that a name should get, and how many pixels wide that is.
fn label_for(name: Name) -> (Text, F64) {
  var glyphs = spelled(name)
  is_cut = glyphs.sum(glyph => glyph.columns) > 30
  while is_cut and glyphs.sum(glyph => glyph.columns) > 29 { _ = glyphs.pop() }
  (text, pixels) = (glyphs.map(glyph => glyph.shown).join(""), glyphs.sum(glyph => glyph.pixels))
  if is_cut { ("{text}…", pixels + 14.0) } else { (text, pixels) }
}

fn check_names(names: Names) {
  entries = names.map(name => Entry {
    name: spelled(name).map(glyph => glyph.typed).join(""),
    track: track([(0.0, 0.0), (0.0, -1.0)]),
  })

  course = Course { ..course_to(0.0, -1.0, 0.0), entries }
  page = viewer.open(picture.svg(races.hold(course, Effort { adjustments: 0, seed: 1 })))
  check_rows_fit(page)

  // They all tie, so they're in order, after the challenger.
  for i, row in page.board().named("g")[1..] {
    [_, name, outcome] = row.named("text") else panic("a row has three cells")
    (text, pixels) = label_for(names[i])
    bar_start = row.named("g")[1].numbers("transform")[0]
    expect name.text == text
    expect name.number("x") + pixels < bar_start < outcome.number("x") - bar_width
  }
}

test "any name is whole up to 30 columns, and clear of the rest" (names: Names) {
  check_names(names)
}

test "names at the limits are clear of the rest" {
  check_names([[(each(Glyph.all), each(8, 12, 15, 16, 30, 31))]])
}
