import ./challengers { Effort }
import ./courses { Course, Entry }
import ./helpers { box, course_to, track }
import ./samples { Kind, Plan }
import ./viewer { Element }

// One bead falls 4.905 m, which takes a second. The view makes that 468 pixels, from y = 46.
fn free_fall(name: Str = "Ann") -> Text {
  drop = Entry { name, track: track([(0.0, 0.0), (0.0, -4.905)]) }
  course = Course { ..course_to(0.0, -4.905, 0.0), title: name, entries: [drop] }
  svg(races.hold(course, Effort { adjustments: 0, seed: 1 }))
}

test "a falling bead's marks are at the squares of equal times" {
  picture = free_fall()
  expect picture.contains("Dots are 0.1 s apart")
  for tenth in 1..=9 {
    y = layout.tenths(46.0 + 4.68 * F64(tenth * tenth))
    expect picture.count("<circle cx='520' cy='{y}' r='3'") == 2
  }
}

// The width in each frame of one part of the first energy bar.
fn bar_widths(page: Element, class: Str) -> List<F64> {
  page.board().named("g")[0].named("g")[1].of_class(class)[0].frames("width")
}

test "the bead, its energy bar and the clock keep time with each other" {
  page = viewer.open(free_fall())
  depths = page.scene().named("svg")[0].frames("y")
  heights = bar_widths(page, "height")
  for frame, elapsed in page.board().named("rect")[1].frames("width") {
    fallen = min(elapsed / 1040.0 * 1.02, 1.0).powi(2)
    expect depths[frame].is_near(46.0 + 468.0 * fallen, 0.11)
    expect heights[frame].is_near(210.0 * (1.0 - fallen), 0.11)
  }

  expect bar_widths(page, "motion").all(width => width == 210.0)
}

test "a ramp's bar ends with friction's share as heat" {
  ramp = Entry { name: "Ann", track: track([(0.0, 0.0), (4.0, -2.0)]) }
  course = Course { ..course_to(4.0, -2.0, 0.25), entries: [ramp] }
  race = Race { ..races.hold(course, Effort { adjustments: 0, seed: 1 }), challenger: none }
  page = viewer.open(svg(race))
  expect bar_widths(page, "motion").last() == 105.0
  expect bar_widths(page, "height").last() == 0.0
}

test "a name can't add markup" {
  picture = free_fall("<b>&\u{1}")
  expect picture.contains("&lt;b&gt;&amp;\u{FFFD}") and not picture.contains("<b>")
}

test "a race with no beads still has a picture" {
  picture = svg(races.hold(course_to(1.0, 1.0, 0.0), Effort { adjustments: 0, seed: 1 }))
  expect picture.contains(">Finish<") and not picture.contains("NaN")
}

test "a wall that runs out of the view is numbered where it shows" {
  course = course_to(0.0, -2.0, 0.0, [box(-900.0, -1.0, 50.0, -1.0)])
  race = Race { course, standings: [], challenger: none }
  expect svg(race).contains("<text class='number' x='520' y='285'>1</text>")
}

// The last bead to stop sticks on its shelf after 2.361 s.
test "the heading has the title, the friction and the time that's shown" {
  page = viewer.open(svg(samples.mixed()))
  expect page.of_class("title")[0].text == "Test"
  expect page.of_class("note")[0].text.lines() == [
    "Friction 0.1. Dots are 0.1 s apart, and hollow after a stall.",
    "A dashed track touches an obstacle.",
    "The clock's 2.41 s take 10 s to play.",
  ]
}

// By the last frame, each winner's bead is at the finish and its time is lit, unless it takes over
// ten minutes. Then the picture runs for just those.
fn check_winners_finish(race: Race) {
  page = viewer.open(svg(race))
  (movers, rows) = (page.scene().named("svg").reversed(), page.board().named("g"))
  finish = page.scene().of_class("post")[1]
  for i, racer in samples.racers(race) {
    if racer.rank != 1 { continue }
    if racer.outcome is :finished(time) and time > 600_000_000 {
      expect page.of_class("note")[0].text.contains("The clock's 600.00 s")
      continue
    }

    expect movers[i].frames("x").last() == finish.number("cx")
    expect movers[i].frames("y").last() == finish.number("cy")
    expect rows[i].named("text")[2].frames("opacity").last() == 1.0
  }

  // However long the race is, the clock's notches can be told apart.
  expect 2 <= page.board().of_class("notch").size <= 71
}

test "each kind of race shows its winners finishing" { check_winners_finish(each(Kind.all).race()) }

test "any race shows its winners finishing" (plan: Plan) { check_winners_finish(plan.race()) }

type Halvings = Int where 0 <= it <= 22
type Scale = Int where -3 <= it <= 1

// Two beads creep along shelves that differ by a micrometer, so they often tie. They take from a
// few hundredths of a second to over an hour.
test "a winner is shown finishing, however far it's behind" (halvings: Halvings, scale: Scale) {
  size = 10.0.powi(scale)
  drop = max(4.0 * size / 2.0.powi(halvings), 1e-6)
  entries = [0.0, 1e-6].map(extra => Entry {
    name: "E{extra}",
    track: track([(0.0, 0.0), (5.0 * size + extra, -drop), (10.0 * size, -4.0 * size)]),
  })

  course = Course { ..course_to(10.0 * size, -4.0 * size, 0.0), entries }
  check_winners_finish(races.hold(course, Effort { adjustments: 0, seed: 1 }))
}
