import ./challengers { Effort }
import ./courses { Course, Entry }
import ./helpers { course_to, track }

// One bead falls 4.905 m, which takes a second. The view makes that 468 pixels, from y = 46.
fn free_fall(name: Str = "Ann") -> Text {
  drop = Entry { name, track: track([(0.0, 0.0), (0.0, -4.905)]) }
  course = Course { ..course_to(0.0, -4.905, 0.0), title: name, entries: [drop] }
  svg(races.hold(course, Effort { adjustments: 0, seed: 1 }))
}

test "a falling bead's marks are at the squares of equal times" {
  picture = free_fall()
  expect picture.contains("Dots are 0.1 s apart")
  for tenth in 1..=9 {
    y = layout.tenths(46.0 + 4.68 * F64(tenth * tenth))
    expect picture.count("<circle cx='520' cy='{y}' r='3'") == 2
  }
}

test "a name can't add markup" {
  picture = free_fall("<b>&\u{1}")
  expect picture.contains("&lt;b&gt;&amp;\u{FFFD}") and not picture.contains("<b>")
}

test "a race with no beads still has a picture" {
  picture = svg(races.hold(course_to(1.0, 1.0, 0.0), Effort { adjustments: 0, seed: 1 }))
  expect picture.contains(">Finish<") and not picture.contains("NaN")
}
