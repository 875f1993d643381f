// What a wobble forgives, and what it doesn't.
import server/scenarios { run_command }
import /src/main {
  check_table, course_with, on_sheet, paths, plain_course, race_class, saved, with_course,
}
import /src/viewer

test "a wobble leaves straight lines and typed corners alone" with scenarios {
  fields = """
    "wobble": 0.05, "entries": [
      \{"name": "Steps", "through": [[2, 2], [4, 1.79], [6, 1.46], [8, 1.29]], "lines": "straight"},
      \{"name": "Ramp", "through": []}]
    """

  handed_in: List<(Text, Text)> = [("Ruler.svg", on_sheet("<path d='M100 100 600 300 1100 500'/>"))]

  expected = """
    Rank  Name           Time  Notes
          Challenger  2.030 s  no adjustment helped
       1  Steps       2.150 s
       2  Ramp        2.808 s
       2  Ruler       2.808 s
    """

  _ = check_table(course_with(fields), expected, handed_in)
}

test "a shaky drawing is timed and shown as it's steadied" with scenarios {
  shaky = on_sheet("<path d='M100 100 300 176 500 264 700 336 900 424 1100 500'/>")
  with_course(course_with(`"wobble": 0.05`), [("Ann.svg", shaky)], () => {
    expect run_command(race_class).stdout.ends_with("   1  Ann         2.808 s\n")
    shown = viewer.open(saved("race.svg")).scene()
    pixels = shown.of_class("wire")[0].numbers("points")
    for i in 0..pixels.size by 2 {
      expect (pixels[i + 1] - pixels[1]).is_near(0.4 * (pixels[i] - pixels[0]), 0.2)
    }
  })
}

const shaky_starts =
  paths([("Flat", "M100 100h1Q700 220 1100 500"), ("Hook", "M100 100l1 -1Q700 220 1100 500")])

test "a one-pixel shake at the start doesn't cost a student their finish" with scenarios {
  steep = paths([("Steep", "M100 100l1 -1C400 220 500 600 1100 500")])
  with_course(course_with("\"wobble\": {each(0.05, 0.1, 0.5)}"), shaky_starts + steep, () => {
    rows = run_command(race_class).stdout.lines()[2..]
    expect rows.size == 3
    for row in rows {
      limit = if row.contains("Steep") { 2.54 } else { 4.06 }
      expect row.words().get(2)?.to_float() is some(time) and time <= limit
    }
  })
}

test "an opening is only forgiven if it stays within half the wobble" with scenarios {
  handed_in = paths([
    ("Clean", "M100 100Q700 220 1100 500"),
    ("Hook", "M100 100l1 -1Q700 220 1100 500"),
    ("Far", "M100 100l0 -10Q700 220 1100 500"),
  ])

  expected = """
    Rank  Name           Time  Notes
          Challenger  2.030 s  no adjustment helped
       1  Hook        3.913 s
       2  Clean       3.940 s
       -  Far               -  never leaves the start
    """

  _ = check_table(course_with(`"wobble": 0.05`), expected, handed_in)
}

test "with no wobble, a shake at the start isn't forgiven" with scenarios {
  expected = """
    Rank  Name           Time  Notes
          Challenger  2.030 s  no adjustment helped
       -  Flat              -  never leaves the start
       -  Hook              -  never leaves the start
    """

  _ = check_table(plain_course, expected, shaky_starts)
}

test "a line that really sets off too gently never leaves" with scenarios {
  handed_in = paths([
    ("Gentle", "M100 100Q700 130 1100 500"),
    ("Hill", "M100 100Q400 -50 1100 500"),
    ("Ruler", "M100 100L1100 500"),
  ])

  expected = """
    Rank  Name           Time  Notes
          Challenger  2.030 s  no adjustment helped
       1  Ruler       2.808 s
       -  Gentle            -  never leaves the start
       -  Hill              -  never leaves the start
    """

  _ = check_table(course_with("\"wobble\": {each(0.05, 0.5, 500.0)}"), expected, handed_in)
}
