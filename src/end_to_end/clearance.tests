// What a clearance refuses, changes and leaves alone.
import server/scenarios { CommandResult, read_file, run_command, write_file }
import /src/main { check_table, course_with, lesson, lesson_drawings, race_class, with_course }

// A course with one entry that's nearly the cycloid, and any others.
fn with_cycloid(clearance: F64, obstacle: Str, others: Str = "") -> Text {
  """
    \{"start": [0, 6], "finish": [9.425, 0], "friction": 0, "clearance": {clearance},
     "obstacles": [{obstacle}],
     "entries": [\{"name": "Cycloid", "through": [
       [0.009, 5.898], [0.071, 5.598], [0.235, 5.121], [0.544, 4.5], [1.029, 3.776], [1.712, 3.0],
       [2.6, 2.224], [3.685, 1.5], [4.947, 0.879], [6.354, 0.402], [7.863, 0.102]]}{others}]}
    """
}

// Its corner is 0.5 m from the cycloid's start.
const behind_start = `{"shape": "rectangle", "from": [-2, 6.4], "to": [-0.3, 8]}`

test "a course is refused if an end is within the clearance of an obstacle" with scenarios {
  near_finish = """
    \{"start": [0, 5], "finish": [10, 1], "friction": 0.1, "clearance": 0.25,
     "obstacles": [\{"shape": "circle", "center": [10, 0], "radius": 0.8}]}
    """

  course = each(with_cycloid(0.5, behind_start), near_finish)
  refusal = "slide: obstacle 1 is within the clearance of the start or the finish\n"
  with_course(course, () => {
    for option in ["--tries 0", "--sheet"] {
      expect run_command("course.json race.svg {option}")
        == CommandResult { exit_code: 1, stderr: refusal }
    }

    expect read_file("race.svg") is none
  })
}

test "past a corner, the clearance is measured from that corner" with scenarios {
  expected = """
    Rank  Name           Time  Notes
          Challenger  1.737 s  no adjustment helped
       1  Cycloid     1.737 s
    """

  _ = check_table(with_cycloid(0.45, behind_start), expected)
}

test "a clearance changes nothing where no obstacle is near" with scenarios {
  fields = """
    "clearance": 2, "entries": [
      \{"name": "Bend", "through": [[2, 2]], "lines": "straight"}, \{"name": "Ramp", "through": []}]
    """

  expected = """
    Rank  Name           Time  Notes
          Challenger  2.030 s  no adjustment helped
       1  Bend        2.134 s
       2  Ramp        2.808 s
    """

  _ = check_table(course_with(fields), expected)
}

test "with a clearance, only touching makes an entry illegal" with scenarios {
  circle = `{"shape": "circle", "center": [5, 3.5], "radius": 0.5}`
  others = """
    , \{"name": "Ramp", "through": []},
    \{"name": "Through", "through": [[5, 3.5]], "lines": "straight"}
    """

  expected = """
    Rank  Name           Time  Notes
          Challenger  1.737 s  no adjustment helped
       1  Cycloid     1.737 s
       2  Ramp        2.060 s
       -  Through     2.228 s  illegal: touches obstacle 1
    """

  // The challenger has the same track in both, so the obstacle has to be drawn the same too.
  expect check_table(with_cycloid(0.3, circle, others), expected)
    == check_table(with_cycloid(0.0, circle, others), expected)
}

test "a clearance changes neither the sheet nor the lesson's steadied entries" with scenarios {
  with_course(lesson, lesson_drawings, () => {
    var outputs = Set<(Text, Text?)>()
    for clearance in [0.0, 0.5] {
      write_file(
        "course.json",
        lesson.replace(`"wobble"`, "\"clearance\": {clearance}, \"wobble\""),
      )
      rows = run_command(race_class).stdout.lines()[2..].join("\n")
      expect run_command("course.json sheet.svg --sheet") == CommandResult {}
      outputs.add((rows, read_file("sheet.svg")))
    }

    expect outputs.size == 1
  })
}

test "there's no challenger if the clearance shuts the only gap" with scenarios {
  course = """
    \{"start": [0, 5], "finish": [10, 1], "friction": 0.1, "clearance": 0.3,
     "obstacles": [
       \{"shape": "rectangle", "from": [4, -500], "to": [5, 2]},
       \{"shape": "rectangle", "from": [4, 2.5], "to": [5, 500]}],
     "entries": [\{"name": "Ramp", "through": []}]}
    """

  expected = """
    Rank  Name           Time  Notes
          Challenger        -  found no track that finishes
       -  Ramp        2.808 s  illegal: touches obstacle 2
    """

  _ = check_table(course, expected)
}

test "the challenger says when it has to go inside the clearance" with scenarios {
  under_cycloid = `{"shape": "circle", "center": [3.4, 1], "radius": 0.5}`
  expected = """
    Rank  Name           Time  Notes
          Challenger  1.737 s  no adjustment helped; inside the clearance, as the best entry is
       1  Cycloid     1.737 s
    """

  _ = check_table(with_cycloid(1.0, under_cycloid), expected)
}

test "the challenger follows an entry through a gap that the clearance shuts" with scenarios {
  fields = """
    "clearance": 1,
    "obstacles": [
      \{"shape": "rectangle", "from": [4, -500], "to": [5, 2]},
      \{"shape": "rectangle", "from": [4, 2.5], "to": [5, 500]}],
    "entries": [\{"name": "Ann", "through": [[4, 2.002], [5, 2.002]], "lines": "straight"}]
    """

  expected = """
    Rank  Name           Time  Notes
          Challenger  2.178 s  no adjustment helped; inside the clearance, as the best entry is
       1  Ann         2.303 s
    """

  _ = check_table(course_with(fields), expected)
}
