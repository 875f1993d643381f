// These tests run the real main on a simulated machine.
import tasks
import server/scenarios { CommandResult, read_file, run_command, write_file }
import ./viewer

// Sets up a machine that has course.json, and the files that were handed in, if any, in class/.
pub fn with_course(course: Str, handed_in: [(Text, Text)] = [], scene: fn()) {
  named = handed_in.map(((name, source)) => ("class/{name}", source))
  var files: List<(Str, [u8])> = [("course.json", course.bytes)]
  for file in named { files.push((file.0, file.1.bytes)) }
  scenarios.run(main, autostart: false, files: files, scene)
}

const race_entries = "course.json race.svg --tries 0"
pub const race_class = "course.json race.svg --drawings class --tries 0"

pub fn saved(path: Str) -> Text { read_file(path) else panic("it was saved") }

// Holds a race with no adjustments, and checks its table. Returns its picture.
pub fn check_table(course: Str, expected: Str, handed_in: [(Text, Text)] = []) -> Text {
  var svg = ""
  with_course(course, handed_in, () => {
    command = if handed_in.is_empty() { race_entries } else { race_class }
    expect run_command(command) == CommandResult { stdout: "{expected}\n" }
    svg = saved("race.svg")
  })

  svg
}

pub fn check_refused(course: Str, expected: Str, handed_in: [(Text, Text)]) {
  with_course(course, handed_in, () => {
    expect run_command(race_class) == CommandResult { exit_code: 1, stderr: expected }
    expect read_file("race.svg") is none
  })
}

// The course that `on_sheet` draws for, with these fields as well.
pub fn course_with(fields: Str) -> Text {
  `{"start": [0, 5], "finish": [10, 1], "friction": 0.1, ` + fields + "}"
}

pub const plain_course = course_with(`"entries": []`)

const class: [u8] = embed "../examples/class.json"

const small = """
  \{"start": [0, 3], "finish": [4, 0], "friction": 0,
   "obstacles": [\{"shape": "circle", "center": [0, 0], "radius": 0.5}],
   "entries": [
     \{"name": "Hill", "through": [[1, 2], [2, 4]], "lines": "straight"},
     \{"name": "Elbow", "through": [[0, 0]], "lines": "straight"},
     \{"name": "Ramp", "through": []},
     \{"name": "Flat", "through": [[4, 3]], "lines": "straight"},
     \{"name": "Twin", "through": [[2, 1.5]]}
   ]}
  """

// The cycloid for this course takes 1.136 s.
test "the results have ties, stalls and illegal entries" with scenarios {
  expected = """
    Rank  Name           Time  Notes
          Challenger  1.136 s  down from 1.303 s after 461 adjustments
       1  Ramp        1.303 s
       1  Twin        1.303 s
       -  Hill              -  stalls at (1.50, 3.00) after 1.143 s and slides back
       -  Flat              -  never leaves the start
       -  Elbow       1.303 s  illegal: touches obstacle 1

    """

  with_course(small, () => {
    expect run_command("course.json out.svg") == CommandResult { stdout: expected }
  })
}

test "a bad course exits with 1, and a missing file with 2" with scenarios {
  with_course(small, () => {
    write_file("bad.json", `{"start": [0, 1]}`)
    expect run_command("bad.json out.svg")
      == CommandResult { exit_code: 1, stderr: "slide: \"finish\": is needed\n" }
    expect run_command("x out.svg")
      == CommandResult { exit_code: 2, stderr: "slide: \"x\": no such file or folder\n" }
    expect read_file("out.svg") is none
    expect run_command("--help").stdout.contains("usage")
  })
}

test "the picture is saved, but never over the course" with scenarios {
  with_course(small, () => {
    expect run_command("course.json out.svg --tries 10").exit_code == 0
    expect read_file("out.svg") is some(svg) and svg.starts_with("<svg ")
    expect run_command("course.json ./course.json")
      == CommandResult { exit_code: 2, stderr: "slide: the picture would overwrite the course\n" }
    expect read_file("course.json") == small
  })
}

test "the saved picture has the printed results, for the options that were given" with scenarios {
  with_course(small, () => {
    var times = Set<Text>()
    for options in ["--tries 0", "--tries 40", "--tries 40 --seed 2"] {
      printed = run_command("course.json out.svg {options}").stdout
      time = printed.lines()[1].words().get(1) else panic("the challenger has a time")
      expect viewer.open(saved("out.svg")).board().results() == [
        "|Challenger|{time} s",
        "1|Ramp|1.303 s",
        "1|Twin|1.303 s",
        "|Hill|stalls",
        "|Flat|stalls",
        "|Elbow|1.303 s, illegal",
      ]

      expect printed.contains("no adjustment helped") == (options == "--tries 0")
      times.add(time)
    }

    expect times.size == 3
  })
}

test "smooth tracks with no hills keep their times" with scenarios {
  course = """
    \{"start": [0, 5], "finish": [10, 1], "friction": 0.08,
     "obstacles": [
       \{"shape": "circle", "center": [2.4, 1.9], "radius": 0.65},
       \{"shape": "rectangle", "from": [6, 0.3], "to": [7.2, 1.2]}],
     "entries": [
       \{"name": "Ben", "through": [[1.2, 3.5], [4.5, 2.1]]},
       \{"name": "Chloe", "through": [[0.7, 1.9], [3, 0.1], [6.5, -0.2]]},
       \{"name": "Dev", "through": [[1.5, 2.4], [5, 0.8]]}]}
    """

  expected = """
    Rank  Name           Time  Notes
          Challenger  2.000 s  no adjustment helped
       1  Ben         2.051 s
       2  Chloe       2.058 s
       -  Dev         1.978 s  illegal: touches obstacle 1
    """

  _ = check_table(course, expected)
}

test "a smooth track gets no steeper start than the line to its first place" with scenarios {
  course = """
    \{"start": [0, 5], "finish": [10, 0], "friction": 0.3,
     "entries": [
       \{"name": "Ann", "through": [[5, 4]]},
       \{"name": "Bo", "through": [[5, 4]], "lines": "straight"},
       \{"name": "Even", "through": [[2, 4], [7, 1.5]]},
       \{"name": "Ramp", "through": [], "lines": "straight"}]}
    """

  expected = """
    Rank  Name           Time  Notes
          Challenger  2.496 s  no adjustment helped
       1  Even        3.570 s
       1  Ramp        3.570 s
       -  Ann               -  never leaves the start
       -  Bo                -  never leaves the start
    """

  _ = check_table(course, expected)
}

test "the picture runs until a slow winner finishes" with scenarios {
  course = """
    \{"start": [0, 5], "finish": [10, 1], "friction": 0,
     "entries": [\{"name": "Slow", "through": [[5, 4.95]], "lines": "straight"}]}
    """

  expected = """
    Rank  Name            Time  Notes
          Challenger   1.839 s  no adjustment helped
       1  Slow        11.391 s
    """

  page = viewer.open(check_table(course, expected))
  expect page.of_class("note")[0].text.contains("The clock's 11.62 s")
}

test "two long names can be told apart in the picture" with scenarios {
  course = """
    \{"start": [0, 5], "finish": [10, 1], "friction": 0.1,
     "entries": [
       \{"name": "Alexandria Johnson", "through": [[2, 2]], "lines": "straight"},
       \{"name": "Alexandria Johnston", "through": [[3, 2]], "lines": "straight"}]}
    """

  expected = """
    Rank  Name                    Time  Notes
          Challenger           2.030 s  no adjustment helped
       1  Alexandria Johnson   2.134 s
       2  Alexandria Johnston  2.171 s
    """

  expect viewer.open(check_table(course, expected)).board().results()
    == ["|Challenger|2.030 s", "1|Alexandria Johnson|2.134 s", "2|Alexandria Johnston|2.171 s"]
}

test "a circle whose center is out of view has its number in view" with scenarios {
  course = """
    \{"start": [0, 5], "finish": [10, 1], "friction": 0.1,
     "obstacles": [\{"shape": "circle", "center": [5, -20], "radius": 21}],
     "entries": [
       \{"name": "Low", "through": [[5, 0.5]], "lines": "straight"},
       \{"name": "Ramp", "through": [], "lines": "straight"}]}
    """

  expected = """
    Rank  Name           Time  Notes
          Challenger  2.040 s  no adjustment helped
       1  Ramp        2.808 s
       -  Low         2.189 s  illegal: touches obstacle 1
    """

  shown = viewer.open(check_table(course, expected)).scene()
  (circle, label) = (shown.of_class("obstacle")[0], shown.of_class("number")[0])
  expect label.text == "1" and label.number("x") == circle.number("cx")
  expect circle.number("cy") - circle.number("r") < label.number("y") < shown.number("height")
}

// Changes one byte of a valid course, or cuts it off there.
test "a damaged course is refused or raced, with no panic or hang" (position: u16, new_byte: u8?) {
  var source = copy class
  index = Int(position) % source.size
  if new_byte is some(byte) { source[index] = byte } else { source.truncate(index) }
  course = courses.parse(source) catch _ { return }
  _ = tasks.isolated(limits: tasks.Limits { cpu: :total(10s), memory: 1 << 28 }, () => {
    race = races.hold(course, Effort { adjustments: 20, seed: 1 })
    report.text(race).size + picture.svg(race).size
  })
}

pub fn on_sheet(strokes: Str) -> Text {
  """
    <svg xmlns='http://www.w3.org/2000/svg' viewBox='0 0 1200 900'>
    <circle id='start' cx='100' cy='100' r='15'/><circle id='finish' cx='1100' cy='500' r='15'/>
    {strokes}</svg>
    """
}

pub const ann = on_sheet("<polyline points='100,100 300,400 1100,500'/>")

pub const lesson: Str = embed "../examples/lesson/course.json"
const lesson_files = embed "../examples/lesson/drawings/"
pub const lesson_drawings = lesson_files.map(((name, source)) => ("{name}", source.utf8_lossy()))

// Each drawing is one path.
pub fn paths(drawn: [(Str, Str)]) -> List<(Text, Text)> {
  drawn.map(((name, commands)) => ("{name}.svg", on_sheet("<path d='{commands}'/>")))
}
