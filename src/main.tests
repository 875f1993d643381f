// These tests run the real main on a simulated machine. Its options, files and exit codes are
// tested here. The tests in end_to_end/ take one subject each, and share the helpers that come
// first.
import tasks
import server/scenarios { CommandResult, read_file, run_command, write_file }
import ./viewer

// Sets up a machine that has course.json, and the files that were handed in, if any, in class/.
pub fn with_course(course: Str, handed_in: [(Text, Text)] = [], scene: fn()) {
  named = handed_in.map(((name, source)) => ("class/{name}", source))
  var files: List<(Str, [u8])> = [("course.json", course.bytes)]
  for file in named { files.push((file.0, file.1.bytes)) }
  scenarios.run(main, autostart: false, files: files, scene)
}

const race_entries = "course.json race.svg --tries 0"
pub const race_class = "course.json race.svg --drawings class --tries 0"

pub fn saved(path: Str) -> Text { read_file(path) else panic("it was saved") }

// Holds a race with no adjustments, and checks its table. Returns its picture.
pub fn check_table(course: Str, expected: Str, handed_in: [(Text, Text)] = []) -> Text {
  var svg = ""
  with_course(course, handed_in, () => {
    command = if handed_in.is_empty() { race_entries } else { race_class }
    expect run_command(command) == CommandResult { stdout: "{expected}\n" }
    svg = saved("race.svg")
  })

  svg
}

pub fn check_refused(course: Str, expected: Str, handed_in: [(Text, Text)]) {
  with_course(course, handed_in, () => {
    expect run_command(race_class) == CommandResult { exit_code: 1, stderr: expected }
    expect read_file("race.svg") is none
  })
}

// The course that `on_sheet` draws for, with these fields as well.
pub fn course_with(fields: Str) -> Text {
  `{"start": [0, 5], "finish": [10, 1], "friction": 0.1, ` + fields + "}"
}

pub const plain_course = course_with(`"entries": []`)

// A drawing with these strokes. A pixel is a centimeter of `plain_course`.
pub fn on_sheet(strokes: Str) -> Text {
  """
    <svg xmlns='http://www.w3.org/2000/svg' viewBox='0 0 1200 900'>
    <circle id='start' cx='100' cy='100' r='15'/><circle id='finish' cx='1100' cy='500' r='15'/>
    {strokes}</svg>
    """
}

pub const ann = on_sheet("<polyline points='100,100 300,400 1100,500'/>")

// Each drawing is one path.
pub fn paths(drawn: [(Str, Str)]) -> List<(Text, Text)> {
  drawn.map(((name, commands)) => ("{name}.svg", on_sheet("<path d='{commands}'/>")))
}

pub const lesson: Str = embed "../examples/lesson/course.json"
const lesson_files = embed "../examples/lesson/drawings/"
pub const lesson_drawings = lesson_files.map(((name, source)) => ("{name}", source.utf8_lossy()))

const small = """
  \{"start": [0, 3], "finish": [4, 0], "friction": 0,
   "obstacles": [\{"shape": "circle", "center": [0, 0], "radius": 0.5}],
   "entries": [
     \{"name": "Hill", "through": [[1, 2], [2, 4]], "lines": "straight"},
     \{"name": "Elbow", "through": [[0, 0]], "lines": "straight"},
     \{"name": "Ramp", "through": []},
     \{"name": "Flat", "through": [[4, 3]], "lines": "straight"},
     \{"name": "Twin", "through": [[2, 1.5]]}
   ]}
  """

// The cycloid for this course takes 1.136 s.
test "the results have ties, stalls and illegal entries" with scenarios {
  expected = """
    Rank  Name           Time  Notes
          Challenger  1.136 s  down from 1.303 s after 461 adjustments
       1  Ramp        1.303 s
       1  Twin        1.303 s
       -  Hill              -  stalls at (1.50, 3.00) after 1.143 s and slides back
       -  Flat              -  never leaves the start
       -  Elbow       1.303 s  illegal: touches obstacle 1

    """

  with_course(small, () => {
    expect run_command("course.json out.svg") == CommandResult { stdout: expected }
  })
}

test "a bad course exits with 1, and a missing file with 2" with scenarios {
  with_course(small, () => {
    write_file("bad.json", `{"start": [0, 1]}`)
    expect run_command("bad.json out.svg")
      == CommandResult { exit_code: 1, stderr: "slide: \"finish\": is needed\n" }
    expect run_command("x out.svg")
      == CommandResult { exit_code: 2, stderr: "slide: \"x\": no such file or folder\n" }
    expect read_file("out.svg") is none
    expect run_command("--help").stdout.contains("usage")
  })
}

test "a course with an unknown field is refused" with scenarios {
  refusal = "slide: line 1: obstacle isn't allowed here. Did you mean obstacles?\n"
  check_refused(course_with(`"obstacle": []`), refusal, [("Ann.svg", ann)])
}

test "the picture is saved, but never over the course" with scenarios {
  with_course(small, () => {
    expect run_command("course.json out.svg --tries 10").exit_code == 0
    expect read_file("out.svg") is some(svg) and svg.starts_with("<svg ")
    expect run_command("course.json ./course.json {each("", "--sheet")}")
      == CommandResult { exit_code: 2, stderr: "slide: the picture would overwrite the course\n" }
    expect read_file("course.json") == small
  })
}

test "the saved picture has the printed results, for the options that were given" with scenarios {
  with_course(small, () => {
    var times = Set<Text>()
    for options in ["--tries 0", "--tries 40", "--tries 40 --seed 2"] {
      printed = run_command("course.json out.svg {options}").stdout
      time = printed.lines()[1].words().get(1) else panic("the challenger has a time")
      expect viewer.open(saved("out.svg")).board().results() == [
        "|Challenger|{time} s",
        "1|Ramp|1.303 s",
        "1|Twin|1.303 s",
        "|Hill|stalls",
        "|Flat|stalls",
        "|Elbow|1.303 s, illegal",
      ]

      expect printed.contains("no adjustment helped") == (options == "--tries 0")
      times.add(time)
    }

    expect times.size == 3
  })
}

test "a seed always gives the same race" with scenarios {
  fields = """
    "obstacles": [\{"shape": "circle", "center": [2.4, 1.9], "radius": 0.65}],
    "entries": [\{"name": "Ann", "through": [[1, 3.2], [4, 2.2]], "lines": "straight"}]
    """

  expected = """
    Rank  Name           Time  Notes
          Challenger  2.041 s  down from 2.047 s after 54 adjustments
       1  Ann         2.137 s
    """

  with_course(course_with(fields), () => {
    expect run_command("course.json race.svg --tries 200 --seed 2")
      == CommandResult { stdout: "{expected}\n" }
  })
}

const class: [u8] = embed "../examples/class.json"

// Changes one byte of a valid course, or cuts it off there.
test "a damaged course is refused or raced, with no panic or hang" (position: u16, new_byte: u8?) {
  var source = copy class
  index = Int(position) % source.size
  if new_byte is some(byte) { source[index] = byte } else { source.truncate(index) }
  course = courses.parse(source) catch _ { return }
  _ = tasks.isolated(limits: tasks.Limits { cpu: :total(10s), memory: 1 << 28 }, () => {
    race = races.hold(course, Effort { adjustments: 20, seed: 1 })
    report.text(race).size + picture.svg(race).size
  })
}
