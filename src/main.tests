// These tests run the real main on a simulated machine.
import tasks
import server/scenarios { CommandResult, read_file, run_command, write_file }
import ./viewer

// Sets up a machine that has course.json, and the files that were handed in, if any, in class/.
pub fn with_course(course: Str, handed_in: [(Text, Text)] = [], scene: fn()) {
  named = handed_in.map(((name, source)) => ("class/{name}", source))
  var files: List<(Str, [u8])> = [("course.json", course.bytes)]
  for file in named { files.push((file.0, file.1.bytes)) }
  scenarios.run(main, autostart: false, files: files, scene)
}

const race_entries = "course.json race.svg --tries 0"
pub const race_class = "course.json race.svg --drawings class --tries 0"

pub fn saved(path: Str) -> Text { read_file(path) else panic("it was saved") }

// Holds a race with no adjustments, and checks its table. Returns its picture.
pub fn check_table(course: Str, expected: Str, handed_in: [(Text, Text)] = []) -> Text {
  var svg = ""
  with_course(course, handed_in, () => {
    command = if handed_in.is_empty() { race_entries } else { race_class }
    expect run_command(command) == CommandResult { stdout: "{expected}\n" }
    svg = saved("race.svg")
  })

  svg
}

pub fn check_refused(course: Str, expected: Str, handed_in: [(Text, Text)]) {
  with_course(course, handed_in, () => {
    expect run_command(race_class) == CommandResult { exit_code: 1, stderr: expected }
    expect read_file("race.svg") is none
  })
}

// The course that `on_sheet` draws for, with these fields as well.
pub fn course_with(fields: Str) -> Text {
  `{"start": [0, 5], "finish": [10, 1], "friction": 0.1, ` + fields + "}"
}

pub const plain_course = course_with(`"entries": []`)

const class: [u8] = embed "../examples/class.json"

const small = """
  \{"start": [0, 3], "finish": [4, 0], "friction": 0,
   "obstacles": [\{"shape": "circle", "center": [0, 0], "radius": 0.5}],
   "entries": [
     \{"name": "Hill", "through": [[1, 2], [2, 4]], "lines": "straight"},
     \{"name": "Elbow", "through": [[0, 0]], "lines": "straight"},
     \{"name": "Ramp", "through": []},
     \{"name": "Flat", "through": [[4, 3]], "lines": "straight"},
     \{"name": "Twin", "through": [[2, 1.5]]}
   ]}
  """

// The cycloid for this course takes 1.136 s.
test "the results have ties, stalls and illegal entries" with scenarios {
  expected = """
    Rank  Name           Time  Notes
          Challenger  1.136 s  down from 1.303 s after 461 adjustments
       1  Ramp        1.303 s
       1  Twin        1.303 s
       -  Hill              -  stalls at (1.50, 3.00) after 1.143 s and slides back
       -  Flat              -  never leaves the start
       -  Elbow       1.303 s  illegal: touches obstacle 1

    """

  with_course(small, () => {
    expect run_command("course.json out.svg") == CommandResult { stdout: expected }
  })
}

test "a bad course exits with 1, and a missing file with 2" with scenarios {
  with_course(small, () => {
    write_file("bad.json", `{"start": [0, 1]}`)
    expect run_command("bad.json out.svg")
      == CommandResult { exit_code: 1, stderr: "slide: \"finish\": is needed\n" }
    expect run_command("x out.svg")
      == CommandResult { exit_code: 2, stderr: "slide: \"x\": no such file or folder\n" }
    expect read_file("out.svg") is none
    expect run_command("--help").stdout.contains("usage")
  })
}

test "the picture is saved, but never over the course" with scenarios {
  with_course(small, () => {
    expect run_command("course.json out.svg --tries 10").exit_code == 0
    expect read_file("out.svg") is some(svg) and svg.starts_with("<svg ")
    expect run_command("course.json ./course.json")
      == CommandResult { exit_code: 2, stderr: "slide: the picture would overwrite the course\n" }
    expect read_file("course.json") == small
  })
}

test "the saved picture has the printed results, for the options that were given" with scenarios {
  with_course(small, () => {
    var times = Set<Text>()
    for options in ["--tries 0", "--tries 40", "--tries 40 --seed 2"] {
      printed = run_command("course.json out.svg {options}").stdout
      time = printed.lines()[1].words().get(1) else panic("the challenger has a time")
      expect viewer.open(saved("out.svg")).board().results() == [
        "|Challenger|{time} s",
        "1|Ramp|1.303 s",
        "1|Twin|1.303 s",
        "|Hill|stalls",
        "|Flat|stalls",
        "|Elbow|1.303 s, illegal",
      ]

      expect printed.contains("no adjustment helped") == (options == "--tries 0")
      times.add(time)
    }

    expect times.size == 3
  })
}

test "smooth tracks with no hills keep their times" with scenarios {
  course = """
    \{"start": [0, 5], "finish": [10, 1], "friction": 0.08,
     "obstacles": [
       \{"shape": "circle", "center": [2.4, 1.9], "radius": 0.65},
       \{"shape": "rectangle", "from": [6, 0.3], "to": [7.2, 1.2]}],
     "entries": [
       \{"name": "Ben", "through": [[1.2, 3.5], [4.5, 2.1]]},
       \{"name": "Chloe", "through": [[0.7, 1.9], [3, 0.1], [6.5, -0.2]]},
       \{"name": "Dev", "through": [[1.5, 2.4], [5, 0.8]]}]}
    """

  expected = """
    Rank  Name           Time  Notes
          Challenger  2.000 s  no adjustment helped
       1  Ben         2.051 s
       2  Chloe       2.058 s
       -  Dev         1.978 s  illegal: touches obstacle 1
    """

  _ = check_table(course, expected)
}

test "a smooth track gets no steeper start than the line to its first place" with scenarios {
  course = """
    \{"start": [0, 5], "finish": [10, 0], "friction": 0.3,
     "entries": [
       \{"name": "Ann", "through": [[5, 4]]},
       \{"name": "Bo", "through": [[5, 4]], "lines": "straight"},
       \{"name": "Even", "through": [[2, 4], [7, 1.5]]},
       \{"name": "Ramp", "through": [], "lines": "straight"}]}
    """

  expected = """
    Rank  Name           Time  Notes
          Challenger  2.496 s  no adjustment helped
       1  Even        3.570 s
       1  Ramp        3.570 s
       -  Ann               -  never leaves the start
       -  Bo                -  never leaves the start
    """

  _ = check_table(course, expected)
}

test "the picture runs until a slow winner finishes" with scenarios {
  course = """
    \{"start": [0, 5], "finish": [10, 1], "friction": 0,
     "entries": [\{"name": "Slow", "through": [[5, 4.95]], "lines": "straight"}]}
    """

  expected = """
    Rank  Name            Time  Notes
          Challenger   1.839 s  no adjustment helped
       1  Slow        11.391 s
    """

  page = viewer.open(check_table(course, expected))
  expect page.of_class("note")[0].text.contains("The clock's 11.62 s")
}

test "two long names can be told apart in the picture" with scenarios {
  course = """
    \{"start": [0, 5], "finish": [10, 1], "friction": 0.1,
     "entries": [
       \{"name": "Alexandria Johnson", "through": [[2, 2]], "lines": "straight"},
       \{"name": "Alexandria Johnston", "through": [[3, 2]], "lines": "straight"}]}
    """

  expected = """
    Rank  Name                    Time  Notes
          Challenger           2.030 s  no adjustment helped
       1  Alexandria Johnson   2.134 s
       2  Alexandria Johnston  2.171 s
    """

  expect viewer.open(check_table(course, expected)).board().results()
    == ["|Challenger|2.030 s", "1|Alexandria Johnson|2.134 s", "2|Alexandria Johnston|2.171 s"]
}

test "a circle whose center is out of view has its number in view" with scenarios {
  course = """
    \{"start": [0, 5], "finish": [10, 1], "friction": 0.1,
     "obstacles": [\{"shape": "circle", "center": [5, -20], "radius": 21}],
     "entries": [
       \{"name": "Low", "through": [[5, 0.5]], "lines": "straight"},
       \{"name": "Ramp", "through": [], "lines": "straight"}]}
    """

  expected = """
    Rank  Name           Time  Notes
          Challenger  2.040 s  no adjustment helped
       1  Ramp        2.808 s
       -  Low         2.189 s  illegal: touches obstacle 1
    """

  shown = viewer.open(check_table(course, expected)).scene()
  (circle, label) = (shown.of_class("obstacle")[0], shown.of_class("number")[0])
  expect label.text == "1" and label.number("x") == circle.number("cx")
  expect circle.number("cy") - circle.number("r") < label.number("y") < shown.number("height")
}

// Changes one byte of a valid course, or cuts it off there.
test "a damaged course is refused or raced, with no panic or hang" (position: u16, new_byte: u8?) {
  var source = copy class
  index = Int(position) % source.size
  if new_byte is some(byte) { source[index] = byte } else { source.truncate(index) }
  course = courses.parse(source) catch _ { return }
  _ = tasks.isolated(limits: tasks.Limits { cpu: :total(10s), memory: 1 << 28 }, () => {
    race = races.hold(course, Effort { adjustments: 20, seed: 1 })
    report.text(race).size + picture.svg(race).size
  })
}

const friday = """
  \{"start": [0, 5], "finish": [10, 1], "friction": 0.1, "title": "Friday's race",
   "obstacles": [
     \{"shape": "circle", "center": [2.4, 1.9], "radius": 0.65},
     \{"shape": "rectangle", "from": [6, -6], "to": [7.2, 1.2]}],
   "entries": [\{"name": "Ramp", "through": []}]}
  """

test "a sheet is saved with no race and no table" with scenarios {
  with_course(friday, () => {
    expect run_command("course.json sheet.svg --sheet") == CommandResult {}
    blank = saved("sheet.svg")
    expect viewer.open(blank).of_class("title")[0].text == "Friday's race"
    expect ["ramp", "challenger", "polyline", "animate"].all(
      word => not blank.lower_ascii().contains(word)
    )
  })
}

pub fn on_sheet(strokes: Str) -> Text {
  """
    <svg xmlns='http://www.w3.org/2000/svg' viewBox='0 0 1200 900'>
    <circle id='start' cx='100' cy='100' r='15'/><circle id='finish' cx='1100' cy='500' r='15'/>
    {strokes}</svg>
    """
}

pub const ann = on_sheet("<polyline points='100,100 300,400 1100,500'/>")

test "drawings race after the course's own entries, in the order of their names" with scenarios {
  typed = `"entries": [{"name": "Typed", "through": [[2, 2]], "lines": "straight"}]`
  handed_in: List<(Text, Text)> = [
    ("Ann.svg", ann),
    ("Bo Li.svg", on_sheet("<path d='m1100 500-800-100L1e2,100'/><path d='M50 800h60v40z'/>")),
    ("Cy.svg", on_sheet("<path d='M100 100L1100 500'/><path d='M100 100V500H1100M20 20l30 30'/>")),
    ("Di.svg", on_sheet("<path d='M100 100 400 400 700 130 1100 500'/>")),
    ("notes.txt", "Due on Friday."),
    ("._Ann.svg", "not a drawing"),
  ]

  expected = """
    Rank  Name           Time  Notes
          Challenger  2.030 s  no adjustment helped
       1  Typed       2.134 s
       1  Ann         2.134 s
       1  Bo Li       2.134 s
       4  Cy          2.362 s
       -  Di                -  stalls at (4.99, 3.79) after 2.023 s and slides back
    """

  _ = check_table(course_with(typed), expected, handed_in)
}

test "a folder with no drawings adds no entries" with scenarios {
  expected = """
    Rank  Name           Time  Notes
          Challenger  2.030 s  no adjustment helped
       1  Ramp        2.808 s
    """

  course = course_with(`"entries": [{"name": "Ramp", "through": []}]`)
  _ = check_table(course, expected, [("notes.txt", "Due on Friday.")])
}

test "every refused drawing is named, and nothing is saved" with scenarios {
  handed_in: List<(Text, Text)> = [
    ("Ann.svg", ann),
    ("Bare.svg", "<svg><path d='M100 100L1100 500'/></svg>"),
    ("Cut.svg", "<svg><path d="),
    ("Short.svg", on_sheet("<path d='M100 100L1040 500'/>")),
  ]

  expected = """
    slide: Bare.svg: it has no circle with the id "start"
    slide: Cut.svg: it's malformed, in line 1: expected a value in quotes
    slide: Short.svg: it has no line with one end near the start and the other near the finish

    """

  check_refused(plain_course, expected, handed_in)
}

test "the rules for names apply to drawings" with scenarios {
  names = ["bo.svg", "Ann.svg", " .svg", "Bo.svg", "challenger.svg"]
  expected = """
    slide:  .svg: its name is blank
    slide: Ann.svg: the name "Ann" is taken
    slide: bo.svg: the name "bo" is taken
    slide: challenger.svg: the name "challenger" is taken

    """

  course = course_with(`"entries": [{"name": "ANN", "through": []}]`)
  check_refused(course, expected, names.map(name => ("{name}", copy ann)))
}

test "a race isn't saved among the drawings, and needs their folder" with scenarios {
  refusal = "slide: the picture can't be saved in the folder of drawings\n"
  with_course(plain_course, [("Ann.svg", ann), ("old.svg/Bo.svg", "")], () => {
    for picture in ["class/Ann.svg", "./class/new.txt", "class/old.svg/../new.svg"] {
      expect run_command("course.json {picture} --drawings class --tries 0")
        == CommandResult { exit_code: 2, stderr: refusal }
    }

    expect read_file("class/Ann.svg") == ann and read_file("class/new.svg") is none
    expect run_command("course.json class/old.svg/race.svg --drawings class --tries 0").exit_code
      == 0
    expect run_command("course.json race.svg --drawings missing").exit_code == 2
  })
}

test "a sheet is refused until it's drawn on" with scenarios {
  with_course(friday, [("Ann.svg", "a sheet ignores this")], () => {
    expect run_command("course.json class/Ann.svg --sheet --drawings class") == CommandResult {}
    expect run_command(race_class).exit_code == 1

    blank = saved("class/Ann.svg")
    ends = viewer.open(blank).named("circle").map(post => "{post.get("cx")} {post.get("cy")}")
    write_file("class/Ann.svg", blank.replace("</svg>", "<path d='M{ends[0]}L{ends[1]}'/></svg>"))
    expect run_command(race_class).stdout.ends_with("   1  Ann         2.808 s\n")
  })
}

pub const lesson: Str = embed "../examples/lesson/course.json"
const lesson_files = embed "../examples/lesson/drawings/"
pub const lesson_drawings = lesson_files.map(((name, source)) => ("{name}", source.utf8_lossy()))

test "the lesson in README.md has the results that it gives" with scenarios {
  with_course(lesson, lesson_drawings, () => {
    expect run_command(race_class).stdout.lines()[2..] == [
      "   1  Ann         2.083 s",
      "   2  Bo          2.122 s",
      "   3  Ramp        2.808 s",
      "   -  Cy                -  stalls at (6.28, 4.10) after 2.252 s and slides back",
    ]
  })
}

// Each drawing is one path.
pub fn paths(drawn: [(Str, Str)]) -> List<(Text, Text)> {
  drawn.map(((name, commands)) => ("{name}.svg", on_sheet("<path d='{commands}'/>")))
}
