// A lesson, from the sheet to the folder of drawings that's raced.
import server/scenarios { CommandResult, read_file, run_command, write_file }
import /src/main {
  ann, check_refused, check_table, course_with, lesson, lesson_drawings, on_sheet, plain_course,
  race_class, saved, with_course,
}
import /src/viewer

const friday = """
  \{"start": [0, 5], "finish": [10, 1], "friction": 0.1, "title": "Friday's race",
   "obstacles": [
     \{"shape": "circle", "center": [2.4, 1.9], "radius": 0.65},
     \{"shape": "rectangle", "from": [6, -6], "to": [7.2, 1.2]}],
   "entries": [\{"name": "Ramp", "through": []}]}
  """

test "a sheet is saved with no race and no table" with scenarios {
  with_course(friday, () => {
    expect run_command("course.json sheet.svg --sheet") == CommandResult {}
    blank = saved("sheet.svg")
    expect viewer.open(blank).of_class("title")[0].text == "Friday's race"
    expect ["ramp", "challenger", "polyline", "animate"].all(
      word => not blank.lower_ascii().contains(word)
    )
  })
}

test "a sheet is refused until it's drawn on" with scenarios {
  with_course(friday, [("Ann.svg", "a sheet ignores this")], () => {
    expect run_command("course.json class/Ann.svg --sheet --drawings class") == CommandResult {}
    expect run_command(race_class).exit_code == 1

    blank = saved("class/Ann.svg")
    ends = viewer.open(blank).named("circle").map(post => "{post.get("cx")} {post.get("cy")}")
    write_file("class/Ann.svg", blank.replace("</svg>", "<path d='M{ends[0]}L{ends[1]}'/></svg>"))
    expect run_command(race_class).stdout.ends_with("   1  Ann         2.808 s\n")
  })
}

test "drawings race after the course's own entries, in the order of their names" with scenarios {
  typed = `"entries": [{"name": "Typed", "through": [[2, 2]], "lines": "straight"}]`
  handed_in: List<(Text, Text)> = [
    ("Ann.svg", ann),
    ("Bo Li.svg", on_sheet("<path d='m1100 500-800-100L1e2,100'/><path d='M50 800h60v40z'/>")),
    ("Cy.svg", on_sheet("<path d='M100 100L1100 500'/><path d='M100 100V500H1100M20 20l30 30'/>")),
    ("Di.svg", on_sheet("<path d='M100 100 400 400 700 130 1100 500'/>")),
    ("notes.txt", "Due on Friday."),
    ("._Ann.svg", "not a drawing"),
  ]

  expected = """
    Rank  Name           Time  Notes
          Challenger  2.030 s  no adjustment helped
       1  Typed       2.134 s
       1  Ann         2.134 s
       1  Bo Li       2.134 s
       4  Cy          2.362 s
       -  Di                -  stalls at (4.99, 3.79) after 2.023 s and slides back
    """

  _ = check_table(course_with(typed), expected, handed_in)
}

test "a folder with no drawings adds no entries" with scenarios {
  expected = """
    Rank  Name           Time  Notes
          Challenger  2.030 s  no adjustment helped
       1  Ramp        2.808 s
    """

  course = course_with(`"entries": [{"name": "Ramp", "through": []}]`)
  _ = check_table(course, expected, [("notes.txt", "Due on Friday.")])
}

test "every refused drawing is named, and nothing is saved" with scenarios {
  handed_in: List<(Text, Text)> = [
    ("Ann.svg", ann),
    ("Bare.svg", "<svg><path d='M100 100L1100 500'/></svg>"),
    ("Cut.svg", "<svg><path d="),
    ("Short.svg", on_sheet("<path d='M100 100L1040 500'/>")),
  ]

  expected = """
    slide: Bare.svg: it has no circle with the id "start"
    slide: Cut.svg: it's malformed, in line 1: expected a value in quotes
    slide: Short.svg: it has no line with one end near the start and the other near the finish

    """

  check_refused(plain_course, expected, handed_in)
}

test "the rules for names apply to drawings" with scenarios {
  names = ["bo.svg", "Ann.svg", " .svg", "Bo.svg", "challenger.svg"]
  expected = """
    slide:  .svg: its name is blank
    slide: Ann.svg: the name "Ann" is taken
    slide: bo.svg: the name "bo" is taken
    slide: challenger.svg: the name "challenger" is taken

    """

  course = course_with(`"entries": [{"name": "ANN", "through": []}]`)
  check_refused(course, expected, names.map(name => ("{name}", copy ann)))
}

test "a race isn't saved among the drawings, and needs their folder" with scenarios {
  refusal = "slide: the picture can't be saved in the folder of drawings\n"
  with_course(plain_course, [("Ann.svg", ann), ("old.svg/Bo.svg", "")], () => {
    for picture in ["class/Ann.svg", "./class/new.txt", "class/old.svg/../new.svg"] {
      expect run_command("course.json {picture} --drawings class --tries 0")
        == CommandResult { exit_code: 2, stderr: refusal }
    }

    expect read_file("class/Ann.svg") == ann and read_file("class/new.svg") is none
    expect run_command("course.json class/old.svg/race.svg --drawings class --tries 0").exit_code
      == 0
    expect run_command("course.json race.svg --drawings missing").exit_code == 2
  })
}

test "the lesson in README.md has the results that it gives" with scenarios {
  with_course(lesson, lesson_drawings, () => {
    expect run_command(race_class).stdout.lines()[2..] == [
      "   1  Ann         2.083 s",
      "   2  Bo          2.122 s",
      "   3  Ramp        2.808 s",
      "   -  Cy                -  stalls at (6.28, 4.10) after 2.252 s and slides back",
    ]
  })
}
