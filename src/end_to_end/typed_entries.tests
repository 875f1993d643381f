// Races between the entries that are typed in a course, in the table and in the picture.
import server/scenarios
import /src/main { check_table }
import /src/viewer

test "smooth tracks with no hills keep their times" with scenarios {
  course = """
    \{"start": [0, 5], "finish": [10, 1], "friction": 0.08,
     "obstacles": [
       \{"shape": "circle", "center": [2.4, 1.9], "radius": 0.65},
       \{"shape": "rectangle", "from": [6, 0.3], "to": [7.2, 1.2]}],
     "entries": [
       \{"name": "Ben", "through": [[1.2, 3.5], [4.5, 2.1]]},
       \{"name": "Chloe", "through": [[0.7, 1.9], [3, 0.1], [6.5, -0.2]]},
       \{"name": "Dev", "through": [[1.5, 2.4], [5, 0.8]]}]}
    """

  expected = """
    Rank  Name           Time  Notes
          Challenger  2.000 s  no adjustment helped
       1  Ben         2.051 s
       2  Chloe       2.058 s
       -  Dev         1.978 s  illegal: touches obstacle 1
    """

  _ = check_table(course, expected)
}

test "a smooth track gets no steeper start than the line to its first place" with scenarios {
  course = """
    \{"start": [0, 5], "finish": [10, 0], "friction": 0.3,
     "entries": [
       \{"name": "Ann", "through": [[5, 4]]},
       \{"name": "Bo", "through": [[5, 4]], "lines": "straight"},
       \{"name": "Even", "through": [[2, 4], [7, 1.5]]},
       \{"name": "Ramp", "through": [], "lines": "straight"}]}
    """

  expected = """
    Rank  Name           Time  Notes
          Challenger  2.496 s  no adjustment helped
       1  Even        3.570 s
       1  Ramp        3.570 s
       -  Ann               -  never leaves the start
       -  Bo                -  never leaves the start
    """

  _ = check_table(course, expected)
}

test "a course may run to the left, and an entry may both stall and be illegal" with scenarios {
  course = """
    \{"start": [10, 5], "finish": [0, 1], "friction": 0.2,
     "obstacles": [
       \{"shape": "rectangle", "from": [7, 3.9], "to": [6, 4.1]},
       \{"shape": "circle", "center": [9, 4], "radius": 0.3}],
     "entries": [
       \{"name": "Shelf", "through": [[10, 4.5], [0, 4.5]], "lines": "straight"},
       \{"name": "Both", "through": [[10, 4], [0, 4]], "lines": "straight"},
       \{"name": "Dip", "through": [[8, 1]], "lines": "straight"},
       \{"name": "Ramp", "through": [], "lines": "straight"}]}
    """

  expected = """
    Rank  Name           Time  Notes
          Challenger  2.337 s  no adjustment helped
       1  Dip         2.592 s
       2  Ramp        3.439 s
       -  Shelf             -  stalls at (8.67, 4.50) after 1.485 s and sticks
       -  Both              -  illegal: touches obstacle 1; stalls at (7.33, 4.00) after 2.100 s and sticks
    """

  _ = check_table(course, expected)
}

test "nobody reaches a finish that's above the start" with scenarios {
  course = """
    \{"start": [0, 5], "finish": [10, 6], "friction": 0,
     "entries": [
       \{"name": "Dip", "through": [[4, 2]], "lines": "straight"},
       \{"name": "Ramp", "through": [], "lines": "straight"}]}
    """

  expected = """
    Rank  Name        Time  Notes
          Challenger     -  found no track that finishes
       -  Dip            -  stalls at (8.50, 5.00) after 2.713 s and slides back
       -  Ramp           -  never leaves the start
    """

  _ = check_table(course, expected)
}

test "the picture runs until a slow winner finishes" with scenarios {
  course = """
    \{"start": [0, 5], "finish": [10, 1], "friction": 0,
     "entries": [\{"name": "Slow", "through": [[5, 4.95]], "lines": "straight"}]}
    """

  expected = """
    Rank  Name            Time  Notes
          Challenger   1.839 s  no adjustment helped
       1  Slow        11.391 s
    """

  page = viewer.open(check_table(course, expected))
  expect page.of_class("note")[0].text.contains("The clock's 11.62 s")
}

test "two long names can be told apart in the picture" with scenarios {
  course = """
    \{"start": [0, 5], "finish": [10, 1], "friction": 0.1,
     "entries": [
       \{"name": "Alexandria Johnson", "through": [[2, 2]], "lines": "straight"},
       \{"name": "Alexandria Johnston", "through": [[3, 2]], "lines": "straight"}]}
    """

  expected = """
    Rank  Name                    Time  Notes
          Challenger           2.030 s  no adjustment helped
       1  Alexandria Johnson   2.134 s
       2  Alexandria Johnston  2.171 s
    """

  expect viewer.open(check_table(course, expected)).board().results()
    == ["|Challenger|2.030 s", "1|Alexandria Johnson|2.134 s", "2|Alexandria Johnston|2.171 s"]
}

test "a circle whose center is out of view has its number in view" with scenarios {
  course = """
    \{"start": [0, 5], "finish": [10, 1], "friction": 0.1,
     "obstacles": [\{"shape": "circle", "center": [5, -20], "radius": 21}],
     "entries": [
       \{"name": "Low", "through": [[5, 0.5]], "lines": "straight"},
       \{"name": "Ramp", "through": [], "lines": "straight"}]}
    """

  expected = """
    Rank  Name           Time  Notes
          Challenger  2.040 s  no adjustment helped
       1  Ramp        2.808 s
       -  Low         2.189 s  illegal: touches obstacle 1
    """

  shown = viewer.open(check_table(course, expected)).scene()
  (circle, label) = (shown.of_class("obstacle")[0], shown.of_class("number")[0])
  expect label.text == "1" and label.number("x") == circle.number("cx")
  expect circle.number("cy") - circle.number("r") < label.number("y") < shown.number("height")
}
