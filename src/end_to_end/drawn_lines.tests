// How a drawn line is placed on the course and timed.
import server/scenarios
import /src/main { check_table, course_with, on_sheet, paths, plain_course, saved }

test "drawings may have curves and transforms" with scenarios {
  obstacle = `"obstacles": [{"shape": "circle", "center": [2.4, 1.9], "radius": 0.65}]`
  cubic = """
    <?xml version='1.0' encoding='UTF-8' standalone='no'?>
    <!-- saved by an editor -->
    <svg xmlns='http://www.w3.org/2000/svg' xmlns:ed='urn:editor'
      width='297mm' height='210mm' viewBox='0 0 297 210'>
    <ed:view zoom='2'/>
    <g transform='translate(10 20) scale(0.25)'>
    <circle id='start' cx='100' cy='100' r='15'/>
    <circle id='finish' cx='1100' cy='500' r='15'/>
    </g>
    <g ed:label='Layer &amp; ink' transform='translate(35,45)'>
    <path style='fill:none;stroke:#000' transform='rotate(90)'
      d='M0 0c30-20 55-60 67-110s28-90 33-140'/>
    </g>
    </svg>
    """

  handed_in: List<(Text, Text)> = [
    ("Arc.svg", on_sheet("<path d='M100 100A1450 1450 0 0 0 1100 500'/>")),
    (
      "Quad.svg",
      on_sheet("<g transform='matrix(2 0 0 -1 100 100)'><path d='M0 0Q79.5-400 500-400'/></g>"),
    ),
    ("Cubic.svg", cubic),
  ]

  expected = """
    Rank  Name           Time  Notes
          Challenger  2.047 s  no adjustment helped
       1  Cubic       2.145 s
       2  Arc         2.182 s
       -  Quad        2.047 s  illegal: touches obstacle 1
    """

  _ = check_table(course_with(obstacle), expected, handed_in)
}

test "a line's ends are shifted onto the circles" with scenarios {
  handed_in: List<(Text, Text)> = [
    ("High.svg", on_sheet("<path d='M100 70L1080 520'/>")),
    ("Off.svg", on_sheet("<path d='M130 90L330 390 1090 530'/>")),
  ]

  expected = """
    Rank  Name           Time  Notes
          Challenger  2.030 s  no adjustment helped
       1  Off         2.140 s
       2  High        2.808 s
    """

  _ = check_table(plain_course, expected, handed_in)
}

test "a corner takes the same time when a side is written as a curve" with scenarios {
  handed_in = paths([
    ("L", "M100 100L870.7 358.1L1100 500"),
    ("Q", "M100 100L870.7 358.1Q870.7 358.1 1100 500"),
    ("T", "M100 100L870.7 358.1T1100 500"),
  ])

  expected = """
    Rank  Name           Time  Notes
          Challenger  2.030 s  no adjustment helped
       1  L           3.130 s
       1  Q           3.130 s
       1  T           3.130 s
    """

  _ = check_table(plain_course, expected, handed_in)
}

test "so does a corner in a dip, drawn from either end" with scenarios {
  handed_in = paths([
    ("Back", "M1100 500Q851.7 447.6 851.7 447.6L100 100"),
    ("C", "M100 100L851.7 447.6C851.7 447.6 1100 500 1100 500"),
    ("L", "M100 100L851.7 447.6L1100 500"),
    ("T", "M100 100L851.7 447.6T1100 500"),
  ])

  expected = """
    Rank  Name           Time  Notes
          Challenger  2.030 s  no adjustment helped
       1  Back        2.612 s
       1  C           2.612 s
       1  L           2.612 s
       1  T           2.612 s
    """

  _ = check_table(plain_course, expected, handed_in)
}

test "a corner with a short pen handle is slower than a sharp one" with scenarios {
  handed_in = paths([
    ("Sharp", "M100 100L300 270L1100 500"),
    ("Handle", "M100 100L300 270C301 271 1100 500 1100 500"),
  ])

  expected = """
    Rank  Name           Time  Notes
          Challenger  2.930 s  no adjustment helped
       1  Sharp       3.229 s
       2  Handle      3.337 s
    """

  _ = check_table(`{"start": [0, 5], "finish": [10, 1], "friction": 0.3}`, expected, handed_in)
}
