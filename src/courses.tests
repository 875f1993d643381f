import ./helpers { point }

fn file_with(fields: Str) -> Text {
  `{"start": [0, 2], "finish": [4, 0], "friction": 0.1, ` + fields + "}"
}

fn complaint(source: Str) -> Text {
  _ = parse(source) catch e { return e.message }
  "accepted"
}

test "a course is read in meters, and each track gets the start and the finish" {
  course = parse(file_with("""
    "obstacles": [
      \{"shape": "circle", "center": [1, 0.5], "radius": 0.25},
      \{"shape": "rectangle", "from": [3, 1], "to": [2, 2]}
    ],
    "entries": [
      \{"name": " Ann ", "through": [[0, 2], [0, 0]], "lines": "straight"},
      \{"name": "Bo", "through": [[1, 0]]}
    ]
    """))

  expect course.friction == 0.1
  expect course.obstacles[0] == :circle(Circle { center: point(1.0, 0.5), radius: 250_000 })
  expect course.obstacles[1]
    == :rectangle(Rectangle { low: point(2.0, 1.0), high: point(3.0, 2.0) })
  expect course.entries[0].name == "Ann"
  expect course.entries[0].track.points == [point(0.0, 2.0), point(0.0, 0.0), point(4.0, 0.0)]
  expect course.entries[1].track.points.size > 100
}

test "a number that's out of range is refused, with its place in the file" {
  expect complaint(`{"start": [0, 2], "finish": [4, 0], "friction": -0.1}`)
    == `"friction": must be from 0 to 1`
  expect complaint(file_with(`"entries": [{"name": "A", "through": [[1, 501]]}]`))
    == `"entries[0].through[0][1]": must be from -500 to 500 meters`
  expect complaint(`{"start": [0, "NaN"], "finish": [4, 0], "friction": 0}`) != "accepted"
}

test "a misspelled field is refused, so that an obstacle can't go missing" {
  expect complaint(file_with(`"obstacle": []`))
    == "line 1: obstacle isn't allowed here. Did you mean obstacles?"
}

test "a course that nobody could run is refused" {
  expect complaint(`{"start": [1, 1], "finish": [1, 1], "friction": 0}`)
    == "the start and the finish are the same place"
  expect complaint(file_with(`"obstacles": [{"shape": "circle", "center": [4, 1], "radius": 1}]`))
    == "obstacle 1 covers the start or the finish"
}

test "names have to tell the beads apart" {
  entries = `"entries": [{"name": "Zoë", "through": []}, {"name": "NAME", "through": []}]`
  expect complaint(file_with(entries.replace("NAME", "ZOË"))) == `entry 2: the name "ZOË" is taken`
  expect complaint(file_with(entries.replace("NAME", "challenger"))).ends_with("is taken")
  expect complaint(file_with(entries.replace("NAME", " "))) == "entry 2 has a blank name"
}

type Edge = Int where -1 <= it <= 1

test "a curve through the furthest points stays on the board" (corners: List<(Edge, Edge, Bool)>) {
  through = corners.map(((x, y, is_inset)) => "[{x * if is_inset { 499 } else { 500 }}, {y * 500}]")
  source = file_with(`"entries": [{"name": "A", "through": [` + through.join(",") + "]}]")
  expect complaint(source) == "accepted"
}

test "an obstacle can't cover the start either" {
  wall = `"obstacles": [{"shape": "rectangle", "from": [0, 2], "to": [0, 3]}]`
  expect complaint(file_with(wall)) == "obstacle 1 covers the start or the finish"
}

test "a rectangle is the same from any two opposite corners" {
  (x, y) = (each(1, 3), each(5, 8))
  corners = "\"from\": [{x}, {y}], \"to\": [{4 - x}, {13 - y}]"
  expect parse(file_with(`"obstacles": [{"shape": "rectangle", ` + corners + "}]")).obstacles
    == [helpers.box(1.0, 5.0, 3.0, 8.0)]
}

test "the title is kept, and the ends of each range are accepted" {
  (friction, radius) = (each(0.0, 1.0), each(0.0, 500.0))
  course = parse("""
    \{"title": "Edges", "start": [-500, 500], "finish": [500, -500], "friction": {friction},
     "obstacles": [\{"shape": "circle", "center": [0, 0], "radius": {radius}}]}
    """)

  expect course.title == "Edges" and course.friction == friction
  expect course.start == point(-500.0, 500.0) and course.finish == point(500.0, -500.0)
  expect course.obstacles == [helpers.disk(0.0, 0.0, radius)]
}

fn complaint_about(names: [Text]) -> Text {
  entries = names.map(name => "\{\"name\": {json.encode(name)}, \"through\": []}")
  complaint(file_with(`"entries": [` + entries.join(",") + "]"))
}

test "a character that can't be seen doesn't make a name" {
  expect complaint_about(["\u{200B}"]) == "entry 1 has a blank name"
  expect complaint_about(["Challenger\u{200B}"]).ends_with("is taken")
  expect complaint_about(["Ann Lee", "Ann\u{A0}Lee"]).ends_with("is taken")
}

// Every character that shows as nothing or as a gap, from Unicode's own lists.
fn characters_with(property: Str) -> List<Char> {
  ranges = unicode.property_ranges(property) else panic("Unicode has that property")
  var found = List<Char>()
  for i in 0..ranges.size by 2 {
    for code in ranges[i]..=ranges[i + 1] {
      found.push(Char.of(u32(code)) else panic("it's a character"))
    }
  }

  found
}

const unseen = characters_with("Default_Ignorable_Code_Point")
const gaps = characters_with("White_Space")

test "names are judged by what a reader sees" (first: u16, second: u8) {
  (mark, gap) = (unseen[Int(first) % unseen.size], gaps[Int(second) % gaps.size])
  expect complaint_about(["{mark}{gap}{mark}"]) == "entry 1 has a blank name"
  expect complaint_about(["{mark}{gap}Chall{mark}enger"]).ends_with("is taken")
  expect complaint_about(["Ann Lee", "Ann{gap}{mark}{gap}Lee"]).ends_with("is taken")
  expect complaint_about(["Ann{mark}Lee", "Ann{gap}Lee", "Ann{mark}"]) == "accepted"
}

test "the wobble is from 0 to 500 meters, and is rounded down" {
  expect parse(file_with(`"title": ""`)).wobble == 0
  expect parse(file_with(`"wobble": 0.0010009`)).wobble == 1000
  expect parse(file_with(`"wobble": 500`)).wobble == 500_000_000
  expect complaint(file_with(each(`"wobble": -0.1`, `"wobble": 500.1`)))
    == `"wobble": must be from 0 to 500 meters`
}

test "the clearance is from 0 to 500 meters, and is rounded as places are" {
  expect parse(file_with(`"title": ""`)).clearance == 0
  expect parse(file_with(`"clearance": 0.0010009`)).clearance == 1001
  expect parse(file_with(`"clearance": 0.0010004`)).clearance == 1000
  expect parse(file_with(`"clearance": 500`)).clearance == 500_000_000
  expect complaint(file_with(each(`"clearance": -0.0000001`, `"clearance": 500.1`)))
    == `"clearance": must be from 0 to 500 meters`
}

test "the start and the finish have to be further than the clearance from every obstacle" {
  half_a_meter_off = each(
    `{"shape": "rectangle", "from": [-2, 2.4], "to": [-0.3, 8]}`,
    `{"shape": "rectangle", "from": [4.5, -1], "to": [5, 1]}`,
    `{"shape": "circle", "center": [4, -1.3], "radius": 0.8}`,
  )

  shapes = `"obstacles": [{"shape": "circle", "center": [9, 9], "radius": 1}, ` + half_a_meter_off
  expect complaint(file_with(shapes + `], "clearance": 0.499999`)) == "accepted"
  expect complaint(file_with(shapes + `], "clearance": 0.5`))
    == "obstacle 2 is within the clearance of the start or the finish"
}

test "with any clearance, an obstacle that covers the start is refused in its name" {
  wall = `"obstacles": [{"shape": "rectangle", "from": [0, 2], "to": [0, 3]}], "clearance": `
  expect complaint(file_with(wall + each("0.1", "1e-9"))).contains("clearance")
  expect complaint(file_with(wall + "0")) == "obstacle 1 covers the start or the finish"
}
