import tasks
import ./helpers { box, course_to, point, seconds }
import ./samples { Plan }
import ./sheet
import ./viewer
import ./courses

const posts = "<circle id='start' cx='100' cy='100'/><circle id='finish' cx='1100' cy='500'/>"
const bent = "<polyline points='100,100 300,400 1100,500'/>"
const bent_places = [point(0.0, 5.0), point(2.0, 2.0), point(10.0, 1.0)]

fn places(source: [u8]) -> List<Point> { track(source, point(0.0, 5.0), point(10.0, 1.0)).points }

fn complaint(inside: Str) -> Text {
  _ = places("<svg>{inside}</svg>") catch e { return e.reason }
  "accepted"
}

test "the line is the last stroke that joins the circles" {
  inside = each(
    "{bent}{posts}",
    "{posts}<path d='M100 100 1100 500'/>{bent}<path d='M100 100h50'/><path/>",
    "{posts}<path d='M100 100 1100 500m0 0L300 400 100 100M1100 500v9'/>",
  )

  expect places("<svg>{inside}</svg>") == bent_places
}

const ramp = "<path d='M100 100 1100 500'/>"

// The ways to give a later stroke some attributes: on itself, on its group, or further out.
fn ramps_with(attributes: Str) -> List<Text> {
  [
    "<path {attributes} d='M100 100 1100 500'/>",
    "<polyline {attributes} points='100,100 1100,500'/>",
    "<g {attributes}>{ramp}</g>",
    "<g {attributes}><g display='inline' style='display:inline'>{ramp}</g></g>",
  ]
}

test "a stroke with a display of none, on it or around it, is passed over" {
  attributes = each(
    "display='none'",
    "display=' None '",
    "style='display:none'",
    "style='opacity:1;\n DISPLAY : none ;fill:red'",
    "style='/* off; */display:none !important'",
    "display='none' style='display:inline'",
    "display='inline' style='display:none'",
  )

  for later in ramps_with(attributes) {
    expect places("<svg>{posts}{bent}{later}</svg>") == bent_places
    expect places("<svg>{posts}{later}{bent}</svg>") == bent_places
    expect complaint("{posts}{later}").starts_with("it has no line")
  }
}

test "no other way of hiding is looked for" {
  attributes = each(
    "style='fill:none;display:inline'",
    "style='--display:none;display:nonesuch;display'",
    "style='/*;display:none;*/font-family:\"a;display:none;\"'",
    "visibility='hidden' opacity='0' stroke='none'",
    "class='off'",
  )

  for later in ramps_with(attributes) {
    expect places("<svg><style>.off \{display:none}</style>{posts}{bent}{later}</svg>").size == 2
  }
}

type Spelling = as_is | escaped | entity | escaped_in_entity

test "a stroke is hidden or shown however its attribute is spelled" (
  spellings: List<Spelling>,
  is_style: Bool,
  is_hidden: Bool,
) {
  keyword = if is_hidden { "none" } else { "inline" }
  value = if is_style { "fill:red;display:{keyword}" } else { "{keyword}" }
  var declared = "", spelled = ""
  for i, letter in value.char_list() {
    spelling = if spellings.is_empty() { Spelling.as_is } else { spellings[i % spellings.size] }
    text = if spelling is :as_is | :entity { "{letter}" } else { "&#{Int(letter)};" }
    declared.add("<!ENTITY e{i} '{text}'>")
    spelled.add(if spelling is :as_is | :escaped { text } else { "&e{i};" })
  }

  for later in ramps_with("{if is_style { "style" } else { "display" }}='{spelled}'") {
    found = places("<!DOCTYPE svg [{declared}]><svg>{posts}{bent}{later}</svg>")
    expect found == if is_hidden { bent_places[..] } else { [bent_places[0], bent_places[2]][..] }
  }
}

test "an undeclared entity is only refused in a style or a display" {
  attribute = each("style", "display", "id", "class", "fill")
  is_refused = complaint("{posts}{bent}<g {attribute}='&x;'/>").ends_with("as plain text")
  expect is_refused == (attribute is "style" | "display")
}

test "a stroke in defs is passed over, and the two circles aren't" {
  inside = "<defs>{posts}</defs>{bent}<defs><g>{ramp}</g></defs>"
  expect places("<svg>{inside}</svg>") == bent_places
  expect places("<svg>{inside}</svg>".replace("<", "<s:").replace("<s:/", "</s:")) == bent_places
}

test "a hidden stroke doesn't have to be readable" {
  broken = "<defs><path d='M1'/></defs><g display='none' transform='?'>{ramp}</g>"
  expect places("<svg>{posts}{bent}{broken}</svg>") == bent_places
}

test "each transform counts for just what's inside it" {
  source = """
    <s:svg><s:g transform='translate(100)'>
      <s:circle id='start' cy='25.4mm' transform='translate(0 4)'/>
      <s:g transform='scale(2)'><s:path transform='translate(0 50)' d='M0 0 100 150 500 200'/></s:g>
    </s:g><s:text transform='?'/><s:circle id='finish' cx='1100px' cy='500'/></s:svg>
    """

  expect places(source) == bent_places
}

test "it doesn't matter how the whole drawing is moved, turned or scaled" (
  x: i16,
  y: i16,
  degrees: i16,
  size: u8,
) {
  transform = "translate({x} {y}) rotate({degrees}) scale({(F64(size) + 1.0) / 50.0})"
  expect places("<svg><g transform='{transform}'>{posts}{bent}</g></svg>") == bent_places
}

test "a refusal gives its reason" {
  expect complaint(bent) == `it has no circle with the id "start"`
  expect complaint("<circle id='start'/><rect id='finish'/>")
    == `it has no circle with the id "finish"`
  expect complaint("<circle id='start'/><circle id='finish'/>")
    == "its two circles are in the same place"
  expect complaint(posts).starts_with("it has no line")
  expect complaint("{posts}{bent}<path d='M100 100V50601L1100 500'/>")
    .starts_with("its line leaves")
  expect complaint("{posts}{bent}\n<g>")
    == "it's malformed, in line 2: a tag is closed that isn't open"
  expect complaint("{posts}{bent}<path d='M1'/>") == "it's malformed, in a path: expected a number"
  expect complaint("{posts}<g transform='?'>{bent}</g>").ends_with("a transform can't be read")
  expect complaint(posts.replace("'500'", "'50%'") + bent).ends_with("expected a fixed length")
}

fn check_sheet(course: courses.Course) {
  blank = sheet.svg(course)
  expect track(blank, course.start, course.finish) fails BadDrawing { .. }

  // A rectangle's outline is closed, so it can't join the circles on any course.
  expect read(blank).strokes.all(stroke => stroke[0].from == stroke.last()?.to)
  ends = viewer.open(blank).named("circle").map(post => "{post.get("cx")},{post.get("cy")}")
  drawn = blank.replace("</svg>", "<path d='M{ends[0]} {ends[1]}'/></svg>")
  expect track(drawn, course.start, course.finish).points == [course.start, course.finish]
}

test "any sheet has no line until the student draws one" (plan: Plan) {
  check_sheet(plan.race().course)
}

// On a level course, a line of the grid ends within 5% of both circles.
test "a sheet's grid and walls aren't the student's line" {
  check_sheet(course_to(10.0, 0.0, 0.0, [box(0.1, 0.1, 9.9, 0.1)]))
}

const alphabet = "0159e-. <>/'zZaM"

test "a damaged drawing is refused or read, with no panic or hang" (damage: List<(u16, u8)>) {
  curves = "<path transform='rotate(0.001)' d='M100 100c0.001 90 50 150 90 200a900 400 10 0 0 300 90t90 0L1100 500'/>"
  var source = copy "<svg>{posts}{curves}</svg>".bytes
  for (position, letter) in damage.first_items(3) {
    source[Int(position) % source.size] = alphabet[Int(letter) % alphabet.size]
  }

  _ = tasks.isolated(limits: tasks.Limits { cpu: :total(10s), memory: 1 << 28 }, () => {
    (places(source).size) catch _ { 0 }
  })
}

test "numbers that overflow are refused" {
  size = each("1e-320", "1e-170", "1e170", "1e308")
  expect complaint("{posts}<path d='M100 100A{size} 1 45 1 0 1100 500'/>") != "accepted"
  expect complaint("{posts}<g transform='scale({size})scale({size})'>{bent}</g>") != "accepted"
  expect complaint("<g transform='scale({size})scale({size})'>{posts}</g>{bent}") != "accepted"
}

// To the millisecond, on a course of this width.
fn time_of(commands: Str, friction: F64, meters: F64 = 10.0) -> F64 {
  source = "<svg>{posts}<path d='{commands}'/></svg>"
  seconds(track(source, point(0.0, 0.4 * meters), point(meters, 0.0)), friction).round_to(3)
}

test "a corner with a one-pixel handle pays for all of its turning" {
  handle = "M100 100L300 270C301 271 1100 500 1100 500"
  expect 3.315 <= time_of(handle, 0.3) <= 3.36
  expect 4.6 <= time_of(handle, 0.36) <= 4.96
  expect time_of("M100 100L300 270L1100 500", 0.36) == 4.262
  expect time_of(handle, 0.375) == F64.infinity()
  expect 0.568 <= time_of("M100 100L550 370C551 371 1100 500 1100 500", 0.3, 0.25) <= 0.577
}
