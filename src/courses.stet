// The teacher's file, in meters, and the course that it describes.
import json { Json }
import unicode
import ./beads { Friction }
import ./geometry { Distance, Point, micrometers_per_meter }
import ./obstacles { Circle, Obstacle, Rectangle }
import ./splines
import ./tracks { Lines, Track }

pub const challenger_name = "Challenger"

pub data Entry {
  name: Text,
  track: Track,
  is_ruled: Bool = false,  // it was typed with straight lines, so it has no shakes
}

pub data Course {
  title: Text,
  start: Point,
  finish: Point,
  friction: Friction,
  wobble: Distance = 0,     // how far steadying may move a track
  clearance: Distance = 0,  // the challenger stays further than this from every obstacle
  obstacles: List<Obstacle>,
  entries: List<Entry>,
}
  where start != finish and every entry in entries {
    entry.track.start() == start and entry.track.finish() == finish
  }

pub data BadCourse { message: Text }

// Half of the board, which leaves room for a smooth curve to swing out past its points.
type Meters = F64 where -500.0 <= it <= 500.0, "must be from -500 to 500 meters"
type DistanceMeters = F64 where 0.0 <= it <= 500.0, "must be from 0 to 500 meters"
type Coefficient = F64 where 0.0 <= it <= 1.0, "must be from 0 to 1"
type Place = (Meters, Meters)

data CourseFile is Json {
  title: Text = "The Fastest Slide",
  start: Place,
  finish: Place,
  friction: Coefficient,
  wobble: DistanceMeters = 0.0,
  clearance: DistanceMeters = 0.0,
  obstacles: List<ObstacleFile> = [],
  entries: List<EntryFile> = [],
}

type ObstacleFile = circle(CircleFile) | rectangle(RectangleFile)
ObstacleFile is Json { tag = :member("shape") }

data CircleFile { center: Place, radius: DistanceMeters }
data RectangleFile { from: Place, to: Place }
data EntryFile { name: Text, through: List<Place>, lines: Lines = :smooth }

pub fn parse(source: [u8]) -> Course {
  file = json.decode_strict<CourseFile>(source) catch e { fail BadCourse { message: "{e}" } }
  (start, finish) = (to_point(file.start), to_point(file.finish))
  if start == finish {
    fail BadCourse { message: "the start and the finish are the same place" }
  }

  in_the_way = file.obstacles.map(obstacle => to_obstacle(obstacle))
  clearance = to_micrometers(file.clearance)
  for index, obstacle in in_the_way {
    if [start, finish].any(end => obstacle.is_within(clearance, end, end)) {
      fault = if file.clearance > 0.0 { "is within the clearance of" } else { "covers" }
      fail BadCourse { message: "obstacle {index + 1} {fault} the start or the finish" }
    }
  }

  check_names(file.entries)
  entries = file.entries.map(entry => to_entry(entry, start, finish))
  Course {
    title: file.title,
    start,
    finish,
    friction: file.friction,
    wobble: whole_micrometers_in(file.wobble),
    clearance,
    obstacles: in_the_way,
    entries,
  }
}

fn check_names(entries: [EntryFile]) {
  var names = Names.new()
  for index, entry in entries {
    match names.add(entry.name) {
      :blank => fail BadCourse { message: "entry {index + 1} has a blank name" }
      :taken => fail BadCourse { message: "entry {index + 1}: the name \"{entry.name}\" is taken" }
      :added => {}
    }
  }
}

// The names in a race. The results are only readable if each stands for one bead.
pub type Names { keys: Set<Text> }
pub type Naming = added | blank | taken

pub fn Names.new() -> Names { Names { keys: Set.of([visible_key(challenger_name)]) } }

pub fn Names.add(edit self, name: Str) -> Naming {
  key = visible_key(name)
  if key.is_empty() { :blank } else if @keys.add(key) { :added } else { :taken }
}

// Names have the same key if they differ only in case, in spacing or in what can't be seen.
fn visible_key(name: Str) -> Text {
  visible = unicode.split_where(name, c => unicode.is_default_ignorable(c)).join("")
  unicode.name_key(unicode.words(visible).join(" "))
}

fn to_entry(entry: EntryFile, start: Point, finish: Point) -> Entry {
  claim result.track.start() == start and result.track.finish() == finish

  var path: List<Point> = [start]
  for place in entry.through { path.push(to_point(place)) }
  path.push(finish)
  track =
    splines.typed_track(path, entry.lines) else panic("the ends differ, and the curve has room")
  Entry { name: unicode.trim(entry.name), track, is_ruled: entry.lines is :straight }
}

fn to_obstacle(obstacle: ObstacleFile) -> Obstacle {
  match obstacle {
    :circle(circle) => {
      radius = to_micrometers(circle.radius)
      :circle(Circle { center: to_point(circle.center), radius })
    }
    :rectangle(corners) => {
      (from, to) = (to_point(corners.from), to_point(corners.to))
      low = Point { x: min(from.x, to.x), y: min(from.y, to.y) }
      high = Point { x: max(from.x, to.x), y: max(from.y, to.y) }
      :rectangle(Rectangle { low, high })
    }
  }
}

fn to_point(place: Place) -> Point {
  Point { x: to_micrometers(place.0), y: to_micrometers(place.1) }
}

fn to_micrometers(meters: Meters) -> Int {
  (meters * F64(micrometers_per_meter)).round().to_int() else panic("it's at most 500 meters")
}

// A limit is rounded down, so that keeping to it keeps to what the teacher wrote.
fn whole_micrometers_in(meters: DistanceMeters) -> Int {
  (meters * F64(micrometers_per_meter)).to_int() else panic("it's at most 500 meters")
}
