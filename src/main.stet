// The command. Only this module reads or writes anything.
import cli
import file_details
import io
import system
import ./challengers { Effort }
import ./courses
import ./picture
import ./races
import ./report
import ./sheet
import ./steadying
import ./submissions { Submission }

// Races beads down the tracks in COURSE, a JSON file. Prints the results, and saves the race in
// PICTURE, as an SVG file.
data Options {
  course: cli.File,
  picture: cli.File,
  sheet: Bool,           // save a sheet for students to draw on, and hold no race
  drawings: cli.File?,   // also race each .svg file in this folder
  tries: Size = 20_000,  // how many adjustments the challenger tries on each starting track
  seed: Int = 1,         // chooses the adjustments
}

Options is cli.Cli {
  course as "COURSE", picture as "PICTURE", drawings as "--drawings FOLDER"
}

type WouldOverwrite {}
type AmongDrawings {}

fn run(options: Options) {
  if io.is_same_file(options.course.path(), options.picture.path()) { fail WouldOverwrite {} }
  var course = courses.parse(io.read(options.course.path()))
  if options.sheet {
    io.save_or_print(options.picture.path(), add => add(sheet.svg(course)))
    return
  }

  if options.drawings is some(folder) {
    if is_among_drawings(options.picture.path(), folder.path()) { fail AmongDrawings {} }
    course = submissions.entered(course, read_drawings(folder.path()))
  }

  race = races.hold(steadying.steadied(course), Effort {
    adjustments: options.tries,
    seed: options.seed,
  })

  // This is asked first, since saving replaces the file.
  is_picture_printed = io.is_same_file(options.picture.path(), "/dev/stdout")
  io.save_or_print(options.picture.path(), add => add(picture.svg(race)))
  if is_picture_printed {
    io.print_error(report.text(race).trim_end())
  } else {
    io.with_stdout(add => add(report.text(race)))
  }
}

// It goes by where links lead, even to a file that doesn't exist yet. A picture in a subfolder is
// only taken for a drawing if one is a link to it.
fn is_among_drawings(picture_file: Path, folder: Path) -> Bool {
  // `is_within` follows every other link by itself, and `resolve_link` refuses one to a pipe.
  is_new = io.stat(picture_file) is none
  file = if is_new { file_details.resolve_link(picture_file) } else { picture_file }
  subfolders = io.list(folder).filter(entry => entry.stat.kind is :folder)
  if subfolders.any(entry => io.is_within(file, "{folder}/{entry.name}")) {
    return drawing_names(folder).any(name => io.is_within(file, "{folder}/{name}"))
  }

  io.is_within(file, folder)
}

fn drawing_names(folder: Path) -> List<Text> {
  io.list_names(folder).filter(name => {
    submissions.is_drawing(name) and io.stat("{folder}/{name}")?.kind is none | some(:file)
  })
}

fn read_drawings(folder: Path) -> List<Submission> {
  drawing_names(folder)
    .map(name => Submission { file_name: name, source: io.read("{folder}/{name}") })
}

fn main() -> u8 {
  options = cli.read<Options>("slide") catch e { return cli.report(e) }
  run(options) catch failure {
    return match failure {
      WouldOverwrite(_) => io.report(2, "slide: the picture would overwrite the course")
      courses.BadCourse(bad) => io.report(1, "slide: {system.unquoted_line(bad.message)}")
      AmongDrawings(_) =>
        io.report(2, "slide: the picture can't be saved in the folder of drawings")
      submissions.Refused(refused) => {
        for file in refused.files {
          Log.line(system.unquoted_line("slide: {file.file_name}: {file.reason}"))
        }

        1
      }
      io.Error(reason) => io.report(2, "slide: {reason}")
    }
  }

  0
}
