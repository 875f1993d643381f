// The command. Only this module reads or writes anything.
import cli
import io
import system
import ./challengers { Effort }
import ./courses
import ./picture
import ./races
import ./report
import ./sheet

// Races beads down the tracks in COURSE, a JSON file. Prints the results, and saves the race in
// PICTURE, as an SVG file.
data Options {
  course: cli.File,
  picture: cli.File,
  sheet: Bool,           // save a sheet for students to draw on, and hold no race
  tries: Size = 20_000,  // how many adjustments the challenger tries on each starting track
  seed: Int = 1,         // chooses the adjustments
}

Options is cli.Cli { course as "COURSE", picture as "PICTURE" }

type WouldOverwrite {}

fn run(options: Options) {
  if io.is_same_file(options.course.path(), options.picture.path()) { fail WouldOverwrite {} }
  course = courses.parse(io.read(options.course.path()))
  if options.sheet {
    io.save_or_print(options.picture.path(), add => add(sheet.svg(course)))
    return
  }

  race = races.hold(course, Effort { adjustments: options.tries, seed: options.seed })

  // This is asked first, since saving replaces the file.
  is_picture_printed = io.is_same_file(options.picture.path(), "/dev/stdout")
  io.save_or_print(options.picture.path(), add => add(picture.svg(race)))
  if is_picture_printed {
    io.print_error(report.text(race).trim_end())
  } else {
    io.with_stdout(add => add(report.text(race)))
  }
}

fn main() -> u8 {
  options = cli.read<Options>("slide") catch e { return cli.report(e) }
  run(options) catch failure {
    return match failure {
      WouldOverwrite(_) => io.report(2, "slide: the picture would overwrite the course")
      courses.BadCourse(bad) => io.report(1, "slide: {system.unquoted_line(bad.message)}")
      io.Error(reason) => io.report(2, "slide: {reason}")
    }
  }

  0
}
