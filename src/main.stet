// The command. Only this module reads or writes anything.
import cli
import io
import system
import ./courses
import ./races
import ./report

// Races beads down the tracks in COURSE, a JSON file, and prints the results.
data Options { course: cli.File }

Options is cli.Cli { course as "COURSE" }

fn run(options: Options) {
  race = races.hold(courses.parse(io.read(options.course.path())))
  io.with_stdout(add => add(report.text(race)))
}

fn main() -> u8 {
  options = cli.read<Options>("slide") catch e { return cli.report(e) }
  run(options) catch failure {
    return match failure {
      courses.BadCourse(bad) => io.report(1, "slide: {system.unquoted_line(bad.message)}")
      io.Error(reason) => io.report(2, "slide: {reason}")
    }
  }

  0
}
