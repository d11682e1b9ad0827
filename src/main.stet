// The command: reads the orbits, surveys them and prints the report.
import cli
import io
import system
import time
import ./approaches { Limit }
import ./calendar { Year }
import ./catalog { Builder, Problem }
import ./report
import ./samples { Density }
import ./survey { Settings }

// Finds where comet and asteroid orbits approach planetary ones, and lists possible meteor showers.
//
// Each line of a FILE, or of standard input, is a planet, a comet or an asteroid:
//   planet Earth a=1.000003 e=0.016711 i=0 node=0 peri=102.9377
//   comet 1P/Halley q=0.585978 e=0.967143 i=162.2627 node=58.4201 peri=111.3325
data Options {
  files: List<cli.FileOrDash>,
  limit: Limit = 0.1,       // list every approach within this many AU
  samples: Density = 1024,  // points on a circular orbit; a long one gets more
  year: Year?,              // the year to give dates for, in place of this one
}

Options is cli.Cli {
  files as "FILE", limit as "--limit AU", year as "--year YEAR"
}

// The ways that a run can fail. Each one holds the message for the user.
type Failure = bad_orbits(Text) | read_failed(Text) | write_failed(Text)

fn read_orbits(edit builder: Builder, file: cli.File?) {
  var line_number = 0
  io.reader_or_stdin(file?.path()).each_line(line => {
    line_number += 1
    builder.add_line(line)
  }) catch e {
    source = if file is some(named) { named.text() } else { "standard input" }
    match e {
      Problem(problem) =>
        fail Failure.bad_orbits("{source}, line {line_number}: {problem.message()}")
      io.Error(reason) => fail Failure.read_failed("{reason}")
    }
  }
}

fn this_year() -> Year {
  Year.of(time.date(Clock.now()).year)
    else fail Failure.read_failed("the clock is wrong, so give --year")
}

fn run(options: Options) {
  var builder = Builder()
  if options.files.is_empty() { read_orbits(edit builder, none) }
  for file in options.files { read_orbits(edit builder, file.file()) }

  year = options.year else this_year()
  settings = Settings { limit: options.limit, density: options.samples, year }
  approaches = survey.survey(builder.finish(), settings)
  if approaches.is_empty() {
    fail Failure.bad_orbits("enter at least one planet, and at least one comet or asteroid")
  }

  io.with_stdout(print => print(report.report(approaches, options.limit))) catch e {
    fail Failure.write_failed("the output is incomplete: {e.text()}")
  }
}

// Prints the message on standard error, with any control characters escaped, and returns the code.
fn report_error(exit_code: u8, message: Str) -> u8 {
  io.report(exit_code, "meet: {system.unquoted_line(message)}")
}

fn main() -> u8 {
  options = cli.read<Options>("meet") catch e { return cli.report(e) }
  run(options) catch failure {
    return match failure {
      :bad_orbits(message) => report_error(1, message)
      :read_failed(message) => report_error(2, message)
      :write_failed(message) => report_error(3, message)
    }
  }

  0
}
