// The command: reads the orbits, surveys them and prints the report.
import cli
import cores
import io
import system
import time
import ./approach_table
import ./approaches { Limit }
import ./builder { Builder }
import ./calendar { Year }
import ./lines
import ./listings { Listings }
import ./night { Observer }
import ./orbit_line { may_be_cut_short }
import ./report { Piece }
import ./samples { Density }
import ./site { Horizon, Site }
import ./sky
import ./survey { Settings, Survey }
import ./zone { Zone, utc }

const default_horizon = 10.0

// Finds where comet and asteroid orbits approach planetary ones, and lists possible meteor showers.
//
// Each line of a FILE, or of standard input, is a planet, a comet or an asteroid:
//   planet Earth a=1.000003 e=0.016711 i=0 node=0 peri=102.9377
//   comet 1P/Halley q=0.585978 e=0.967143 i=162.2627 node=58.4201 peri=111.3325
data Options {
  files: List<cli.FileOrDash>,
  limit: Limit = 0.1,       // list every approach within this many AU
  samples: Density = 1024,  // points on a circular orbit; a long one gets more
  year: Year?,              // the year to give dates for, in place of this one
  zone: Zone = utc,         // how far your clock is ahead of UTC, such as +10 or -3:30
  site: Site?,              // say when to watch each shower from here, in degrees north and east
  horizon: Horizon?,        // the least useful height for a radiant, in place of 10 degrees
} where site is not none or horizon is none, "--horizon needs --site"

Options is cli.Cli {
  files as "FILE",
  limit as "--limit AU",
  year as "--year YEAR",
  zone as "--zone OFFSET",
  site as "--site LAT,LON",
  horizon as "--horizon DEG"
}

// The ways that a run can fail. A Text is the message for the user.
type Failure =
  | bad_orbits(Text)
  | bad_option(Text)
  | wrong_clock
  | read_failed(Text)
  | write_failed(Text)

fn place(file: cli.File?, line_number: Int) -> Text {
  "{if file is some(named) { named.text() } else { "standard input" }}, line {line_number}"
}

// Adds the file's orbits to `builder`, and to `cut_short` the place of a line that needs a warning.
fn read_orbits(edit builder: Builder, file: cli.File?, edit cut_short: List<Text>) {
  {
    var reader = io.reader_or_stdin(file?.path())
    lines.for_each(edit reader, line => {
      builder.add_line(line.text) catch problem {
        fail Failure.bad_orbits("{place(file, line.number)}: {problem.message()}")
      }

      if may_be_cut_short(line) { cut_short.push(place(file, line.number)) }
    })
  } catch io.Error(reason) {
    fail Failure.read_failed("{reason}")
  }
}

fn this_year(zone: Zone) -> Year {
  Year.of(time.date(Clock.now() + 1m * zone.minutes_ahead).year) else fail Failure.wrong_clock
}

fn print(bytes: [u8]) { io.with_stdout(add => add(bytes)) }

// Prints each group's rows while later groups are being surveyed, so that none has to be kept.
fn print_report(survey: Survey) {
  (layout, first_groups) = approach_table.lay_out(survey)
  print(layout.heading(survey.settings.zone))
  var showers = Listings()
  for approaches in first_groups { print_piece(edit showers, Piece(survey, layout, approaches)) }

  showers = cores.fold(
    List.filled_by(survey.group_count() - first_groups.size, later => first_groups.size + later),
    :in_order,
    showers,
    group => Piece(survey, layout, survey.approaches(group)),
    (edit so_far, take piece) => print_piece(edit so_far, piece),
  )

  by_date = showers.by_date(survey.catalog, survey.settings.year)
  io.with_stdout(add => report.write_ending(survey, by_date, add))
}

fn print_piece(edit showers: Listings, piece: Piece) {
  print(piece.rows)
  showers.add(piece.listings)
}

fn Options.settings(self) -> Settings {
  year = @year else this_year(@zone)
  if @site is not none and not (sky.first_year <= year <= sky.last_year) {
    fail Failure.bad_option("--site needs a year from {sky.first_year} to {sky.last_year}")
  }

  observer = @site.map(place => Observer { site: place, horizon: @horizon else default_horizon })
  Settings { limit: @limit, density: @samples, year, zone: @zone, observer }
}

fn run(options: Options) {
  settings = options.settings()
  var builder = Builder(), cut_short = List<Text>()
  if options.files.is_empty() { read_orbits(edit builder, none, edit cut_short) }
  for file in options.files { read_orbits(edit builder, file.file(), edit cut_short) }

  catalog = builder.finish()
  survey = Survey(catalog, settings)
    else fail Failure.bad_orbits("enter at least one planet, and at least one comet or asteroid")

  // These wait until now, since a mistake prints nothing but its own message.
  for line in cut_short {
    Log.line(
      "meet: {system.unquoted_line(line)}: warning: this line has no line end, so it may be cut short"
    )
  }

  print_report(survey) catch e {
    fail Failure.write_failed("the output is incomplete: {e.text()}")
  }
}

// Prints the message on standard error, with any control characters escaped, and returns the code.
fn report_error(exit_code: u8, message: Str) -> u8 {
  io.report(exit_code, "meet: {system.unquoted_line(message)}")
}

fn main() -> u8 {
  options = cli.read<Options>("meet") catch e { return cli.report(e) }
  run(options) catch failure {
    return match failure {
      :bad_orbits(message) => report_error(1, message)
      :bad_option(message) | :read_failed(message) => report_error(2, message)
      :wrong_clock => report_error(2, "the clock is wrong, so give --year")
      :write_failed(message) => report_error(3, message)
    }
  }

  0
}
