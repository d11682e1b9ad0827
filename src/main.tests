// These tests run the real main on a simulated machine. This file has those of the options and the
// exit codes, and command/ has a file for each other subject.
import clock { FakeClock }
import server/scenarios { CommandResult, run_command, start_command }
import ./command/inputs { earth, halley, mars }

// The machine has a file for each of three orbits, named earth, mars and halley.
pub fn with_tool(scene: fn()) {
  scenarios.run(
    main,
    autostart: false,
    files: [("earth", earth), ("mars", mars), ("halley", halley)],
    scene,
  )
}

pub fn refused(exit_code: u8, message: Str) -> CommandResult {
  CommandResult { exit_code, stderr: "meet: {message}\n" }
}

test "an option that's out of range is refused" with scenarios {
  with_tool(() => {
    option = each(
      "--limit -1",
      "--limit nan",
      "--samples 63",
      "--samples 65537",
      "--year 0",
      "--year 9999",
    )
    expect run_command("earth halley {option}").exit_code == 2
  })
}

test "a bad site, horizon or year for a site is refused by name, before any orbit is read"
    with scenarios {
  (options, name) = each(
    ("--year 2027 --site 151.2,-33.9", "--site"),
    ("--site 51.5", "--site"),
    ("--site 0,0 --horizon -0.1", "--horizon"),
    ("--site 0,0 --horizon 90.1", "--horizon"),
    ("--site 0,0 --horizon nan", "--horizon"),
    ("--horizon 10", "--site"),
    ("--year 2101 --site 51.5,-0.1", "year"),
    ("--year 1899 --site 51.5,-0.1", "year"),
  )

  with_tool(() => {
    result = run_command(options, input: each(earth + halley, "a mistake"))
    expect result.exit_code == 2 and result.stdout == "" and result.stderr.contains(name)
  })
}

test "this year has to suit a site, if no other is given" with scenarios {
  with_tool(() => {
    expect run_command("earth halley --samples 64 --site 0,0").exit_code == 0
    scenarios.move_clock(24h * 366 * 80)
    expect run_command("earth halley --samples 64 --site 0,0")
      == refused(2, "--site needs a year from 1900 to 2100")
    expect run_command("earth halley --samples 64").exit_code == 0
  })
}

// A simulated machine's files can't have such a date, so this fakes only the clock.
test "a clock that's past the last allowed year fails as a wrong clock" with Clock = FakeClock() {
  Clock.ms = 253_370_764_799_000  // the last second of 9998
  expect this_year(utc) == 9998
  expect this_year(Zone { minutes_ahead: 1 }) fails :wrong_clock
}

test "a site, its horizon and its year are accepted at the ends of their ranges" with scenarios {
  options =
    each("--year 1900 --site -90,180 --horizon 0", "--year 2100 --site 90,-180 --horizon 90")
  with_tool(() => {
    expect run_command("earth halley --samples 64 {options}").stdout.contains("When to watch")
  })
}

test "a bad zone is refused by name, before any orbit is read" with scenarios {
  options = "--year 2027 --zone {each("+5.5", "-12:01", "+14:01", "10", "")}"
  with_tool(() => {
    result = run_command(options, input: each(earth + halley, "a mistake"))
    expect result.exit_code == 2 and result.stdout == "" and result.stderr.contains("--zone")
  })
}

test "a reader that goes away ends the tool with 141" with scenarios {
  with_tool(() => {
    process = start_command("earth halley --samples 64")
    process.close_output()
    expect process.wait_for_exit(1m) == 141
  })
}
