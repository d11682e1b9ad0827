// These tests run the real main on a simulated machine. This file has those of the options and the
// exit codes, and command/ has a file for each other subject.
import random
import time
import server/scenarios { CommandResult, run_command, start_command }
import ./fixtures { comet, unit_circle }
import ./model
import ./orbit { Orbit }
import ./random_orbits { any_orbit }
import ./command/inputs {
  crossings_around, earth, entered, halley, mars, phaethon, swift_tuttle, thatcher,
}

// The machine has a file for each of three orbits, named earth, mars and halley.
pub fn with_tool(scene: fn()) {
  scenarios.run(
    main,
    autostart: false,
    files: [("earth", earth), ("mars", mars), ("halley", halley)],
    scene,
  )
}

pub fn refused(exit_code: u8, message: Str) -> CommandResult {
  CommandResult { exit_code, stderr: "meet: {message}\n" }
}

test "dates are for the year that's asked for" with scenarios {
  with_tool(() => {
    expect run_command("earth halley --samples 64 --year 2028").stdout.contains("2028-05-08    129")
  })
}

test "showers are in order of date, and one with no direction says so" with scenarios {
  with_tool(() => {
    twin = earth.replace("planet Earth", "asteroid Twin")
    early = "comet Early q=1 e=0.5 i=40 node=120 peri=0\n"
    printed = run_command("earth halley - --samples 64", input: twin + early).stdout
    (_, some(showers)) = printed.cut_text("Entry km/s\n") else panic("there's a table of showers")
    expect showers.lines().size == 3 and showers.lines().is_sorted()
    expect showers.contains("Twin          0.000000       -        -         0.0        11.1")
  })
}

test "the report says why it has no showers" with scenarios {
  with_tool(() => {
    expect run_command("earth halley --samples 64 --limit 0.05").stdout
      .ends_with("\n\nNo orbit comes within 0.05 AU of Earth's.\n")
    expect run_command("mars halley --samples 64").stdout
      .ends_with("\n\nNo planet is named Earth, so there are no dates or showers.\n")
  })
}

test "an option that's out of range is refused" with scenarios {
  with_tool(() => {
    option = each(
      "--limit -1",
      "--limit nan",
      "--samples 63",
      "--samples 65537",
      "--year 0",
      "--year 9999",
    )
    expect run_command("earth halley {option}").exit_code == 2
  })
}

test "a reader that goes away ends the tool with 141" with scenarios {
  with_tool(() => {
    process = start_command("earth halley --samples 64")
    process.close_output()
    expect process.wait_for_exit(1m) == 141
  })
}

test "a site adds a table of when to watch, with a new row where the Moon rises or sets"
    with scenarios {
  input = earth + halley + swift_tuttle + thatcher + phaethon
  options = "--year 2027 --site 51.5,-0.1"
  with_tool(() => {
    expect run_command(options, input: input) == CommandResult {
      stdout: """
        Closest approaches
        Body                Planet  Distance AU  From Sun AU  Leg       Earth passes  Day
        1P/Halley           Earth      0.063814        0.986  outbound  2027-05-08    128
        109P/Swift-Tuttle   Earth      0.000440        1.014  outbound  2027-08-12    224
        C/1861 G1 Thatcher  Earth      0.002005        1.003  inbound   2027-04-22    112
        3200 Phaethon       Earth      0.019470        0.980  inbound   2027-12-15    349

        Possible showers, within 0.1 AU of Earth's orbit
        Date        Day  Body                Distance AU  RA deg  Dec deg  Speed km/s  Entry km/s
        2027-04-22  112  C/1861 G1 Thatcher     0.002005   272.0     33.5        47.1        48.4
        2027-05-08  128  1P/Halley              0.063814   338.3      1.4        66.5        67.4
        2027-08-12  224  109P/Swift-Tuttle      0.000440    45.8     57.7        59.4        60.4
        2027-12-15  349  3200 Phaethon          0.019470   114.6     32.7        33.8        35.6

        When to watch from 51.5,-0.1 (UTC)
        Earth passes      Body                From              To     Best   Height deg  Moon
        2027-04-22 14:20  C/1861 G1 Thatcher  2027-04-22 20:40  21:40  21:40          22  down
        2027-04-22 14:20  C/1861 G1 Thatcher  2027-04-22 21:50  03:20  03:20          70   94%
        2027-05-08 20:52  1P/Halley           2027-05-09 02:30  02:40  02:40          12  down
        2027-08-12 16:51  109P/Swift-Tuttle   2027-08-12 21:00  00:10  00:10          45   84%
        2027-08-12 16:51  109P/Swift-Tuttle   2027-08-13 00:20  03:10  03:10          68  down
        2027-12-15 03:02  3200 Phaethon       2027-12-14 18:20  06:30  01:40          71   97%

        """,
    }
  })
}

test "a southern site has a shower that's too low" with scenarios {
  input = earth + halley + swift_tuttle
  options = "--year 2027 --limit 0.2 --site -33.9,151.2"
  with_tool(() => {
    expect run_command(options, input: input) == CommandResult {
      stdout: """
        Closest approaches
        Body               Planet  Distance AU  From Sun AU  Leg       Earth passes  Day
        1P/Halley          Earth      0.063814        0.986  outbound  2027-05-08    128
        1P/Halley          Earth      0.151296        1.029  inbound   2027-10-25    298
        109P/Swift-Tuttle  Earth      0.000440        1.014  outbound  2027-08-12    224

        Possible showers, within 0.2 AU of Earth's orbit
        Date        Day  Body               Distance AU  RA deg  Dec deg  Speed km/s  Entry km/s
        2027-05-08  128  1P/Halley             0.063814   338.3      1.4        66.5        67.4
        2027-08-12  224  109P/Swift-Tuttle     0.000440    45.8     57.7        59.4        60.4
        2027-10-25  298  1P/Halley             0.151296    97.1     19.4        65.9        66.8

        When to watch from -33.9,151.2 (UTC)
        Earth passes      Body               From              To     Best   Height deg  Moon
        2027-05-08 20:52  1P/Halley          2027-05-08 16:20  19:30  19:30          46  down
        2027-08-12 16:51  109P/Swift-Tuttle  too low
        2027-10-25 03:10  1P/Halley          2027-10-25 14:00  16:30  16:30          32  down
        2027-10-25 03:10  1P/Halley          2027-10-25 16:40  18:00  17:50          37   18%

        """,
    }
  })
}

test "a site is shown as typed, and a shower can be high enough only by day" with scenarios {
  input = earth
    + "comet 2P/Encke q=0.3359 e=0.8483 i=11.78 node=334.57 peri=186.55\n"
    + swift_tuttle
    + phaethon
  options = "--year 2028 --limit 0.2 --site 37.30,-121.6 --horizon 30"
  with_tool(() => {
    expect run_command(options, input: input) == CommandResult {
      stdout: """
        Closest approaches
        Body               Planet  Distance AU  From Sun AU  Leg       Earth passes  Day
        2P/Encke           Earth      0.172957        1.018  outbound  2028-06-30    182
        2P/Encke           Earth      0.191358        0.983  inbound   2028-11-07    312
        109P/Swift-Tuttle  Earth      0.000440        1.014  outbound  2028-08-11    224
        3200 Phaethon      Earth      0.019470        0.980  inbound   2028-12-14    349

        Possible showers, within 0.2 AU of Earth's orbit
        Date        Day  Body               Distance AU  RA deg  Dec deg  Speed km/s  Entry km/s
        2028-06-30  182  2P/Encke              0.172957    86.0     27.7        29.3        31.3
        2028-08-11  224  109P/Swift-Tuttle     0.000440    45.8     57.7        59.4        60.4
        2028-11-07  312  2P/Encke              0.191358    53.2     27.2        29.2        31.2
        2028-12-14  349  3200 Phaethon         0.019470   114.6     32.7        33.8        35.6

        When to watch from 37.30,-121.6 (UTC)
        Earth passes      Body               From              To     Best   Height deg  Moon
        2028-06-30 18:13  2P/Encke           daytime
        2028-08-11 23:00  109P/Swift-Tuttle  2028-08-12 07:40  12:10  12:10          64   60%
        2028-11-07 07:45  2P/Encke           2028-11-07 03:50  04:30  04:30          39  down
        2028-11-07 07:45  2P/Encke           2028-11-07 04:40  13:10  08:20          80   76%
        2028-12-14 09:11  3200 Phaethon      2028-12-14 05:20  13:50  10:00          85  down
        2028-12-14 09:11  3200 Phaethon      2028-12-14 14:00  14:10  14:00          43    3%

        """,
    }
  })
}

test "near a pole a night may never be dark, or be dark from one noon to the next" with scenarios {
  input = earth + halley + swift_tuttle + phaethon
  options = "--year 2027 --site 82.5,-62.5 --horizon 26"
  with_tool(() => {
    expect run_command(options, input: input) == CommandResult {
      stdout: """
        Closest approaches
        Body               Planet  Distance AU  From Sun AU  Leg       Earth passes  Day
        1P/Halley          Earth      0.063814        0.986  outbound  2027-05-08    128
        109P/Swift-Tuttle  Earth      0.000440        1.014  outbound  2027-08-12    224
        3200 Phaethon      Earth      0.019470        0.980  inbound   2027-12-15    349

        Possible showers, within 0.1 AU of Earth's orbit
        Date        Day  Body               Distance AU  RA deg  Dec deg  Speed km/s  Entry km/s
        2027-05-08  128  1P/Halley             0.063814   338.3      1.4        66.5        67.4
        2027-08-12  224  109P/Swift-Tuttle     0.000440    45.8     57.7        59.4        60.4
        2027-12-15  349  3200 Phaethon         0.019470   114.6     32.7        33.8        35.6

        When to watch from 82.5,-62.5 (UTC)
        Earth passes      Body               From              To     Best   Height deg  Moon
        2027-05-08 20:52  1P/Halley          too low
        2027-08-12 16:51  109P/Swift-Tuttle  never dark
        2027-12-15 03:02  3200 Phaethon      2027-12-14 16:10  16:20  16:10          26   99%
        2027-12-15 03:02  3200 Phaethon      2027-12-14 20:10  16:00  04:40          40   97%

        """,
    }
  })
}

test "a night can reach across New Year, and a shower can have no radiant" with scenarios {
  input = "planet Earth a=1 e=0 i=0 node=0 peri=0\n"
    + "comet Late q=0.89602 e=0.8 i=70 node=279.97 peri=140\n"
    + "comet Early q=0.89602 e=0.8 i=70 node=280.2 peri=140\n"
    + "asteroid Twin q=0.999995 e=0.00001 i=0.0005 node=40.0002 peri=60\n"
  options = "--year 2027 --limit 0.000003 --site 48,0"
  with_tool(() => {
    expect run_command(options, input: input) == CommandResult {
      stdout: """
        Closest approaches
        Body   Planet  Distance AU  From Sun AU  Leg       Earth passes  Day
        Late   Earth      0.000000        1.000  outbound  2028-01-01      1
        Early  Earth      0.000000        1.000  outbound  2027-01-01      1
        Twin   Earth      0.000000        1.000  inbound   2027-11-01    305

        Possible showers, within 0.000003 AU of Earth's orbit
        Date        Day  Body   Distance AU  RA deg  Dec deg  Speed km/s  Entry km/s
        2027-01-01    1  Early     0.000000   242.5     40.5        41.1        42.6
        2027-11-01  305  Twin      0.000000       -        -         0.0        11.1
        2028-01-01    1  Late      0.000000   242.4     40.5        41.1        42.6

        When to watch from 48,0 (UTC)
        Earth passes      Body   From              To     Best   Height deg  Moon
        2027-01-01 03:39  Early  2026-12-31 17:40  17:50  17:40          12  down
        2027-01-01 03:39  Early  2027-01-01 01:00  01:50  01:50          16  down
        2027-01-01 03:39  Early  2027-01-01 02:00  06:30  06:30          58   35%
        2027-11-01 07:55  Twin   no radiant
        2028-01-01 04:12  Late   2027-12-31 17:40  17:50  17:40          12   13%
        2028-01-01 04:12  Late   2028-01-01 01:00  06:30  06:30          58  down

        """,
    }
  })
}

test "with no showers, a site adds nothing" with scenarios {
  input = earth + halley
  options = "--year 2027 --limit 0.01 --site 0,-180"
  with_tool(() => {
    expect run_command(options, input: input) == CommandResult {
      stdout: """
        Closest approaches
        Body       Planet  Distance AU  From Sun AU  Leg       Earth passes  Day
        1P/Halley  Earth      0.063814        0.986  outbound  2027-05-08    128

        No orbit comes within 0.01 AU of Earth's.

        """,
    }
  })
}

test "a bad site, horizon or year for a site is refused by name, before any orbit is read"
    with scenarios {
  (options, name) = each(
    ("--year 2027 --site 151.2,-33.9", "--site"),
    ("--site 51.5", "--site"),
    ("--site 0,0 --horizon -0.1", "--horizon"),
    ("--site 0,0 --horizon 90.1", "--horizon"),
    ("--site 0,0 --horizon nan", "--horizon"),
    ("--horizon 10", "--site"),
    ("--year 2101 --site 51.5,-0.1", "year"),
    ("--year 1899 --site 51.5,-0.1", "year"),
  )

  with_tool(() => {
    result = run_command(options, input: each(earth + halley, "a mistake"))
    expect result.exit_code == 2 and result.stdout == "" and result.stderr.contains(name)
  })
}

test "this year has to suit a site, if no other is given" with scenarios {
  with_tool(() => {
    expect run_command("earth halley --samples 64 --site 0,0").exit_code == 0
    scenarios.move_clock(24h * 366 * 80)
    expect run_command("earth halley --samples 64 --site 0,0")
      == refused(2, "--site needs a year from 1900 to 2100")
    expect run_command("earth halley --samples 64").exit_code == 0
  })
}

test "a site, its horizon and its year are accepted at the ends of their ranges" with scenarios {
  options =
    each("--year 1900 --site -90,180 --horizon 0", "--year 2100 --site 90,-180 --horizon 90")
  with_tool(() => {
    expect run_command("earth halley --samples 64 {options}").stdout.contains("When to watch")
  })
}

test "a zone puts every date and time on its clock, and names it in each title" with scenarios {
  input = earth + halley + swift_tuttle + thatcher + phaethon
  options = "--year 2027 --limit 0.2 --site -33.9,151.2 --zone +10"
  with_tool(() => {
    expect run_command(options, input: input) == CommandResult {
      stdout: """
        Closest approaches (UTC+10:00)
        Body                Planet  Distance AU  From Sun AU  Leg       Earth passes  Day
        1P/Halley           Earth      0.063814        0.986  outbound  2027-05-09    129
        1P/Halley           Earth      0.151296        1.029  inbound   2027-10-25    298
        109P/Swift-Tuttle   Earth      0.000440        1.014  outbound  2027-08-13    225
        C/1861 G1 Thatcher  Earth      0.002005        1.003  inbound   2027-04-23    113
        3200 Phaethon       Earth      0.019470        0.980  inbound   2027-12-15    349

        Possible showers, within 0.2 AU of Earth's orbit (UTC+10:00)
        Date        Day  Body                Distance AU  RA deg  Dec deg  Speed km/s  Entry km/s
        2027-04-23  113  C/1861 G1 Thatcher     0.002005   272.0     33.5        47.1        48.4
        2027-05-09  129  1P/Halley              0.063814   338.3      1.4        66.5        67.4
        2027-08-13  225  109P/Swift-Tuttle      0.000440    45.8     57.7        59.4        60.4
        2027-10-25  298  1P/Halley              0.151296    97.1     19.4        65.9        66.8
        2027-12-15  349  3200 Phaethon          0.019470   114.6     32.7        33.8        35.6

        When to watch from -33.9,151.2 (UTC+10:00)
        Earth passes      Body                From              To     Best   Height deg  Moon
        2027-04-23 00:20  C/1861 G1 Thatcher  2027-04-23 01:00  05:20  03:50          23   96%
        2027-05-09 06:52  1P/Halley           2027-05-09 02:20  05:30  05:30          46  down
        2027-08-13 02:51  109P/Swift-Tuttle   too low
        2027-10-25 13:10  1P/Halley           2027-10-26 00:00  02:30  02:30          32  down
        2027-10-25 13:10  1P/Halley           2027-10-26 02:40  04:00  03:50          37   18%
        2027-12-15 13:02  3200 Phaethon       2027-12-15 22:50  03:30  01:20          23   95%

        """,
    }
  })
}

test "a zone needs no site, and one that's behind UTC can have earlier dates" with scenarios {
  input = earth
    + mars
    + swift_tuttle
    + "comet 55P/Tempel-Tuttle q=0.976428 e=0.905553 i=162.4866 node=235.2710 peri=172.5003\n"
    + phaethon
  options = "--year 2027 --zone -07:00"
  with_tool(() => {
    expect run_command(options, input: input) == CommandResult {
      stdout: """
        Closest approaches (UTC-07:00)
        Body               Planet  Distance AU  From Sun AU  Leg       Earth passes  Day
        109P/Swift-Tuttle  Earth      0.000440        1.014  outbound  2027-08-12    224
        109P/Swift-Tuttle  Mars       0.353810        1.046  outbound
        55P/Tempel-Tuttle  Earth      0.008067        0.981  outbound  2027-11-17    321
        55P/Tempel-Tuttle  Mars       0.312434        1.281  outbound
        3200 Phaethon      Earth      0.019470        0.980  inbound   2027-12-14    348
        3200 Phaethon      Mars       0.137503        1.491  inbound

        Possible showers, within 0.1 AU of Earth's orbit (UTC-07:00)
        Date        Day  Body               Distance AU  RA deg  Dec deg  Speed km/s  Entry km/s
        2027-08-12  224  109P/Swift-Tuttle     0.000440    45.8     57.7        59.4        60.4
        2027-11-17  321  55P/Tempel-Tuttle     0.008067   153.4     21.8        70.8        71.7
        2027-12-14  348  3200 Phaethon         0.019470   114.6     32.7        33.8        35.6

        """,
    }
  })
}

test "a night's moments stay whole ten minutes of UTC in any zone" with scenarios {
  input = earth + swift_tuttle + phaethon
  options = "--year 2028 --site 27.7,85.3 --zone +5:45"
  with_tool(() => {
    expect run_command(options, input: input) == CommandResult {
      stdout: """
        Closest approaches (UTC+05:45)
        Body               Planet  Distance AU  From Sun AU  Leg       Earth passes  Day
        109P/Swift-Tuttle  Earth      0.000440        1.014  outbound  2028-08-12    225
        3200 Phaethon      Earth      0.019470        0.980  inbound   2028-12-14    349

        Possible showers, within 0.1 AU of Earth's orbit (UTC+05:45)
        Date        Day  Body               Distance AU  RA deg  Dec deg  Speed km/s  Entry km/s
        2028-08-12  225  109P/Swift-Tuttle     0.000440    45.8     57.7        59.4        60.4
        2028-12-14  349  3200 Phaethon         0.019470   114.6     32.7        33.8        35.6

        When to watch from 27.7,85.3 (UTC+05:45)
        Earth passes      Body               From              To     Best   Height deg  Moon
        2028-08-12 04:45  109P/Swift-Tuttle  2028-08-11 21:55  04:35  04:35          58   65%
        2028-12-14 14:56  3200 Phaethon      2028-12-14 19:45  05:45  02:05          85  down

        """,
    }
  })
}

test "the year begins at the zone's midnight, and showers are listed by its dates" with scenarios {
  input = earth
    + "comet Late q=0.99 e=0.7 i=70 node=20.3 peri=175\n"
    + "comet Early q=0.99 e=0.7 i=50 node=19.9 peri=175\n"
    + "comet Eve q=0.975 e=0.7 i=60 node=279.8 peri=175\n"
  options = "--year 2027 --zone +14"
  with_tool(() => {
    expect run_command(options, input: input) == CommandResult {
      stdout: """
        Closest approaches (UTC+14:00)
        Body   Planet  Distance AU  From Sun AU  Leg       Earth passes  Day
        Late   Earth      0.010309        0.992  outbound  2027-04-11    101
        Early  Earth      0.010192        0.992  outbound  2027-04-10    100
        Eve    Earth      0.006780        0.977  outbound  2027-01-01      1

        Possible showers, within 0.1 AU of Earth's orbit (UTC+14:00)
        Date        Day  Body   Distance AU  RA deg  Dec deg  Speed km/s  Entry km/s
        2027-01-01    1  Eve       0.006780   238.1     57.0        35.7        37.4
        2027-04-10  100  Early     0.010192   278.9     58.4        30.2        32.2
        2027-04-11  101  Late      0.010309   283.0     43.5        40.1        41.6

        """,
    }
  })
}

test "an offset of minus zero is plain UTC" with scenarios {
  input = earth + thatcher
  options = "--year 2027 --site 51.5,-0.1 --zone -00:00"
  with_tool(() => {
    expect run_command(options, input: input) == CommandResult {
      stdout: """
        Closest approaches
        Body                Planet  Distance AU  From Sun AU  Leg      Earth passes  Day
        C/1861 G1 Thatcher  Earth      0.002005        1.003  inbound  2027-04-22    112

        Possible showers, within 0.1 AU of Earth's orbit
        Date        Day  Body                Distance AU  RA deg  Dec deg  Speed km/s  Entry km/s
        2027-04-22  112  C/1861 G1 Thatcher     0.002005   272.0     33.5        47.1        48.4

        When to watch from 51.5,-0.1 (UTC)
        Earth passes      Body                From              To     Best   Height deg  Moon
        2027-04-22 14:20  C/1861 G1 Thatcher  2027-04-22 20:40  21:40  21:40          22  down
        2027-04-22 14:20  C/1861 G1 Thatcher  2027-04-22 21:50  03:20  03:20          70   94%

        """,
    }
  })
}

test "a table with no dates still names the zone's clock" with scenarios {
  input = mars + halley
  options = "--year 2027 --zone -3:30"
  with_tool(() => {
    expect run_command(options, input: input) == CommandResult {
      stdout: """
        Closest approaches (UTC-03:30)
        Body       Planet  Distance AU  From Sun AU  Leg      Earth passes  Day
        1P/Halley  Mars       0.061921        1.491  inbound

        No planet is named Earth, so there are no dates or showers.

        """,
    }
  })
}

test "the message that there are no showers doesn't name the zone's clock" with scenarios {
  with_tool(() => {
    expect run_command("earth halley --samples 64 --limit 0.05 --zone -7").stdout
      .ends_with("\n\nNo orbit comes within 0.05 AU of Earth's.\n")
  })
}

test "an offset of zero changes nothing, however it's written" with scenarios {
  options = "earth halley --samples 64" + each("", " --site -33.9,151.2")
  with_tool(() => {
    expect run_command("{options} --zone {each("+0", "-0", "+00:00")}") == run_command(options)
  })
}

test "a bad zone is refused by name, before any orbit is read" with scenarios {
  options = "--year 2027 --zone {each("+5.5", "-12:01", "+14:01", "10", "")}"
  with_tool(() => {
    result = run_command(options, input: each(earth + halley, "a mistake"))
    expect result.exit_code == 2 and result.stdout == "" and result.stderr.contains("--zone")
  })
}

fn set_clock(stamp: Str) {
  scenarios.move_clock((time.parse(stamp) else panic("it's a time")) - Clock.now())
}

test "this year is the one that the zone's clock shows" with scenarios {
  (now, offset, year) = each(
    ("2027-12-31T18:15:30Z", "+5:44", 2027),
    ("2027-12-31T18:15:30Z", "+5:45", 2028),
    ("2028-01-01T03:29:30Z", "-3:29", 2028),
    ("2028-01-01T03:29:30Z", "-3:30", 2027),
  )

  options = "earth halley --samples 64 --zone {offset}"
  with_tool(() => {
    set_clock(now)
    expect run_command(options).stdout.contains("outbound  {year}-05-")
  })
}

test "the year that has to suit a site is the one on the zone's clock" with scenarios {
  (now, offset, exit_code) =
    each(("2100-12-31T23:00:00Z", "+2", 2), ("2101-01-01T01:00:00Z", "-2", 0))
  with_tool(() => {
    set_clock(now)
    expect run_command("earth halley --samples 64 --site 0,0 --zone {offset}").exit_code
      == exit_code
  })
}

fn is_second_passage(row: Str, printed: Str) -> Bool {
  (_, some(cells)) = row.cut_text("-12-31  366") else return false
  not row.starts_with("Comet") and printed.contains("-01-01    1{cells}")
}

// Returns the rows of the first two tables but second passages, sorted, without their dates and
// Days.
fn undated_rows(printed: Str) -> List<Text> {
  rows =
    printed.lines().filter(line => line.contains("Comet") and not is_second_passage(line, printed))
  rows
    .map(row => row.words().filter(word => word.replace("-", "").to_int() is none).join(" "))
    .sorted()
}

test "a zone changes no distance, radiant or speed, and adds or drops only second passages" (
  seed: u32,
  zone: Zone,
  year: Year,
) with scenarios {
  var rng = random.new(seed)
  input = entered(crossings_around(year) + [comet("X", any_orbit(edit rng))])
    .replace("comet ", "comet Comet ")
  options = "--samples 64 --year {year} --limit {rng.float()}"
  with_tool(() => {
    in_utc = undated_rows(run_command(options, input: input).stdout)
    expect in_utc.size >= 17
    expect undated_rows(run_command("{options} --zone {zone}", input: input).stdout) == in_utc
  })
}

const new_years_comet = "comet N q=0.975 e=0.7 i=60 node=280 peri=175\n"

test "a shower that Earth passes twice in a leap year is listed twice, with each night"
    with scenarios {
  input = earth + new_years_comet + thatcher
  with_tool(() => {
    expect run_command("--year 2028 --site 50,0", input: input) == CommandResult {
      stdout: """
        Closest approaches
        Body                Planet  Distance AU  From Sun AU  Leg       Earth passes  Day
        N                   Earth      0.006777        0.977  outbound  2028-01-01      1
        C/1861 G1 Thatcher  Earth      0.002005        1.003  inbound   2028-04-21    112

        Possible showers, within 0.1 AU of Earth's orbit
        Date        Day  Body                Distance AU  RA deg  Dec deg  Speed km/s  Entry km/s
        2028-01-01    1  N                      0.006777   238.2     57.0        35.7        37.4
        2028-04-21  112  C/1861 G1 Thatcher     0.002005   272.0     33.5        47.1        48.4
        2028-12-31  366  N                      0.006777   238.2     57.0        35.7        37.4

        When to watch from 50,0 (UTC)
        Earth passes      Body                From              To     Best   Height deg  Moon
        2028-01-01 07:32  N                   2027-12-31 17:30  20:00  17:30          26   13%
        2028-01-01 07:32  N                   2027-12-31 20:10  06:30  06:30          65  down
        2028-04-21 20:29  C/1861 G1 Thatcher  2028-04-21 20:30  03:30  03:20          72  down
        2028-12-31 13:41  N                   2028-12-31 17:30  06:30  06:30          66  100%

        """,
    }
  })
}

test "a second passage has to be a shower's and in the zone's year, and takes its usual place"
    with scenarios {
  input = earth
    + "comet Early q=0.97 e=0.8 i=70 node=279.1 peri=176\n"
    + new_years_comet
    + "comet Late q=0.98 e=0.6 i=50 node=279.2 peri=182\n"
    + "comet Once q=0.975 e=0.7 i=60 node=280.1 peri=175\n"
    + "comet Far q=0.8 e=0.7 i=80 node=279.8 peri=180\n"
  with_tool(() => {
    expect run_command("--year 2028 --zone +10", input: input) == CommandResult {
      stdout: """
        Closest approaches (UTC+10:00)
        Body   Planet  Distance AU  From Sun AU  Leg       Earth passes  Day
        Early  Earth      0.012270        0.971  outbound  2028-12-31    366
        N      Earth      0.006777        0.977  outbound  2028-01-01      1
        Late   Earth      0.003102        0.980  inbound   2028-12-31    366
        Once   Earth      0.006776        0.977  outbound  2028-01-01      1
        Far    Earth      0.183316        0.800  outbound  2028-01-01      1

        Possible showers, within 0.1 AU of Earth's orbit (UTC+10:00)
        Date        Day  Body   Distance AU  RA deg  Dec deg  Speed km/s  Entry km/s
        2028-01-01    1  N         0.006777   238.2     57.0        35.7        37.4
        2028-01-01    1  Once      0.006776   238.2     57.0        35.7        37.4
        2028-12-31  366  Early     0.012270   229.4     53.6        41.5        43.0
        2028-12-31  366  N         0.006777   238.2     57.0        35.7        37.4
        2028-12-31  366  Late      0.003102   244.1     63.3        29.7        31.7

        """,
    }
  })
}

// The model's Earth goes through the year a day at a time.
fn expect_each_passage_once(printed: Str, name: Str, longitude: F64, year: Year, zone: Zone) {
  anomaly = longitude.to_radians()
  slack = model.slack_in_days(year)
  rows = printed.lines().filter(line => line.words().get(2) == name)
  for date in calendar.new_years_day(year).through(time.Date { year, month: 12, day: 31 }) {
    day = model.julian_date(year, date.month, date.day) - F64(zone.minutes_ahead) / 1440.0
    surely = model.passes(unit_circle, anomaly, day + slack, day + 1.0 - slack)
    perhaps = model.passes(unit_circle, anomaly, day - slack, day + 1.0 + slack)
    listed = rows.count(row => row.starts_with("{date}"))
    expect (if surely { 1 } else { 0 }) <= listed <= (if perhaps { 1 } else { 0 })
  }

  expect rows[1..].all(row => row.starts_with(year.zero_pad(4)))
}

test "each time that Earth passes a shower in my year is listed, once" (
  seed: u32,
  drawn: Year,
  zone: Zone,
) with scenarios {
  var rng = random.new(seed)

  // Nearly every fourth year is a leap year. One comet is anywhere, and the rest are near New Year.
  year = each(drawn, max(drawn - drawn % 4, 4))
  anywhere = comet("X", Orbit {
    perihelion: 1.0,
    eccentricity: 0.7,
    inclination: 60.0,
    node: 360.0 * rng.float(),
  })

  bodies = crossings_around(year) + [anywhere]
  with_tool(() => {
    printed = run_command("--samples 64 --year {year} --zone {zone}", input: entered(bodies)).stdout
    for body in bodies[1..] {
      expect_each_passage_once(printed, body.name, body.orbit.node, year, zone)
    }
  })
}
