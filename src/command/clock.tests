// What --zone does to the report, and which year it is on the member's clock.
import random
import time
import server/scenarios { CommandResult, run_command }
import ../calendar { Year }
import ../fixtures { comet }
import ../main { with_tool }
import ../random_orbits { any_orbit }
import ../zone { Zone }
import ./inputs { crossings_around, earth, entered, halley, mars, phaethon, swift_tuttle, thatcher }

test "a zone puts every date and time on its clock, and names it in each title" with scenarios {
  input = earth + halley + swift_tuttle + thatcher + phaethon
  options = "--year 2027 --limit 0.2 --site -33.9,151.2 --zone +10"
  with_tool(() => {
    expect run_command(options, input: input) == CommandResult {
      stdout: """
        Closest approaches (UTC+10:00)
        Body                Planet  Distance AU  From Sun AU  Leg       Earth passes  Day
        1P/Halley           Earth      0.063814        0.986  outbound  2027-05-09    129
        1P/Halley           Earth      0.151296        1.029  inbound   2027-10-25    298
        109P/Swift-Tuttle   Earth      0.000440        1.014  outbound  2027-08-13    225
        C/1861 G1 Thatcher  Earth      0.002005        1.003  inbound   2027-04-23    113
        3200 Phaethon       Earth      0.019470        0.980  inbound   2027-12-15    349

        Possible showers, within 0.2 AU of Earth's orbit (UTC+10:00)
        Date        Day  Body                Distance AU  RA deg  Dec deg  Speed km/s  Entry km/s
        2027-04-23  113  C/1861 G1 Thatcher     0.002005   272.0     33.5        47.1        48.4
        2027-05-09  129  1P/Halley              0.063814   338.3      1.4        66.5        67.4
        2027-08-13  225  109P/Swift-Tuttle      0.000440    45.8     57.7        59.4        60.4
        2027-10-25  298  1P/Halley              0.151296    97.1     19.4        65.9        66.8
        2027-12-15  349  3200 Phaethon          0.019470   114.6     32.7        33.8        35.6

        When to watch from -33.9,151.2 (UTC+10:00)
        Earth passes      Body                From              To     Best   Height deg  Moon
        2027-04-23 00:20  C/1861 G1 Thatcher  2027-04-23 01:00  05:20  03:50          23   96%
        2027-05-09 06:52  1P/Halley           2027-05-09 02:20  05:30  05:30          46  down
        2027-08-13 02:51  109P/Swift-Tuttle   too low
        2027-10-25 13:10  1P/Halley           2027-10-26 00:00  02:30  02:30          32  down
        2027-10-25 13:10  1P/Halley           2027-10-26 02:40  04:00  03:50          37   18%
        2027-12-15 13:02  3200 Phaethon       2027-12-15 22:50  03:30  01:20          23   95%

        """,
    }
  })
}

test "a zone needs no site, and one that's behind UTC can have earlier dates" with scenarios {
  input = earth
    + mars
    + swift_tuttle
    + "comet 55P/Tempel-Tuttle q=0.976428 e=0.905553 i=162.4866 node=235.2710 peri=172.5003\n"
    + phaethon
  options = "--year 2027 --zone -07:00"
  with_tool(() => {
    expect run_command(options, input: input) == CommandResult {
      stdout: """
        Closest approaches (UTC-07:00)
        Body               Planet  Distance AU  From Sun AU  Leg       Earth passes  Day
        109P/Swift-Tuttle  Earth      0.000440        1.014  outbound  2027-08-12    224
        109P/Swift-Tuttle  Mars       0.353810        1.046  outbound
        55P/Tempel-Tuttle  Earth      0.008067        0.981  outbound  2027-11-17    321
        55P/Tempel-Tuttle  Mars       0.312434        1.281  outbound
        3200 Phaethon      Earth      0.019470        0.980  inbound   2027-12-14    348
        3200 Phaethon      Mars       0.137503        1.491  inbound

        Possible showers, within 0.1 AU of Earth's orbit (UTC-07:00)
        Date        Day  Body               Distance AU  RA deg  Dec deg  Speed km/s  Entry km/s
        2027-08-12  224  109P/Swift-Tuttle     0.000440    45.8     57.7        59.4        60.4
        2027-11-17  321  55P/Tempel-Tuttle     0.008067   153.4     21.8        70.8        71.7
        2027-12-14  348  3200 Phaethon         0.019470   114.6     32.7        33.8        35.6

        """,
    }
  })
}

test "a night's moments stay whole ten minutes of UTC in any zone" with scenarios {
  input = earth + swift_tuttle + phaethon
  options = "--year 2028 --site 27.7,85.3 --zone +5:45"
  with_tool(() => {
    expect run_command(options, input: input) == CommandResult {
      stdout: """
        Closest approaches (UTC+05:45)
        Body               Planet  Distance AU  From Sun AU  Leg       Earth passes  Day
        109P/Swift-Tuttle  Earth      0.000440        1.014  outbound  2028-08-12    225
        3200 Phaethon      Earth      0.019470        0.980  inbound   2028-12-14    349

        Possible showers, within 0.1 AU of Earth's orbit (UTC+05:45)
        Date        Day  Body               Distance AU  RA deg  Dec deg  Speed km/s  Entry km/s
        2028-08-12  225  109P/Swift-Tuttle     0.000440    45.8     57.7        59.4        60.4
        2028-12-14  349  3200 Phaethon         0.019470   114.6     32.7        33.8        35.6

        When to watch from 27.7,85.3 (UTC+05:45)
        Earth passes      Body               From              To     Best   Height deg  Moon
        2028-08-12 04:45  109P/Swift-Tuttle  2028-08-11 21:55  04:35  04:35          58   65%
        2028-12-14 14:56  3200 Phaethon      2028-12-14 19:45  05:45  02:05          85  down

        """,
    }
  })
}

test "the year begins at the zone's midnight, and showers are listed by its dates" with scenarios {
  input = earth
    + "comet Late q=0.99 e=0.7 i=70 node=20.3 peri=175\n"
    + "comet Early q=0.99 e=0.7 i=50 node=19.9 peri=175\n"
    + "comet Eve q=0.975 e=0.7 i=60 node=279.8 peri=175\n"
  options = "--year 2027 --zone +14"
  with_tool(() => {
    expect run_command(options, input: input) == CommandResult {
      stdout: """
        Closest approaches (UTC+14:00)
        Body   Planet  Distance AU  From Sun AU  Leg       Earth passes  Day
        Late   Earth      0.010309        0.992  outbound  2027-04-11    101
        Early  Earth      0.010192        0.992  outbound  2027-04-10    100
        Eve    Earth      0.006780        0.977  outbound  2027-01-01      1

        Possible showers, within 0.1 AU of Earth's orbit (UTC+14:00)
        Date        Day  Body   Distance AU  RA deg  Dec deg  Speed km/s  Entry km/s
        2027-01-01    1  Eve       0.006780   238.1     57.0        35.7        37.4
        2027-04-10  100  Early     0.010192   278.9     58.4        30.2        32.2
        2027-04-11  101  Late      0.010309   283.0     43.5        40.1        41.6

        """,
    }
  })
}

test "an offset of minus zero is plain UTC" with scenarios {
  input = earth + thatcher
  options = "--year 2027 --site 51.5,-0.1 --zone -00:00"
  with_tool(() => {
    expect run_command(options, input: input) == CommandResult {
      stdout: """
        Closest approaches
        Body                Planet  Distance AU  From Sun AU  Leg      Earth passes  Day
        C/1861 G1 Thatcher  Earth      0.002005        1.003  inbound  2027-04-22    112

        Possible showers, within 0.1 AU of Earth's orbit
        Date        Day  Body                Distance AU  RA deg  Dec deg  Speed km/s  Entry km/s
        2027-04-22  112  C/1861 G1 Thatcher     0.002005   272.0     33.5        47.1        48.4

        When to watch from 51.5,-0.1 (UTC)
        Earth passes      Body                From              To     Best   Height deg  Moon
        2027-04-22 14:20  C/1861 G1 Thatcher  2027-04-22 20:40  21:40  21:40          22  down
        2027-04-22 14:20  C/1861 G1 Thatcher  2027-04-22 21:50  03:20  03:20          70   94%

        """,
    }
  })
}

test "a table with no dates still names the zone's clock" with scenarios {
  input = mars + halley
  options = "--year 2027 --zone -3:30"
  with_tool(() => {
    expect run_command(options, input: input) == CommandResult {
      stdout: """
        Closest approaches (UTC-03:30)
        Body       Planet  Distance AU  From Sun AU  Leg      Earth passes  Day
        1P/Halley  Mars       0.061921        1.491  inbound

        No planet is named Earth, so there are no dates or showers.

        """,
    }
  })
}

test "the message that there are no showers doesn't name the zone's clock" with scenarios {
  with_tool(() => {
    expect run_command("earth halley --samples 64 --limit 0.05 --zone -7").stdout
      .ends_with("\n\nNo orbit comes within 0.05 AU of Earth's.\n")
  })
}

test "an offset of zero changes nothing, however it's written" with scenarios {
  options = "earth halley --samples 64" + each("", " --site -33.9,151.2")
  with_tool(() => {
    expect run_command("{options} --zone {each("+0", "-0", "+00:00")}") == run_command(options)
  })
}

fn set_clock(stamp: Str) {
  scenarios.move_clock((time.parse(stamp) else panic("it's a time")) - Clock.now())
}

test "this year is the one that the zone's clock shows" with scenarios {
  (now, offset, year) = each(
    ("2027-12-31T18:15:30Z", "+5:44", 2027),
    ("2027-12-31T18:15:30Z", "+5:45", 2028),
    ("2028-01-01T03:29:30Z", "-3:29", 2028),
    ("2028-01-01T03:29:30Z", "-3:30", 2027),
  )

  options = "earth halley --samples 64 --zone {offset}"
  with_tool(() => {
    set_clock(now)
    expect run_command(options).stdout.contains("outbound  {year}-05-")
  })
}

test "the year that has to suit a site is the one on the zone's clock" with scenarios {
  (now, offset, exit_code) =
    each(("2100-12-31T23:00:00Z", "+2", 2), ("2101-01-01T01:00:00Z", "-2", 0))
  with_tool(() => {
    set_clock(now)
    expect run_command("earth halley --samples 64 --site 0,0 --zone {offset}").exit_code
      == exit_code
  })
}

fn is_repeat_passage(row: Str, printed: Str) -> Bool {
  (_, some(cells)) = row.cut_text("-12-31  366") else return false
  not row.starts_with("Comet") and printed.contains("-01-01    1{cells}")
}

// Returns the rows of the first two tables but repeat passages, sorted, without their dates and
// Days.
fn undated_rows(printed: Str) -> List<Text> {
  rows =
    printed.lines().filter(line => line.contains("Comet") and not is_repeat_passage(line, printed))
  rows
    .map(row => row.words().filter(word => word.replace("-", "").to_int() is none).join(" "))
    .sorted()
}

test "a zone changes no distance, radiant or speed, and adds or drops only repeat passages" (
  seed: u32,
  zone: Zone,
  year: Year,
) with scenarios {
  var rng = random.new(seed)
  input = entered(crossings_around(year) + [comet("X", any_orbit(edit rng))])
    .replace("comet ", "comet Comet ")
  options = "--samples 64 --year {year} --limit {rng.float()}"
  with_tool(() => {
    in_utc = undated_rows(run_command(options, input: input).stdout)
    expect in_utc.size >= 17
    expect undated_rows(run_command("{options} --zone {zone}", input: input).stdout) == in_utc
  })
}
