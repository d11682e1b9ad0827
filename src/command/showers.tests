// The table of showers: its dates, its order, and the passages of a leap year.
import random
import time
import server/scenarios { CommandResult, run_command }
import ../calendar { Year }
import ../fixtures { comet, unit_circle }
import ../main { with_tool }
import ../model
import ../orbit { Orbit }
import ../zone { Zone }
import ./inputs { crossings_around, earth, entered, mars, thatcher }

test "dates are for the year that's asked for" with scenarios {
  with_tool(() => {
    expect run_command("earth halley --samples 64 --year 2028").stdout.contains("2028-05-08    129")
  })
}

test "a passage that the last allowed year misses is on the next New Year's Day" with scenarios {
  input = earth
    + "comet Late q=0.975 e=0.7 i=60 node=169.15 peri=175\n"
    + "comet Thatcher q=0.9207 e=0.983465 i=79.7733 node=31.8674 peri=213.4496\n"
  options = "--year 9998 --samples 64"
  with_tool(() => {
    expect run_command(options, input: input) == CommandResult {
      stdout: """
        Closest approaches
        Body      Planet  Distance AU  From Sun AU  Leg       Earth passes  Day
        Late      Earth      0.029936        0.977  outbound  9999-01-01      1
        Thatcher  Earth      0.002005        1.003  inbound   9998-08-11    223

        Possible showers, within 0.1 AU of Earth's orbit
        Date        Day  Body      Distance AU  RA deg  Dec deg  Speed km/s  Entry km/s
        9998-08-11  223  Thatcher     0.002005   272.0     33.5        47.1        48.4
        9999-01-01    1  Late         0.029936   270.6     83.1        35.5        37.2

        """,
    }
  })
}

test "showers are in order of date, and one with no direction says so" with scenarios {
  with_tool(() => {
    twin = earth.replace("planet Earth", "asteroid Twin")
    early = "comet Early q=1 e=0.5 i=40 node=120 peri=0\n"
    printed = run_command("earth halley - --samples 64", input: twin + early).stdout
    (_, some(showers)) = printed.cut_text("Entry km/s\n") else panic("there's a table of showers")
    expect showers.lines().size == 3 and showers.lines().is_sorted()
    expect showers.contains("Twin          0.000000       -        -         0.0        11.1")
  })
}

test "a far orbit widens the columns of both tables" with scenarios {
  input = earth
    + "comet Halley q=0.585978 e=0.967143 i=162.2627 node=58.4201 peri=111.3325\n"
    + "comet Thatcher q=0.9207 e=0.983465 i=79.7733 node=31.8674 peri=213.4496\n"
    + "comet Far q=12000 e=0.5 i=30 node=40 peri=50\n"
  options = "--year 2027 --limit 20000"
  with_tool(() => {
    expect run_command(options, input: input) == CommandResult {
      stdout: """
        Closest approaches
        Body      Planet   Distance AU  From Sun AU  Leg       Earth passes  Day
        Halley    Earth       0.063814        0.986  outbound  2027-05-08    128
        Halley    Earth       0.151296        1.029  inbound   2027-10-25    298
        Thatcher  Earth       0.002005        1.003  inbound   2027-04-22    112
        Thatcher  Earth       1.441253        1.442  outbound  2027-09-27    270
        Far       Earth   11999.091032    12000.000  inbound   2027-12-18    352

        Possible showers, within 20000 AU of Earth's orbit
        Date        Day  Body       Distance AU  RA deg  Dec deg  Speed km/s  Entry km/s
        2027-04-22  112  Thatcher      0.002005   272.0     33.5        47.1        48.4
        2027-05-08  128  Halley        0.063814   338.3      1.4        66.5        67.4
        2027-09-27  270  Thatcher      1.441253   165.2     25.9        36.2        37.9
        2027-10-25  298  Halley        0.151296    97.1     19.4        65.9        66.8
        2027-12-18  352  Far       11999.091032   176.1      1.5        30.0        31.9

        """,
    }
  })
}

test "the report says why it has no showers" with scenarios {
  with_tool(() => {
    expect run_command("earth halley --samples 64 --limit 0.05").stdout
      .ends_with("\n\nNo orbit comes within 0.05 AU of Earth's.\n")
    expect run_command("mars halley --samples 64").stdout
      .ends_with("\n\nNo planet is named Earth, so there are no dates or showers.\n")
  })
}

test "an asteroid that's named Earth gives no dates or showers" with scenarios {
  input = mars + "asteroid Earth a=1.000003 e=0.016711 i=0 node=0 peri=102.9377\n"
  options = "--year 2027 --limit 0.5 --site 51.5,-0.1"
  with_tool(() => {
    expect run_command(options, input: input) == CommandResult {
      stdout: """
        Closest approaches
        Body   Planet  Distance AU  From Sun AU  Leg      Earth passes  Day
        Earth  Mars       0.372701        1.011  inbound

        No planet is named Earth, so there are no dates or showers.

        """,
    }
  })
}

const new_years_comet = "comet N q=0.975 e=0.7 i=60 node=280 peri=175\n"

test "a shower that Earth passes twice in a leap year is listed twice, with each night"
    with scenarios {
  input = earth + new_years_comet + thatcher
  with_tool(() => {
    expect run_command("--year 2028 --site 50,0", input: input) == CommandResult {
      stdout: """
        Closest approaches
        Body                Planet  Distance AU  From Sun AU  Leg       Earth passes  Day
        N                   Earth      0.006777        0.977  outbound  2028-01-01      1
        C/1861 G1 Thatcher  Earth      0.002005        1.003  inbound   2028-04-21    112

        Possible showers, within 0.1 AU of Earth's orbit
        Date        Day  Body                Distance AU  RA deg  Dec deg  Speed km/s  Entry km/s
        2028-01-01    1  N                      0.006777   238.2     57.0        35.7        37.4
        2028-04-21  112  C/1861 G1 Thatcher     0.002005   272.0     33.5        47.1        48.4
        2028-12-31  366  N                      0.006777   238.2     57.0        35.7        37.4

        When to watch from 50,0 (UTC)
        Earth passes      Body                From              To     Best   Height deg  Moon
        2028-01-01 07:32  N                   2027-12-31 17:30  20:00  17:30          26   13%
        2028-01-01 07:32  N                   2027-12-31 20:10  06:30  06:30          65  down
        2028-04-21 20:29  C/1861 G1 Thatcher  2028-04-21 20:30  03:30  03:20          72  down
        2028-12-31 13:41  N                   2028-12-31 17:30  06:30  06:30          66  100%

        """,
    }
  })
}

test "a shower is listed twice in a leap year on a clock that's behind UTC" with scenarios {
  input = earth + "comet N q=0.975 e=0.7 i=60 node=280.4 peri=175\n"
  options = "--year 2028 --site 47.6,-122.3 --zone -8"
  with_tool(() => {
    expect run_command(options, input: input) == CommandResult {
      stdout: """
        Closest approaches (UTC-08:00)
        Body  Planet  Distance AU  From Sun AU  Leg       Earth passes  Day
        N     Earth      0.006772        0.977  outbound  2028-01-01      1

        Possible showers, within 0.1 AU of Earth's orbit (UTC-08:00)
        Date        Day  Body  Distance AU  RA deg  Dec deg  Speed km/s  Entry km/s
        2028-01-01    1  N        0.006772   238.4     56.9        35.7        37.4
        2028-12-31  366  N        0.006772   238.4     56.9        35.7        37.4

        When to watch from 47.6,-122.3 (UTC-08:00)
        Earth passes      Body  From              To     Best   Height deg  Moon
        2028-01-01 08:57  N     2027-12-31 17:50  20:40  17:50          23   16%
        2028-01-01 08:57  N     2027-12-31 20:50  06:40  06:40          64  down
        2028-12-31 15:06  N     2028-12-31 17:50  06:40  06:40          65   99%

        """,
    }
  })
}

test "a repeat passage has to be a shower's and in the zone's year, and takes its usual place"
    with scenarios {
  input = earth
    + "comet Early q=0.97 e=0.8 i=70 node=279.1 peri=176\n"
    + new_years_comet
    + "comet Late q=0.98 e=0.6 i=50 node=279.2 peri=182\n"
    + "comet Once q=0.975 e=0.7 i=60 node=280.1 peri=175\n"
    + "comet Far q=0.8 e=0.7 i=80 node=279.8 peri=180\n"
  with_tool(() => {
    expect run_command("--year 2028 --zone +10", input: input) == CommandResult {
      stdout: """
        Closest approaches (UTC+10:00)
        Body   Planet  Distance AU  From Sun AU  Leg       Earth passes  Day
        Early  Earth      0.012270        0.971  outbound  2028-12-31    366
        N      Earth      0.006777        0.977  outbound  2028-01-01      1
        Late   Earth      0.003102        0.980  inbound   2028-12-31    366
        Once   Earth      0.006776        0.977  outbound  2028-01-01      1
        Far    Earth      0.183316        0.800  outbound  2028-01-01      1

        Possible showers, within 0.1 AU of Earth's orbit (UTC+10:00)
        Date        Day  Body   Distance AU  RA deg  Dec deg  Speed km/s  Entry km/s
        2028-01-01    1  N         0.006777   238.2     57.0        35.7        37.4
        2028-01-01    1  Once      0.006776   238.2     57.0        35.7        37.4
        2028-12-31  366  Early     0.012270   229.4     53.6        41.5        43.0
        2028-12-31  366  N         0.006777   238.2     57.0        35.7        37.4
        2028-12-31  366  Late      0.003102   244.1     63.3        29.7        31.7

        """,
    }
  })
}

// The model's Earth goes through the year a day at a time.
fn expect_each_passage_once(printed: Str, name: Str, longitude: F64, year: Year, zone: Zone) {
  anomaly = longitude.to_radians()
  slack = model.slack_in_days(year)
  rows = printed.lines().filter(line => line.words().get(2) == name)
  for date in calendar.new_years_day(year).through(time.Date { year, month: 12, day: 31 }) {
    day = model.julian_date(year, date.month, date.day) - F64(zone.minutes_ahead) / 1440.0
    surely = model.passes(unit_circle, anomaly, day + slack, day + 1.0 - slack)
    perhaps = model.passes(unit_circle, anomaly, day - slack, day + 1.0 + slack)
    listed = rows.count(row => row.starts_with("{date}"))
    expect (if surely { 1 } else { 0 }) <= listed <= (if perhaps { 1 } else { 0 })
  }

  expect rows[1..].all(row => row.starts_with(year.zero_pad(4)))
}

test "each time that Earth passes a shower in my year is listed, once" (
  seed: u32,
  drawn: Year,
  zone: Zone,
) with scenarios {
  var rng = random.new(seed)

  // Nearly every fourth year is a leap year. One comet is anywhere, and the rest are near New Year.
  year = each(drawn, max(drawn - drawn % 4, 4))
  anywhere = comet("X", Orbit {
    perihelion: 1.0,
    eccentricity: 0.7,
    inclination: 60.0,
    node: 360.0 * rng.float(),
  })

  bodies = crossings_around(year) + [anywhere]
  with_tool(() => {
    printed = run_command("--samples 64 --year {year} --zone {zone}", input: entered(bodies)).stdout
    for body in bodies[1..] {
      expect_each_passage_once(printed, body.name, body.orbit.node, year, zone)
    }
  })
}
