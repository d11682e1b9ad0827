import math { pi }
import ./fixtures { earth }

fn passing_date(home: Orbit, anomaly: F64, year: Year, zone: Zone) -> Date {
  date_of(passing_minute(home, anomaly, year, zone), zone)
}

fn date_at(longitude: F64, year: Year) -> Text {
  true_anomaly = (longitude - earth.argument).to_radians()
  e = earth.eccentricity
  anomaly = 2.0 * (((1.0 - e) / (1.0 + e)).sqrt() * (true_anomaly / 2.0).tan()).atan()
  "{passing_date(earth, anomaly, year, utc)}"
}

// The equinoxes and solstices of 2000 were at 07:35, 01:48, 17:27 and 13:37 UTC. Earth goes about
// 0.04 degrees in an hour.
test date_at {
  180.0, 2000 => "2000-03-20"
  270.0, 2000 => "2000-06-21"
  0.0, 2000   => "2000-09-22"
  90.0, 2000  => "2000-12-21"
  269.9, 2000 => "2000-06-20"
  0.23, 2000  => "2000-09-22"
  0.3, 2000   => "2000-09-23"
}

test "a place that Earth misses in a common year gets the next New Year's Day" {
  expect date_at(99.7, 2001) == "2001-12-31"
  expect date_at(100.5, 2001) == "2002-01-01"
  expect date_at(100.7, 2001) == "2001-01-01"
}

test "going round the orbit visits every day of the year in order, and only those" (
  year: Year,
  drawn: Zone,
) {
  zone = each(utc, drawn)
  dates = List.filled_by(4000, i => passing_date(earth, F64(i) * pi / 2000.0, year, zone))
  days = dates.map(date => time.days_between(new_years_day(year), date))
  expect Set.of(days) == Set.of(List.filled_by(366, day => day))
  expect List.filled_by(4000, i => i).count(i => days[(i + 1) % 4000] < days[i]) == 1
}

// On this circle, Earth is at anomaly 0 as 2000 begins.
const circle = Orbit { perihelion: 1.0, argument: longitude_in_2000 }

fn anomaly_after(minutes: F64) -> F64 { 2.0 * pi * minutes / (1440.0 * sidereal_year) }

test "a passage is rounded down to its minute, so that it stays on its date" {
  (minutes, expected, date) = each(
    (0.01, 0, "2000-01-01"),
    (0.99, 0, "2000-01-01"),
    (1439.9999, 1439, "2000-01-01"),
    (1440.0001, 1440, "2000-01-02"),
    (-0.01, 525_969, "2000-12-31"),
  )

  minute = passing_minute(circle, anomaly_after(minutes), 2000, utc)
  expect minute - start_of(new_years_day(2000), utc) == expected
  expect "{date_of(minute, utc)}" == date
}

test "the last instant before midnight is still in the day's last minute" {
  expect (1.0.nextafter(0.0) * F64(minutes_per_day)).floor() == 1439.0
}

expect "{date_of(-1, utc)}" == "1969-12-31"

// An orbit takes 525,969.16 minutes. All the minutes here are counted from UTC's New Year.
test "a zone's year and its days begin at its own midnight" {
  (minutes_ahead, minutes, expected, date) = each(
    (840, -839.99, -840, "2000-01-01"),
    (840, -840.01, 525_129, "2000-12-31"),
    (840, 599.99, 599, "2000-01-01"),
    (840, 600.01, 600, "2000-01-02"),
    (-720, 720.01, 720, "2000-01-01"),
    (-720, 719.99, 526_689, "2000-12-31"),
    (1, -0.01, -1, "2000-01-01"),
    (-1, 0.99, 525_970, "2000-12-31"),
  )

  zone = Zone { minutes_ahead }
  minute = passing_minute(circle, anomaly_after(minutes), 2000, zone)
  expect minute - start_of(new_years_day(2000), utc) == expected
  expect "{date_of(minute, zone)}" == date
}

test "the first and last instants of UTC's orbit are in the right minutes on either side" {
  last = sidereal_year.nextafter(0.0)
  zones = [Zone { minutes_ahead: -1 }, utc, Zone { minutes_ahead: 1 }]
  expect zones.map(zone => first_passage(0.0, zone)) == [525_969, 0, 0]
  expect zones.map(zone => first_passage(last, zone)) == [525_969, 525_969, -1]
}

// A leap year has 527,040 minutes, which is 1,070.84 more than an orbit takes.
test "a repeat passage is an orbit after the first, and before the zone's next New Year" {
  (minutes_ahead, minutes, expected) = each(
    (0, 0.01, some(525_969)),
    (0, 0.83, some(525_969)),
    (0, 0.85, some(525_970)),
    (0, 1070.83, some(527_039)),
    (0, 1070.85, none),
    (0, -0.01, none),
    (840, -839.99, some(525_129)),
    (840, -840.01, none),
    (840, 230.83, some(526_199)),
    (840, 230.85, none),
    (-720, 719.99, none),
    (-720, 720.01, some(526_689)),
    (-720, 1790.83, some(527_759)),
    (-720, 1790.85, none),
  )

  repeat = repeat_passing_minute(circle, anomaly_after(minutes), 2000, Zone { minutes_ahead })
  expect repeat.map(minute => minute - start_of(new_years_day(2000), utc)) == expected
}

test "only a leap year has repeat passages, and they're on its last day" (zone: Zone) {
  (year, is_leap) =
    each((1, false), (1900, false), (2000, true), (2027, false), (2028, true), (9998, false))
  repeats = List
    .filled_by(4000, i => F64(i) * pi / 2000.0)
    .filter_map(anomaly => repeat_passing_minute(earth, anomaly, year, zone))
  expect repeats.is_empty() != is_leap
  expect every minute in repeats { date_of(minute, zone) == Date { year, month: 12, day: 31 } }
}
