import math { pi }
import ./fixtures { earth }

fn date_at(longitude: F64, year: Year) -> Text {
  true_anomaly = (longitude - earth.argument).to_radians()
  e = earth.eccentricity
  anomaly = 2.0 * (((1.0 - e) / (1.0 + e)).sqrt() * (true_anomaly / 2.0).tan()).atan()
  "{passing_date(earth, anomaly, year)}"
}

// The equinoxes and solstices of 2000 were at 07:35, 01:48, 17:27 and 13:37 UTC. Earth goes about
// 0.04 degrees in an hour.
test date_at {
  180.0, 2000 => "2000-03-20"
  270.0, 2000 => "2000-06-21"
  0.0, 2000   => "2000-09-22"
  90.0, 2000  => "2000-12-21"
  269.9, 2000 => "2000-06-20"
  0.23, 2000  => "2000-09-22"
  0.3, 2000   => "2000-09-23"
}

test "a place that Earth misses in a common year gets the next New Year's Day" {
  expect date_at(99.7, 2001) == "2001-12-31"
  expect date_at(100.5, 2001) == "2002-01-01"
  expect date_at(100.7, 2001) == "2001-01-01"
}

test "going round the orbit visits every day of the year in order, and only those" (year: Year) {
  dates = List.filled_by(4000, i => passing_date(earth, F64(i) * pi / 2000.0, year))
  days = dates.map(date => time.days_between(new_years_day(year), date))
  expect Set.of(days) == Set.of(List.filled_by(366, day => day))
  expect List.filled_by(4000, i => i).count(i => days[(i + 1) % 4000] < days[i]) == 1
}
