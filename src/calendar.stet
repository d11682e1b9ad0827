// When Earth is at a given place on its orbit.
import time { Date }
import ./orbit { Orbit }

// The calendar ends with 9999, and a passage can fall on the next New Year's Day.
pub type Year = Int where 1 <= it <= 9998

// A whole minute of UTC, counted from the start of 1970.
pub type Minute = Int

pub const minutes_per_day = 1440

// An ellipse doesn't say where a body is on it, so these come from the real Earth. They're its mean
// longitude in degrees as 2000 began, in UTC, and the days that it takes to go once round.
const longitude_in_2000 = 99.9725
const sidereal_year = 365.256363

// A passage is at most this many days after New Year's Day.
pub const latest_day = 365

// Returns the first minute, from the start of the year on, in which Earth is at this anomaly. An
// orbit takes six hours more than a common year, so that can be January 1 of the next.
pub fn passing_minute(earth: Orbit, anomaly: F64, year: Year) -> Minute {
  mean_anomaly = anomaly - earth.eccentricity * anomaly.sin()
  mean_longitude = earth.node + earth.argument + mean_anomaly.to_degrees()
  days_into_2000 = (mean_longitude - longitude_in_2000) / 360.0 * sidereal_year

  years_start = F64(time.days_between(new_years_day(2000), new_years_day(year)))
  days_into_year = (days_into_2000 - years_start).floor_mod(sidereal_year)
  whole_days =
    days_into_year.floor().to_int(0, latest_day) else panic("the anomaly is a finite number")
  minutes = ((days_into_year - F64(whole_days)) * F64(minutes_per_day)).floor()
  start_of(new_years_day(year))
    + whole_days * minutes_per_day
    + (minutes.to_int(0, minutes_per_day - 1) else panic("it's less than a day"))
}

pub fn start_of(date: Date) -> Minute { date.day_number() * minutes_per_day }

pub fn date_of(minute: Minute) -> Date {
  claim start_of(result) <= minute < start_of(result) + 24 * 60

  Date.from_day_number(minute.floor_div(minutes_per_day))
}

pub fn new_years_day(year: Year) -> Date { Date { year, month: 1, day: 1 } }
