// When Earth is at a given place on its orbit.
import time { Date }
import ./orbit { Orbit }
import ./zone { Zone, utc }

// The calendar ends with 9999, and a passage can fall on the next New Year's Day.
pub type Year = Int where 1 <= it <= 9998

// A whole minute of UTC, counted from the start of 1970.
pub type Minute = Int

pub const minutes_per_day = 1440

// An ellipse doesn't say where a body is on it, so these come from the real Earth. They're its mean
// longitude in degrees as 2000 began, in UTC, and the days that it takes to go once round.
const longitude_in_2000 = 99.9725
const sidereal_year = 365.256363

// A passage is at most this many days after New Year's Day.
pub const latest_day = 365

// Returns the first minute, from the start of the zone's year on, in which Earth is at this
// anomaly. An orbit takes six hours more than a common year, so that can be January 1 of the next.
pub fn passing_minute(earth: Orbit, anomaly: F64, year: Year, zone: Zone) -> Minute {
  // The tables of showers go through just these days, and would drop a passage on any other.
  claim 0 <= result - start_of(new_years_day(year), zone) < (latest_day + 1) * 24 * 60

  start_of(new_years_day(year), utc) + first_passage(days_into_year(earth, anomaly, year), zone)
}

// Returns the minute of the repeat passage, when Earth is there again an orbit later, if that's
// still in the zone's year. Only a leap year is long enough.
pub fn repeat_passing_minute(earth: Orbit, anomaly: F64, year: Year, zone: Zone) -> Minute? {
  claim if result is some(minute) {
    0 <= minute - start_of(new_years_day(year), zone) < (latest_day + 1) * 24 * 60
  }

  days = days_into_year(earth, anomaly, year)
  year_length = Date { year, month: 12, day: 31 }.day_of_year()
  start_of(new_years_day(year), utc) + try repeat_passage(days, zone, year_length)
}

// Returns the days from UTC's New Year until Earth is first at this anomaly.
fn days_into_year(earth: Orbit, anomaly: F64, year: Year) -> F64 {
  mean_anomaly = anomaly - earth.eccentricity * anomaly.sin()
  mean_longitude = earth.node + earth.argument + mean_anomaly.to_degrees()
  days_into_2000 = (mean_longitude - longitude_in_2000) / 360.0 * sidereal_year

  years_start = F64(time.days_between(new_years_day(2000), new_years_day(year)))
  (days_into_2000 - years_start).floor_mod(sidereal_year)
}

// Given the days from UTC's New Year to its first passage, returns the minutes from then to the
// zone's first, which can be an orbit earlier or later. The zone only chooses among the three, so
// that rounding can't put one passage in different minutes for two members.
fn first_passage(days: F64, zone: Zone) -> Int {
  require 0.0 <= days <= sidereal_year

  claim 0 <= result + zone.minutes_ahead < 366 * 24 * 60

  zones_new_year = -zone.minutes_ahead
  earlier = whole_minutes(days - sidereal_year)
  if earlier >= zones_new_year { return earlier }
  same = whole_minutes(days)
  if same >= zones_new_year { same } else { whole_minutes(days + sidereal_year) }
}

// Returns the minutes from UTC's New Year to the zone's repeat passage, if it has one in a year of
// this many days.
fn repeat_passage(days: F64, zone: Zone, year_length: Int) -> Int? {
  require 0.0 <= days <= sidereal_year, year_length <= 366

  // It's in the year, and a whole orbit after the first, so no passage is given twice.
  // An orbit takes 525,969.16 minutes, and each passage is rounded down to a whole one.
  claim if result is some(minute) {
    is_in_year(minute, zone, year_length)
      and 525_968 <= minute - first_passage(days, zone) <= 525_971
  }

  // No passage in the year is lost. No zone's year reaches farther than an orbit either way.
  claim every passage in [days - sidereal_year, days, days + sidereal_year] {
    if whole_minutes(passage) returns minute {
      not is_in_year(minute, zone, year_length)
        or minute == first_passage(days, zone)
        or result == minute
    }
  }

  first = first_passage(days, zone)
  same = whole_minutes(days)
  next = if same > first { same } else { whole_minutes(days + sidereal_year) }
  if first < next < year_length * minutes_per_day - zone.minutes_ahead { next } else { none }
}

// The minute is counted from UTC's New Year.
spec fn is_in_year(minute: Int, zone: Zone, year_length: Int) -> Bool {
  0 <= minute + zone.minutes_ahead < year_length * 24 * 60
}

fn whole_minutes(days: F64) -> Int {
  claim if days.abs() <= 1000.0 { -1.001 <= F64(result) - 1440.0 * days <= 0.001 }

  whole_days = days.floor().to_int() else panic("the anomaly is a finite number")
  minutes = ((days - F64(whole_days)) * F64(minutes_per_day)).floor()
  whole_days * minutes_per_day
    + (minutes.to_int(0, minutes_per_day - 1) else panic("it's less than a day"))
}

// No member is told of a passage that's in my year and earlier than mine. So two members get the
// very same minute, unless one's passage comes before the other's New Year.
pub proof fn no_zone_has_an_earlier_passage(
  earth: Orbit,
  anomaly: F64,
  year: Year,
  mine: Zone,
  other: Zone,
) {
  claim if passing_minute(earth, anomaly, year, mine) returns my_minute {
    if passing_minute(earth, anomaly, year, other) returns their_minute {
      their_minute < start_of(new_years_day(year), mine) or my_minute <= their_minute
    }
  }
}

pub fn start_of(date: Date, zone: Zone) -> Minute {
  date.day_number() * minutes_per_day - zone.minutes_ahead
}

pub fn date_of(minute: Minute, zone: Zone) -> Date {
  claim start_of(result, zone) <= minute < start_of(result, zone) + 24 * 60

  Date.from_day_number((minute + zone.minutes_ahead).floor_div(minutes_per_day))
}

pub fn new_years_day(year: Year) -> Date { Date { year, month: 1, day: 1 } }
