import time
import ./fixtures { site_at }
import ./outlook { Run }

fn minute_at(utc: Str) -> Minute {
  (time.parse("{utc}:00Z") else panic("it's a time")).seconds() / 60
}

test "a night begins with the first whole ten minutes from the last local noon on" {
  (longitude, passage, first) = each(
    ("0", "2027-06-01T12:00", "2027-06-01T12:00"),
    ("0", "2027-06-01T11:59", "2027-05-31T12:00"),
    ("-1e-20", "2027-06-01T12:00", "2027-05-31T12:10"),
    ("-0.1", "2027-06-01T12:01", "2027-06-01T12:10"),
    ("0.1", "2027-06-01T11:59", "2027-05-31T12:00"),
    ("0.25", "2027-06-01T11:59", "2027-06-01T12:00"),
    ("2.49", "2027-06-01T20:00", "2027-06-01T12:00"),
    ("2.5", "2027-06-01T20:00", "2027-06-01T11:50"),
    ("180", "2027-06-01T00:00", "2027-06-01T00:00"),
    ("-180", "2027-06-01T23:59", "2027-06-01T00:00"),
    ("151.2", "1900-01-01T01:55", "1899-12-31T02:00"),
    ("151.2", "1900-01-01T01:56", "1900-01-01T02:00"),
  )

  expect first_moment(site_at("0,{longitude}"), minute_at(passage)) == minute_at(first)
}

// Through a polar winter's night, with the Moon down throughout.
fn at_a_pole(latitude: Str, utc: Str, declination: F64, horizon: Horizon) -> Outlook {
  night = Night(site_at("{latitude},17"), minute_at(utc))
  night.outlook(Radiant { right_ascension: 114.6, declination }, horizon)
}

test "at a pole, a radiant that's exactly at the horizon is good all night, and halves round up" {
  (latitude, utc, sign) = each(("90", "2027-12-27T12:00", 1.0), ("-90", "2027-06-04T12:00", -1.0))
  for tenths in 0..=900 {
    height = F64(tenths) / 10.0
    expect at_a_pole(latitude, utc, sign * height, height)
      == :runs([Run { from: 0, to: 143, best: 0, height: (tenths + 5) / 10 }])
  }
}

test "at a pole, a radiant that's a thousandth of a degree below the horizon is too low" {
  height = each(0.0, 10.0, 33.5, 89.9)
  expect at_a_pole("90", "2027-12-27T12:00", height, height + 0.001) == :blocked(:too_low)
}

test "a radiant at the pole of the sky keeps the site's latitude as its height" {
  (latitude, height) = each((0.0, 0), (10.0, 10), (51.5, 52), (62.5, 63))
  night = Night(site_at("{latitude},0"), minute_at("2027-12-27T12:00"))
  found = night.outlook(Radiant { right_ascension: 33.3, declination: 90.0 }, latitude)
  expect found is :runs(runs)
    and runs.all(run => run.height == height and run.best == run.from)
    and runs.sum(run => run.to - run.from + 1) == night.skies.count(above => above.is_dark)
}

expect Night(site_at("0,0"), 0).outlook(none, 0.0) == :blocked(:no_radiant)
