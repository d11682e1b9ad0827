// These set the formulas beside the real sky.
import time
import ./fixtures { site_at }

fn sky_at(place: Str, utc: Str) -> Sky {
  moment = time.parse("{utc}:00Z") else panic("it's a time")
  Sky(site_at(place), moment.seconds() / 60)
}

fn is_dark(place: Str, utc: Str) -> Bool { sky_at(place, utc).is_dark }

// At midsummer, London's nautical twilight ends near 22:23 UTC and Sydney's near 10:11.
test is_dark {
  "51.5,-0.1", "2027-06-21T22:18"   => false
  "51.5,-0.1", "2027-06-21T22:28"   => true
  "-33.9,151.2", "2027-12-21T10:06" => false
  "-33.9,151.2", "2027-12-21T10:16" => true
  "90,0", "1900-12-21T12:00"        => true
  "-90,0", "1900-12-21T12:00"       => false
}

test "the Moon is new and up at an eclipse of the Sun" {
  (place, utc) = each(("25.5,33.2", "2027-08-02T10:07"), ("4.4,-16.7", "1919-05-29T13:08"))
  sky = sky_at(place, utc)
  expect sky.is_moon_up and not sky.is_dark and sky.moon_lit < 1e-4
}

test "the Moon is full at an eclipse of its own, and up only on the night side" {
  (night, day) =
    (sky_at("51.5,-0.1", "2000-01-21T04:44"), sky_at("-33.9,151.2", "2000-01-21T04:44"))
  expect night.is_moon_up and night.is_dark and night.moon_lit > 1.0 - 1e-4
  expect not day.is_moon_up and not day.is_dark
}

// Sidereal time at Greenwich was 6h 39m 52s as 2000 began.
test "the zenith is at the sidereal time and the site's latitude" {
  expect sky_at("40,-30", "2000-01-01T00:00").zenith.dot(toward(99.968 - 30.0, 40.0)) > 1.0 - 1e-10
}
