// The sky over a site, by the simple formulas that the members have agreed on. It's seen from
// Earth's center, without refraction or precession, and owes nothing to the ellipse that was
// entered for Earth. Angles are in degrees.
import vectors { vec3 }
import ./calendar { Minute, minutes_per_day }
import ./orbit { Vector }
import ./site { Site }
import ./zone

// The years that the formulas may be used for.
pub const first_year = 1900
pub const last_year = 2100

// The formulas count days from 2000-01-01 12:00 UTC.
const epoch = calendar.start_of(calendar.new_years_day(2000), zone.utc) + 12 * 60

const ecliptic_tilt = 23.439

// It's dark if the Sun is this high, or lower.
const dark_sun_height = -12.0

pub data Sky {
  zenith: Vector,  // as `toward` gives it for a right ascension and a declination
  is_dark: Bool,
  is_moon_up: Bool,
  moon_lit: F64,  // from 0 to 1
}

pub fn Sky.new(site: Site, minute: Minute) -> Sky {
  days = F64(minute - epoch) / F64(minutes_per_day)
  sidereal_time = 280.461 + 360.98564737 * days + site.longitude
  zenith = toward(sidereal_time, site.latitude)
  (sun, moon) = (toward_sun(days), toward_moon(days))
  Sky {
    zenith,
    is_dark: zenith.dot(sun) <= sine(dark_sun_height),
    is_moon_up: zenith.dot(moon) > 0.0,
    moon_lit: (1.0 - sun.dot(moon)) / 2.0,
  }
}

fn toward_sun(days: F64) -> Vector {
  anomaly = 357.528 + 0.9856003 * days
  longitude = 280.46 + 0.9856474 * days + 1.915 * sine(anomaly) + 0.02 * sine(2.0 * anomaly)
  from_ecliptic(toward(longitude, 0.0))
}

fn toward_moon(days: F64) -> Vector {
  anomaly = 134.963 + 13.064993 * days
  elongation = 297.85 + 12.190749 * days
  longitude = 218.316
    + 13.176396 * days
    + 6.289 * sine(anomaly)
    + 1.274 * sine(2.0 * elongation - anomaly)
    + 0.658 * sine(2.0 * elongation)
  from_ecliptic(toward(longitude, 5.128 * sine(93.272 + 13.22935 * days)))
}

// Returns a unit vector. Its dot product with the zenith is the sine of its height.
pub fn toward(longitude: F64, latitude: F64) -> Vector {
  across = cosine(latitude)
  vec3(across * cosine(longitude), across * sine(longitude), sine(latitude))
}

fn from_ecliptic(direction: Vector) -> Vector {
  (sin, cos) = (sine(ecliptic_tilt), cosine(ecliptic_tilt))
  vec3(direction.x, direction.y * cos - direction.z * sin, direction.y * sin + direction.z * cos)
}

pub fn sine(degrees: F64) -> F64 { degrees.to_radians().sin() }

fn cosine(degrees: F64) -> F64 { degrees.to_radians().cos() }
