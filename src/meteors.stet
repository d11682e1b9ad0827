// How dust that follows an orbit would look from Earth.
import ./decimals { meteor_places }
import ./orbit { Vector }

// The tilt of Earth's equator to the ecliptic at J2000, in degrees.
const obliquity = 23.4392911

// Earth's escape speed at 100 km up, where meteors begin to glow. All speeds are in km/s.
const escape_speed = 11.1

// Dust that drifts more slowly than this keeps pace with Earth, and its direction is only rounding.
const least_speed = 0.001

// The place in the sky that meteors come from, in degrees, for the equinox of J2000.
pub data Radiant { right_ascension: F64, declination: F64 }

pub data Meteors {
  radiant: Radiant?,
  speed: F64,        // relative to Earth, before its gravity acts
  entry_speed: F64,  // at the top of the air
}

pub fn Meteors.new(dust_velocity: Vector, earth_velocity: Vector) -> Meteors {
  source = earth_velocity - dust_velocity
  speed = source.length()
  Meteors {
    radiant: if speed < least_speed { none } else { Radiant.toward(source) },
    speed,
    entry_speed: speed.hypot(escape_speed),
  }
}

// Whether these would be printed the same after any mix of two small changes, forward or back. Each
// of `nudged` has had one of the changes.
pub fn Meteors.is_settled(self, nudged: [Meteors; 2]) -> Bool {
  numbers = @numbers() else return false
  one = nudged[0].numbers() else return false
  other = nudged[1].numbers() else return false
  @speed > 100.0 * least_speed and every index, x in numbers {
    decimals.is_settled(x, (one[index] - x).abs() + (other[index] - x).abs() + 1e-9, meteor_places)
  }
}

fn Meteors.numbers(self) -> [F64; 4]? {
  radiant = try @radiant
  [radiant.right_ascension, radiant.declination, @speed, @entry_speed]
}

fn Radiant.toward(direction: Vector) -> Radiant {
  tilt = obliquity.to_radians()
  east = direction.y * tilt.cos() - direction.z * tilt.sin()
  north = direction.y * tilt.sin() + direction.z * tilt.cos()
  Radiant {
    right_ascension: east.atan2(direction.x).to_degrees().floor_mod(360.0),
    declination: north.atan2(direction.x.hypot(east)).to_degrees(),
  }
}
