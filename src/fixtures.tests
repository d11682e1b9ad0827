// Orbits that several modules' tests use.
import random
import ./orbit { Orbit }

pub const earth = Orbit { perihelion: 0.98329134, eccentricity: 0.01671123, argument: 102.93768 }

pub const halley = Orbit {
  perihelion: 0.585978,
  eccentricity: 0.967143,
  inclination: 162.2627,
  node: 58.4201,
  argument: 111.3325,
}

// Returns an orbit that comes near Earth's distance from the Sun. The awkward ones are common:
// circles, very long ellipses, and orbits that lie in the ecliptic or almost do.
pub fn any_orbit(edit rng: random.Rng) -> Orbit {
  Orbit {
    perihelion: 0.02 + 1.5 * rng.float(),
    eccentricity: match rng.below(6) {
      0 => 0.0
      1 => 0.1 * rng.float()
      2 => 1.0 - 10.0.pow(-1.0 - 5.0 * rng.float())
      else => 0.95 * rng.float()
    },
    inclination: match rng.below(6) {
      0 => 0.0
      1 => 180.0
      2 => rng.float()
      else => 180.0 * rng.float()
    },
    node: 360.0 * rng.float(),
    argument: 360.0 * rng.float(),
  }
}
