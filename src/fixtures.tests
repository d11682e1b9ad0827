// The orbits and small helpers that several modules' tests use.
import random
import ./catalog { Body }
import ./orbit { Orbit }
import ./outline { Outline, Walk }
import ./samples { Samples }
import ./sieve
import ./site { Site }

pub const unit_circle = Orbit { perihelion: 1.0 }

pub const earth = Orbit { perihelion: 0.98329134, eccentricity: 0.01671123, argument: 102.93768 }

pub const halley = Orbit {
  perihelion: 0.585978,
  eccentricity: 0.967143,
  inclination: 162.2627,
  node: 58.4201,
  argument: 111.3325,
}

pub const planet_earth = Body { kind: :planet, name: "Earth", orbit: earth }

pub fn comet(name: Str, orbit: Orbit) -> Body { Body { kind: :comet, name, orbit } }

// Returns the orbit, made round enough to give the quick search's columns if it isn't already.
pub fn rounder(orbit: Orbit) -> Orbit {
  Orbit { ..orbit, eccentricity: min(orbit.eccentricity, sieve.max_eccentricity) }
}

pub fn sampled(orbit: Orbit, density: Int = 256) -> Samples { Samples(orbit, density) }

pub fn outline_of(orbit: Orbit, density: Int = 64) -> Outline { Walk([orbit], density).outline(0) }

pub fn site_at(place: Str) -> Site { Site.read(place) else panic("it's a site") }

// Returns an orbit that comes near Earth's distance from the Sun. The awkward ones are common:
// circles, very long ellipses, and orbits that lie in the ecliptic or almost do.
pub fn any_orbit(edit rng: random.Rng) -> Orbit {
  Orbit {
    perihelion: 0.02 + 1.5 * rng.float(),
    eccentricity: match rng.below(6) {
      0 => 0.0
      1 => 0.1 * rng.float()
      2 => 1.0 - 10.0.pow(-1.0 - 5.0 * rng.float())
      else => 0.95 * rng.float()
    },
    inclination: match rng.below(6) {
      0 => 0.0
      1 => 180.0
      2 => rng.float()
      else => 180.0 * rng.float()
    },
    node: 360.0 * rng.float(),
    argument: 360.0 * rng.float(),
  }
}

// The model can't tell a level floor from many minima, so its orbits are never quite circles.
pub fn any_ellipse(edit rng: random.Rng) -> Orbit {
  drawn = any_orbit(edit rng)
  Orbit { ..drawn, eccentricity: max(drawn.eccentricity, 0.001 + 0.01 * rng.float()) }
}

// Returns an orbit that runs beside this one, as a fragment's does. Two such have up to four
// minima.
pub fn any_neighbor(edit rng: random.Rng, orbit: Orbit) -> Orbit {
  change = 10.0.pow(-2.5 * rng.float())
  Orbit {
    perihelion: orbit.perihelion * (1.0 + change * (rng.float() - 0.5)),
    eccentricity: orbit.eccentricity * (1.0 - 0.5 * change * rng.float()),
    inclination: orbit.inclination - 20.0 * change * rng.float(),
    node: orbit.node - 40.0 * change * rng.float(),
    argument: orbit.argument - 40.0 * change * rng.float(),
  }
}
