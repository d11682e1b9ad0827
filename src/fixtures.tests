// The orbits and small helpers that several modules' tests use.
import ./catalog { Body, Catalog }
import ./orbit { Orbit }
import ./outline { Outline, Walk }
import ./samples { Samples }
import ./sieve
import ./site { Site }

pub const unit_circle = Orbit { perihelion: 1.0 }

pub const earth = Orbit { perihelion: 0.98329134, eccentricity: 0.01671123, argument: 102.93768 }

pub const halley = Orbit {
  perihelion: 0.585978,
  eccentricity: 0.967143,
  inclination: 162.2627,
  node: 58.4201,
  argument: 111.3325,
}

pub const planet_earth = Body { kind: :planet, name: "Earth", orbit: earth }

pub fn comet(name: Str, orbit: Orbit) -> Body { Body { kind: :comet, name, orbit } }

pub fn catalog_of(bodies: [Body]) -> Catalog {
  var catalog = Catalog()
  for body in bodies { catalog.push(body) }
  catalog
}

// Returns the orbit, made round enough to give the quick search's columns if it isn't already.
pub fn rounder(orbit: Orbit) -> Orbit {
  Orbit { ..orbit, eccentricity: min(orbit.eccentricity, sieve.max_eccentricity) }
}

pub fn sampled(orbit: Orbit, density: Int = 256) -> Samples { Samples(orbit, density) }

pub fn outline_of(orbit: Orbit, density: Int = 64) -> Outline { Walk([orbit], density).outline(0) }

pub fn site_at(place: Str) -> Site { Site.read(place) else panic("it's a site") }
