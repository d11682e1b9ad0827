// Draws orbits for the tests. Like the model, this calls none of the program's code.
import math { pi }
import random
import vectors { Vec3, vec3 }
import ./model { heading, in_space, position, semi_latus_rectum }
import ./orbit { Eccentricity, Orbit, Perihelion }

// Returns an orbit that comes near Earth's distance from the Sun. The awkward ones are common:
// circles, very long ellipses, and orbits that lie in the ecliptic or almost do.
pub fn any_orbit(edit rng: random.Rng) -> Orbit {
  Orbit {
    perihelion: 0.02 + 1.5 * rng.float(),
    eccentricity: match rng.below(6) {
      0 => 0.0
      1 => 0.1 * rng.float()
      2 => 1.0 - 10.0.pow(-1.0 - 5.0 * rng.float())
      else => 0.95 * rng.float()
    },
    inclination: match rng.below(6) {
      0 => 0.0
      1 => 180.0
      2 => rng.float()
      else => 180.0 * rng.float()
    },
    node: 360.0 * rng.float(),
    argument: 360.0 * rng.float(),
  }
}

// The model can't tell a level floor from many minima, so its orbits are never quite circles.
pub fn any_ellipse(edit rng: random.Rng) -> Orbit {
  drawn = any_orbit(edit rng)
  Orbit { ..drawn, eccentricity: max(drawn.eccentricity, 0.001 + 0.01 * rng.float()) }
}

// Returns an orbit that runs beside this one, as a fragment's does. Two such have up to four
// minima.
pub fn any_neighbor(edit rng: random.Rng, orbit: Orbit) -> Orbit {
  change = 10.0.pow(-2.5 * rng.float())
  Orbit {
    perihelion: orbit.perihelion * (1.0 + change * (rng.float() - 0.5)),
    eccentricity: orbit.eccentricity * (1.0 - 0.5 * change * rng.float()),
    inclination: orbit.inclination - 20.0 * change * rng.float(),
    node: orbit.node - 40.0 * change * rng.float(),
    argument: orbit.argument - 40.0 * change * rng.float(),
  }
}

// Returns an orbit in the ecliptic, of almost any size.
pub fn any_flat_planet(edit rng: random.Rng) -> Orbit {
  Orbit {
    perihelion: 10.0.pow(8.0 * rng.float() - 3.0),
    eccentricity: [1e-6, 0.9 * rng.float(), 0.99][rng.below(3)],
    argument: 360.0 * rng.float() - 180.0,
  }
}

// Returns an orbit that's all but the same as this one. Half of them differ from it by about a
// billionth, where the ridge rule decides.
pub fn any_twin(edit rng: random.Rng, orbit: Orbit) -> Orbit {
  change = 10.0.pow(-8.0 - [1.0, 5.0][rng.below(2)] * rng.float())
  Orbit {
    ..orbit,
    perihelion: orbit.perihelion * (1.0 + change * (rng.float() - 0.5)),
    eccentricity: orbit.eccentricity + (1.0 - orbit.eccentricity) * change * (rng.float() - 0.5),
    inclination: 30.0 * change * rng.float().powi(3),
    argument: orbit.argument + 60.0 * change * (rng.float() - 0.5),
  }
}

// Returns an orbit that goes through this true anomaly of a planet's in the ecliptic. It's anything
// from a twin to a grazer, and has a second dip that's anything from beside the first to opposite.
//
// In one plane, p / r is 1 + e cos(anomaly) for the planet. Adding a wave that's 0 here and at one
// other place gives an orbit that crosses at those two, and a tilt about the first lifts it at the
// second.
pub fn any_crossing(edit rng: random.Rng, planet: Orbit, anomaly: F64) -> Orbit {
  depth = (1.0 - planet.eccentricity) * 10.0.pow(-8.0 - 5.0 * rng.float())
  half_gap = 1.5 * 10.0.pow(-5.0 * rng.float().powi(2))
  wave =
    min(depth / half_gap.powi(2), (1.0 - planet.eccentricity) / 4.0).copysign(rng.float() - 0.5)
  middle = anomaly + half_gap
  level = 1.0 - wave * half_gap.cos()
  (x, y) = (planet.eccentricity + wave * middle.cos(), wave * middle.sin())
  Orbit {
    perihelion: semi_latus_rectum(planet) / (level + x.hypot(y)),
    eccentricity: x.hypot(y) / level,
    inclination: (wave * half_gap * 10.0.pow(-2.0 * rng.float())).to_degrees(),
    node: (planet.node + planet.argument + anomaly.to_degrees()).floor_mod(360.0),
    argument: (y.atan2(x) - anomaly).to_degrees().floor_mod(360.0),
  }
}

// An orbit that was made to have a narrow dip, or a stretch that only just fails to be one. The
// place is by its eccentric anomaly and the planet's.
pub data Planted { visitor: Orbit, place: (F64, F64) }

// It picks two points and two headings that are at right angles to the line between them, so the
// distance is level there. Then it bends the visitor's path until the distance hardly curves
// either. Lengths along the paths are its coordinates, and the Sun's GM is 1.
pub fn any_narrow_dip(edit rng: random.Rng, planet: Orbit) -> Planted {
  loop {
    anomaly = 2.0 * pi * rng.float() - pi
    home = position(planet, anomaly)
    motion = heading(planet, anomaly) / semi_latus_rectum(planet).sqrt()
    forward = motion / motion.length()
    pole = in_space(planet, 1.0, 0.0).cross(in_space(planet, 0.0, 1.0))
    turn = 2.0 * pi * rng.float()
    outward = pole * turn.sin() + forward.cross(pole) * turn.cos()
    bending = outward.dot(home) / (home.length().powi(3) * motion.length_squared())

    // One visitor in four passes near the center of the planet's curvature.
    gap = if rng.below(4) == 0 {
      (10.0.pow(-4.0 * rng.float()) - 1.0) / bending
    } else {
      home.length() * 10.0.pow(0.5 - 6.0 * rng.float())
    }

    place = home + outward * gap
    speed_squared = (2.0 - 1.8 * rng.float().powi(2)) / place.length()
    planets_curve = 1.0 + gap * bending
    visitors_curve = 1.0 - gap * outward.dot(place) / (place.length().powi(3) * speed_squared)
    width = 10.0.pow(-1.5 - 2.5 * rng.float()) * if rng.below(8) == 0 { -1.0 } else { 1.0 }
    cos_squared =
      planets_curve * visitors_curve - width * (planets_curve * gap.abs() / place.length()).sqrt()
    if not (planets_curve > 0.0 and 0.0 <= cos_squared <= 1.0 and gap.abs() < 9.0 * home.length()) {
      continue
    }

    (cos, sin) = (cos_squared.sqrt(), (1.0 - cos_squared).sqrt())
    course = forward * cos.copysign(rng.float() - 0.3) + forward.cross(outward) * sin
    (visitor, passing) = orbit_through(place, course * speed_squared.sqrt()) else continue
    return Planted {
      visitor,
      place: (eccentric_anomaly(visitor, passing), eccentric_anomaly(planet, anomaly)),
    }
  }
}

// Returns the orbit of a body that has this place and motion, and its true anomaly.
fn orbit_through(place: Vec3<F64>, motion: Vec3<F64>) -> (Orbit, F64)? {
  momentum = place.cross(motion)
  apse = motion.cross(momentum) - place / place.length()
  node = momentum.x.atan2(-momentum.y)
  toward_node = vec3(node.cos(), node.sin(), 0.0)
  past_node = momentum.cross(toward_node) / momentum.length()
  argument = apse.dot(past_node).atan2(apse.dot(toward_node))
  orbit = Orbit {
    perihelion: try Perihelion.of(momentum.length_squared() / (1.0 + apse.length())),
    eccentricity: try Eccentricity.of(apse.length()),
    inclination: momentum.x.hypot(momentum.y).atan2(momentum.z).to_degrees(),
    node: node.to_degrees(),
    argument: argument.to_degrees(),
  }

  (orbit, place.dot(past_node).atan2(place.dot(toward_node)) - argument)
}

fn eccentric_anomaly(orbit: Orbit, anomaly: F64) -> F64 {
  e = orbit.eccentricity
  2.0 * (((1.0 - e) / (1.0 + e)).sqrt() * (anomaly / 2.0).tan()).atan()
}
