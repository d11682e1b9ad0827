import random
import ./random_orbits { any_orbit }

fn is_at(found: Vector, x: F64, y: F64, z: F64) -> Bool { (found - vec3(x, y, z)).length() < 1e-12 }

test "an ellipse has the size and the shape that were given" {
  ellipse = Ellipse(Orbit { perihelion: 2.0, eccentricity: 0.6 })
  expect is_at(ellipse.position(0.0), 2.0, 0.0, 0.0)
  expect is_at(ellipse.position(pi / 2.0), -3.0, 4.0, 0.0)
  expect is_at(ellipse.position(pi), -8.0, 0.0, 0.0)
}

test "an orbit rises through the ecliptic at its node" {
  ellipse = Ellipse(Orbit { perihelion: 1.0, inclination: 30.0, node: 90.0, argument: 90.0 })
  expect is_at(ellipse.position(-pi / 2.0), 0.0, 1.0, 0.0)
  expect is_at(ellipse.position(0.0), -(0.75.sqrt()), 0.0, 0.5)
}

test "a nearly parabolic orbit keeps its digits near the Sun" {
  ellipse = Ellipse(Orbit { perihelion: 0.3, eccentricity: 0.999999999999999 })
  at = ellipse.position(5e-8)
  expect is_at(at, 0.3 - at.y * at.y / 1.2, at.y, 0.0)
}

test "an ellipse's derivatives agree with its differences" (seed: u32) {
  var rng = random.new(seed)
  ellipse = Ellipse(any_orbit(edit rng))
  anomaly = 6.0 * rng.float() - 3.0
  (before, after) = (ellipse.point(anomaly - 1e-5), ellipse.point(anomaly + 1e-5))
  point = ellipse.point(anomaly)
  tolerance = 1e-8 * ellipse.semi_major
  expect ((after.position - before.position) * 5e4 - point.tangent).length() < tolerance
  expect ((after.tangent - before.tangent) * 5e4 - point.bend).length() < tolerance
}

test "the speed follows the vis-viva equation" (seed: u32) {
  var rng = random.new(seed)
  ellipse = Ellipse(any_orbit(edit rng))
  anomaly = 6.0 * rng.float() - 3.0
  energy = 2.0 / ellipse.position(anomaly).length() - 1.0 / ellipse.semi_major
  expect ellipse.velocity(anomaly).length().is_near((887.1279 * energy).sqrt(), 1e-4)
}

expect wrapped(1e-20) == 1e-20
expect wrapped(1.5 * pi).is_near(-0.5 * pi, 1e-15)
