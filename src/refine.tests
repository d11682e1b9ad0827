import random
import ./fixtures { unit_circle }
import ./orbit { Orbit }
import ./random_orbits { any_orbit }

fn curves_of(first: Orbit, second: Orbit) -> Curves {
  Curves { first: Ellipse(first), second: Ellipse(second) }
}

test "two tilted circles are nearest at the node, however slight the tilt" {
  inclination = each(0.1, 20.0, 90.0, 179.0)
  curves = curves_of(Orbit { perihelion: 1.25, inclination }, unit_circle)
  found = curves.refine(curves.pair(0.3, 0.1), 0.01)
  expect found.distance().is_near(0.25, 1e-12)
  expect found.first.abs() < 1e-4 and found.second.abs() < 1e-4
}

test "orbits that cross are refined to no distance at all" {
  curves = curves_of(Orbit { perihelion: 0.5, eccentricity: 0.999999 }, unit_circle)
  expect curves.refine(curves.pair(0.001, 1.2), 0.01).distance() < 1e-13
}

test "refinement stops on a level floor" {
  curves = curves_of(Orbit { perihelion: each(1.0, 2.0) }, unit_circle)
  expect curves.refine(curves.pair(1.0, 2.0), 0.01).second.is_near(1.0, 0.2)
}

test "from any start, refinement ends at a real pair that no small move improves" (seed: u32) {
  var rng = random.new(seed)
  curves = curves_of(any_orbit(edit rng), any_orbit(edit rng))
  start = curves.pair(rng.float() - 0.5, rng.float() - 0.5)
  found = curves.refine(start, 0.01)
  expect found == curves.pair(found.first, found.second)

  for first in -1..=1 {
    for second in -1..=1 {
      moved = curves.pair(found.first + 1e-6 * F64(first), found.second + 1e-6 * F64(second))
      expect moved.distance() >= found.distance() - 1e-10
    }
  }
}
