import random
import ./fixtures { earth, halley, outline_of, unit_circle }
import ./orbit { Ellipse, Orbit }
import ./random_orbits { any_orbit }
import ./samples { Samples }

fn sketch(orbit: Orbit, density: Int) -> Sketch { Sketch(outline_of(orbit, density)) }

fn estimates(first: Orbit, second: Orbit, density: Int, limit: F64) -> List<Estimate>? {
  between(sketch(first, density), sketch(second, density), limit)
}

fn Estimate.covers(self, careful: Pair) -> Bool {
  wrapped(careful.first - @pair.first).abs() <= @first_error
    and wrapped(careful.second - @pair.second).abs() <= @second_error
    and careful.distance().is_near(@pair.distance(), @distance_error)
}

fn agrees_or_declines(first: Orbit, second: Orbit, density: Int, limit: F64) -> Bool {
  found = estimates(first, second, density, limit) else return true
  careful = approaches.between(Samples(first, density), Samples(second, density), limit)
  found.size == careful.size and every index, estimate in found { estimate.covers(careful[index]) }
}

test "the quick search finds both of Halley's approaches to Earth, in either order" {
  (first, second) = each((halley, earth), (earth, halley))
  expect estimates(first, second, 256, 0.2)?.size == 2
  expect agrees_or_declines(first, second, 256, each(0.0, 0.1, 0.2, 1e300))
}

test "what the quick search finds is what the careful search finds" (seed: u32) {
  var rng = random.new(seed)
  planet = Orbit { ..any_orbit(edit rng), eccentricity: 0.3 * rng.float() }
  expect agrees_or_declines(any_orbit(edit rng), planet, 64 + rng.below(100), rng.float())
}

test "the quick search agrees or declines, for any two orbits that can be entered" (
  first: Orbit,
  second: Orbit,
  limit: Limit,
) {
  expect agrees_or_declines(first, second, 64, limit)
}

// The proof is about the quick search's own samples, and this is about the careful search's.
test "the quick search's closest approach is no farther than any sampled pair" (seed: u32) {
  var rng = random.new(seed)
  density = [64, 64 + rng.below(200), 1024][rng.below(3)]
  for _ in 0..100 {
    (one, other) =
      (any_orbit(edit rng), Orbit { ..any_orbit(edit rng), eccentricity: 0.5 * rng.float() })
    found = estimates(one, other, density, 0.1) else continue
    closest = found[0].pair
    (rows, columns) = (Samples(one, density), Samples(other, density))
    curves = Curves { first: rows.ellipse, second: columns.ellipse }
    expect closest == curves.pair(closest.first, closest.second)
    expect every row in 0..rows.count() {
      every column in 0..columns.count() {
        closest.distance_squared <= square(rows.position(row) - columns.position(column))
      }
    }

    return
  }

  panic("it declined 100 pairs in a row")
}

test "the quick search declines a tie, a minimum on a sampled pair and two long ellipses" {
  tilted = Orbit { perihelion: 1.01, inclination: 5.0, node: 33.0, argument: 10.0 }
  expect estimates(tilted, unit_circle, 256, each(0.0, 0.05)) is none
  expect estimates(Orbit { perihelion: 1.2, eccentricity: 0.5 }, unit_circle, 256, 0.1) is none
  expect estimates(halley, Orbit { ..halley, node: 0.0 }, 64, 0.1) is none
}

test "the quick search declines a second approach that's right at the limit" {
  found = estimates(halley, earth, 256, 0.2) else panic("it's an ordinary pair")
  expect estimates(halley, earth, 256, found[1].pair.distance()) is none
}

test "an approach isn't lost where an orbit passes over the pole of a far smaller one" {
  planet = Orbit { perihelion: 1.6978e-6, node: 141.8167, argument: 20.7785 }
  comet = Orbit {
    perihelion: 8.12879e-5,
    eccentricity: 0.664655,
    inclination: 90.0,
    node: 233.26,
    argument: 269.383,
  }

  expect approaches.between(Samples(comet, 64), Samples(planet, 64), 0.5).size == 2
  expect agrees_or_declines(comet, planet, 64, 0.5)
}

test "the quick search agrees or declines, for any orbit over the pole of a far smaller one" (
  seed: u32,
) {
  var rng = random.new(seed)
  planet = Orbit { perihelion: 0.05 * rng.float() + 0.001, eccentricity: 0.2 * rng.float() }
  comet = Orbit {
    perihelion: 1.0,
    eccentricity: rng.float(),
    inclination: 89.0 + rng.float(),
    node: 360.0 * rng.float(),
    argument: 85.0 + 10.0 * rng.float(),
  }

  expect agrees_or_declines(comet, planet, 64, 2.0)
}

test "Newton's method goes down to the careful search's minimum, from either side" {
  curves = Curves { first: Ellipse(halley), second: Ellipse(earth) }
  careful = approaches.between(Samples(halley, 64), Samples(earth, 64), 0.0)[0]
  found = descend(curves, careful.first + each(-0.002, 0.0, 0.002)) else panic("it's a clean dip")
  expect found.covers(careful)
}

test "the quick search declines two minima that are one approach, even if their distances differ" {
  curves = Curves { first: Ellipse(halley), second: Ellipse(earth) }
  found = estimates(halley, earth, 256, 0.2) else panic("it's an ordinary pair")
  beside = Estimate {
    ..found[0],
    pair: curves.pair(found[0].pair.first + 1e-3, found[0].pair.second),
  }

  expect select(curves, found.reversed(), 0.2) == found
  expect select(curves, found + [beside], 0.2) is none
}
