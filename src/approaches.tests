import math { pi }
import random
import ./fixtures { earth, halley, sampled, unit_circle }
import ./random_orbits { any_orbit }

fn distances(first: Orbit, second: Orbit, limit: F64) -> List<F64> {
  search(sampled(first), sampled(second), limit).map(pair => pair.distance())
}

fn are_near(found: [F64], expected: [F64], tolerance: F64 = 1e-9) -> Bool {
  found.size == expected.size and every i, x in found { x.is_near(expected[i], tolerance) }
}

test "Halley's comet has two approaches to Earth, and the limit says how many are listed" {
  expect are_near(distances(halley, earth, 0.2), [0.064, 0.151], 0.002)
  expect are_near(distances(halley, earth, 0.1), [0.064], 0.002)
  expect are_near(distances(halley, earth, 0.0), [0.064], 0.002)
}

test "two approaches at the very same distance get two entries" {
  tilted = Orbit { perihelion: 1.01, inclination: each(0.01, 5.0, 90.0, 179.99), node: 33.0 }
  expect are_near(distances(tilted, unit_circle, 0.0101), [0.01, 0.01])
}

test "an approach that's just halfway between two samples isn't lost" {
  argument = (F64(each(0..32)) + 0.5) * 360.0 / 256.0
  tilted = Orbit { perihelion: 1.01, inclination: each(0.01, 5.0), node: 33.0, argument }
  expect are_near(distances(tilted, unit_circle, 0.05), [0.01, 0.01])
}

test "a comet in Earth's plane crosses its orbit twice, however long, thin or glancing it is" {
  comet = Orbit {
    perihelion: each(0.00001, 0.005, 0.5, 0.999, 0.99999),
    eccentricity: each(0.999999, 0.999999999999),
    argument: 77.0,
  }

  expect are_near(distances(comet, unit_circle, 0.05), [0.0, 0.0])
  expect are_near(distances(unit_circle, comet, 0.05), [0.0, 0.0])
}

test "orbits that touch have one approach" {
  touching = Orbit { perihelion: 1.0, eccentricity: each(0.001, 0.5), argument: each(0.0, 10.0) }
  expect are_near(distances(touching, unit_circle, 0.05), [0.0])
}

test "two orbits that are nearly parabolas, and touch at perihelion, have one approach" {
  flat = Orbit { perihelion: 1.0, eccentricity: 0.9999999999999 }
  tilted = Orbit { perihelion: 1.0, eccentricity: 0.999999999999999, inclination: 1.0 }
  expect between(sampled(tilted, 1024), sampled(flat, 1024), 0.1).size == 1
}

// Two orbits with one perihelion, in planes that cross along their major axes, meet there. Their
// far ends are well outside the limit, since one orbit is several times as long as the other.
test "two orbits with the same perihelion have one approach, however long they are" (seed: u32) {
  var rng = random.new(seed)
  perihelion = 10.0.pow(12.0 * rng.float() - 6.0)
  shortfall = 10.0.pow(-15.0 * rng.float().sqrt())
  shorter = Orbit { perihelion, eccentricity: 1.0 - shortfall, node: 360.0 * rng.float() }
  longer = Orbit {
    ..shorter,
    eccentricity: 1.0 - max(shortfall * 10.0.pow(-1.0 - 3.0 * rng.float()), F64.epsilon() / 2.0),
    inclination: 1.0 + 178.0 * rng.float(),
  }

  found = between(sampled(longer, 64), sampled(shorter, 64), 0.1 * perihelion)
  expect are_near(found.map(pair => pair.distance() / perihelion), [0.0])
}

// The comet's perihelion is inside the circle, by as much as the ridge between the crossings.
test "two crossings are separate just if the ridge between them is over a billionth" {
  (depth, count) = each((0.5e-9, 1), (0.98e-9, 1), (1.02e-9, 2), (1.3e-9, 2), (1e-7, 2))
  comet = Orbit { perihelion: 1.0 - depth, eccentricity: each(0.1, 0.9), argument: each(0.0, 10.0) }
  expect distances(comet, unit_circle, 0.05).size == count
}

// The model makes the ridge of the second minimum 2.1e-10.
test "a dip whose ridge is too low gets no entry, though its valley bends" {
  comet = Orbit {
    perihelion: 0.9623957291157198,
    eccentricity: 0.30835994838883823,
    inclination: 143.44862251404422,
    node: -0.5285327787635686,
    argument: -1.4881166883829482,
  }

  expect between(sampled(comet, 1024), sampled(earth, 1024), 1.0).size == 1
}

// The model makes its ridge 7.4e-13, and the valley turns before it reaches the closest approach.
test "a dip whose ridge is too low gets no entry, though its valley turns back" {
  planet = Orbit {
    perihelion: 0.33911492789959113,
    eccentricity: 0.5571453190352738,
    inclination: 91.68484568738806,
    node: 122.42234173865658,
    argument: 87.43629953548185,
  }

  comet = Orbit {
    perihelion: 0.2413832163240227,
    eccentricity: 0.978901584021028,
    inclination: 91.66499560965067,
    node: -148.24689390923785,
    argument: -84.88222865732688,
  }

  expect between(sampled(comet, 1024), sampled(planet, 1024), 1.0).size == 1
}

// The model makes its ridge 1.2e-9.
test "a dip isn't lost where its valley lies between two rows" {
  planet = Orbit {
    perihelion: 0.28300312801831556,
    eccentricity: 0.6053514623211159,
    inclination: 59.01544157585859,
    node: 74.30731263018549,
    argument: 315.89535688651114,
  }

  comet = Orbit {
    perihelion: 0.7299885867396891,
    eccentricity: 0.9737677338961965,
    inclination: 20.060570719672114,
    node: -49.5427150671677,
    argument: -57.22612164016646,
  }

  found = between(sampled(comet, 1024), sampled(planet, 1024), 2.0).map(pair => pair.distance())
  expect are_near(found, [0.076113997632, 1.120505510362])
}

test "orbits that are equally far apart all the way round have one approach" {
  circle = Orbit { perihelion: 1.02, inclination: each(0.0, 180.0), argument: each(0.0, 10.0) }
  expect are_near(distances(circle, unit_circle, 0.05), [0.02])
}

test "rounding doesn't split the approach of a tiny orbit to a huge one" {
  tiny = Orbit { perihelion: 0.0016865602269151793, eccentricity: 1e-9 }
  expect search(sampled(tiny, 64), sampled(Orbit { perihelion: 5699.0 }, 64), 1e4).size == 1
}

test "the far tip of a very long ellipse doesn't pass for an approach" {
  eccentricity = 1.0.nextafter(0.0)
  small = sampled(Orbit { perihelion: 2.0, eccentricity, node: 237.0, argument: 10.0 }, 64)
  large = sampled(Orbit { perihelion: 112_211.0, eccentricity, node: 255.0 }, 64)
  found = between(large, small, 1e100).map(pair => pair.distance())
  expect are_near(found, [0.0, 0.0, 112_208.98], 0.01)
}

test "the top of a ridge doesn't pass for an approach" {
  eccentricity = 1.0.nextafter(0.0)
  polar = Orbit { perihelion: 475.2, eccentricity, inclination: 90.0, argument: 0.0513 }
  flat = Orbit { perihelion: 0.00495, eccentricity }
  expect between(sampled(polar, 64), sampled(flat, 64), 1e100).size == 3
}

test "the careful search doesn't take long to go down a long, gentle slope" {
  outer = Orbit { perihelion: 1e6, eccentricity: 1.0.nextafter(0.0) }
  inner = Orbit {
    perihelion: 103_541.61987126303,
    eccentricity: 0.9999999999974839,
    inclination: 3.6611481014818224e-7,
    argument: 0.0000640073874764907,
  }

  found = between(sampled(outer, 64), sampled(inner, 64), 1e100).map(pair => pair.distance())
  expect are_near(found, [896_458.38], 0.01)
}

test "an orbit has one approach to itself" {
  orbit = each(unit_circle, earth, halley)
  expect are_near(distances(orbit, orbit, 0.05), [0.0])
}

test "the careful search's closest approach is no farther than any sampled pair" (seed: u32) {
  var rng = random.new(seed)
  rows = sampled(any_orbit(edit rng), 64)
  columns = sampled(any_orbit(edit rng), 64)
  curves = Curves { first: rows.ellipse, second: columns.ellipse }
  closest = search(rows, columns, 0.1)[0]
  expect closest == curves.pair(closest.first, closest.second)
  expect every first in rows.anomalies {
    every second in columns.anomalies {
      closest.distance() <= curves.pair(first, second).distance()
    }
  }
}

test "the closest approach is the same whichever orbit gives the rows" (seed: u32) {
  var rng = random.new(seed)
  (one, other) = (any_orbit(edit rng), any_orbit(edit rng))
  expect are_near(distances(one, other, 0.0)[..1], distances(other, one, 0.0)[..1])
}

test "swapping two orbits swaps the ends of each approach" {
  forward = between(sampled(halley), sampled(earth), 0.2)
  backward = between(sampled(earth), sampled(halley), 0.2)
  expect forward == search(sampled(halley), sampled(earth), 0.2)
  expect backward.map(pair => (pair.second, pair.first))
    == forward.map(pair => (pair.first, pair.second))
}

// A model that shares nothing with the code. The distance from a point to the unit circle has a
// formula, so this just walks round the orbit by true anomaly, in the textbook's terms.
fn distance_to_unit_circle(orbit: Orbit, true_anomaly: F64) -> F64 {
  e = orbit.eccentricity
  radius = orbit.perihelion * (1.0 + e) / (1.0 + e * true_anomaly.cos())
  sin_latitude =
    (orbit.argument.to_radians() + true_anomaly).sin() * orbit.inclination.to_radians().sin()
  (radius * (1.0 - sin_latitude * sin_latitude).sqrt() - 1.0).hypot(radius * sin_latitude)
}

fn modeled_minima(orbit: Orbit) -> List<F64> {
  steps = 8000
  step = 2.0 * pi / F64(steps)
  walk = List.filled_by(steps + 2, i => distance_to_unit_circle(orbit, F64(i) * step))
  var minima = List<F64>()
  for i in 1..=steps {
    if walk[i] >= walk[i - 1] or walk[i] > walk[i + 1] { continue }
    var low = F64(i - 1) * step, high = F64(i + 1) * step
    for _ in 0..80 {
      (a, b) = (low + (high - low) / 3.0, high - (high - low) / 3.0)
      if distance_to_unit_circle(orbit, a) < distance_to_unit_circle(orbit, b) {
        high = b
      } else {
        low = a
      }
    }

    minima.push(distance_to_unit_circle(orbit, low))
  }

  minima.sorted_by(distance => distance)
}

test "every approach to a circular orbit is the model's" (seed: u32) {
  var rng = random.new(seed)
  drawn = any_orbit(edit rng)

  // The model can't tell a level floor from many minima. Circles have their own tests above.
  orbit = Orbit { ..drawn, eccentricity: max(drawn.eccentricity, 0.001) }
  minima = modeled_minima(orbit)
  expected = [minima[0]] + minima[1..].filter(distance => distance <= 0.5)
  expect are_near(distances(orbit, unit_circle, 0.5), expected)
}
