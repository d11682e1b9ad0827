import random
import ./fixtures { earth, halley, outline_of, rounder, sampled, unit_circle }
import ./orbit { Ellipse, Orbit }
import ./random_orbits { any_orbit }
import ./refine { Curves }

fn dips_of(rows: Orbit, columns: Orbit, ceiling: F64) -> List<Dip>? {
  outline = outline_of(rows, 256)
  every_row = List.filled(outline.xs.size / block_size, u32.max_value())
  dips(outline, every_row, Frame(outline.ellipse, Ellipse(columns)), ceiling)
}

test "a floor is the one that the careful search slides down to" (seed: u32) {
  var rng = random.new(seed)
  rows = outline_of(any_orbit(edit rng))
  columns = Ellipse(Orbit { ..any_orbit(edit rng), eccentricity: 0.5 * rng.float().powi(2) })
  frame = Frame(rows.ellipse, columns)
  start = rng.below(rows.count - lanes)
  var found = [0.0; lanes]
  doubts =
    find_floors(rows.xs[start..start + lanes], rows.ys[start..start + lanes], frame, edit found)

  curves = Curves { first: rows.ellipse, second: columns }
  for lane, floor in found {
    if (doubts >> lane) & 1 == 1 { continue }
    modeled = curves.floor_at(rows.anomaly(start + lane), 1.0).distance_squared

    // Two steps are exact for a round curve, and leave a small, smooth error near a flat one's
    // center.
    tolerance = noise(floor) + 1e-6 * columns.eccentricity.powi(2)
    expect floor.is_near(modeled / columns.semi_major.powi(2), tolerance)
  }
}

test "a row's nearest column is no farther above its floor than a bowl allows for" (seed: u32) {
  var rng = random.new(seed)
  density = 64 + rng.below(64)
  rows = sampled(any_orbit(edit rng), density)
  columns = sampled(rounder(any_orbit(edit rng)), density)
  curves = Curves { first: rows.ellipse, second: columns.ellipse }
  unit_squared = columns.ellipse.semi_major.powi(2)
  for first in rows.anomalies {
    pairs = columns.anomalies.map(second => curves.pair(first, second))
    nearest = pairs.min_by(pair => pair.distance_squared) else panic("there are samples")
    floor = curves.floor_at(first, nearest.second).distance_squared / unit_squared
    expect nearest.distance_squared / unit_squared <= floor + most_above_floor(floor, rows.spacing)
  }
}

test "the ceiling says which of Halley's two dips are found" {
  (ceiling, count) = each((0.001, 0), (0.01, 1), (0.04, 2))
  expect dips_of(halley, earth, ceiling)?.size == count
}

test "a dip is found on either side of the place where the rows begin" {
  argument = each(-2.0, -1.0, 0.0, 1.0, 2.0)
  inner = Orbit { perihelion: 0.2, eccentricity: 0.3, inclination: 60.0, argument }
  expect dips_of(inner, unit_circle, 0.5)?.size == 1
}

test "a dip that isn't an even bowl is left in doubt" {
  level = Orbit { perihelion: 1.02 }
  touching = Orbit { perihelion: 1.0, eccentricity: 0.5 }
  glancing = Orbit { perihelion: 0.99999, eccentricity: 0.5 }
  halfway = Orbit { perihelion: 1.01, inclination: 5.0, argument: 180.0 / 256.0 }
  expect dips_of(each(level, touching, glancing, halfway), unit_circle, 0.01) is none
}

test "a ledge, where a dip could hide between two rows, is left in doubt" {
  grazer = Orbit {
    perihelion: 0.990085,
    eccentricity: 0.973266,
    inclination: 0.2496,
    node: 51.8787,
    argument: 355.9826,
  }

  expect dips_of(grazer, earth, 0.01) is none
}

test "a row near the center of a flattened curve is left in doubt" {
  diving = Orbit { perihelion: 0.01, eccentricity: 0.99, inclination: 20.0 }
  expect dips_of(diving, Orbit { perihelion: 1.0, eccentricity: 0.4 }, 0.01) is none
}
