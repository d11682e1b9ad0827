// A model of the approaches, written from the textbook. It calls none of the program's code: it
// goes by true anomaly, turns each orbit into place by three rotations, and searches a plain grid.
import math { pi }
import vectors { Vec3, vec3 }
import ./orbit { Orbit }

const grid_size = 160

// A local minimum of the distance, by the two true anomalies.
pub data Minimum { first: F64, second: F64, distance: F64 }

fn turned(x: F64, y: F64, degrees: F64) -> (F64, F64) {
  (cos, sin) = (degrees.to_radians().cos(), degrees.to_radians().sin())
  (x * cos - y * sin, x * sin + y * cos)
}

fn in_space(orbit: Orbit, x: F64, y: F64) -> Vec3<F64> {
  (along_node, across_node) = turned(x, y, orbit.argument)
  (flat, z) = turned(across_node, 0.0, orbit.inclination)
  (east, north) = turned(along_node, flat, orbit.node)
  vec3(east, north, z)
}

fn semi_latus_rectum(orbit: Orbit) -> F64 { orbit.perihelion * (1.0 + orbit.eccentricity) }

pub fn radius(orbit: Orbit, anomaly: F64) -> F64 {
  e = orbit.eccentricity
  semi_latus_rectum(orbit) / (1.0 - e + 2.0 * e * (anomaly / 2.0).cos().powi(2))
}

fn position(orbit: Orbit, anomaly: F64) -> Vec3<F64> {
  in_space(orbit, anomaly.cos(), anomaly.sin()) * radius(orbit, anomaly)
}

fn heading(orbit: Orbit, anomaly: F64) -> Vec3<F64> {
  in_space(orbit, -anomaly.sin(), orbit.eccentricity + anomaly.cos())
}

// The position's first two derivatives by the anomaly.
fn derivatives(orbit: Orbit, anomaly: F64) -> (Vec3<F64>, Vec3<F64>) {
  (r, p) = (radius(orbit, anomaly), semi_latus_rectum(orbit))
  first = heading(orbit, anomaly) * (r * r / p)
  (
    first,
    first * (2.0 * r * orbit.eccentricity * anomaly.sin() / p) - position(orbit, anomaly) * (r / p),
  )
}

fn true_anomaly(orbit: Orbit, eccentric_anomaly: F64) -> F64 {
  e = orbit.eccentricity
  half = eccentric_anomaly / 2.0
  2.0 * ((1.0 + e).sqrt() * half.sin()).atan2((1.0 - e).sqrt() * half.cos())
}

fn distance(one: Orbit, other: Orbit, first: F64, second: F64) -> F64 {
  (position(one, first) - position(other, second)).length()
}

// Newton's method, damped as Levenberg's is. Returns none unless it ends in a bowl.
fn polish(one: Orbit, other: Orbit, start: (F64, F64)) -> Minimum? {
  var first = start.0, second = start.1, damping = 1e-3
  for _ in 0..3000 {
    apart = position(one, first) - position(other, second)
    (u, du) = derivatives(one, first)
    (v, dv) = derivatives(other, second)
    (g, h) = (apart.dot(u), -apart.dot(v))
    (a, b, c) = (u.dot(u) + apart.dot(du), -u.dot(v), v.dot(v) - apart.dot(dv))
    if a > 0.0 and a * c > b * b {
      (s, t) = ((b * h - c * g) / (a * c - b * b), (b * g - a * h) / (a * c - b * b))
      if (u * s).length() + (v * t).length() < 1e-5 * radius(one, first) {
        return Minimum {
          first: first + s,
          second: second + t,
          distance: distance(one, other, first + s, second + t),
        }
      }
    }

    (wide_a, wide_c) = (a + damping * u.dot(u), c + damping * v.dot(v))
    determinant = wide_a * wide_c - b * b
    (s, t) = ((b * h - wide_c * g) / determinant, (b * g - wide_a * h) / determinant)
    if wide_a > 0.0
        and determinant > 0.0
        and distance(one, other, first + s, second + t) < apart.length() {
      (first, second, damping) = (first + s, second + t, damping / 3.0)
    } else if damping > 1e12 {
      return none
    } else {
      damping *= 4.0
    }
  }

  none
}

// Returns the local minima, nearest first. The grid is too coarse for some, so it starts from the
// hints too, which are eccentric anomalies. A wrong or repeated hint adds no entry.
pub fn minima(one: Orbit, other: Orbit, hints: [(F64, F64)]) -> List<Minimum> {
  anomalies = List.filled_by(grid_size, step => (F64(step) + 0.5) * 2.0 * pi / F64(grid_size) - pi)
  columns = anomalies.map(anomaly => position(other, anomaly))
  grid = anomalies.map(anomaly => {
    row = position(one, anomaly)
    columns.map(column => (row - column).length_squared())
  })

  var starts =
    hints.map(((first, second)) => (true_anomaly(one, first), true_anomaly(other, second)))
  for row, cells in grid {
    for column, cell in cells {
      is_lowest = every down in [0, -1, 1] {
        every across in [-1, 0, 1] {
          cell <= grid[(row + down).floor_mod(grid_size)][(column + across).floor_mod(grid_size)]
        }
      }

      if is_lowest { starts.push((anomalies[row], anomalies[column])) }
    }
  }

  var found = List<Minimum>()
  for start in starts {
    minimum = polish(one, other, start) else continue
    if not found.any(known => known.is_at(one, other, minimum)) { found.push(minimum) }
  }

  found.sorted_by(minimum => minimum.distance)
}

fn Minimum.is_at(self, one: Orbit, other: Orbit, place: Minimum) -> Bool {
  distance(one, one, @first, place.first) + distance(other, other, @second, place.second)
    < 1e-5 * radius(one, @first)
}

// What the report should list: the closest, and the others inside the limit.
pub fn listed(found: [Minimum], limit: F64) -> List<Minimum> {
  [found[0]] + found[1..].filter(minimum => minimum.distance <= limit)
}

test "two ellipses that are mirror images cross twice" {
  one = Orbit { perihelion: 1.0, eccentricity: 0.5 }
  found = minima(one, Orbit { ..one, argument: 180.0 }, [(1.0, 1.0)])
  expect found.size == 2
  expect every minimum in found {
    minimum.distance < 1e-9 and radius(one, minimum.first).is_near(1.5, 1e-9)
  }
}
