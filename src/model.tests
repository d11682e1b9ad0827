// A model of the report's numbers, written from the textbook. It calls none of the program's code:
// it goes by true anomaly, turns each orbit into place by three rotations, and searches a plain
// grid.
import math { pi }
import vectors { Vec3, vec3 }
import ./orbit { Orbit }

const grid_size = 160

// A local minimum of the distance, by the two true anomalies.
pub data Minimum { first: F64, second: F64, distance: F64 }

fn turned(x: F64, y: F64, degrees: F64) -> (F64, F64) {
  (cos, sin) = (degrees.to_radians().cos(), degrees.to_radians().sin())
  (x * cos - y * sin, x * sin + y * cos)
}

pub fn in_space(orbit: Orbit, x: F64, y: F64) -> Vec3<F64> {
  (along_node, across_node) = turned(x, y, orbit.argument)
  (flat, z) = turned(across_node, 0.0, orbit.inclination)
  (east, north) = turned(along_node, flat, orbit.node)
  vec3(east, north, z)
}

pub fn semi_latus_rectum(orbit: Orbit) -> F64 { orbit.perihelion * (1.0 + orbit.eccentricity) }

pub fn radius(orbit: Orbit, anomaly: F64) -> F64 {
  e = orbit.eccentricity
  semi_latus_rectum(orbit) / (1.0 - e + 2.0 * e * (anomaly / 2.0).cos().powi(2))
}

pub fn position(orbit: Orbit, anomaly: F64) -> Vec3<F64> {
  in_space(orbit, anomaly.cos(), anomaly.sin()) * radius(orbit, anomaly)
}

pub fn heading(orbit: Orbit, anomaly: F64) -> Vec3<F64> {
  in_space(orbit, -anomaly.sin(), orbit.eccentricity + anomaly.cos())
}

// The position's first two derivatives by the anomaly.
fn derivatives(orbit: Orbit, anomaly: F64) -> (Vec3<F64>, Vec3<F64>) {
  (r, p) = (radius(orbit, anomaly), semi_latus_rectum(orbit))
  first = heading(orbit, anomaly) * (r * r / p)
  (
    first,
    first * (2.0 * r * orbit.eccentricity * anomaly.sin() / p) - position(orbit, anomaly) * (r / p),
  )
}

fn true_anomaly(orbit: Orbit, eccentric_anomaly: F64) -> F64 {
  e = orbit.eccentricity
  half = eccentric_anomaly / 2.0
  2.0 * ((1.0 + e).sqrt() * half.sin()).atan2((1.0 - e).sqrt() * half.cos())
}

fn distance(one: Orbit, other: Orbit, first: F64, second: F64) -> F64 {
  (position(one, first) - position(other, second)).length()
}

// Newton's method, damped as Levenberg's is. Returns none unless it ends in a bowl.
fn polish(one: Orbit, other: Orbit, start: (F64, F64)) -> Minimum? {
  var first = start.0, second = start.1, damping = 1e-3
  for _ in 0..3000 {
    apart = position(one, first) - position(other, second)
    (u, du) = derivatives(one, first)
    (v, dv) = derivatives(other, second)
    (g, h) = (apart.dot(u), -apart.dot(v))
    (a, b, c) = (u.dot(u) + apart.dot(du), -u.dot(v), v.dot(v) - apart.dot(dv))
    if a > 0.0 and a * c > b * b {
      (s, t) = ((b * h - c * g) / (a * c - b * b), (b * g - a * h) / (a * c - b * b))
      if (u * s).length() / radius(one, first) + (v * t).length() / radius(other, second) < 1e-5 {
        return Minimum {
          first: first + s,
          second: second + t,
          distance: distance(one, other, first + s, second + t),
        }
      }
    }

    (wide_a, wide_c) = (a + damping * u.dot(u), c + damping * v.dot(v))
    determinant = wide_a * wide_c - b * b
    (s, t) = ((b * h - wide_c * g) / determinant, (b * g - wide_a * h) / determinant)
    if wide_a > 0.0
        and determinant > 0.0
        and distance(one, other, first + s, second + t) < apart.length() {
      (first, second, damping) = (first + s, second + t, damping / 3.0)
    } else if damping > 1e12 {
      return none
    } else {
      damping *= 4.0
    }
  }

  none
}

// Returns the local minima, nearest first. The grid is too coarse for some, so it starts from the
// hints too, which are eccentric anomalies. A wrong or repeated hint adds no entry.
pub fn minima(one: Orbit, other: Orbit, hints: [(F64, F64)]) -> List<Minimum> {
  anomalies = List.filled_by(grid_size, step => (F64(step) + 0.5) * 2.0 * pi / F64(grid_size) - pi)
  columns = anomalies.map(anomaly => position(other, anomaly))
  grid = anomalies.map(anomaly => {
    row = position(one, anomaly)
    columns.map(column => (row - column).length_squared())
  })

  var starts =
    hints.map(((first, second)) => (true_anomaly(one, first), true_anomaly(other, second)))
  for row, cells in grid {
    for column, cell in cells {
      is_lowest = every down in [0, -1, 1] {
        every across in [-1, 0, 1] {
          cell <= grid[(row + down).floor_mod(grid_size)][(column + across).floor_mod(grid_size)]
        }
      }

      if is_lowest { starts.push((anomalies[row], anomalies[column])) }
    }
  }

  var found = List<Minimum>()
  for start in starts {
    minimum = polish(one, other, start) else continue
    if not found.any(known => known.is_at(one, other, minimum)) { found.push(minimum) }
  }

  found.sorted_by(minimum => minimum.distance)
}

fn Minimum.is_at(self, one: Orbit, other: Orbit, place: Minimum) -> Bool {
  distance(one, one, @first, place.first) / radius(one, @first)
      + distance(other, other, @second, place.second) / radius(other, @second)
    < 1e-5
}

// Returns how far the distance has to rise on the way from a minimum to anywhere lower, as a part
// of the outer point's distance from the Sun. It stops looking at 1e-8.
pub fn ridge(one: Orbit, other: Orbit, at: Minimum) -> F64 {
  swapped = Minimum { ..at, first: at.second, second: at.first }
  min(
    min(climb(one, other, at, 1.0), climb(one, other, at, -1.0)),
    min(climb(other, one, swapped, 1.0), climb(other, one, swapped, -1.0)),
  )
}

// The first point creeps away to one side, and the second keeps as near to it as small moves can.
fn climb(one: Orbit, other: Orbit, at: Minimum, side: F64) -> F64 {
  from_sun = max(radius(one, at.first), radius(other, at.second))
  var first = at.first, second = at.second, step = 1e-9, highest = 0.0
  while highest < 1e-8 and step < 0.1 {
    first += side * step
    for _ in 0..4 {
      apart = position(other, second) - position(one, first)
      (v, dv) = derivatives(other, second)
      second -= (apart.dot(v) / (v.dot(v) + apart.dot(dv)).abs()).clamp(-1e-3, 1e-3)
    }

    rise = (distance(one, other, first, second) - at.distance) / from_sun
    if rise < -1e-12 { return highest }
    highest = max(highest, rise)
    step *= 1.03
  }

  1e-8
}

// A dip in the distance of two orbits that are all but the same. The rise is how far the distance
// has to climb on the way to anywhere lower, and all three are in AU.
pub data TwinDip { distance: F64, from_sun: F64, rise: F64 }

// How far a point of one twin is from the other, which is straight for so short a way.
fn twin_distance(one: Orbit, other: Orbit, anomaly: F64) -> F64 {
  beside = anomaly + (one.node - other.node + one.argument - other.argument).to_radians()
  along = heading(other, beside)
  (position(one, anomaly) - position(other, beside)).cross(along).length() / along.length()
}

// Returns their dips, nearest first, and none that rounding could have made.
pub fn twin_dips(one: Orbit, other: Orbit) -> List<TwinDip> {
  steps = 4000
  step = 2.0 * pi / F64(steps)
  var walk = List.filled_by(steps, at => twin_distance(one, other, F64(at) * step))
  var bottoms = List<(Size, F64)>()
  for at in 0..steps {
    if rise_from(walk, at) <= 1e-14 * radius(one, F64(at) * step) { continue }

    var low = F64(at - 1) * step, high = F64(at + 1) * step
    for _ in 0..80 {
      (a, b) = (low + (high - low) / 3.0, high - (high - low) / 3.0)
      if twin_distance(one, other, a) < twin_distance(one, other, b) { high = b } else { low = a }
    }

    walk[at] = min(walk[at], twin_distance(one, other, low))
    bottoms.push((at, radius(one, low)))
  }

  bottoms
    .map(((at, from_sun)) => TwinDip { distance: walk[at], from_sun, rise: rise_from(walk, at) })
    .sorted_by(dip => dip.distance)
}

// It's infinite if nowhere is lower.
fn rise_from(walk: [F64], from: Size) -> F64 {
  var least = F64.infinity()
  for side in [-1, 1] {
    var highest = walk[from]
    for steps in 1..walk.size {
      height = walk[(from + side * steps).floor_mod(walk.size)]
      highest = max(highest, height)
      if height < walk[from] {
        least = min(least, highest - walk[from])
        break
      }
    }
  }

  least
}

// What the report should list: the closest, and the others inside the limit.
pub fn listed(found: [Minimum], limit: F64) -> List<Minimum> {
  [found[0]] + found[1..].filter(minimum => minimum.distance <= limit)
}

// In km/s, from the Sun's GM and the length of an AU.
fn velocity(orbit: Orbit, anomaly: F64) -> Vec3<F64> {
  heading(orbit, anomaly) * (1.32712440018e11 / (semi_latus_rectum(orbit) * 149_597_870.7)).sqrt()
}

// In degrees and km/s.
pub data Shower { right_ascension: F64, declination: F64, speed: F64, entry_speed: F64 }

// It goes by ecliptic longitude and latitude, as in chapter 13 of Meeus's Astronomical Algorithms.
pub fn shower(dust: Orbit, earth: Orbit, at: Minimum) -> Shower {
  motion = velocity(dust, at.first) - velocity(earth, at.second)
  speed = motion.length()
  (longitude, latitude) = (motion.y.atan2(motion.x) + pi, (-motion.z / speed).asin())
  tilt = (84_381.448 / 3600.0).to_radians()
  Shower {
    right_ascension: (longitude.sin() * tilt.cos() - latitude.tan() * tilt.sin()).atan2(
      longitude.cos()
    ).to_degrees(),
    declination: (
      latitude.sin() * tilt.cos() + latitude.cos() * tilt.sin() * longitude.sin()
    ).asin().to_degrees(),
    speed,
    entry_speed: (speed * speed + 11.1 * 11.1).sqrt(),
  }
}

// The Julian date as a day of the Gregorian calendar begins, from Meeus's chapter 7.
pub fn julian_date(year: Int, month: Int, day: Int) -> F64 {
  (y, m) = if month <= 2 { (year - 1, month + 12) } else { (year, month) }
  F64(1461 * (y + 4716) / 4 + 306 * (m + 1) / 10 + day + 2 - y / 100 + y / 400) - 1524.5
}

// Earth's true anomaly at a Julian date in UTC, counting whole turns. The mean longitude is from
// JPL's table of the planets' elements, whose clock was 64.184 s ahead of UTC in 2000.
fn earths_anomaly(earth: Orbit, date: F64) -> F64 {
  centuries = (date + 64.184 / 86_400.0 - 2_451_545.0) / 36_525.0
  mean = (100.46457166 + 35_999.37244981 * centuries - earth.node - earth.argument).to_radians()
  turns = 2.0 * pi * (mean / (2.0 * pi)).round()

  // This solves Kepler's equation by halving.
  var low = -pi, high = pi
  for _ in 0..40 {
    middle = (low + high) / 2.0
    if middle - earth.eccentricity * middle.sin() < mean - turns {
      low = middle
    } else {
      high = middle
    }
  }

  turns + true_anomaly(earth, low)
}

// Whether Earth goes through this true anomaly between two Julian dates.
pub fn passes(earth: Orbit, anomaly: F64, from: F64, to: F64) -> Bool {
  turns = [from, to].map(date => ((earths_anomaly(earth, date) - anomaly) / (2.0 * pi)).floor())
  turns[0] < turns[1]
}

// How far the program's time for a passage may be from the model's. This allows 9 s for the place
// of the minimum, and 0.4 s for each year from 2000, since the model's year is that much longer.
pub fn slack_in_days(year: Int) -> F64 { 1e-4 + 5e-6 * F64((year - 2000).abs()) }

expect julian_date(2000, 1, 1) == 2_451_544.5
expect julian_date(1600, 12, 31) == 2_305_812.5

test "two ellipses that are mirror images cross twice" {
  one = Orbit { perihelion: 1.0, eccentricity: 0.5 }
  found = minima(one, Orbit { ..one, argument: 180.0 }, [(1.0, 1.0)])
  expect found.size == 2
  expect every minimum in found {
    minimum.distance < 1e-9 and radius(one, minimum.first).is_near(1.5, 1e-9)
  }
}
