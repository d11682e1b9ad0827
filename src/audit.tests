import random
import ./fixtures { earth, halley, outline_of, rounder }
import ./orbit { Orbit }
import ./random_orbits { any_orbit }
import ./samples { Samples }

// Each row's squared distance from its nearest column, from the careful search's points in space.
fn nearest_squares(rows: Orbit, columns: Orbit) -> List<F64> {
  (one, other) = (Samples(rows, 64), Samples(columns, 64))
  List.filled_by(one.count().round_up(lanes), row => {
    squares = List.filled_by(other.count(), column => {
      (one.position(row % one.count()) - other.position(column)).length_squared()
    })

    (squares.min() else panic("there are samples")) / other.ellipse.semi_major.powi(2)
  })
}

// The proof is about samples in a Frame. This ties those to the samples in space, and shows that
// the audit doesn't refuse what's true.
test "the audit passes just when the marked rows and the others are far enough" (seed: u32) {
  var rng = random.new(seed)
  (one, other) = (any_orbit(edit rng), rounder(any_orbit(edit rng)))
  (rows, columns) = (outline_of(one), outline_of(other))
  expect fits_rows(rows) and fits_columns(columns)

  marks = List.filled_by(rows.xs.size / lanes, _ => u32(rng.below(1 << 32)))
  var exact = Least { marked: F64.infinity(), unmarked: F64.infinity() }
  for row, square in nearest_squares(one, other) {
    edit least = if (marks[row / lanes] >> (row % lanes)) & 1 == 1 {
      exact.marked
    } else {
      exact.unmarked
    }

    least = min(least, square)
  }

  below = Least {
    marked: exact.marked - 1e-11 * (1.0 + exact.marked),
    unmarked: exact.unmarked - 1e-11 * (1.0 + exact.unmarked),
  }

  expect passes(rows, columns, marks, below)
  expect not passes(rows, columns, marks, Least {
    ..below,
    marked: 2.0 * exact.marked - below.marked,
  })

  expect not passes(rows, columns, marks, Least {
    ..below,
    unmarked: 2.0 * exact.unmarked - below.unmarked,
  })
}

test "the audit's greatest stretch covers the most eccentric columns that the sieve takes" {
  flattest = Ellipse(Orbit { perihelion: 1.0, eccentricity: sieve.max_eccentricity })
  expect stretch_of(flattest) <= max_stretch
}

test "every round orbit can give the audit's columns" (orbit: Orbit) {
  expect fits_columns(outline_of(rounder(orbit)))
}

test "a long orbit can't give the audit's columns, and only the longest can't give its rows" {
  expect not fits_columns(outline_of(halley))
  expect fits_rows(outline_of(Orbit { perihelion: 1e6, eccentricity: 0.99999999999 }))
  expect not fits_rows(outline_of(Orbit { perihelion: 1e6, eccentricity: 1.0.nextafter(0.0) }))
}

// A loose fence would be as true, but then every pair would be compared in full.
test "a fence is close to the true distance of the point that it's made for" {
  ellipse = Ellipse(earth)
  frame = Frame(ellipse, ellipse)
  (anomaly, out) = (each(0.0, 0.8, 2.0, -1.5), each(-0.98, -0.1, 0.0, 0.1, 100.0))
  (u, v) = (anomaly.cos(), frame.semi_minor * anomaly.sin())
  stretch = stretch_of(ellipse)
  length = u.hypot(stretch * v)
  (x, y) = (u + out * u / length, v + out * stretch * v / length)
  fence = Fence(best_pull(x, y, frame), stretch)
  expect fence.bound(x, y, 0.5).is_near(out * out + 0.25, 1e-8 * (1.0 + out * out))
}
