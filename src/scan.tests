import random
import ./fixtures { earth, halley, sampled, unit_circle }
import ./orbit { Orbit, Vector }
import ./random_orbits { any_orbit }

fn fused_square(v: Vector) -> F64 { v.z.mul_add(v.z, v.y.mul_add(v.y, v.x * v.x)) }

// The plain version: write out each row of the grid, and look for its troughs.
fn plain_scan(rows: Samples, columns: Samples) -> List<Row> {
  count = columns.count()
  List.filled_by(rows.count(), row => {
    cells = List.filled_by(count, column => Trough {
      column,
      distance_squared: fused_square(rows.position(row) - columns.position(column)),
    })

    troughs = cells
      .filter(cell => {
        cell.distance_squared < cells[(cell.column + count - 1) % count].distance_squared
          and cell.distance_squared <= cells[(cell.column + 1) % count].distance_squared
      })
      .sorted_by(cell => cell.distance_squared)

    Row { lowest: troughs.get(0) else cells[0], second: troughs.get(1) }
  })
}

test "the vector scan gives exactly the plain one's answers" (seed: u32) {
  var rng = random.new(seed)
  rows = sampled(any_orbit(edit rng), 64 + rng.below(40))
  columns = sampled(any_orbit(edit rng), 64 + rng.below(140))
  expect scan(rows, columns) == plain_scan(rows, columns)
}

test "the vector scan is the plain one's with a trough in every column, for any last run" {
  circle = sampled(unit_circle, each(64, 124, 128, 252, 256))
  found = scan(circle, circle)
  expect found == plain_scan(circle, circle)
  expect every index, row in found {
    row.lowest == Trough { column: index, distance_squared: 0.0 }
  }
}

test "the vector scan is the plain one's where rounding makes ties, false troughs and level rows" {
  rows = sampled(Orbit { perihelion: 1e6, eccentricity: 0.999999, inclination: 90.0 }, 64)
  columns = sampled(Orbit { perihelion: 1e-6 }, 128)
  expect scan(rows, columns) == plain_scan(rows, columns)
}

test "a point between a comet's two legs has a trough on each" {
  expect scan(sampled(earth, 64), sampled(halley, 64)).any(row => row.second is not none)
}
