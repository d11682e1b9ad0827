import random
import ./fixtures { outline_of, rounder, unit_circle }
import ./orbit { Orbit }
import ./random_orbits { any_orbit }
import ./samples { Samples }

fn sifted(rows: Outline, columns: Outline, reach_squared: F64) -> List<Bool> {
  near = sift(Rows(rows), Columns(columns), Frame(rows.ellipse, columns.ellipse), reach_squared)
  List.filled_by(rows.count, row => (near[row / block_size] >> (row % block_size)) & 1 == 1)
}

// Each row's squared distance from a finer sampling of the other curve, in a Frame's units.
fn modeled_squares(rows: Orbit, columns: Orbit, density: Int = 64) -> List<F64> {
  (coarse, fine) = (Samples(rows, density), Samples(columns, 3 * density))
  List.filled_by(coarse.count(), row => {
    squares = List.filled_by(fine.count(), column => {
      (coarse.position(row) - fine.position(column)).length_squared()
    })

    (squares.min() else panic("there are samples")) / fine.ellipse.semi_major.powi(2)
  })
}

// Puts the reach right at one row's distance, where rounding matters most.
fn loses_no_row(rows: Orbit, columns: Orbit, pick: Size, density: Int = 64) -> Bool {
  squares = modeled_squares(rows, columns, density)
  reach_squared = squares[pick % squares.size]
  near = sifted(outline_of(rows, density), outline_of(columns, density), reach_squared)
  every row, square in squares { near[row] or square > reach_squared }
}

test "the sieve loses no row that's within reach" (seed: u32, pick: Size) {
  var rng = random.new(seed)
  expect loses_no_row(any_orbit(edit rng), rounder(any_orbit(edit rng)), pick)
}

test "the sieve loses no row with more samples, which leave the columns less to spare" {
  var rng = random.new(each(0..3))
  density = each(65, 250, 1024)
  expect loses_no_row(
    any_orbit(edit rng),
    rounder(any_orbit(edit rng)),
    rng.below(density),
    density,
  )
}

test "the sieve loses no row for any orbits that can be entered" (
  rows: Orbit,
  columns: Orbit,
  pick: Size,
) {
  expect loses_no_row(rows, rounder(columns), pick)
}

test "the sieve doesn't lose a row that's right over the center" {
  polar = Orbit { perihelion: each(1e-6, 0.5, 1e6), inclination: 90.0, argument: 90.0 }
  expect loses_no_row(polar, unit_circle, 32)
}

test "a row that's well out of reach of a circle is left out" (seed: u32) {
  var rng = random.new(seed)
  (rows, circle) = (any_orbit(edit rng), unit_circle)
  near = sifted(outline_of(rows, 64), outline_of(circle, 64), 0.01)
  expect every row, square in modeled_squares(rows, circle) { square < 0.25 or not near[row] }
}

// The plain version takes one pair at a time.
fn plain_sift(scaled: [i8], columns: Columns, row: Size) -> Bool {
  columns.points.any(point => {
    Int(scaled[2 * row]) * Int(point & 255) + Int(scaled[2 * row + 1]) * Int((point >> 8) & 255)
      >= near_bit
  })
}

test "the sieve's vector code compares every pair, as the plain version does" (seed: u32) {
  var rng = random.new(seed)
  rows = outline_of(any_orbit(edit rng), 64 + rng.below(200))
  columns = outline_of(rounder(any_orbit(edit rng)), 64 + rng.below(30))
  reach_squared = rng.float()
  scaled = scale_rows(Rows(rows), Frame(rows.ellipse, columns.ellipse), reach_squared)
  expect sifted(rows, columns, reach_squared)
    == List.filled_by(rows.count, row => plain_sift(scaled, Columns(columns), row))
}

test "the scouts' guess is never less than the least distance" (seed: u32) {
  var rng = random.new(seed)
  (rows, columns) = (any_orbit(edit rng), rounder(any_orbit(edit rng)))
  guess = Rows(outline_of(rows, 64)).guess(Frame(Ellipse(rows), Ellipse(columns)))

  // The model's samples are up to 0.017 from the curve's nearest point.
  expect modeled_squares(rows, columns).any(square => square.sqrt() <= guess.sqrt() + 0.017)
}
