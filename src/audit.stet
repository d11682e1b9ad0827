// Checks that rows are no nearer than some distance to any column. The quick search rounds and
// estimates, so it has this proved check go over its work. Lengths are in a Frame's units.
//
// Comparing every pair in full precision would take twenty times as long as the search. So a fence
// clears most rows at once, and only a row that no fence can clear is compared with each column.
part proofs/audit

import masks { Lane32 }
import cpu/simd512
import ./orbit { Ellipse, sum_of_squares }
import ./outline { Outline }
import ./sieve { Frame, block_size }

// How many rows are checked side by side.
const lanes = block_size

// The columns' curve is u² + stretch v² = 1, where the stretch is 1 / (1 - e²). This is that for
// sieve.max_eccentricity, rounded up. If that grows and this doesn't, the quick search declines the
// orbits between the two.
const max_stretch = 1.34

// A fence's pull is about a row's distance from the columns' center, less 1. Its weights divide by
// 1 + pull, so this keeps them above -500, as the proof needs. It holds for stretch * pull too.
const min_pull = -0.998

// The pull multiplies a column's error of up to 1e-13, and the 1e-9 in `Fence.bound` has to cover
// that. A row that's farther out gets a looser fence, which costs only time. The proof's 940 is
// this times max_stretch, rounded up.
const max_pull = 700.0

// A row that's too near the center for its own pull gets this one, which suits any stretch. It's
// min_pull / max_stretch, rounded toward 0.
const central_pull = -0.74

// Returns the place of a sample in its own ellipse's Frame.
pub inline fn centered(ellipse: Ellipse, x: F64, y: F64) -> (F64, F64) {
  scale = 1.0 / ellipse.semi_major
  (x.mul_add(scale, ellipse.eccentricity), y * scale)
}

// The squared distance of a pair of samples.
pub spec fn sampled_square(rows: Outline, row: Int, columns: Outline, column: Int) -> F64 {
  require 0 <= row < rows.xs.size, 0 <= column < columns.xs.size

  (x, y, z) = Frame(rows.ellipse, columns.ellipse).place(rows.xs[row], rows.ys[row])
  square_to(x, y, z, columns, column)
}

spec fn square_to(x: F64, y: F64, z: F64, columns: Outline, column: Int) -> F64 {
  require 0 <= column < columns.xs.size

  (u, v) = centered(columns.ellipse, columns.xs[column], columns.ys[column])
  sum_of_squares(x - u, y - v, z)
}

// No column's squared distance from this row is under `least`.
pub spec fn is_beyond(rows: Outline, row: Int, columns: Outline, least: F64) -> Bool {
  0 <= row < rows.xs.size
    and every column in 0..columns.xs.size { least <= sampled_square(rows, row, columns, column) }
}

// Whether the row's bit is set, in a list that has a u32 for each block.
pub spec fn is_marked(marks: [u32], row: Int) -> Bool {
  0 <= row < marks.size * lanes and has_bit(marks[row / lanes], row % lanes)
}

// An outline's samples can be the rows if they're in range, as all but the longest ellipses' are.
pub simd fn fits_rows(outline: Outline) -> Bool {
  claim result == are_in_range(outline)

  simd512.enable()
  (xs, ys) = (outline.xs, outline.ys)
  var misfits: u64 = 0
  for row in 0..xs.size {
    misfits |= u64(not (xs[row].abs() <= 1e18)) | u64(not (ys[row].abs() <= 1e18))
  }

  misfits == 0
}

pub spec fn are_in_range(rows: Outline) -> Bool {
  every row in 0..rows.xs.size { rows.xs[row].abs() <= 1e18 and rows.ys[row].abs() <= 1e18 }
}

// They can be the columns if the ellipse is round, and they're on it.
pub simd fn fits_columns(outline: Outline) -> Bool {
  claim result == are_on_their_curve(outline)

  simd512.enable()
  (ellipse, xs, ys) = (outline.ellipse, outline.xs, outline.ys)
  stretch = stretch_of(ellipse)
  var misfits: u64 = 0
  for column in 0..xs.size {
    misfits |= u64(not is_on_curve(centered(ellipse, xs[column], ys[column]), stretch))
  }

  misfits == 0 and 1.0 <= stretch <= max_stretch
}

pub spec fn are_on_their_curve(columns: Outline) -> Bool {
  1.0 <= stretch_of(columns.ellipse) <= max_stretch and every column in 0..columns.xs.size {
    is_on_curve(
      centered(columns.ellipse, columns.xs[column], columns.ys[column]),
      stretch_of(columns.ellipse),
    )
  }
}

inline fn stretch_of(ellipse: Ellipse) -> F64 {
  1.0 / (1.0 - ellipse.eccentricity * ellipse.eccentricity)
}

inline fn is_on_curve(point: (F64, F64), stretch: F64) -> Bool {
  (u, v) = point
  u.abs() <= 1.01 and v.abs() <= 1.01 and (u * u + stretch * v * v - 1.0).abs() <= 1e-13
}

// What the squared distances have to be at least, for the rows that are marked and for the others.
pub data Least { marked: F64, unmarked: F64 }

inline fn Least.of_lane(self, mask: u32, lane: Lane32) -> F64 {
  if (u64(mask) >> lane) & 1 == 1 { @marked } else { @unmarked }
}

pub spec fn Least.of_row(self, marks: [u32], row: Int) -> F64 {
  if is_marked(marks, row) { @marked } else { @unmarked }
}

pub simd fn passes(rows: Outline, columns: Outline, marks: [u32], least: Least) -> Bool {
  proved require are_in_range(rows) and are_on_their_curve(columns)
  claim if result {
    every row in 0..rows.xs.size { is_beyond(rows, row, columns, least.of_row(marks, row)) }
  }

  simd512.enable()
  frame = Frame(rows.ellipse, columns.ellipse)
  if marks.size * lanes != rows.xs.size or not is_in_range(frame) { return false }

  stretch = stretch_of(columns.ellipse)
  var fence = Fence(1.0, stretch)
  for block, mask in marks {
    // The earlier blocks are done, and the last one's fence is tried first on this one.
    invariant fence.suits(stretch)
      and every row in 0..block * lanes { is_beyond(rows, row, columns, least.of_row(marks, row)) }

    start = block * lanes
    var doubts = fence.doubts(rows, start, proof_only(columns), frame, mask, least)
    while doubts != 0 {
      invariant are_cleared(doubts, rows, start, columns, mask, least)

      lane = masks.first_set_bit(doubts)
      (x, y, z) = frame.place(rows.xs[start + lane], rows.ys[start + lane])
      fence = Fence(best_pull(x, y, frame), stretch)
      proof fence_is_below(fence, rows, start + lane, columns)
      wanted = least.of_lane(mask, lane)
      if not (wanted <= fence.bound(x, y, z) or is_clear_of_columns(x, y, z, columns, wanted)) {
        return false
      }

      prove is_beyond(rows, start + lane, columns, wanted)
      doubts = masks.clear_first_set_bit(doubts)
        & fence.doubts(rows, start, proof_only(columns), frame, mask, least)
    }

    prove every row in start..start + lanes {
      is_beyond(rows, row, columns, least.of_row(marks, row))
    } by {
      prove is_beyond(rows, start + (row - start), columns, least.of_lane(mask, row - start))
    }
  }

  true
}

inline fn is_in_range(frame: Frame) -> Bool {
  frame.sun.abs() <= 1.0 and every axis in 0..3 {
    frame.x_axis[axis].abs() <= 1e7 and frame.y_axis[axis].abs() <= 1e7
  }
}

inline fn is_clear_of_columns(x: F64, y: F64, z: F64, columns: Outline, least: F64) -> Bool {
  claim result
    == every column in 0..columns.xs.size { least <= square_to(x, y, z, columns, column) }

  var nearer: u64 = 0
  for column in 0..columns.xs.size {
    invariant (nearer == 0)
      == every done in 0..column { least <= square_to(x, y, z, columns, done) }

    (u, v) = centered(columns.ellipse, columns.xs[column], columns.ys[column])
    nearer |= u64(not (least <= sum_of_squares(x - u, y - v, z)))
  }

  nearer == 0
}

// A lower bound on the squared distance from any point to any column, by Lagrange's method. Adding
// `pull` times the curve's equation changes no column's distance, and the least of that sum over
// the whole plane has a formula. So any pull gives a true bound, and a good one gives a close one.
type Fence { pull: F64, x_weight: F64, y_weight: F64 }

inline fn Fence.new(wanted_pull: F64, stretch: F64) -> Fence {
  proved require 1.0 <= stretch <= max_stretch
  claim result.suits(stretch)

  pull = if min_pull <= wanted_pull <= max_pull and min_pull <= stretch * wanted_pull {
    wanted_pull
  } else if wanted_pull > 0.0 {
    max_pull
  } else {
    central_pull
  }

  Fence { pull, x_weight: weight(pull), y_weight: weight(stretch * pull) }
}

// The small numbers here and in `bound` allow for rounding.
inline fn weight(pull: F64) -> F64 { pull / (1.0 + pull) - 1e-10 }

inline fn Fence.bound(self, x: F64, y: F64, z: F64) -> F64 {
  off_plane = (0.99999999999 * z).mul_add(z, -@pull - 1e-9)
  (@x_weight * x).mul_add(x, (@y_weight * y).mul_add(y, off_plane))
}

// Returns a bit for each row of a block that it can't clear.
inline fn Fence.doubts(
  self,
  rows: Outline,
  start: Size,
  columns: ProofOnly<Outline>,
  frame: Frame,
  mask: u32,
  least: Least,
) -> u64 {
  require start + lanes <= rows.xs.size
  proved require is_ready(rows, columns) and identical(frame, Frame(rows.ellipse, columns.ellipse))
  proved require @suits(stretch_of(columns.ellipse))
  claim result < 1 << lanes and are_cleared(result, rows, start, columns, mask, least)

  prove every lane in 0..lanes {
    (x, y, z) = frame.place(rows.xs[start + lane], rows.ys[start + lane])
    is_beyond(rows, start + lane, columns, @bound(x, y, z))
  } by {
    fence_is_below(self, rows, start + lane, columns)
  }

  (xs, ys) = (rows.xs[start..start + lanes], rows.ys[start..start + lanes])
  u64(masks.bitmask_x32(lane => {
    (x, y, z) = frame.place(xs[lane], ys[lane])
    not (least.of_lane(mask, lane) <= @bound(x, y, z))
  }))
}

// Returns about the pull whose bound is this point's true distance from the curve.
inline fn best_pull(x: F64, y: F64, frame: Frame) -> F64 {
  across = y * frame.semi_minor
  square = x * x + across * across
  square.sqrt() + frame.sun * frame.sun * across * across / square - 1.0
}
