// Compares every sample of one curve with every sample of another. Think of a grid of squared
// distances, with a row for each sample of the first curve and a column for each of the second.
part proofs/scan

import masks
import cpu/simd512
import ./orbit { Square, sum_of_squares }
import ./samples { Samples }
import ./buffers

// How many rows are compared side by side.
const lanes = 16

// A lane records a bit for each column in a u64, and has to keep the bit before those too.
const columns_at_once = 63

// A column that's nearer than the one before it, and no farther than the one after.
pub data Trough { column: Size, distance_squared: Square }

// The distance from a point to an ellipse has at most two local minima. Any more troughs are
// rounding noise, so a row keeps its lowest two.
pub data Row { lowest: Trough, second: Trough? = none }

// The samples of several rows, one in each lane.
type Block { xs: [F64; lanes], ys: [F64; lanes], zs: [F64; lanes] }

pub fn scan(rows: Samples, columns: Samples) -> List<Row> {
  // No column is nearer a row than its lowest trough.
  claim result.size == rows.count()
  claim every index, row in result { is_nearest(row.lowest, rows, index, columns) }

  var found = buffers.with_room<Row>(rows.count())
  for first in 0..rows.count() by lanes {
    invariant every index, row in found { is_nearest(row.lowest, rows, index, columns) }

    block = Block(rows, first)
    answers = scan_block(block, columns)
    for lane in 0..min(lanes, rows.count() - first) {
      invariant found.size == first + lane

      // A row has no trough only if its distances are all equal, and then any column is lowest.
      row = answers[lane] else Row { lowest: block.trough(lane, 0, columns) }
      proof lowest_trough_is_nearest(block, lane, columns, row.lowest, rows, first + lane)
      found.push(row)
    }
  }

  found
}

pub spec fn is_nearest(trough: Trough, rows: Samples, row: Int, columns: Samples) -> Bool {
  0 <= row < rows.xs.size and every column in 0..columns.xs.size {
    trough.distance_squared <= rows.square_to(row, columns, column)
  }
}

// Spare lanes in the last block go round the curve again, and their answers are dropped.
fn Block.new(rows: Samples, first: Size) -> Block {
  claim every lane in 0..lanes {
    if first + lane < rows.count() { holds(result, lane, rows, first + lane) }
  }

  var block = Block { xs: [0.0; lanes], ys: [0.0; lanes], zs: [0.0; lanes] }
  for lane in 0..lanes {
    row = (first + lane) % rows.count()
    block.xs[lane] = rows.xs[row]
    block.ys[lane] = rows.ys[row]
    block.zs[lane] = rows.zs[row]
  }

  block
}

// The grid is never stored. Each lane shifts in a bit that says whether the distance fell at this
// column, so the inner loop has no branch and no store, and a trough is a 1 followed by a 0.
simd fn scan_block(block: Block, columns: Samples) -> [Row?; lanes] {
  claim every lane in 0..lanes {
    has_troughs(result[lane], block, lane, columns, -1, columns.count() - 1)
  }

  simd512.enable()
  count = columns.count()
  var rows: [Row?; lanes] = [none; lanes]
  var previous = [0.0; lanes], falls = [u64(0); lanes]

  // The curve is closed, so the last two columns lead into the first.
  block.advance(columns, count - 2, edit previous, edit falls, proof_only(-2))
  block.advance(columns, count - 1, edit previous, edit falls, proof_only(-1))

  for start in 0..count by columns_at_once {
    // Each lane has the last 64 falls, and every trough before this run.
    invariant has_walked(block, columns, min(start, count), previous, falls)
    invariant every lane in 0..lanes {
      has_troughs(rows[lane], block, lane, columns, -1, min(start, count) - 1)
    }

    end = min(start + columns_at_once, count)
    for column in start..end {
      invariant has_walked(block, columns, column, previous, falls)

      block.advance(columns, column, edit previous, edit falls, proof_only(column))
    }

    fresh = (u64(1) << (end - start)) - 1
    var turns = [u64(0); lanes], any_turn: u64 = 0
    for lane in 0..lanes {
      invariant every done in 0..lane {
        marks_troughs(turns[done], block, done, columns, start, end)
          and (any_turn != 0 or turns[done] == 0)
      }

      turns[lane] = (falls[lane] >> 1) & ~falls[lane] & fresh
      any_turn |= turns[lane]
    }

    if any_turn == 0 { continue }
    for lane in 0..lanes {
      invariant every other in 0..lanes {
        has_troughs(
          rows[other],
          block,
          other,
          columns,
          -1,
          if other < lane { end - 1 } else { start - 1 },
        )
      }

      block.add_troughs(lane, columns, turns[lane], proof_only(start), end, edit rows[lane])
    }
  }

  rows
}

inline fn Block.advance(
  self,
  columns: Samples,
  column: Size,
  edit previous: [F64; lanes],
  edit falls: [u64; lanes],
  step: ProofOnly<Int>,
) {
  proved require -2 <= step < columns.count() and column == column_at(columns, step)
  proved require step == -2 or has_walked(self, columns, step, previous, falls)
  claim has_walked(self, columns, step + 1, previous, falls)

  (x, y, z) = (columns.xs[column], columns.ys[column], columns.zs[column])
  for lane in 0..lanes {
    here = sum_of_squares(@xs[lane] - x, @ys[lane] - y, @zs[lane] - z)
    proof shift_in(self, lane, columns, step, previous[lane], falls[lane])

    // A vector comparison gives all ones, and subtracting that adds 1.
    fell = if here < previous[lane] { u64.max_value() } else { 0 }
    falls[lane] = (falls[lane] +% falls[lane]) -% fell
    previous[lane] = here
  }
}

// Adds a trough for each bit of `turns`, which is from the run of columns before `end`.
inline fn Block.add_troughs(
  self,
  lane: Size,
  columns: Samples,
  turns: u64,
  start: ProofOnly<Int>,
  end: Size,
  edit row: Row?,
) {
  proved require lane < lanes
    and 0 <= start < end <= columns.count()
    and end - start <= columns_at_once
  proved require marks_troughs(turns, self, lane, columns, start, end)
  proved require has_troughs(row, self, lane, columns, -1, start - 1)
  claim has_troughs(row, self, lane, columns, -1, end - 1)

  var left = turns
  while left != 0 {
    invariant has_troughs(row, self, lane, columns, -1, start - 1)
    invariant every step in start - 1..end - 1 {
      has_bit(left, end - 2 - step) or has_trough(row, self, lane, columns, step)
    }

    // Bit 0 says that column end - 1 didn't fall, so its trough is the column before that.
    column = (end - 2 - masks.first_set_bit(left)).floor_mod(columns.count())
    row = with_trough(row, @trough(lane, column, columns))
    left = masks.clear_first_set_bit(left)
  }
}

inline fn Block.trough(self, lane: Size, column: Size, columns: Samples) -> Trough {
  claim result.column == column
    and column < columns.count()
    and lane < lanes
    and result.distance_squared == cell(self, lane, columns, column)

  Trough {
    column,
    distance_squared: sum_of_squares(
      @xs[lane] - columns.xs[column],
      @ys[lane] - columns.ys[column],
      @zs[lane] - columns.zs[column],
    ),
  }
}

fn with_trough(row: Row?, trough: Trough) -> Row {
  claim identical(result.lowest, trough)
    or row is some(earlier) and identical(result.lowest, earlier.lowest)
  claim result.lowest.distance_squared <= trough.distance_squared
  claim if row is some(earlier) {
    result.lowest.distance_squared <= earlier.lowest.distance_squared
  }

  known = row else return Row { lowest: trough }
  if trough.is_below(known.lowest) { return Row { lowest: trough, second: known.lowest } }
  if known.second is some(second) and second.is_below(trough) { return known }
  Row { lowest: known.lowest, second: trough }
}

fn Trough.is_below(self, other: Trough) -> Bool {
  @distance_squared < other.distance_squared
    or (@distance_squared == other.distance_squared and @column < other.column)
}
