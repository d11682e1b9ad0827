// Compares every sample of one curve with every sample of another. Think of a grid of squared
// distances, with a row for each sample of the first curve and a column for each of the second.
import masks
import cpu/simd512
import ./orbit { Square, sum_of_squares }
import ./samples { Samples }
import ./buffers

// How many rows are compared side by side.
const lanes = 16

// A lane records a bit for each column in a u64, and has to keep the bit before those too.
const columns_at_once = 63

// A column that's nearer than the one before it, and no farther than the one after.
pub data Trough { column: Size, distance_squared: Square }

// The distance from a point to an ellipse has at most two local minima. Any more troughs are
// rounding noise, so a row keeps its lowest two.
pub data Row { lowest: Trough, second: Trough? = none }

// The samples of several rows, one in each lane.
type Block { xs: [F64; lanes], ys: [F64; lanes], zs: [F64; lanes] }

pub fn scan(rows: Samples, columns: Samples) -> List<Row> {
  var found = buffers.with_room<Row>(rows.count())
  for first in 0..rows.count() by lanes {
    // Spare lanes in the last block go round the curve again, and their answers are dropped.
    var block = Block { xs: [0.0; lanes], ys: [0.0; lanes], zs: [0.0; lanes] }
    for lane in 0..lanes {
      row = (first + lane) % rows.count()
      block.xs[lane] = rows.xs[row]
      block.ys[lane] = rows.ys[row]
      block.zs[lane] = rows.zs[row]
    }

    answers = scan_block(block, columns.xs, columns.ys, columns.zs)
    for lane in 0..min(lanes, rows.count() - first) {
      // A row has no trough only if its distances are all equal, and then any column is lowest.
      found.push(answers[lane]
        else Row { lowest: block.trough(lane, 0, columns.xs, columns.ys, columns.zs) })
    }
  }

  found
}

// The grid is never stored. Each lane shifts in a bit that says whether the distance fell at this
// column, so the inner loop has no branch and no store, and a trough is a 1 followed by a 0.
simd fn scan_block(block: Block, xs: [F64], ys: [F64], zs: [F64]) -> [Row?; lanes] {
  require xs.size >= 2, ys.size == xs.size, zs.size == xs.size

  simd512.enable()
  count = xs.size
  var rows: [Row?; lanes] = [none; lanes]
  var previous = [0.0; lanes], falls = [u64(0); lanes]

  // The curve is closed, so the last two columns lead into the first.
  for column in count - 2..count {
    block.advance(xs[column], ys[column], zs[column], edit previous, edit falls)
  }

  for start in 0..count by columns_at_once {
    end = min(start + columns_at_once, count)
    for column in start..end {
      block.advance(xs[column], ys[column], zs[column], edit previous, edit falls)
    }

    fresh = (u64(1) << (end - start)) - 1
    var turns = [u64(0); lanes], any_turn: u64 = 0
    for lane in 0..lanes {
      turns[lane] = (falls[lane] >> 1) & ~falls[lane] & fresh
      any_turn |= turns[lane]
    }

    if any_turn == 0 { continue }
    for lane in 0..lanes {
      var left = turns[lane]
      while left != 0 {
        // Bit 0 says that column end - 1 didn't fall, so its trough is the column before that.
        column = (end - 2 - masks.first_set_bit(left)).floor_mod(count)
        rows[lane] = with_trough(rows[lane], block.trough(lane, column, xs, ys, zs))
        left = masks.clear_first_set_bit(left)
      }
    }
  }

  rows
}

inline fn Block.advance(
  self,
  x: F64,
  y: F64,
  z: F64,
  edit previous: [F64; lanes],
  edit falls: [u64; lanes],
) {
  for lane in 0..lanes {
    here = sum_of_squares(@xs[lane] - x, @ys[lane] - y, @zs[lane] - z)

    // A vector comparison gives all ones, and subtracting that adds 1.
    fell = if here < previous[lane] { u64.max_value() } else { 0 }
    falls[lane] = (falls[lane] +% falls[lane]) -% fell
    previous[lane] = here
  }
}

inline fn Block.trough(self, lane: Size, column: Size, xs: [F64], ys: [F64], zs: [F64]) -> Trough {
  Trough {
    column,
    distance_squared: sum_of_squares(
      @xs[lane] - xs[column],
      @ys[lane] - ys[column],
      @zs[lane] - zs[column],
    ),
  }
}

fn with_trough(row: Row?, trough: Trough) -> Row {
  known = row else return Row { lowest: trough }
  if trough.is_below(known.lowest) { return Row { lowest: trough, second: known.lowest } }
  if known.second is some(second) and second.is_below(trough) { return known }
  Row { lowest: known.lowest, second: trough }
}

fn Trough.is_below(self, other: Trough) -> Bool {
  @distance_squared < other.distance_squared
    or (@distance_squared == other.distance_squared and @column < other.column)
}
