// A row's floor is its squared distance from the columns' whole curve. This finds the floors of the
// rows that passed the sieve, and the dips among them. Lengths are in a Frame's units.
//
// It answers only where the floors leave no doubt: each dip has to be a smooth bowl, several rows
// wide, that rounding couldn't have made, and no other may be hiding between two rows. Anything
// else is left to the careful search.
import masks
import cpu/simd512
import ./approaches
import ./outline { Outline }
import ./sieve { Frame, block_size }
import ./buffers

// How many rows are worked on side by side.
const lanes = block_size

// A bowl has to reach beyond the rows that the careful search starts from.
const bowl_radius = approaches.rows_aside + 1

// A point near the center can have two nearest points on the curve, or one that takes long to find.
// That's no risk at this many times the square of the eccentricity.
const least_from_center: F32 = 4.0

// A row that's lower than its neighbors.
pub data Dip {
  row: Size,
  offset: F64,  // how far past the row a parabola puts the bottom, in rows
  floor: F64,
  rise: F64,  // the least second difference of the floors in its bowl
}

// The floors are infinite for rows that were sifted out. They begin with copies of the last two
// rows', and have copies of the first two's after the last.
type Floors { heights: List<F64>, count: Size }

// Returns the dips whose floors are at most `ceiling`. Every such row has to be in `near`.
pub simd fn dips(rows: Outline, near: [u32], frame: Frame, ceiling: F64) -> List<Dip>? {
  simd512.enable()
  var heights = buffers.filled(rows.xs.size + 4, F64.infinity())
  var doubts: u32 = 0
  for block, mask in near {
    if mask == 0 { continue }
    start = block * lanes
    end = start + lanes
    doubts |= find_floors(
      rows.xs[start..end],
      rows.ys[start..end],
      frame,
      edit heights[start + 2..end + 2],
    )
  }

  if doubts != 0 { return none }
  heights.copy_items(rows.count, 0, 2)
  heights.copy_items(2, rows.count + 2, 2)

  floors = Floors { heights, count: rows.count }
  var found = List<Dip>()
  for block, mask in near {
    if mask == 0 { continue }
    start = block * lanes
    around = floors.heights[start..start + lanes + 4]
    ledges =
      u64(masks.bitmask_x32(lane => around[lane + 2] <= ceiling and is_ledge(around, lane + 2)))
    if ledges != 0 and start + masks.first_set_bit(ledges) < rows.count { return none }

    var low = u64(masks.bitmask_x32(lane => {
      around[lane + 2]
        <= min_of(ceiling, min_of(around[lane + 1], around[lane + 3]) + noise(around[lane + 2]))
    }))

    while low != 0 {
      row = start + masks.first_set_bit(low)
      if row < rows.count { found.push(try floors.dip(row, rows, frame)) }
      low = masks.clear_first_set_bit(low)
    }
  }

  found
}

// Whether the floors level off at this row, so that a dip could hide beside it. Between a narrow
// dip and its rim, both the slope and the curvature are small beside the change in curvature. A
// row that's beside one that was sifted out is too high for such a dip to matter.
inline fn is_ledge(floors: [F64], row: Size) -> Bool {
  (before, after) = (floors[row] - floors[row - 1], floors[row + 1] - floors[row])
  curvature = after - before
  change = (before - (floors[row - 1] - floors[row - 2]) - curvature).abs()
    + (floors[row + 2] - floors[row + 1] - after - curvature).abs()
  margin = change + noise(floors[row])
  (before + after).abs() <= 2.0 * margin and curvature.abs() <= margin < F64.infinity()
}

// Unlike `min`, this is one instruction, since it takes no care over NaNs or the sign of 0.
inline fn min_of(a: F64, b: F64) -> F64 {
  if a < b { a } else { b }
}

// More than rounding can move a floor of this height, here or in the careful search.
inline fn noise(floor: F64) -> F64 { floor.mul_add(1e-13, 1e-13) }

// Each row starts from the point (cos, b sin) that would be nearest if the curve were a circle, and
// takes two of Newton's steps. Only the distance needs F64s, since a small error in the angle
// hardly changes it. Returns a bit for each row that's too near the center.
inline fn find_floors(xs: [F64], ys: [F64], frame: Frame, edit floors: [F64]) -> u32 {
  require xs.size == lanes, ys.size == lanes, floors.size == lanes

  minor = frame.semi_minor
  var rough_xs = [F32(0); lanes], rough_ys = [F32(0); lanes]
  for lane in 0..lanes {
    (x, y, _) = frame.place(xs[lane], ys[lane])
    (rough_xs[lane], rough_ys[lane]) = (F32(x), F32(y * minor))
  }

  flattening = F32(frame.sun * frame.sun)
  var from_center = [F32(0); lanes], per_curvature = [F32(0); lanes]
  var rough_cos = [F32(0); lanes], rough_sin = [F32(0); lanes]
  for lane in 0..lanes {
    (x, y) = (rough_xs[lane], rough_ys[lane])
    square = x.mul_add(x, y * y)
    from_center[lane] = square.sqrt()
    turn = flattening * x * y / square.mul_add(from_center[lane], flattening * (y * y - x * x))
    scale =
      (turn * turn).mul_add((turn * turn).mul_add(0.375, -0.5), 1.0) * (1.0 / from_center[lane])
    (cos, sin) = ((-turn).mul_add(y, x) * scale, turn.mul_add(x, y) * scale)
    per_curvature[lane] = 1.0 / (cos * (x - flattening * cos) + sin * (y + flattening * sin))
    (rough_cos[lane], rough_sin[lane]) = (cos, sin)
  }

  var found = [0.0; lanes]
  for lane in 0..lanes {
    // The point has to be on the curve to the last bit.
    (near_cos, near_sin) = (F64(rough_cos[lane]), F64(rough_sin[lane]))
    excess = near_cos.mul_add(near_cos, near_sin.mul_add(near_sin, -1.0))
    scale = excess.mul_add(excess.mul_add(0.375, -0.5), 1.0)
    (cos, sin) = (near_cos * scale, near_sin * scale)
    (x, y, z) = frame.place(xs[lane], ys[lane])
    (dx, dy) = (cos - x, sin.mul_add(minor, -y))
    slope = (dy * minor).mul_add(cos, -dx * sin)
    found[lane] =
      (-slope * slope).mul_add(F64(per_curvature[lane]), dx.mul_add(dx, dy.mul_add(dy, z * z)))
  }

  for lane in 0..lanes { floors[lane] = found[lane] }

  // The two numbers keep a cube within the range of F32.
  nearest = least_from_center * flattening + 1e-10
  masks.bitmask_x32(lane => not (nearest <= from_center[lane] <= 1e10))
}

// Returns the index of a row that may be off either end by up to a turn.
inline fn wrapped_row(row: Int, count: Size) -> Int {
  if row < 0 { row + count } else if row >= count { row - count } else { row }
}

inline fn place_in_plane(rows: Outline, frame: Frame, row: Int) -> (F64, F64) {
  index = wrapped_row(row, rows.count)
  (x, y, _) = frame.place(rows.xs[index], rows.ys[index])
  (x, y)
}

inline fn Floors.at(self, row: Int) -> F64 { @heights[2 + wrapped_row(row, @count)] }

inline fn Floors.second_difference(self, row: Int) -> F64 {
  @at(row - 1) + @at(row + 1) - 2.0 * @at(row)
}

// Returns none unless the row is the bottom of a bowl that's too even to hide a second minimum.
fn Floors.dip(self, row: Size, rows: Outline, frame: Frame) -> Dip? {
  (before, floor, after) = (@at(row - 1), @at(row), @at(row + 1))
  var least = F64.infinity(), most = 0.0
  for beside in row - bowl_radius + 1..row + bowl_radius {
    rise = @second_difference(beside)
    if not rise.is_finite() { return none }
    (least, most) = (min(least, rise), max(most, rise))
  }

  is_even = least > 16.0 * noise(floor) and most <= 4.0 * least
  if not is_even or min(before, after) <= floor + noise(floor) { return none }

  // The careful search also starts from the nearest pair of all, so the bowl has to hold every row
  // that could have that.
  brim = floor + most_above_floor(floor, rows.spacing)
  var ends = [0, 0]
  for end, side in [-1, 1] {
    var out = bowl_radius
    while @at(row + side * out) < brim {
      if out > @count / 4 or not (0.0 < @second_difference(row + side * out) < F64.infinity()) {
        return none
      }

      out += 1
    }

    ends[end] = row + side * out
  }

  // Over the pole of the columns' curve, the nearest point swings right round. The floors have a
  // sharp ridge there, which can hide between two rows.
  (x0, y0) = place_in_plane(rows, frame, ends[0])
  (x1, y1) = place_in_plane(rows, frame, ends[1])
  if x0 * x1 + y0 * y1 <= 0.0 { return none }

  Dip { row, offset: (before - after) / (2.0 * @second_difference(row)), floor, rise: least }
}

// How far a row's squared distance from its nearest column can be above its floor. That column is
// within half a spacing of the floor's anomaly, and the curve's tangent and bend are at most 1
// long, which gives 0.25 spacing² (1 + distance). The 0.3 and 1.5 are that 0.25 and 1, with room to
// spare. They assume that the columns have the rows' spacing, and a stride of about 1 at most.
inline fn most_above_floor(floor: F64, spacing: F64) -> F64 {
  0.3 * spacing * spacing * (1.5 + floor.abs().sqrt())
}
