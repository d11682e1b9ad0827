// Compares every sample of one curve, the rows, with every sample of another, the columns, and
// says which rows may have a column near them. It works in bytes, 32 pairs to an instruction, and
// always rounds toward nearness. So it passes some rows that aren't near, but loses none that is.
//
// In a Frame, let a row be p and a column be q. No column is nearer the center than the semi-minor
// axis b, so their squared distance is at least |p|² + b² - 2 p·q. A pair is near only if p·q
// reaches a level that depends on the row alone, and each row is scaled to put that at `near_bit`.
import masks
import cpu/simd512
import ./orbit { Ellipse, Vector }
import ./outline { Outline, padding }
import ./buffers

// The columns can be no more eccentric than this, so that they reach well along both axes. The
// audit's `max_stretch` has to change with it.
pub const max_eccentricity = 0.5

// How many rows are compared side by side.
pub const block_size = padding

// A column's coordinates run from 0 to twice this. A larger one makes the rows coarser, and
// below 70 a row of 127 could fall short of `near_bit`.
const column_radius = 72.0

const near_bit = 0x4000

// How many columns are compared in each pass of the inner loop.
const columns_at_once = 8

// How many blocks share each load of a column.
const blocks_at_once = 4

const scouts_at_once = 16

// One ellipse's plane as seen from the center of another, in units of that one's semi-major axis.
// A point (x, y) is at `x_axis * x + y_axis * y`, plus `sun` along the first coordinate.
pub data Frame { x_axis: [F64; 3], y_axis: [F64; 3], sun: F64, semi_minor: F64 }

pub fn Frame.new(rows: Ellipse, columns: Ellipse) -> Frame {
  scale = 1.0 / columns.semi_major
  axes = [columns.major_axis, columns.minor_axis, columns.major_axis.cross(columns.minor_axis)]
  Frame {
    x_axis: components(rows.major_axis, axes, scale),
    y_axis: components(rows.minor_axis, axes, scale),
    sun: columns.eccentricity,
    semi_minor: columns.semi_minor * scale,
  }
}

fn components(vector: Vector, axes: [Vector; 3], scale: F64) -> [F64; 3] {
  [vector.dot(axes[0]) * scale, vector.dot(axes[1]) * scale, vector.dot(axes[2]) * scale]
}

pub inline fn Frame.place(self, x: F64, y: F64) -> (F64, F64, F64) {
  (
    x.mul_add(@x_axis[0], y.mul_add(@y_axis[0], @sun)),
    x.mul_add(@x_axis[1], y * @y_axis[1]),
    x.mul_add(@x_axis[2], y * @y_axis[2]),
  )
}

inline fn Frame.place_roughly(self, x: F32, y: F32) -> (F32, F32, F32) {
  (
    x.mul_add(F32(@x_axis[0]), y.mul_add(F32(@y_axis[0]), F32(@sun))),
    x.mul_add(F32(@x_axis[1]), y * F32(@y_axis[1])),
    x.mul_add(F32(@x_axis[2]), y * F32(@y_axis[2])),
  )
}

// A scout is about one row in 16, for a first guess at how near two curves come.
pub type Rows { xs: List<F32>, ys: List<F32>, scouts: List<Scouts> } where ys.size == xs.size

type Scouts { xs: [F32; scouts_at_once], ys: [F32; scouts_at_once] }

simd fn narrowed(numbers: [F64]) -> List<F32> {
  var narrow = buffers.filled(numbers.size, F32(0))
  for index, number in numbers { narrow[index] = F32(number) }
  narrow
}

pub fn Rows.new(outline: Outline) -> Rows {
  (xs, ys) = (narrowed(outline.xs), narrowed(outline.ys))
  blank = Scouts { xs: [0.0; scouts_at_once], ys: [0.0; scouts_at_once] }
  var scouts = List.filled(outline.count.ceil_div(16 * scouts_at_once), blank)
  step = outline.count.ceil_div(scouts.size * scouts_at_once)
  for index, edit group in scouts {
    for lane in 0..scouts_at_once {
      row = min((index * scouts_at_once + lane) * step, outline.count - 1)
      (group.xs[lane], group.ys[lane]) = (xs[row], ys[row])
    }
  }

  Rows { xs, ys, scouts }
}

// Returns a squared distance that some row is within of the columns' curve, in the frame's units.
// It sets each scout against the point of the curve that's in about the same direction.
pub simd fn Rows.guess(self, frame: Frame) -> F64 {
  simd512.enable()
  minor = F32(frame.semi_minor)
  var least = [F32.infinity(); scouts_at_once]
  for group in @scouts {
    for lane in 0..scouts_at_once {
      (x, y, z) = frame.place_roughly(group.xs[lane], group.ys[lane])
      shrink = 1.0 / (x * x + y * y).sqrt()
      (dx, dy) = (x - x * shrink, y - y * shrink * minor)
      here = dx * dx + dy * dy + z * z
      least[lane] = if here < least[lane] { here } else { least[lane] }
    }
  }

  var guess = least[0]
  for here in least {
    guess = if here < guess { here } else { guess }
  }

  F64(guess) * 1.00001 + 1e-5
}

// Each column is the bytes x, y, x, y, so that one load spreads it over a vector.
pub type Columns { points: List<u32> }

pub simd fn Columns.new(outline: Outline) -> Columns {
  require outline.ellipse.eccentricity <= max_eccentricity

  simd512.enable()

  // This much larger, the samples reach as far in every direction as the whole curve does.
  radius = column_radius / (outline.spacing / 2.0).cos()
  scale = radius / outline.ellipse.semi_major
  sun = radius * outline.ellipse.eccentricity
  size = outline.count.round_up(columns_at_once)
  (xs, ys) = (outline.xs[..size], outline.ys[..size])
  var points = buffers.filled(size, u32(0))
  for index in 0..size {
    x = byte_above(F32(xs[index].mul_add(scale, sun + column_radius)), 1.0, 255.0)
    y = byte_above(F32(ys[index].mul_add(scale, column_radius)), 1.0, 255.0)
    points[index] = (x | (y <<% 8)) *% 0x1_0001
  }

  Columns { points }
}

// Returns the next whole number above x times `scale`, for a product from -1 on, or `most` if
// that's less. An F32 from 2¹⁵ to 2¹⁶ has 8 bits of fraction, so its second byte is the answer.
inline fn byte_above(x: F32, scale: F32, most: F32) -> u32 {
  (sum, cap) = (x.mul_add(scale, 49_153.0), 49_152.0 + most)
  ((if sum < cap { sum } else { cap }).bits() >> 8) & 255
}

// Returns a bit for each row, in a u32 for each block. It's set for every row that's within the
// square root of `reach_squared` of the columns' curve, in the frame's units.
pub simd fn sift(rows: Rows, columns: Columns, frame: Frame, reach_squared: F64) -> List<u32> {
  simd512.enable()
  scaled = scale_rows(rows, frame, reach_squared)
  var near = List.filled(scaled.size / (2 * block_size), u32(0))
  wide_end = near.size.round_down(blocks_at_once)
  for first in 0..wide_end by blocks_at_once {
    near[first..first + blocks_at_once].copy_from(
      sift_blocks<blocks_at_once, 1>(scaled, first, columns.points)
    )
  }

  for last in wide_end..near.size {
    near[last] = sift_blocks<1, 4>(scaled, last, columns.points)[0]
  }

  near
}

// Returns two bytes for each row. A test of one bit needs products that are never negative, so the
// columns are shifted, and each row is reflected in the axes, which takes the curve onto itself.
inline fn scale_rows(rows: Rows, frame: Frame, reach_squared: F64) -> List<i8> {
  // The small numbers here allow for the rounding of F32s.
  base = F32(frame.semi_minor * frame.semi_minor - 1.00001 * reach_squared - 1e-5)
  var scaled = buffers.filled(2 * rows.xs.size, i8(0))
  for start in 0..rows.xs.size by block_size {
    (xs, ys) = (rows.xs[start..start + block_size], rows.ys[start..start + block_size])
    var pairs = [u16(0); block_size]
    for lane in 0..block_size {
      (signed_x, signed_y, z) = frame.place_roughly(xs[lane], ys[lane])
      (x, y) = (signed_x.abs() + 1e-6, signed_y.abs())
      level = z.mul_add(z, y.mul_add(y, x * x)).mul_add(0.499995, 0.5 * base) + x + y

      // A row that's near whatever the column gets 127, which the farthest columns take past the
      // bit.
      scale = F32(F64(near_bit) / column_radius) / (if level > 1e-9 { level } else { 1e-9 })
      pairs[lane] = u16.wrap(byte_above(x, scale, 127.0) | (byte_above(y, scale, 127.0) <<% 8))
    }

    edit bytes = scaled[2 * start..2 * start + 2 * block_size]
    for lane in 0..block_size {
      bytes[2 * lane] = i8.wrap(pairs[lane])
      bytes[2 * lane + 1] = i8.wrap(pairs[lane] >> 8)
    }
  }

  scaled
}

// Sifts `count` blocks from `first` on. Each has `ways` sets of bits, so that there are enough in
// all for no instruction to wait for the one before.
inline fn sift_blocks<count, ways>(scaled: [i8], first: Size, columns: [u32]) -> [u32; count] {
  bytes = scaled[first * 2 * block_size..(first + count) * 2 * block_size]
  var blocks = [[i8(0); 2 * block_size]; count]
  for block in 0..count {
    for at in 0..2 * block_size { blocks[block][at] = bytes[block * 2 * block_size + at] }
  }

  var seen = [[[i16(0); block_size]; count]; ways]
  for pass in 0..columns.size / columns_at_once {
    group = columns[pass * columns_at_once..(pass + 1) * columns_at_once]
    for pair in 0..columns_at_once / 2 {
      for block in 0..count {
        one = products(blocks[block], group[2 * pair])
        other = products(blocks[block], group[2 * pair + 1])
        for lane in 0..block_size {
          seen[pair % ways][block][lane] = seen[pair % ways][block][lane] | one[lane] | other[lane]
        }
      }
    }
  }

  var near = [u32(0); count]
  for block in 0..count {
    for way in 0..ways {
      near[block] |= masks.bitmask_x32(lane => seen[way][block][lane] >= near_bit)
    }
  }

  near
}

// Returns each row's dot product with the column. One that's too large for an i16 is near, and
// stopping at the largest keeps its bit set. This is a single instruction on x86-64.
inline fn products(block: [i8; 2 * block_size], column: u32) -> [i16; block_size] {
  var spread = [u8(0); 2 * block_size]
  for at in 0..block_size / 2 {
    spread[4 * at] = u8.wrap(column)
    spread[4 * at + 1] = u8.wrap(column >> 8)
    spread[4 * at + 2] = u8.wrap(column >> 16)
    spread[4 * at + 3] = u8.wrap(column >> 24)
  }

  var found = [i16(0); block_size]
  for lane in 0..block_size {
    sum = i32(spread[2 * lane]) * i32(block[2 * lane])
      + i32(spread[2 * lane + 1]) * i32(block[2 * lane + 1])
    found[lane] = i16(sum.clamp(-32_768, 32_767))
  }

  found
}
