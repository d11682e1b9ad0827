// Why the scan finds the nearest column of every row.
//
// A lane's steps run from -2, since the last two columns lead into the first.
part of scan

spec fn column_at(columns: Samples, step: Int) -> Int {
  if step < 0 { step + columns.xs.size } else { step }
}

// A lane's squared distance from a column.
spec fn cell(block: Block, lane: Int, columns: Samples, column: Int) -> F64 {
  opaque

  if not (0 <= lane < lanes and 0 <= column < columns.xs.size) { return 0.0 }
  sum_of_squares(
    block.xs[lane] - columns.xs[column],
    block.ys[lane] - columns.ys[column],
    block.zs[lane] - columns.zs[column],
  )
}

spec fn height(block: Block, lane: Int, columns: Samples, step: Int) -> F64 {
  cell(block, lane, columns, column_at(columns, step))
}

spec fn falls_at(block: Block, lane: Int, columns: Samples, step: Int) -> Bool {
  height(block, lane, columns, step) < height(block, lane, columns, step - 1)
}

spec fn is_trough(block: Block, lane: Int, columns: Samples, step: Int) -> Bool {
  falls_at(block, lane, columns, step) and not falls_at(block, lane, columns, step + 1)
}

spec fn holds(block: Block, lane: Int, rows: Samples, row: Int) -> Bool {
  0 <= lane < lanes
    and 0 <= row < rows.xs.size
    and identical(block.xs[lane], rows.xs[row])
    and identical(block.ys[lane], rows.ys[row])
    and identical(block.zs[lane], rows.zs[row])
}

// What a lane knows after the steps before `end`.
spec fn has_falls(
  block: Block,
  lane: Int,
  columns: Samples,
  end: Int,
  previous: F64,
  falls: u64,
) -> Bool {
  identical(previous, height(block, lane, columns, end - 1)) and every bit in 0..min(64, end + 1) {
    has_bit(falls, bit) == falls_at(block, lane, columns, end - 1 - bit)
  }
}

spec fn has_walked(
  block: Block,
  columns: Samples,
  end: Int,
  previous: [F64; lanes],
  falls: [u64; lanes],
) -> Bool {
  every lane in 0..lanes {
    has_falls(block, lane, columns, end, previous[lane], falls[lane])
  }
}

proof fn shift_in(block: Block, lane: Int, columns: Samples, step: Int, previous: F64, falls: u64) {
  require step == -2 or has_falls(block, lane, columns, step, previous, falls)
  claim has_falls(
    block,
    lane,
    columns,
    step + 1,
    height(block, lane, columns, step),
    (falls +% falls)
      -% if height(block, lane, columns, step) < previous { u64.max_value() } else { 0 },
  )
}

spec fn marks_troughs(
  turns: u64,
  block: Block,
  lane: Int,
  columns: Samples,
  start: Int,
  end: Int,
) -> Bool {
  end - start <= 63 and every step in start - 1..end - 1 {
    if is_trough(block, lane, columns, step) { has_bit(turns, end - 2 - step) }
  }
}

// If the step is a trough, the row has one that's at least as low.
spec fn has_trough(row: Row?, block: Block, lane: Int, columns: Samples, step: Int) -> Bool {
  if is_trough(block, lane, columns, step) {
    row is some(known) and known.lowest.distance_squared <= height(block, lane, columns, step)
  }
}

spec fn is_a_cell(trough: Trough, block: Block, lane: Int, columns: Samples) -> Bool {
  trough.column < columns.xs.size
    and trough.distance_squared == cell(block, lane, columns, trough.column)
}

spec fn has_troughs(
  row: Row?,
  block: Block,
  lane: Int,
  columns: Samples,
  start: Int,
  end: Int,
) -> Bool {
  (if row is some(known) { is_a_cell(known.lowest, block, lane, columns) })
    and every step in start..end { has_trough(row, block, lane, columns, step) }
}

spec fn lowest_column(block: Block, lane: Int, columns: Samples, count: Int) -> Int {
  require count >= 1
  require every column in 0..count { cell(block, lane, columns, column) >= 0.0 }
  claim 0 <= result < count
  claim every column in 0..count {
    cell(block, lane, columns, result) <= cell(block, lane, columns, column)
  }

  if count == 1 { return 0 }
  best = lowest_column(block, lane, columns, count - 1)
  if cell(block, lane, columns, count - 1) < cell(block, lane, columns, best) {
    count - 1
  } else {
    best
  }
}

// If the lowest cell were below every trough, the cell before it would be as low, and so on round
// the curve.
proof fn level_back_to(block: Block, lane: Int, columns: Samples, least: F64, from: Int, to: Int) {
  require -1 <= to <= from < columns.xs.size
  require every column in 0..columns.xs.size { least <= cell(block, lane, columns, column) }
  require every step in -1..columns.xs.size - 1 {
    if is_trough(block, lane, columns, step) { least < height(block, lane, columns, step) }
  }

  require height(block, lane, columns, from) == least
  decreases from - to
  claim height(block, lane, columns, to) == least

  if to < from {
    prove if from == columns.xs.size - 1 {
      not is_trough(block, lane, columns, -1)
    } else {
      not is_trough(block, lane, columns, from)
    }

    level_back_to(block, lane, columns, least, from - 1, to)
  }
}

proof fn lowest_trough_is_nearest(
  block: Block,
  lane: Int,
  columns: Samples,
  lowest: Trough,
  rows: Samples,
  row: Int,
) {
  require holds(block, lane, rows, row), is_a_cell(lowest, block, lane, columns)
  require every step in -1..columns.xs.size - 1 {
    if is_trough(block, lane, columns, step) {
      lowest.distance_squared <= height(block, lane, columns, step)
    }
  }

  claim is_nearest(lowest, rows, row, columns)

  prove every column in 0..columns.xs.size {
    identical(cell(block, lane, columns, column), rows.square_to(row, columns, column))
  }

  prove every column in 0..columns.xs.size { cell(block, lane, columns, column) >= 0.0 } by {
    is_a_square(
      rows.xs[row],
      rows.ys[row],
      rows.zs[row],
      columns.xs[column],
      columns.ys[column],
      columns.zs[column],
    )
  }

  spec best = lowest_column(block, lane, columns, columns.xs.size)
  spec least = cell(block, lane, columns, best)
  if least < lowest.distance_squared {
    level_back_to(block, lane, columns, least, best, -1)
    level_back_to(block, lane, columns, least, columns.xs.size - 1, lowest.column)
  }
}

proof fn is_a_square(x: F64, y: F64, z: F64, u: F64, v: F64, w: F64) {
  require x.abs() <= 1e25,
    y.abs() <= 1e25,
    z.abs() <= 1e25,
    u.abs() <= 1e25,
    v.abs() <= 1e25,
    w.abs() <= 1e25
  claim sum_of_squares(x - u, y - v, z - w) >= 0.0
}
