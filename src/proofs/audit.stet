// Why a fence is never above a column's squared distance, with all the rounding counted.
part of audit

spec fn is_ready(rows: Outline, columns: Outline) -> Bool {
  are_in_range(rows)
    and are_on_their_curve(columns)
    and is_in_range(Frame(rows.ellipse, columns.ellipse))
}

spec fn Fence.suits(self, stretch: F64) -> Bool {
  min_pull <= @pull <= max_pull
    and min_pull <= stretch * @pull
    and identical(@x_weight, weight(@pull))
    and identical(@y_weight, weight(stretch * @pull))
}

// Each row of the block that has no bit in `doubts` is far enough.
spec fn are_cleared(
  doubts: u64,
  rows: Outline,
  start: Int,
  columns: Outline,
  mask: u32,
  least: Least,
) -> Bool {
  every lane in 0..lanes {
    has_bit(doubts, lane) or is_beyond(rows, start + lane, columns, least.of_lane(mask, lane))
  }
}

proof fn fence_is_below(fence: Fence, rows: Outline, row: Int, columns: Outline) {
  require is_ready(rows, columns), 0 <= row < rows.xs.size, fence.suits(stretch_of(columns.ellipse))
  claim {
    (x, y, z) = Frame(rows.ellipse, columns.ellipse).place(rows.xs[row], rows.ys[row])
    is_beyond(rows, row, columns, fence.bound(x, y, z))
  }

  spec frame = Frame(rows.ellipse, columns.ellipse)
  spec place = frame.place(rows.xs[row], rows.ys[row])
  place_is_in_range(frame, rows.xs[row], rows.ys[row])
  prove every column in 0..columns.xs.size {
    fence.bound(place.0, place.1, place.2) <= sampled_square(rows, row, columns, column)
  } by {
    spec point = centered(columns.ellipse, columns.xs[column], columns.ys[column])
    bound_is_below(fence, place.0, place.1, place.2, point.0, point.1, stretch_of(columns.ellipse))
  }
}

proof fn place_is_in_range(frame: Frame, x: F64, y: F64) {
  require is_in_range(frame), x.abs() <= 1e18, y.abs() <= 1e18
  claim frame.place(x, y).0.abs() <= 1e26
  claim frame.place(x, y).1.abs() <= 1e26
  claim frame.place(x, y).2.abs() <= 1e26
}

proof fn bound_is_below(fence: Fence, x: F64, y: F64, z: F64, u: F64, v: F64, stretch: F64) {
  require x.abs() <= 1e26, y.abs() <= 1e26, z.abs() <= 1e26
  require 1.0 <= stretch <= max_stretch, is_on_curve((u, v), stretch), fence.suits(stretch)
  claim fence.bound(x, y, z) <= sum_of_squares(x - u, y - v, z)

  complete_the_square(x, u, fence.pull)
  complete_the_square(y, v, stretch * fence.pull)
  add_the_axes(fence, x, y, z, u, v, stretch)
}

// Along one axis, this is how far the distance and the pull are above the fence's share.
spec fn slack(x: F64, u: F64, pull: F64, weight: F64) -> F64 {
  (x - u) * (x - u) + pull * u * u - (weight + 5e-11) * x * x
}

// The pull here may have been multiplied by the stretch, so it goes up to max_stretch * max_pull.
proof fn complete_the_square(x: F64, u: F64, pull: F64) {
  require x.abs() <= 1e26, u.abs() <= 1.01, min_pull <= pull <= 940.0
  claim slack(x, u, pull, weight(pull)) >= -1e-10 and -500.0 <= weight(pull) <= 1.0

  spec rest = (1.0 + pull) * ((u - x / (1.0 + pull)) * (u - x / (1.0 + pull)))
  prove rest >= 0.0
  prove slack(x, u, pull, weight(pull)) - rest >= -1e-10 by { cases x.abs() <= 2.0 }
}

proof fn add_the_axes(fence: Fence, x: F64, y: F64, z: F64, u: F64, v: F64, stretch: F64) {
  require x.abs() <= 1e26, y.abs() <= 1e26, z.abs() <= 1e26
  require 1.0 <= stretch <= max_stretch,
    is_on_curve((u, v), stretch),
    min_pull <= fence.pull <= max_pull
  require -500.0 <= fence.x_weight <= 1.0, slack(x, u, fence.pull, fence.x_weight) >= -1e-10
  require -500.0 <= fence.y_weight <= 1.0,
    slack(y, v, stretch * fence.pull, fence.y_weight) >= -1e-10
  claim fence.bound(x, y, z) <= sum_of_squares(x - u, y - v, z)

  // On the curve, the pull adds nothing.
  prove (fence.pull * (u * u + stretch * v * v - 1.0)).abs() <= 2e-10
  prove fence.pull * u * u + (stretch * fence.pull) * v * v - fence.pull <= 3e-10
}
