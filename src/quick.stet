// The quick search. Like the careful one in approaches.stet, it compares every pair of samples and
// refines each promising dip, but it answers only for ordinary orbits, and says how far its numbers
// may be from the careful ones. It returns none for a tie, a level valley or anything else that
// rounding could decide, and unless audit.stet confirms that no pair of samples is nearer.
import ./approaches { Limit, rank }
import ./audit { Least }
import ./floors { Dip }
import ./orbit { wrapped }
import ./outline { Outline }
import ./refine { Curves, Pair, rounding_noise, square }
import ./ridge { is_same_approach, least_ridge }
import ./samples { gap_factor }
import ./sieve { Columns, Frame, Rows }

// The careful search stops where the squared distance is within this many times its rounding noise
// of the least. The most that has been seen is 2.
const stopping_noise = 12.0

// A clean dip takes three.
const max_newton_steps = 8

// An orbit that's ready to be compared. Only a round one can give the columns.
pub type Sketch { pub readonly outline: Outline, rows: Rows?, columns: Columns? }
  claim @rows is none or audit.are_in_range(@outline)
  claim @columns is none or audit.are_on_their_curve(@outline)

pub fn Sketch.new(take outline: Outline) -> Sketch {
  is_round = outline.ellipse.eccentricity <= sieve.max_eccentricity
  Sketch {
    rows: if audit.fits_rows(outline) { Rows(outline) } else { none },
    columns: if is_round and audit.fits_columns(outline) { Columns(outline) } else { none },
    outline,
  }
}

// A local minimum, and the most that the careful search's could differ from it.
pub data Estimate { pair: Pair, first_error: F64, second_error: F64, distance_error: F64 }

// Returns what approaches.between does, to within each estimate's errors.
pub fn between(first: Sketch, second: Sketch, limit: Limit) -> List<Estimate>? {
  claim if result is some(found) {
    found.size > 0
      and (beats_every_sample(found[0].pair, first.outline, second.outline)
        or beats_every_sample(found[0].pair, second.outline, first.outline))
  }

  claim if result is some(found) {
    approaches.lists_each_once(
      first.outline.ellipse,
      second.outline.ellipse,
      found.map(estimate => estimate.pair),
      limit,
    )
  }

  (first_rank, second_rank) = (rank(first.outline.orbit), rank(second.outline.orbit))

  // Two orbits of the same rank are the same orbit, and their valley is level.
  if first_rank == second_rank { return none }
  if first_rank > second_rank { return search(first, second, limit) }
  search(second, first, limit)?.map(found => found.swapped())
}

// No row is nearer any column than this pair's points are, in a Frame's units.
pub spec fn beats_every_sample(pair: Pair, rows: Outline, columns: Outline) -> Bool {
  unit = columns.ellipse.semi_major
  every row in 0..rows.xs.size {
    audit.is_beyond(rows, row, columns, pair.distance_squared / (unit * unit))
  }
}

pub proof fn swapping_only_swaps_the_ends(one: Sketch, other: Sketch, limit: Limit) {
  claim if between(one, other, limit) returns some(forward) {
    if between(other, one, limit) returns backward {
      backward is some(found) and forward.size == found.size and every i in 0..forward.size {
        identical(found[i], forward[i].swapped()) and identical(forward[i], found[i].swapped())
      }
    }
  }
}

pub fn Estimate.swapped(self) -> Estimate {
  Estimate {
    pair: @pair.swapped(),
    first_error: @second_error,
    second_error: @first_error,
    distance_error: @distance_error,
  }
}

fn search(rows: Sketch, columns: Sketch, limit: Limit) -> List<Estimate>? {
  claim if result is some(found) {
    found.size > 0
      and has_no_extra_entry(
        Curves { first: rows.outline.ellipse, second: columns.outline.ellipse },
        found,
        limit,
      )
  }

  claim if result is some(found) {
    beats_every_sample(found[0].pair, rows.outline, columns.outline)
  }

  // Each dip is refined, and its minimum is kept if it's inside the limit.
  claim if result is some(found) {
    any floors.dips returned all_dips {
      all_dips is some(dips) and every dip in dips {
        refine_dip(
          Curves { first: rows.outline.ellipse, second: columns.outline.ellipse },
          rows.outline,
          dip,
        ) is some(minimum) and is_accounted_for(minimum, found, limit)
      }
    }
  }

  // A row that wasn't searched for dips has no column under the ceiling. That the ceiling is high
  // enough is only tested.
  claim if result is not none {
    any floors.dips(_, searched, _, highest) returned _ {
      every row in 0..rows.outline.xs.size {
        audit.is_marked(searched, row)
          or audit.is_beyond(rows.outline, row, columns.outline, highest)
      }
    }
  }

  row_points = try rows.rows
  column_points = try columns.columns
  curves = Curves { first: rows.outline.ellipse, second: columns.outline.ellipse }
  frame = Frame(curves.first, curves.second)
  unit = curves.second.semi_major
  reach = max(limit / unit, row_points.guess(frame).sqrt())
  ceiling = promising_ceiling(curves, reach, max(rows.outline.spacing, columns.outline.spacing))

  near = sieve.sift(row_points, column_points, frame, ceiling)
  dips = try floors.dips(rows.outline, near, frame, ceiling)
  if dips.size > 1 and not dips.all(has_a_ridge) { return none }

  var minima = List<Estimate>()
  for at, dip in dips {
    invariant minima.size == at and every done in 0..at {
      refine_dip(curves, rows.outline, dips[done]) is some(minimum)
        and identical(minimum, minima[done])
    }

    minima.push(try refine_dip(curves, rows.outline, dip))
  }

  found = try select(curves, minima, limit)

  // Rounding could put a minimum that's on a sampled pair a last bit above that pair.
  closest = found[0]
  is_on_samples = rows.outline.has_sample_near(wrapped(closest.pair.first), closest.first_error)
    and columns.outline.has_sample_near(wrapped(closest.pair.second), closest.second_error)
  if is_on_samples or closest.pair.distance() > reach * unit { return none }

  least = Least { marked: closest.pair.distance_squared / (unit * unit), unmarked: ceiling }
  if not (least.marked <= ceiling and audit.passes(rows.outline, columns.outline, near, least)) {
    return none
  }

  found
}

// No floor above this is one that the careful search's `is_promising` would pass. It and `reach`
// are in a Frame's units. It's that function's formula at its greatest, and has to change with it.
fn promising_ceiling(curves: Curves, reach: F64, spacing: F64) -> F64 {
  columns_aphelion = 1.0 + curves.second.eccentricity
  rows_aphelion =
    (1.0 + curves.first.eccentricity) * curves.first.semi_major / curves.second.semi_major

  // A promising row is within about `reach` of a column. Twice that far out allows for the gaps.
  farthest_row = min(rows_aphelion, 2.0 * (columns_aphelion + reach))
  gaps = gap_factor * spacing * (columns_aphelion + farthest_row)
  reach * reach + gaps * gaps + reach * gaps * spacing
}

// Whether the dip's own bowl rises enough to make it separate from any other.
fn has_a_ridge(dip: Dip) -> Bool {
  distance = (dip.floor + dip.rise).sqrt()
  ridge = least_ridge * (1.0 + sieve.max_eccentricity + distance)
  dip.rise > 4.0 * ridge * (distance + ridge)
}

// Returns none unless the dip has a minimum that's within a row of it.
fn refine_dip(curves: Curves, rows: Outline, dip: Dip) -> Estimate? {
  sampled = rows.anomaly(dip.row)
  gap = wrapped(rows.anomaly((dip.row + 1) % rows.count) - sampled)
  found = try descend(curves, sampled + dip.offset * gap)
  if (found.pair.first - sampled).abs() > gap { return none }
  found
}

// Runs Newton's method on both anomalies at once, from the first curve's point at `start` and the
// second's that's about nearest it. Each derivative here is of half the squared distance.
fn descend(curves: Curves, start: F64) -> Estimate? {
  // It ends at a real pair of points, which are no farther apart than those it began with.
  claim if result is some(found) {
    found.pair.distance_squared == square_at(curves, found.pair.first, found.pair.second)
      and found.pair.distance_squared
        <= square_at(curves, start, curves.second.anomaly_near(curves.first.position(start)))
  }

  var first = start, one = curves.first.point(start), start_square = 0.0
  var second = curves.second.anomaly_near(one.position)
  from_sun = one.position.length()
  spec second_start = second
  for steps in 0..max_newton_steps {
    invariant identical(one, curves.first.point(first))
    invariant if steps == 0 {
      identical(first, start) and identical(second, second_start)
    } else {
      start_square == square_at(curves, start, second_start)
    }

    other = curves.second.point(second)
    apart = other.position - one.position
    pair = Pair { first, second, distance_squared: square(apart) }
    if steps == 0 { start_square = pair.distance_squared }

    // Across the valley, the second point moves alone.
    cross_slope = apart.dot(other.tangent)
    cross_curvature = other.tangent.length_squared() + apart.dot(other.bend)
    cross_step = -cross_slope / cross_curvature

    // Along its floor, the second point follows the first.
    alignment = one.tangent.dot(other.tangent)
    following = alignment / cross_curvature
    slope = following * cross_slope - apart.dot(one.tangent)
    curvature = one.tangent.length_squared() - apart.dot(one.bend) - following * alignment
    if not (cross_curvature > 0.0 and curvature > 0.0) { return none }
    step = -slope / curvature

    noise = rounding_noise(pair, from_sun)
    if -slope * step - cross_slope * cross_step <= noise {
      if pair.distance_squared > start_square { return none }
      first_error = step.abs() + (stopping_noise * noise / curvature).sqrt()
      cross_error = cross_step.abs() + (stopping_noise * noise / cross_curvature).sqrt()
      return Estimate {
        pair,
        first_error,
        second_error: following.abs() * first_error + cross_error,
        distance_error: 64.0 * F64.epsilon() * (from_sun + pair.distance()),
      }
    }

    first += step
    second += following * step + cross_step
    one = curves.first.point(first)
  }

  none
}

spec fn square_at(curves: Curves, first: F64, second: F64) -> F64 {
  square(curves.second.position(second) - curves.first.position(first))
}

// Keeps the lowest of the minima and the others inside the limit, nearest first. Returns none if
// the errors could change which those are, or their order, or if two of them are one approach.
fn select(curves: Curves, minima: [Estimate], limit: Limit) -> List<Estimate>? {
  claim if result is some(kept) { kept.size > 0 and has_no_extra_entry(curves, kept, limit) }

  // The first is the lowest, and nothing inside the limit is lost.
  claim if result is some(kept) {
    every minimum in minima {
      kept[0].pair.distance_squared <= minimum.pair.distance_squared
        and is_accounted_for(minimum, kept, limit)
    }
  }

  if minima.is_empty() { return none }
  sorted = minima.sorted_by(minimum => minimum.pair.distance_squared)
  var kept: List<Estimate> = [sorted[0]]
  for at in 1..sorted.size {
    invariant every done in 0..at { is_accounted_for(sorted[done], kept, limit) }
    invariant has_no_extra_entry(curves, kept, limit)

    minimum = sorted[at]
    last = kept[kept.size - 1]
    distance = minimum.pair.distance()
    if distance.is_near(last.pair.distance(), minimum.distance_error + last.distance_error)
        or distance.is_near(limit, minimum.distance_error) {
      return none
    }

    if distance > limit { continue }
    if kept.any(lower => is_same_approach(curves, minimum.pair, lower.pair)) { return none }
    kept.push(minimum)
  }

  kept
}

spec fn is_accounted_for(minimum: Estimate, kept: [Estimate], limit: Limit) -> Bool {
  minimum.pair.distance() > limit or any entry in kept { identical(entry, minimum) }
}

// Each entry after the closest is inside the limit, and is an approach of its own.
spec fn has_no_extra_entry(curves: Curves, found: [Estimate], limit: Limit) -> Bool {
  every later in 1..found.size {
    found[later].pair.distance() <= limit and every earlier in 0..later {
      not is_same_approach(curves, found[later].pair, found[earlier].pair)
    }
  }
}
