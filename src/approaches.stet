// The careful search for where two orbits come close: scan the samples, refine each promising dip,
// look between the samples for dips that are too narrow to show, and keep one entry for each
// separate approach. It takes any two orbits, and the quick search in quick.stet has to agree with
// it.
import ./orbit { Ellipse, Orbit }
import ./refine { Curves, Pair }
import ./ridge { is_in_sight, is_same_approach, ridge_at }
import ./samples { Density, Samples }
import ./scan { Row, Trough }
import ./valley

// A distance in AU.
pub type Limit = F64 where it >= 0.0

// Two minima can hide in one wide dip, as when an orbit just cuts across another. Starting this
// many rows to each side of it, as well as in it, finds both.
pub const rows_aside = 2

// How many ridges the distance may rise by within one level stretch. For wide dips that's the ridge
// rule itself. The pass for gentle dips allows less, since `is_in_sight` can miss a ridge's top,
// and no later pass would find the dip behind it.
const wide_stretch_rise = 1.0
const gentle_stretch_rise = 0.25

// Returns the closest approach, however far it is, and then the others that are inside the limit,
// nearest first. Each pair has its anomalies in the order of the arguments.
pub fn between(first: Samples, second: Samples, limit: Limit) -> List<Pair> {
  claim result.size > 0

  // These two differ only in which point is subtracted from which.
  claim beats_every_sample(result[0], first, second) or beats_every_sample(result[0], second, first)
  claim lists_each_once(first.ellipse, second.ellipse, result, limit)

  if rank(first.orbit) >= rank(second.orbit) { return search(first, second, limit) }
  search(second, first, limit).map(pair => pair.swapped())
}

// No sample of one orbit is nearer any sample of the other than this pair's points are.
pub spec fn beats_every_sample(pair: Pair, first: Samples, second: Samples) -> Bool {
  every row in 0..first.xs.size {
    every column in 0..second.xs.size {
      pair.distance_squared <= first.square_to(row, second, column)
    }
  }
}

// Each entry after the closest is inside the limit, and the ridge test tells it from the earlier
// ones. That test is only run with one of the orbits first.
pub spec fn lists_each_once(first: Ellipse, second: Ellipse, found: [Pair], limit: Limit) -> Bool {
  every later in 1..found.size {
    found[later].distance() <= limit and every earlier in 0..later {
      not is_same_approach(Curves { first, second }, found[later], found[earlier])
        or not is_same_approach(
          Curves { first: second, second: first },
          found[later].swapped(),
          found[earlier].swapped(),
        )
    }
  }
}

// The rounder orbit gives the columns, since a point seldom has more than one trough on it. The
// other elements only break ties, so that two orbits are searched the same way in either order.
pub fn rank(orbit: Orbit) -> (u64, u64, u64, u64, u64) {
  (
    orbit.eccentricity.ordered_bits(),
    orbit.perihelion.ordered_bits(),
    orbit.inclination.ordered_bits(),
    orbit.node.ordered_bits(),
    orbit.argument.ordered_bits(),
  )
}

pub proof fn swapping_changes_no_distance(
  one: Orbit,
  other: Orbit,
  density: Density,
  limit: Limit,
) {
  claim if Samples(one, density) returns a and Samples(other, density) returns b {
    if between(a, b, limit) returns forward and between(b, a, limit) returns backward {
      forward.size == backward.size and every i in 0..forward.size {
        forward[i].distance_squared == backward[i].distance_squared
      }
    }
  }

  prove if rank(one) == rank(other) { identical(one, other) }
}

fn search(rows: Samples, columns: Samples, limit: Limit) -> List<Pair> {
  claim result.size > 0
  claim beats_every_sample(result[0], rows, columns)
  claim has_no_extra_entry(Curves { first: rows.ellipse, second: columns.ellipse }, result, limit)

  grid = Grid { rows, columns, scanned: scan.scan(rows, columns) }
  grid.approaches(limit)
}

type Grid { rows: read Samples, columns: read Samples, scanned: List<Row> }

fn Grid.curves(self) -> Curves { Curves { first: @rows.ellipse, second: @columns.ellipse } }

fn Grid.pair(self, row: Size, trough: Trough) -> Pair {
  Pair {
    first: @rows.anomalies[row],
    second: @columns.anomalies[trough.column],
    distance_squared: trough.distance_squared,
  }
}

// Finds the minima, in one pass for each kind of dip, and keeps those that are separate approaches.
// The order of the passes decides which of two minima that tie is listed first.
fn Grid.approaches(self, limit: Limit) -> List<Pair> {
  claim result.size > 0
  claim every row in @scanned { result[0].distance_squared <= row.lowest.distance_squared }
  claim has_no_extra_entry(@curves(), result, limit)

  closest = @refine(@best_sampled())
  reach = max(limit, closest.distance())
  leads = @leads(reach)
  floors = @low_floors(leads)

  // The samples show most dips, and all of those are kept.
  var minima: List<Pair> = [closest]
  minima.append(@wide_dips(floors))

  // The passes for the dips that they hide mostly find the same ones again.
  hidden = @narrow_dips(leads) + @crosswise_dips(reach) + @gentle_dips(floors, minima)
  for dip in hidden {
    if is_new(@curves(), dip, minima) { minima.push(dip) }
  }

  separate(@curves(), minima, limit)
}

// A second try at an approach mustn't change which of two that tie is listed first, so it counts
// only if it's nearer by more than rounding.
fn is_new(curves: Curves, dip: Pair, minima: [Pair]) -> Bool {
  highest = curves.highest_square(dip)
  not minima.any(
    known => known.distance_squared <= highest and is_same_approach(curves, dip, known)
  )
}

// Steps of a small part of a row can't jump a ridge that the samples show.
fn Grid.refine(self, start: Pair) -> Pair {
  claim result.distance_squared <= start.distance_squared

  @curves().refine(start, @rows.spacing / 8.0)
}

// Returns the bottoms of the dips that are wide enough to show from one row to the next.
fn Grid.wide_dips(self, floors: [Pair]) -> List<Pair> {
  curves = @curves()
  var found = List<Pair>()
  for dip in one_per_stretch(curves, floors, wide_stretch_rise) {
    for offset in [0.0, -F64(rows_aside), F64(rows_aside)] {
      first = dip.first + offset * @rows.spacing * curves.first.stride(dip.first)
      found.push(@refine(curves.floor_at(first, dip.second)))
    }
  }

  found
}

// Returns the bottoms of the dips that are too narrow for the rows to show, within a row of a lead.
fn Grid.narrow_dips(self, leads: [Lead]) -> List<Pair> {
  leads.flat_map(lead => valley.bottoms(@curves(), lead.sampled, @span(lead.sampled)))
}

// Near a center of the columns' curvature, a valley can run along a row, and so lie wholly between
// two. It then crosses the columns, so this looks for its dips with those as the rows.
fn Grid.crosswise_dips(self, reach: F64) -> List<Pair> {
  is_needed = any row in 0..@scanned.size {
    @is_promising(row, @scanned[row].lowest, reach) and @is_near_a_center(row, reach)
  }

  if not is_needed { return [] }
  crosswise = Grid { rows: @columns, columns: @rows, scanned: scan.scan(@columns, @rows) }
  crosswise.narrow_dips(crosswise.leads(reach)).map(dip => dip.swapped())
}

// A stretch can be too level for a ridge, or for refining to go down it, and still have dips, as
// near twins' do. So this goes through the floors again, lowest first, so that none is left out for
// a higher one. It passes over those that are level with all the known minima.
fn Grid.gentle_dips(self, floors: [Pair], minima: [Pair]) -> List<Pair> {
  curves = @curves()
  uneven = floors.filter(
    floor => minima.any(
      known => curves.is_clearly_below(floor, known) or curves.is_clearly_below(known, floor)
    )
  )

  lowest_first = uneven.sorted_by(floor => curves.highest_square(floor))
  one_per_stretch(curves, lowest_first, gentle_stretch_rise).map(dip => @refine(dip))
}

// Every row of a level stretch is a dip, and refining them all would take very long. So this leaves
// out each floor from which an earlier one is in sight, over a rise of up to this many ridges.
fn one_per_stretch(curves: Curves, floors: [Pair], ridges: F64) -> List<Pair> {
  var dips = List<Pair>()
  for floor in floors {
    rim = floor.distance() + ridges * ridge_at(curves, floor)
    if not dips.any(dip => is_in_sight(curves, floor, dip, rim)) { dips.push(floor) }
  }

  dips
}

fn Grid.best_sampled(self) -> Pair {
  claim every row in @scanned { result.distance_squared <= row.lowest.distance_squared }

  var best = @pair(0, @scanned[0].lowest)
  for index, row in @scanned {
    if row.lowest.distance_squared < best.distance_squared { best = @pair(index, row.lowest) }
  }

  best
}

// Returns the valley's floor at each lead where it's no higher than at the rows on either
// side. A tie counts, or a minimum that's halfway between two rows could be lost to rounding.
//
// Comparing a cell with its neighbors in the grid wouldn't do. In a narrow valley, that mostly
// shows which samples happen to line up.
fn Grid.low_floors(self, leads: [Lead]) -> List<Pair> {
  curves = @curves()
  var floors = List<Pair>()
  for lead in leads {
    floor = curves.floor_at(lead.sampled.first, lead.sampled.second)
    is_on_a_slope = [lead.row - 1, lead.row + 1].any(beside => {
      curves.is_clearly_below(curves.floor_at(@rows.anomaly(beside), floor.second), floor)
    })

    if not is_on_a_slope { floors.push(floor) }
  }

  floors
}

// An ellipse's centers of curvature are at least b² / a from it, and within (a e)² / b of its own
// center. This allows twice as much, and takes no account of the height above its plane.
fn Grid.is_near_a_center(self, row: Size, reach: F64) -> Bool {
  ellipse = @columns.ellipse
  focus = ellipse.semi_major * ellipse.eccentricity
  place = @rows.position(row)
  from_center = (place.dot(ellipse.major_axis) + focus).hypot(place.dot(ellipse.minor_axis))
  2.0 * reach >= ellipse.semi_minor.powi(2) / ellipse.semi_major
    and from_center <= 2.0 * (focus * focus / ellipse.semi_minor + @rows.gap_bound(row))
}

// How far it is from a pair's row to the next.
fn Grid.span(self, sampled: Pair) -> F64 { @rows.spacing * @rows.ellipse.stride(sampled.first) }

// A trough that may be beside a minimum.
data Lead { row: Size, sampled: Pair }

// Returns the leads to every minimum of `reach` or less.
fn Grid.leads(self, reach: F64) -> List<Lead> {
  var found = List<Lead>()
  for index, row in @scanned {
    for candidate in [some(row.lowest), row.second] {
      trough = candidate else continue
      sampled = @pair(index, trough)
      if @is_promising(index, trough, reach)
          and not valley.is_steep(@curves(), sampled, @span(sampled)) {
        found.push(Lead { row: index, sampled })
      }
    }
  }

  found
}

// The squared distance is level at a minimum, so at the samples around one it's higher only by
// terms of the second order: one for the gaps between samples, and one for the curves' bending.
// The quick search's `promising_ceiling` has to change with this.
fn Grid.is_promising(self, row: Size, trough: Trough, reach: F64) -> Bool {
  gaps = @rows.gap_bound(row) + @columns.gap_bound(trough.column)
  bending = reach * gaps * max(@rows.spacing, @columns.spacing)
  trough.distance_squared <= reach * reach + gaps * gaps + bending
}

// Keeps the lowest of the minima, and each other one inside the limit that's an approach of its
// own.
fn separate(curves: Curves, minima: [Pair], limit: Limit) -> List<Pair> {
  require minima.size > 0

  claim result.size > 0
  claim every minimum in minima { result[0].distance_squared <= minimum.distance_squared }

  // Nothing inside the limit is lost, nothing outside it is added, and nothing is there twice.
  claim every minimum in minima { is_accounted_for(curves, minimum, result, limit) }
  claim has_no_extra_entry(curves, result, limit)

  sorted = minima.sorted_by(minimum => minimum.distance_squared)
  var kept: List<Pair> = [sorted[0]]
  for at in 1..sorted.size {
    invariant every done in 0..at { is_accounted_for(curves, sorted[done], kept, limit) }

    minimum = sorted[at]
    if minimum.distance() <= limit
        and not kept.any(lower => is_same_approach(curves, minimum, lower)) {
      kept.push(minimum)
    }
  }

  kept
}

spec fn has_no_extra_entry(curves: Curves, found: [Pair], limit: Limit) -> Bool {
  every later in 1..found.size {
    found[later].distance() <= limit
      and every earlier in 0..later { not is_same_approach(curves, found[later], found[earlier]) }
  }
}

spec fn is_accounted_for(curves: Curves, minimum: Pair, kept: [Pair], limit: Limit) -> Bool {
  minimum.distance() > limit or any entry in kept {
    identical(entry, minimum) or is_same_approach(curves, minimum, entry)
  }
}
