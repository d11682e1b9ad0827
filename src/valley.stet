// Follows the floor of the valley that refine.stet describes, closely enough to see each rise and
// fall. A dip can be far narrower than a step, but the floor's slope and curvature at the two ends
// of the step still give it away.
import math { pi }
import ./orbit { wrapped }
import ./refine { Curves, Pair, rounding_noise }
import ./ridge { ridge_for }

// How far a walk goes at once, in strides.
const walking_step = 1.0 / 64.0

// A place on the floor. The derivatives are of its squared distance, by the first anomaly.
data Spot {
  pair: Pair,
  slope: F64,
  curvature: F64,
  speed: F64,  // the lengths of the first point's tangent and bend
  bend: F64,
  ridge: F64,  // the rise that makes one here, in AU
  noise: F64,  // well over what rounding can do to the squared distance
}

// It's in the valley that `second` is in.
fn Spot.new(curves: Curves, first: F64, second: F64) -> Spot {
  pair = curves.floor_at(wrapped(first), second)
  (one, other) = (curves.first.point(pair.first), curves.second.point(pair.second))
  apart = other.position - one.position
  alignment = one.tangent.dot(other.tangent)
  cross_curvature = other.tangent.length_squared() + apart.dot(other.bend)

  // This is how fast the second point follows the first. On a circle's axis, it needn't move.
  following = if cross_curvature > 0.0 { alignment / cross_curvature } else { 0.0 }

  // This is the first point's speed squared, less `following * alignment`. Where the orbits run
  // side by side those two all but cancel, and subtracting them would leave only rounding.
  parting = if cross_curvature > 0.0 {
    skew = one.tangent.cross(other.tangent).length_squared()
    (skew + one.tangent.length_squared() * apart.dot(other.bend)) / cross_curvature
  } else {
    one.tangent.length_squared()
  }

  Spot {
    pair,
    slope: 2.0 * (following * apart.dot(other.tangent) - apart.dot(one.tangent)),
    curvature: 2.0 * (parting - apart.dot(one.bend)),
    speed: one.tangent.length(),
    bend: one.bend.length(),
    ridge: ridge_for(one.position, other.position),
    noise: 32.0 * rounding_noise(pair, one.position.length()),
  }
}

// No floor within `span` of here curves up more sharply than it would if the second point stood
// still.
fn Spot.most_curvature(self, span: F64) -> F64 {
  speed = @speed + @bend * span
  2.0 * (speed * speed + (@pair.distance() + speed * span) * @bend)
}

// Whether the floor is too steep here to have come up from a bottom that's within `span`.
pub fn is_steep(curves: Curves, at: Pair, span: F64) -> Bool {
  spot = Spot(curves, at.first, at.second)
  spot.slope.abs() * span > spot.most_curvature(span) * span * span + spot.noise
}

// Returns the floor's local minima whose first anomalies are within `span` of this pair's.
pub fn bottoms(curves: Curves, around: Pair, span: F64) -> List<Pair> {
  middle = Spot(curves, around.first, around.second)
  spots = follow(curves, middle, -span).reversed() + [middle] + follow(curves, middle, span)
  var found = List<Pair>()
  for at in 1..spots.size {
    (before, after) = (spots[at - 1], spots[at])
    if not (before.slope < 0.0 <= after.slope) { continue }

    // The slope also turns where a valley drops into another, and by rounding on a level floor.
    bottom = flatter_of(before, after)
    is_level = bottom.slope.powi(2) <= 2.0 * bottom.most_curvature(0.0) * bottom.noise
    if is_level and spots.any(spot => curves.is_clearly_below(bottom.pair, spot.pair)) {
      found.push(bottom.pair)
    }
  }

  found
}

// Follows the floor to where the first anomaly is `to`'s, forward if `direction` is 1 and backward
// if it's -1. It stops short where the distance is more than `leeway` above or below `from`'s.
pub fn walk(curves: Curves, from: Pair, to: Pair, direction: F64, leeway: F64) -> Pair {
  var spot = Spot(curves, from.first, from.second)
  loop {
    ahead = direction * wrapped(to.first - spot.pair.first)
    left = if ahead < 0.0 { ahead + 2.0 * pi } else { ahead }
    step = min(left, walking_step * curves.first.stride(spot.pair.first))
    for next in follow(curves, spot, direction * step) {
      if not next.pair.distance().is_near(from.distance(), leeway) { return next.pair }
      spot = next
    }

    if step == left { return spot.pair }
  }
}

// Returns the spots after `start`, until its first anomaly has changed by this much. They include
// every top and bottom on the way.
fn follow(curves: Curves, start: Spot, change: F64) -> List<Spot> {
  var passed = List<Spot>(), last = start

  // These are first anomalies, so that each spot is found from the last, and stays in its valley.
  var ahead: List<F64> = [start.pair.first + change]
  while ahead.last() is some(first) {
    next = Spot(curves, first, last.pair.second)
    if place_to_look(last, next) is some(between) {
      ahead.push(between)
    } else {
      _ = ahead.pop()
      passed.push(next)
      last = next
    }
  }

  passed
}

// Returns a first anomaly between two spots', if there may be a top or a bottom there. There's none
// once they're near enough, even where a valley ends and the floor drops into another.
fn place_to_look(one: Spot, other: Spot) -> F64? {
  width = wrapped(other.pair.first - one.pair.first)
  deepest = one.most_curvature(width.abs()) * width * width
  if deepest <= one.noise { return none }

  // If the slope changed evenly, the two curvatures and the change of height would all agree with
  // it. It strays from that by no more than they do.
  change = other.slope - one.slope
  climb = other.pair.distance_squared - one.pair.distance_squared
  straying = max((one.curvature * width - change).abs(), (other.curvature * width - change).abs())
    + 6.0 * (climb / width - (one.slope + other.slope) / 2.0).abs()
  turns = (one.slope < 0.0) != (other.slope < 0.0)
  flatter = flatter_of(one, other)

  // A slope that only rises or only falls is 0 once at most, and Newton's method finds where.
  if straying < change.abs() / 3.0 {
    step = -flatter.slope / flatter.curvature
    return if turns and (step * flatter.slope).abs() > one.noise {
      flatter.pair.first + step
    } else {
      none
    }
  }

  // Otherwise it may stray to 0 and back. A dip that's far shallower than a ridge matters only if
  // it could be below both spots, and so be the nearest place of its approach.
  slight = one.ridge * (2.0 * one.pair.distance() + one.ridge) / 64.0
  depth = min(straying * width.abs(), deepest)
  may_dip = straying >= flatter.slope.abs() and depth > min(slight, max(climb.abs(), one.noise))
  if may_dip or (turns and (change * width).abs() > one.noise) {
    one.pair.first + width / 2.0
  } else {
    none
  }
}

fn flatter_of(one: Spot, other: Spot) -> Spot {
  if other.slope.abs() < one.slope.abs() { other } else { one }
}
