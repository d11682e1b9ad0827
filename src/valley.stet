// Follows the floor of the valley that refine.stet describes, closely enough to see each rise and
// fall. A dip can be far narrower than a step, but the floor's slope and curvature at the two ends
// of the step still give it away.
import math { pi }
import ./orbit { wrapped }
import ./refine { Curves, Pair, rounding_noise }

// Two minima are one approach unless the distance rises between them by more than this part of
// the outer point's distance from the Sun.
pub const least_ridge = 1e-9

// How far a walk goes at once, in strides.
const walking_step = 1.0 / 64.0

// How far the distance has to rise from this pair's to make a ridge, in AU.
pub fn ridge_at(curves: Curves, pair: Pair) -> F64 {
  least_ridge
    * max(curves.first.position(pair.first).length(), curves.second.position(pair.second).length())
}

// A place on the floor. The derivatives are of its squared distance, by the first anomaly.
data Spot {
  pair: Pair,
  slope: F64,
  curvature: F64,
  most_curvature: F64,  // no floor near here curves up more sharply
  ridge: F64,
  noise: F64,
}

// It's in the valley that `second` is in.
fn Spot.new(curves: Curves, first: F64, second: F64) -> Spot {
  pair = curves.floor_at(wrapped(first), second)
  (one, other) = (curves.first.point(pair.first), curves.second.point(pair.second))
  apart = other.position - one.position
  alignment = one.tangent.dot(other.tangent)
  cross_curvature = other.tangent.length_squared() + apart.dot(other.bend)

  // This is how fast the second point follows the first. On a circle's axis, it needn't move.
  following = if cross_curvature > 0.0 { alignment / cross_curvature } else { 0.0 }
  Spot {
    pair,
    slope: 2.0 * (following * apart.dot(other.tangent) - apart.dot(one.tangent)),
    curvature: 2.0 * (one.tangent.length_squared() - apart.dot(one.bend) - following * alignment),
    most_curvature: 2.0 * (one.tangent.length_squared() + pair.distance() * one.bend.length()),
    ridge: least_ridge * max(one.position.length(), other.position.length()),
    noise: rounding_noise(pair, one.position.length()),
  }
}

// Follows the floor to where the first anomaly is `to`'s, forward if `direction` is 1 and backward
// if it's -1. Returns none if the distance passes `rim` on the way.
pub fn walk(curves: Curves, from: Pair, to: Pair, direction: F64, rim: F64) -> Pair? {
  var spot = Spot(curves, from.first, from.second)
  loop {
    ahead = direction * wrapped(to.first - spot.pair.first)
    left = if ahead < 0.0 { ahead + 2.0 * pi } else { ahead }
    step = min(left, walking_step * curves.first.stride(spot.pair.first))
    for next in follow(curves, spot, direction * step) {
      if next.pair.distance() > rim { return none }
      spot = next
    }

    if step == left { return spot.pair }
  }
}

// Returns the spots after `start`, until its first anomaly has changed by this much. They include
// every top and bottom on the way.
fn follow(curves: Curves, start: Spot, change: F64) -> List<Spot> {
  var passed = List<Spot>(), last = start
  var ahead: List<Spot> = [Spot(curves, start.pair.first + change, start.pair.second)]
  while ahead.pop() is some(next) {
    width = wrapped(next.pair.first - last.pair.first)
    if has_nothing_between(last, next, width) {
      passed.push(next)
      last = next
    } else {
      ahead.push(next)
      ahead.push(Spot(curves, last.pair.first + width / 2.0, last.pair.second))
    }
  }

  passed
}

// Whether the floor has no top or bottom that's worth finding between two spots. That always holds
// once they're near enough, even where a valley ends and the floor drops into another.
fn has_nothing_between(one: Spot, other: Spot, width: F64) -> Bool {
  deepest = one.most_curvature * width * width
  if deepest <= 32.0 * one.noise { return true }

  // The floor turns, so close in on the place until rounding hides it.
  if (one.slope < 0.0) != (other.slope < 0.0)
      and ((other.slope - one.slope) * width).abs() > one.noise {
    return false
  }

  // If the slope changed evenly, the two curvatures and the change of height would all agree with
  // it. It can stray from that by no more than they do, and has to reach 0 to make a dip.
  change = other.slope - one.slope
  climb = other.pair.distance_squared - one.pair.distance_squared
  straying = max((one.curvature * width - change).abs(), (other.curvature * width - change).abs())
    + 6.0 * (climb / width - (one.slope + other.slope) / 2.0).abs()

  // A dip that's much shallower than a ridge doesn't matter.
  slight = one.ridge * (2.0 * one.pair.distance() + one.ridge) / 64.0
  straying < min(one.slope.abs(), other.slope.abs())
    or min(straying * width.abs(), deepest) <= slight
}
