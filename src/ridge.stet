// The ridge test, by which both searches decide whether two minima are one approach.
import math { pi }
import ./orbit { Vector, wrapped }
import ./refine { Curves, Pair }
import ./valley

// Two minima are one approach unless the distance rises between them by more than this part of
// the outer point's distance from the Sun.
pub const least_ridge = 1e-9

// How far the distance of these two points has to rise to make a ridge, in AU.
pub fn ridge_for(one: Vector, other: Vector) -> F64 {
  least_ridge * max(one.length(), other.length())
}

pub fn ridge_at(curves: Curves, pair: Pair) -> F64 {
  ridge_for(curves.first.position(pair.first), curves.second.position(pair.second))
}

// Whether one can get from one minimum to another, or to lower ground, without climbing a ridge.
// A valley that runs along one curve is only seen well with that one first.
pub fn is_same_approach(curves: Curves, from: Pair, to: Pair) -> Bool {
  is_along_the_floor(curves, from, to)
    or is_along_the_floor(curves.swapped(), from.swapped(), to.swapped())
}

// A floor that falls well below `from` needn't be followed, since `from` is then part of whatever
// approach it leads to. One that stays level may pass `to` by, in another valley.
fn is_along_the_floor(curves: Curves, from: Pair, to: Pair) -> Bool {
  ridge = ridge_at(curves, from)
  [1.0, -1.0].any(direction => {
    end = valley.walk(curves, from, to, direction, ridge)
    rise = end.distance() - from.distance()
    rise < -ridge or (rise <= ridge and is_in_sight(curves, end, to, from.distance() + ridge))
  })
}

// Whether one can set out straight from one pair for the other without rising above `rim`. This is
// rough: it can miss a ridge's top, or climb the side of a valley that bends.
pub fn is_in_sight(curves: Curves, from: Pair, to: Pair, rim: F64) -> Bool {
  first = wrapped(to.first - from.first)
  second = wrapped(to.second - from.second)

  // Half an orbit apart, the short ways round the two curves may be in opposite directions.
  is_level(curves, from, first, second, rim)
    or is_level(curves, from, first, second - (2.0 * pi).copysign(second), rim)
}

// Whether the distance stays down while the two anomalies change by these amounts. A minimum's rim
// may be very near it, so this looks at a half of the way, a quarter, an eighth and so on.
fn is_level(curves: Curves, from: Pair, first: F64, second: F64, rim: F64) -> Bool {
  every halvings in 1..=24 {
    part = 1.0.ldexp(-halvings)
    curves.pair(from.first + part * first, from.second + part * second).distance() <= rim
  }
}
