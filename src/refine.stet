// Moves a pair of points along two ellipses until they're as near as they can get.
//
// Where two orbits run side by side, their distance forms a long, narrow valley over the two
// anomalies. So this drops to the valley's floor by moving the second point alone, and then
// searches along the floor by moving the first.
//
// Each step wraps its anomaly. A point can go right round a long ellipse, and near 2 pi the floats
// are too far apart to find a minimum at its perihelion.
import ./orbit { Ellipse, Point, Square, Vector, sum_of_squares, wrapped }

// A point on each of two ellipses, by their anomalies.
pub data Pair { first: F64, second: F64, distance_squared: Square }

pub data Curves { first: Ellipse, second: Ellipse }

pub fn Pair.distance(self) -> F64 { @distance_squared.sqrt() }

pub fn Pair.swapped(self) -> Pair { Pair { ..self, first: @second, second: @first } }

pub fn Curves.swapped(self) -> Curves { Curves { first: @second, second: @first } }

pub fn Curves.pair(self, first: F64, second: F64) -> Pair {
  apart = @second.position(second) - @first.position(first)
  Pair { first, second, distance_squared: square(apart) }
}

// Follows the valley's floor downhill to a local minimum. The first point moves by `longest_step`
// strides at most, so it doesn't jump a ridge that's wider than that.
pub fn Curves.refine(self, start: Pair, longest_step: F64) -> Pair {
  claim result.distance_squared <= start.distance_squared

  var best = @slide(start), step = longest_step
  loop {
    change = step * @first.stride(best.first)
    ahead = @floor_at(wrapped(best.first + change), best.second)
    behind = @floor_at(wrapped(best.first - change), best.second)
    lower = if behind.distance_squared < ahead.distance_squared { behind } else { ahead }
    rise = max(ahead.distance_squared, behind.distance_squared) - best.distance_squared
    if lower.distance_squared < best.distance_squared {
      // A step that has shrunk in one awkward place must grow again, or a long slope takes hours.
      best = lower
      step = min(2.0 * step, longest_step)
    } else if rise > rounding_noise(best, @first.position(best.first).length()) {
      step /= 2.0
    } else {
      return best
    }
  }
}

// Returns the valley's floor for this first point, in the valley that `second` is in.
pub fn Curves.floor_at(self, first: F64, second: F64) -> Pair { @slide(@pair(first, second)) }

// Whether one floor is lower than another by more than the errors in finding the two.
pub fn Curves.is_clearly_below(self, floor: Pair, other: Pair) -> Bool {
  noise = rounding_noise(other, @first.position(other.first).length())
  floor.distance_squared < other.distance_squared - 4.0 * noise
}

// The most that a floor's squared distance could be, given the errors in finding it.
pub fn Curves.highest_square(self, floor: Pair) -> F64 {
  floor.distance_squared + 4.0 * rounding_noise(floor, @first.position(floor.first).length())
}

// Moves the second point to where it's locally nearest the first, by Newton's method. A step that
// doesn't bring it nearer is halved.
fn Curves.slide(self, start: Pair) -> Pair {
  claim result.distance_squared <= start.distance_squared

  target = @first.position(start.first)
  from_sun = target.length()
  var best = start
  var step = newton_step(@second.point(start.second), target, @second.stride(start.second))
  while step.expected_gain() > rounding_noise(best, from_sun) {
    second = wrapped(best.second + step.change)
    point = @second.point(second)
    tried = Pair { first: start.first, second, distance_squared: square(point.position - target) }
    if tried.distance_squared < best.distance_squared {
      best = tried
      step = newton_step(point, target, @second.stride(second))
    } else {
      step.change /= 2.0
    }
  }

  best
}

// A change of anomaly, and half the first two derivatives of the squared distance where it begins.
data Step { change: F64, slope: F64, curvature: F64 }

// The top of a ridge has no slope, but a step off it still gains.
fn Step.expected_gain(self) -> F64 {
  (@slope * @change).abs() + max(-@curvature, 0.0) * @change * @change
}

// A step is at most a quarter of a stride, so it can't cross from one leg of a comet to the other.
fn newton_step(point: Point, target: Vector, stride: F64) -> Step {
  apart = point.position - target
  slope = apart.dot(point.tangent)
  curvature = point.tangent.length_squared() + apart.dot(point.bend)
  longest = stride / 4.0
  size = if slope.abs() < curvature * longest { slope.abs() / curvature } else { longest }
  Step { change: size.copysign(-slope), slope, curvature }
}

// How far rounding can move this pair's squared distance. A smaller gain isn't worth looking for.
pub fn rounding_noise(pair: Pair, from_sun: F64) -> F64 {
  distance = pair.distance()
  error = 4.0 * F64.epsilon() * (from_sun + distance)
  error * (distance + error)
}

pub fn square(v: Vector) -> F64 { sum_of_squares(v.x, v.y, v.z) }
