// Points along an ellipse, laid out for vector code.
import math { pi }
import vectors { vec3 }
import ./orbit { Ellipse, Orbit, Vector, sum_of_squares }
import ./buffers

// How many points a circle gets. A longer ellipse gets more, so as to be covered as well.
pub type Density = Int where 64 <= it <= 65_536

// A walk from perihelion ends once its anomaly reaches this. It's a little short of pi, or rounding
// could give a circle an extra step. Both searches stop here, so that they have the same samples.
pub const end_of_walk = pi - 1e-9

// No gap between samples is more than this many times the spacing times the distance from the Sun.
// A short step covers up to 1 + e times that, and the rest allows for the curve changing within a
// step. If the stride or the least Density changes, samples.tests shows whether this still holds.
pub const gap_factor = 2.5

// The points go once round the ellipse in order, so the last one is next to the first.
pub type Samples {
  pub readonly orbit: Orbit,
  pub readonly ellipse: Ellipse,
  pub readonly spacing: F64,  // the most that neighbors' anomalies differ, in strides
  pub readonly anomalies: List<F64>,
  pub readonly xs: List<F64>,
  pub readonly ys: List<F64>,
  pub readonly zs: List<F64>,
}
  where anomalies.size >= 4,
    xs.size == anomalies.size,
    ys.size == xs.size,
    zs.size == xs.size,
    is_in_range(xs),
    is_in_range(ys),
    is_in_range(zs)

// The longest ellipse reaches 2e22 AU. A proof needs to know that no distance is a NaN.
fn is_in_range(coordinates: [F64]) -> Bool { coordinates.all(x => x.abs() <= 1e25) }

// Even steps of anomaly would put a long-period comet's points far apart just where the planets
// are. Steps of a fixed part of a stride keep each gap small beside its distance from the Sun.
pub fn Samples.new(orbit: Orbit, density: Density) -> Samples {
  claim identical(result.orbit, orbit)

  ellipse = Ellipse(orbit)
  spacing = 2.0 * pi / F64(density)
  outbound = outbound_anomalies(ellipse, spacing)
  half = outbound.size - 1
  var anomalies = buffers.filled(2 * half, 0.0), xs = buffers.filled(2 * half, 0.0)
  var ys = buffers.filled(2 * half, 0.0), zs = buffers.filled(2 * half, 0.0)
  for index in 0..2 * half {
    anomalies[index] = if index < half { -outbound[half - index] } else { outbound[index - half] }
    position = ellipse.position(anomalies[index])
    (xs[index], ys[index], zs[index]) = (position.x, position.y, position.z)
  }

  Samples { orbit, ellipse, spacing, anomalies, xs, ys, zs }
}

// Returns anomalies from 0 to pi, with both ends. The inbound half mirrors them.
fn outbound_anomalies(ellipse: Ellipse, spacing: F64) -> List<F64> {
  var anomalies = buffers.filled(1, 0.0), last = 0.0
  while last < end_of_walk {
    last += spacing * ellipse.stride(last)
    anomalies.push(last)
  }

  for edit anomaly in anomalies { anomaly = anomaly / last * pi }
  anomalies
}

pub fn Samples.count(self) -> Size { @anomalies.size }

pub fn Samples.position(self, index: Size) -> Vector { vec3(@xs[index], @ys[index], @zs[index]) }

// The index may be off either end, since the curve is closed.
pub fn Samples.anomaly(self, index: Int) -> F64 { @anomalies[index.floor_mod(@count())] }

// No neighbor of a point is farther from it than this.
pub fn Samples.gap_bound(self, index: Size) -> F64 {
  gap_factor * @spacing * @position(index).length()
}

// The squared distance of a pair of samples.
pub spec fn Samples.square_to(self, index: Int, other: Samples, other_index: Int) -> F64 {
  require 0 <= index < @xs.size, 0 <= other_index < other.xs.size

  sum_of_squares(
    @xs[index] - other.xs[other_index],
    @ys[index] - other.ys[other_index],
    @zs[index] - other.zs[other_index],
  )
}
