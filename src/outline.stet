// An ellipse's samples in its own plane, worked out with vector code. They're the points that
// samples.stet gives, but for rounding, at a small part of the cost.
import math { pi }
import cpu/simd512
import ./orbit { Ellipse, Orbit, tip_blunting }
import ./samples { Density, end_of_walk }
import ./buffers

// Each step round an ellipse has to wait for the last, so this many are walked side by side.
pub const orbits_at_once = 16

// The lists of coordinates go on round the curve, until their size is a multiple of this.
pub const padding = 32

// How many anomalies are turned into points side by side.
const lanes = 8

// The x axis runs from the Sun to perihelion, and the y axis along the motion there.
pub type Outline {
  pub readonly orbit: Orbit,
  pub readonly ellipse: Ellipse,
  pub readonly spacing: F64,  // the most that neighbors' anomalies differ, in strides
  pub readonly count: Size,
  pub readonly xs: List<F64>,
  pub readonly ys: List<F64>,
  outbound: List<F64>,  // the anomalies from 0 to pi, with both ends
} where ys.size == xs.size

// A walk's steps are kept in pages, since blocks of one small size are reused best.
type Page = List<[F64; orbits_at_once]>

const page_size = 80

// The anomalies that each lane went through, until it passed aphelion.
pub type Walk {
  orbits: [Orbit],
  ellipses: List<Ellipse>,
  spacing: F64,
  pages: List<Page>,
  step_counts: [Int; orbits_at_once],
}

pub fn Walk.new(orbits: [Orbit], density: Density) -> Walk {
  require 1 <= orbits.size <= orbits_at_once

  ellipses = orbits.map(orbit => Ellipse(orbit))
  spacing = 2.0 * pi / F64(density)

  // Spare lanes walk round a circle, which takes the fewest steps.
  var thinness = [1.0; orbits_at_once], eccentricity = [0.0; orbits_at_once]
  for lane, ellipse in ellipses {
    thinness[lane] = ellipse.semi_minor / ellipse.semi_major
    eccentricity[lane] = ellipse.eccentricity
  }

  var pages = List<Page>()
  step_counts = walk(thinness, eccentricity, spacing, edit pages)
  Walk { orbits, ellipses, spacing, pages, step_counts }
}

// Takes steps of `spacing` times Ellipse.stride, and returns how many each lane took. This is the
// vector version of `outbound_anomalies` in samples.stet, and the tests compare the two.
simd fn walk(
  thinness: [F64; orbits_at_once],
  eccentricity: [F64; orbits_at_once],
  spacing: F64,
  edit pages: List<Page>,
) -> [Int; orbits_at_once] {
  simd512.enable()
  var last = [0.0; orbits_at_once], counts = [0; orbits_at_once]
  loop {
    var page = List.filled(page_size, last), any_moved = 0
    for edit step in page {
      step = last
      any_moved = 0
      for lane in 0..orbits_at_once {
        half_sin = sin(last[lane] * 0.5)
        haversine = half_sin * half_sin
        stretch = 4.0 * eccentricity[lane] * eccentricity[lane] * haversine
        stride = stretch.mul_add(tip_blunting - haversine, thinness[lane] * thinness[lane]).sqrt()
        moves = last[lane] < end_of_walk
        last[lane] = if moves { stride.mul_add(spacing, last[lane]) } else { last[lane] }
        counts[lane] = counts[lane] +% Int(moves)
        any_moved |= Int(moves)
      }
    }

    pages.push(page)
    if any_moved == 0 { return counts }
  }
}

// Returns the outline of the orbit that has this index.
pub fn Walk.outline(self, lane: Size) -> Outline {
  half = @step_counts[lane]
  scale = pi / @pages[half / page_size][half % page_size][lane]
  var outbound = buffers.filled((half + 1).round_up(lanes), pi)
  for start in 0..half by page_size {
    edit part = outbound[start..min(start + page_size, half)]
    page = @pages[start / page_size][..part.size]
    for index, step in page { part[index] = step[lane] * scale }
  }

  count = 2 * half
  size = (count + lanes).round_up(padding)
  var xs = buffers.filled(size, 0.0), ys = buffers.filled(size, 0.0)
  trace_points(@ellipses[lane], outbound, half, edit xs, edit ys)
  xs.copy_items(0, count, size - count)
  ys.copy_items(0, count, size - count)
  xs.truncate(count.round_up(padding))
  ys.truncate(count.round_up(padding))
  outbound.truncate(half + 1)
  Outline {
    orbit: @orbits[lane],
    ellipse: @ellipses[lane],
    spacing: @spacing,
    count,
    xs,
    ys,
    outbound,
  }
}

// Puts the outbound points from index `half` on, and mirrors them before it.
simd fn trace_points(
  ellipse: Ellipse,
  outbound: [F64],
  half: Size,
  edit xs: [F64],
  edit ys: [F64],
) {
  simd512.enable()
  edit outbound_xs = xs[half..half + outbound.size]
  edit outbound_ys = ys[half..half + outbound.size]
  for index, anomaly in outbound {
    half_sin = sin(anomaly * 0.5)
    outbound_xs[index] = ellipse.perihelion - 2.0 * ellipse.semi_major * half_sin * half_sin
    outbound_ys[index] = 2.0 * ellipse.semi_minor * half_sin * sin((pi - anomaly) * 0.5)
  }

  mirror(edit xs[..half], xs[half + 1..2 * half + 1], 1.0)
  mirror(edit ys[..half], ys[half + 1..2 * half + 1], -1.0)
}

inline fn mirror(edit inbound: [F64], outbound: [F64], sign: F64) {
  require inbound.size == outbound.size

  for index in 0..inbound.size { inbound[index] = sign * outbound[outbound.size - 1 - index] }
}

// Taylor's series, which is good to the last bit or two up to a little over pi / 2. Its terms are
// added as a tree, so that few of them wait for each other.
inline fn sin(x: F64) -> F64 {
  x2 = x * x
  x4 = x2 * x2
  x8 = x4 * x4
  to_5th = x2.mul_add(1.0 / 120.0, -1.0 / 6.0)
  to_9th = x2.mul_add(1.0 / 362_880.0, -1.0 / 5040.0)
  to_13th = x2.mul_add(1.0 / 6_227_020_800.0, -1.0 / 39_916_800.0)
  to_17th = x2.mul_add(1.0 / 355_687_428_096_000.0, -1.0 / 1_307_674_368_000.0)
  to_21st = x2.mul_add(1.0 / 5.109094217170944e19, -1.0 / 1.21645100408832e17)
  high = x8.mul_add(to_21st, x4.mul_add(to_17th, to_13th))
  (x * x2).mul_add(x8.mul_add(high, x4.mul_add(to_9th, to_5th)), x)
}

pub fn Outline.anomaly(self, index: Size) -> F64 {
  half = @outbound.size - 1
  if index < half { -@outbound[half - index] } else { @outbound[index - half] }
}

// Whether a sample's anomaly is within `margin` of this one, which is from -pi to pi.
pub fn Outline.has_sample_near(self, anomaly: F64, margin: F64) -> Bool {
  next = @outbound.partition_point(sample => sample < anomaly.abs() - margin)
  next < @outbound.size and @outbound[next] <= anomaly.abs() + margin
}
