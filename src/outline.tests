import random
import ./fixtures { outline_of, unit_circle }
import ./random_orbits { any_orbit }
import ./samples { Samples }

fn is_like(outline: Outline, samples: Samples) -> Bool {
  ellipse = outline.ellipse
  outline.count == samples.count()
    and outline.xs.size % padding == 0
    and every index in 0..outline.xs.size {
      sample = index % outline.count
      position = ellipse.major_axis * outline.xs[index] + ellipse.minor_axis * outline.ys[index]
      outline.anomaly(sample).is_near(samples.anomaly(sample), 1e-12)
        and (position - samples.position(sample)).length() <= 1e-12 * position.length()
    }
}

test "an outline has the plain samples, whichever orbits are walked beside it" (seed: u32) {
  var rng = random.new(seed)
  orbits = List.filled_by(1 + rng.below(orbits_at_once), _ => any_orbit(edit rng))
  density = 64 + rng.below(100)
  walked = Walk(orbits, density)
  for lane, orbit in orbits {
    expect is_like(walked.outline(lane), Samples(orbit, density))
  }
}

test "an outline has the plain samples, for any orbit that can be entered" (orbit: Orbit) {
  expect is_like(outline_of(orbit), Samples(orbit, 64))
}

test "a sample is near an anomaly on either leg" {
  circle = outline_of(unit_circle)
  sample = each(-pi, -pi / 32.0, 0.0, pi / 2.0, pi)
  expect circle.has_sample_near(sample * 0.9999, 0.001)
  expect not circle.has_sample_near(sample * 0.9999 - 0.01.copysign(sample), 0.001)
}

test "the outline's series for a sine agrees with the library's" {
  for step in 0..=1630 {
    x = F64(step) / 1000.0
    expect sin(x).is_near(x.sin(), 4e-16 * x)
  }
}

// A planet is walked alone and a comet among others, so swapping them relies on this.
test "an outline is the same to the last bit in any lane" (seed: u32) {
  var rng = random.new(seed)
  orbits = List.filled_by(1 + rng.below(orbits_at_once), _ => any_orbit(edit rng))
  density = 64 + rng.below(100)
  walked = Walk(orbits, density)
  expect every lane, orbit in orbits { walked.outline(lane) == outline_of(orbit, density) }
}
