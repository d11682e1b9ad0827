import random
import ./random_orbits { any_orbit }

test "a circle gets as many points as were asked for" {
  density = each(64, 1000, 1024, 65_536)
  expect Samples(Orbit { perihelion: 3.0 }, density).count() == density
}

fn covers_its_ellipse(samples: Samples) -> Bool {
  count = samples.count()
  samples.anomalies.is_sorted() and every index in 0..count {
    next = (index + 1) % count
    gap = (samples.position(next) - samples.position(index)).length()
    gap <= samples.gap_bound(index) and gap <= samples.gap_bound(next)
  }
}

test "an orbit's samples are in order, and leave no wide gap" (seed: u32) {
  var rng = random.new(seed)
  expect covers_its_ellipse(Samples(any_orbit(edit rng), 64 + rng.below(200)))
}

test "the longest ellipse is covered by fewer than 9 times a circle's points" {
  samples = Samples(Orbit { perihelion: 1.0, eccentricity: 1.0.nextafter(0.0) }, 64)
  expect covers_its_ellipse(samples)
  expect samples.count() < 9 * 64
}
