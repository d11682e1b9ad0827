import random
import ./fixtures { earth, halley, outline_of }
import ./model
import ./random_orbits {
  Planted, any_crossing, any_ellipse, any_flat_planet, any_narrow_dip, any_neighbor, any_twin,
}

test "an estimate isn't settled if its errors could change anything that's printed" {
  pair = approaches.between(Samples(halley, 64), Samples(earth, 64), 0.1)[0]
  exact = Estimate { pair, first_error: 0.0, second_error: 0.0, distance_error: 0.0 }
  (limit, estimate, expected) = each(
    (0.1, exact, true),
    (0.1, Estimate { ..exact, distance_error: 1e-6 }, false),
    (0.0, Estimate { ..exact, first_error: 1e-3 }, false),  // the distance from the Sun
    // the leg
    (0.0, Estimate { ..exact, pair: Pair { ..pair, first: 1e-9 }, first_error: 1e-8 }, false),
    (0.0, Estimate { ..exact, second_error: 0.01 }, false),  // the date
    (0.0, Estimate { ..exact, second_error: 0.002 }, true),
    (0.1, Estimate { ..exact, second_error: 0.002 }, false),  // the radiant
    (pair.distance(), exact, false),
  )

  question = Question { limit, year: 2027 }
  expect is_settled(outline_of(halley), outline_of(earth), estimate, question) == expected
}

test "a doubt about the minute matters only for a shower, and only if minutes are printed" {
  pair = approaches.between(Samples(halley, 64), Samples(earth, 64), 0.1)[0]
  (limit, second_error, needs_minutes, expected) = each(
    (0.1, 1e-8, true, true),
    (0.1, 1e-5, true, false),  // Earth takes 50 s to go this far.
    (0.1, 1e-5, false, true),
    (0.0, 1e-5, true, true),
  )

  estimate = Estimate { pair, first_error: 0.0, second_error, distance_error: 0.0 }
  question = Question { limit, year: 2027, needs_minutes }
  expect is_settled(outline_of(halley), outline_of(earth), estimate, question) == expected
}

test "a doubt about the date is judged at the zone's midnight" {
  // Earth passes at 20:52 UTC, and takes eight minutes to go as far as this error.
  pair = approaches.between(Samples(halley, 64), Samples(earth, 64), 0.1)[0]
  estimate = Estimate { pair, first_error: 0.0, second_error: 1e-4, distance_error: 0.0 }
  (minutes_ahead, expected) = each((0, true), (170, true), (185, false), (190, false), (200, true))
  question = Question { limit: 0.0, year: 2027, zone: Zone { minutes_ahead } }
  expect is_settled(outline_of(halley), outline_of(earth), estimate, question) == expected
}

// In UTC, Earth passes at 07:32 on 2028-01-01, and at 13:41 on 2028-12-31.
test "a doubt about a shower's repeat passage matters, though the first is sure" {
  visitor = Orbit {
    perihelion: 0.975,
    eccentricity: 0.7,
    inclination: 60.0,
    node: 280.0,
    argument: 175.0,
  }

  pair = approaches.between(Samples(visitor, 64), Samples(earth, 64), 0.1)[0]
  (minutes_ahead, needs_minutes) = each((0, true), (618, false))
  zone = Zone { minutes_ahead }
  (one, other) = (outline_of(visitor), outline_of(earth))

  // These go on for two minutes, and each one's error is a second.
  var doubts = 0
  for step in 0..120 {
    second = pair.second + 2e-7 * F64(step)
    ends = [second - 2e-7, second + 2e-7]
    firsts = ends.map(anomaly => passing_minute(earth, anomaly, 2028, zone))
    repeats = ends.map(anomaly => repeat_passing_minute(earth, anomaly, 2028, zone))
    if firsts[0] != firsts[1] { continue }

    estimate = Estimate {
      pair: Pair { ..pair, second },
      first_error: 0.0,
      second_error: 2e-7,
      distance_error: 0.0,
    }

    question = Question { limit: 0.1, year: 2028, zone, needs_minutes }
    is_sure = if needs_minutes {
      repeats[0] == repeats[1]
    } else {
      (repeats[0] is none) == (repeats[1] is none)
    }

    expect is_settled(one, other, estimate, question) == is_sure
    expect is_settled(one, other, estimate, Question { ..question, limit: 0.0 })
    if not is_sure { doubts += 1 }
  }

  expect doubts > 0
}

test "a doubt about one orbit's leg leaves both orders to the careful search" {
  circle = Sketch(outline_of(Orbit { perihelion: 1.0, argument: 10.3 }))
  at_perihelion =
    Sketch(outline_of(Orbit { perihelion: 1.2, eccentricity: 0.5, inclination: 20.0 }))
  (first, second) = each((circle, at_perihelion), (at_perihelion, circle))
  expect quick.between(first, second, 0.1) is not none
  expect settled_pairs(first, second, Question { limit: 0.1, year: none }) is none
}

fn track(orbit: Orbit, density: Int) -> Track {
  var made = Track(outline_of(orbit, density), density)
  made.keep_samples()
  made
}

fn has_distances(found: [Pair], expected: [model.Minimum]) -> Bool {
  found.size == expected.size
    and every index, pair in found { pair.distance().is_near(expected[index].distance, 1e-9) }
}

// The bounds that drop dips are tightest when the limit is just above an approach, so this tries
// one on each side of every minimum, with the careful search too. Returns how many minima there
// are.
fn expect_the_models_approaches(one: Orbit, other: Orbit) -> Int {
  var visitor = track(one, 1024)
  planet = track(other, 1024)
  all = find(edit visitor, planet, Question { limit: 1e300, year: none })
  minima = model.minima(one, other, all.map(pair => (pair.first, pair.second)))
  expect has_distances(all, minima)

  samples = (Samples(one, 1024), Samples(other, 1024))
  for minimum in minima[1..] {
    for limit in [max(minimum.distance - 2e-9, 0.0), minimum.distance + 2e-9] {
      // Rounding decides whether a second crossing is inside a limit of 0.
      if limit == 0.0 { continue }
      expected = model.listed(minima, limit)
      expect has_distances(find(edit visitor, planet, Question { limit, year: none }), expected)
      expect has_distances(approaches.between(samples.0, samples.1, limit), expected)
    }
  }

  minima.size
}

test "two eccentric orbits have the model's approaches, wherever the limit is" (seed: u32) {
  var rng = random.new(seed)
  _ = expect_the_models_approaches(any_ellipse(edit rng), any_ellipse(edit rng))
}

test "two orbits that run side by side have the model's approaches" (seed: u32) {
  var rng = random.new(seed)
  one = any_ellipse(edit rng)
  _ = expect_the_models_approaches(one, any_neighbor(edit rng, one))
}

test "orbits with three minima, or four, have the model's approaches" {
  (one, other, count) = each(
    (
      Orbit { perihelion: 0.12, eccentricity: 0.89, inclination: 113.0, node: 25.0, argument: 7.0 },
      Orbit { perihelion: 0.88, eccentricity: 0.15 },
      3,
    ),
    (
      Orbit { perihelion: 0.96, eccentricity: 0.4, inclination: 91.0, node: 158.0 },
      Orbit { perihelion: 0.68, eccentricity: 0.13 },
      3,
    ),
    (
      Orbit {
        perihelion: 0.33,
        eccentricity: 0.49,
        inclination: 81.0,
        node: 170.0,
        argument: 345.0,
      },
      Orbit { perihelion: 0.3, eccentricity: 0.63 },
      4,
    ),
  )

  expect expect_the_models_approaches(one, other) == count
}

// The model is told where the dip was planted, so it doesn't rely on the program to find it. It
// measures each ridge itself, to about a part in a hundred.
fn expect_each_separate_approach(planted: Planted, home: Orbit, density: Int) {
  var visitor = track(planted.visitor, density)
  planet = track(home, density)
  all = find(edit visitor, planet, Question { limit: 1e300, year: none })
  hints = all.map(pair => (pair.first, pair.second)) + [planted.place]
  minima = model.minima(planted.visitor, home, hints)
  ridges = minima.map(minimum => model.ridge(planted.visitor, home, minimum))
  if ridges.any(ridge => ridge.is_near(1e-9, 2e-11)) { return }

  separate = minima.filter(minimum => model.ridge(planted.visitor, home, minimum) > 1e-9)
  expect has_distances(all, separate)
  for minimum in separate {
    limit = minimum.distance + 2e-9
    found = find(edit visitor, planet, Question { limit, year: none })
    expect has_distances(found, model.listed(separate, limit))
  }
}

test "a dip gets an entry just if its ridge is high enough, however narrow it is" (seed: u32) {
  var rng = random.new(seed)
  home = if rng.below(2) == 0 { earth } else { any_ellipse(edit rng) }
  density = if rng.below(4) == 0 { 1024 + rng.below(1024) } else { 1024 }
  for _ in 0..4 {
    expect_each_separate_approach(any_narrow_dip(edit rng, home), home, density)
  }
}

// More than rounding can move a distance, as a part of the distance from the Sun.
const rounding = 1e-13

// Returns the distance of each approach, and how far from the Sun it is.
fn all_approaches(one: Orbit, other: Orbit) -> List<(F64, F64)> {
  var visitor = track(one, 1024)
  find(edit visitor, track(other, 1024), Question { limit: 1e300, year: none })
    .map(pair => (pair.distance(), visitor.sketch.outline.ellipse.position(pair.first).length()))
}

test "two orbits that cross are no distance apart, however shallow their other dip is" (seed: u32) {
  var rng = random.new(seed)
  for _ in 0..4 {
    (home, anomaly) = (any_flat_planet(edit rng), 6.28 * rng.float())
    (distance, from_sun) = all_approaches(any_crossing(edit rng, home, anomaly), home)[0]
    expect distance <= rounding * max(from_sun, model.radius(home, anomaly))
  }
}

test "twins get their nearest dip, and each other whose rise is a ridge where that dip is" (
  seed: u32,
) {
  var rng = random.new(seed)
  home = any_flat_planet(edit rng)
  twin = any_twin(edit rng, home)
  found = all_approaches(twin, home)
  dips = model.twin_dips(twin, home)
  expect found[0].0.is_near(dips[0].distance, rounding * max(found[0].1, dips[0].from_sun))

  // Rounding decides which of two dips that tie is the higher, and the model's rises are rough.
  is_a_tie = dips.size > 1
    and dips[1].distance.is_near(
      dips[0].distance,
      rounding * max(dips[0].from_sun, dips[1].from_sun),
    )
  if is_a_tie or dips.any(dip => (dip.rise / dip.from_sun).is_near(1e-9, 2e-11)) { return }

  separate = [dips[0]] + dips[1..].filter(dip => dip.rise > 1e-9 * dip.from_sun)
  expect found.size == separate.size
  expect every index in 1..found.size {
    found[index].0.is_near(separate[index].distance, rounding * separate[index].from_sun)
  }
}

// Turning both orbits about the ecliptic's pole moves the passage, and changes nothing else.
fn turned(orbit: Orbit, degrees: F64) -> Orbit { Orbit { ..orbit, node: degrees + orbit.node } }

// The minute is counted from the start of 1970 on the zone's own clock.
fn clock_minute(home: Orbit, pair: Pair, year: Year, zone: Zone) -> Int {
  passing_minute(home, pair.second, year, zone) + zone.minutes_ahead
}

fn careful_minute(visitor: Orbit, home: Orbit, year: Year, zone: Zone) -> Int {
  pair = approaches.between(Samples(visitor, 64), Samples(home, 64), 0.1)[0]
  clock_minute(home, pair, year, zone)
}

// Returns the turn, to the last bit, that takes the passage into the next minute or the next day.
fn turn_to_the_edge(visitor: Orbit, home: Orbit, year: Year, zone: Zone, minutes: Int) -> F64 {
  before = careful_minute(visitor, home, year, zone).floor_div(minutes)
  var low = 0.0, high = 1.0
  for _ in 0..52 {
    middle = (low + high) / 2.0
    minute = careful_minute(turned(visitor, middle), turned(home, middle), year, zone)
    if minute.floor_div(minutes) == before { low = middle } else { high = middle }
  }

  high
}

// The orbits miss each other by anything from nothing, where the quick search's errors are least,
// to 0.01 AU.
test "both searches give one minute and one date, however near the passage is to the next" (
  seed: u32,
  drawn: Zone,
) {
  var rng = random.new(seed)
  (needs_minutes, minutes) = each((true, 1), (false, 1440))
  zone = each(utc, drawn)
  year = 1900 + rng.below(201)
  home = Orbit { perihelion: 1.0, argument: 360.0 * rng.float() }
  true_anomaly = 20.0 + 100.0 * rng.float()
  miss = if rng.below(2) == 0 { 0.0 } else { 10.0.pow(-2.0 - 10.0 * rng.float()) }
  visitor = Orbit {
    perihelion: (1.0 + miss) * (1.0 + 0.8 * true_anomaly.to_radians().cos()) / 1.8,
    eccentricity: 0.8,
    inclination: 20.0 + 140.0 * rng.float(),
    node: 359.0 * rng.float(),
    argument: -true_anomaly,
  }

  edge = turn_to_the_edge(visitor, home, year, zone, minutes)
  for step in -20..=20 {
    turn = edge + F64(step.sign()) * 1e-14 * 2.5.powi(step.abs())
    (one, other) = (turned(visitor, turn), turned(home, turn))
    var visitors_track = track(one, 64)
    found = find(edit visitors_track, track(other, 64), Question {
      limit: 0.1,
      year,
      zone,
      needs_minutes,
    })

    expect clock_minute(other, found[0], year, zone).floor_div(minutes)
      == careful_minute(one, other, year, zone).floor_div(minutes)
  }
}
