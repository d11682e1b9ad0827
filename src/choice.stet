// Chooses the search that answers for two orbits: the quick one if it's sure of all that could be
// printed, and otherwise the careful one.
//
// The report says different things of a planet and a comet, so the quick search has to be sure with
// either orbit as the planet. That way, swapping them can't change which search answers.
import ./approaches { Limit, beats_every_sample, lists_each_once }
import ./calendar { Minute, Year, date_of, passing_minute, repeat_passing_minute }
import ./decimals { distance_places, from_sun_places }
import ./meteors { Meteors }
import ./orbit { Ellipse, Orbit }
import ./outline { Outline }
import ./quick { Estimate, Sketch }
import ./refine { Pair }
import ./samples { Density, Samples }
import ./zone { Zone, utc }

// The year is none if neither orbit is named Earth, since there are then no dates or meteors. A
// shower's minute has to be sure only if it's going to be printed.
pub data Question { limit: Limit, year: Year?, zone: Zone = utc, needs_minutes: Bool = false }

// An orbit that's ready for either search. Its samples are made when they're first needed.
pub type Track { pub readonly sketch: Sketch, pub readonly density: Density, samples: Samples? }
  claim @samples is none or identical(@samples, samples_of(@sketch, @density))

pub fn Track.new(take outline: Outline, density: Density) -> Track {
  Track { sketch: Sketch(outline), density, samples: none }
}

// A proof takes this to be none if the call doesn't return.
fn samples_of(sketch: Sketch, density: Density) -> Samples? {
  Samples(sketch.outline.orbit, density)
}

pub fn Track.keep_samples(edit self) {
  claim identical(@sketch, old @sketch) and @density == old @density

  if @samples is none { @samples = samples_of(@sketch, @density) }
}

// Returns the approaches to report, nearest first.
pub fn find(edit visitor: Track, planet: Track, question: Question) -> List<Pair> {
  claim identical(visitor.sketch, old visitor.sketch) and visitor.density == old visitor.density
  claim is_the_answer(result, visitor, planet, question)
  claim result.size > 0

  // The first is no farther than any pair of the samples that its search compared.
  claim quick.beats_every_sample(result[0], visitor.sketch.outline, planet.sketch.outline)
    or quick.beats_every_sample(result[0], planet.sketch.outline, visitor.sketch.outline)
    or (visitor.samples is some(one)
      and planet.samples is some(other)
      and (beats_every_sample(result[0], one, other) or beats_every_sample(result[0], other, one)))

  // No approach is there twice, and none after the first is outside the limit.
  claim lists_each_once(
    visitor.sketch.outline.ellipse, planet.sketch.outline.ellipse, result, question.limit,
  )
    or (visitor.samples is some(one)
      and planet.samples is some(other)
      and lists_each_once(one.ellipse, other.ellipse, result, question.limit))

  if settled_pairs(visitor.sketch, planet.sketch, question) is some(pairs) { return pairs }
  visitor.keep_samples()
  (some(one), some(other)) =
    (visitor.samples, planet.samples) else panic("a planet keeps its samples")
  approaches.between(one, other, question.limit)
}

pub spec fn is_the_answer(
  pairs: [Pair],
  visitor: Track,
  planet: Track,
  question: Question,
) -> Bool {
  settled_pairs(visitor.sketch, planet.sketch, question) returns _
    and match settled_pairs(visitor.sketch, planet.sketch, question) {
      some(settled) => identical(pairs, settled)
      none => samples_of(visitor.sketch, visitor.density) is some(one)
        and samples_of(planet.sketch, planet.density) is some(other)
        and approaches.between(one, other, question.limit) returns _
        and identical(pairs, approaches.between(one, other, question.limit))
    }
}

// Whichever orbit is the planet, there are as many approaches, at exactly the same distances.
pub proof fn swapping_changes_no_distance(
  one: Track,
  other: Track,
  question: Question,
  forward: [Pair],
  backward: [Pair],
) {
  require one.density == other.density
  require is_the_answer(forward, one, other, question)
  require is_the_answer(backward, other, one, question)

  claim forward.size == backward.size
    and every i in 0..forward.size { forward[i].distance_squared == backward[i].distance_squared }

  both_orders_are_settled(one.sketch, other.sketch, question)
  both_orders_are_settled(other.sketch, one.sketch, question)
  approaches.swapping_changes_no_distance(
    one.sketch.outline.orbit, other.sketch.outline.orbit, one.density, question.limit,
  )
}

proof fn both_orders_are_settled(one: Sketch, other: Sketch, question: Question) {
  claim if settled_pairs(one, other, question) returns some(forward) {
    if settled_pairs(other, one, question) returns backward {
      backward is some(found)
        and forward.size == found.size
        and every i in 0..forward.size { forward[i].distance_squared == found[i].distance_squared }
    }
  }

  quick.swapping_only_swaps_the_ends(one, other, question.limit)
}

pub fn settled_pairs(first: Sketch, second: Sketch, question: Question) -> List<Pair>? {
  estimates = try quick.between(first, second, question.limit)
  is_sure = estimates.all(
    estimate => is_settled_either_way(first.outline, second.outline, estimate, question)
  )
  if is_sure { estimates.map(estimate => estimate.pair) } else { none }
}

fn is_settled_either_way(
  first: Outline,
  second: Outline,
  estimate: Estimate,
  question: Question,
) -> Bool {
  is_settled(first, second, estimate, question)
    and is_settled(second, first, estimate.swapped(), question)
}

// Whether every pair within the estimate's errors would be reported in the very same words.
fn is_settled(visitor: Outline, planet: Outline, estimate: Estimate, question: Question) -> Bool {
  if not are_leg_and_lengths_settled(visitor.ellipse, estimate) { return false }

  // An approach to Earth has a date too. The two ends of a long arc could share one by chance.
  year = question.year else return true
  if estimate.second_error > 1.0 { return false }
  arc = Arc(planet.orbit, estimate, year, question.zone)
  if not arc.has_one_date() { return false }

  // A shower has its passages and its meteors as well.
  distance = estimate.pair.distance()
  if distance - estimate.distance_error > question.limit { return true }
  distance + estimate.distance_error < question.limit
    and arc.has_same_passages(question.needs_minutes)
    and are_meteors_settled(visitor.ellipse, planet.ellipse, estimate)
}

// The lengths are the distance, and how far the visitor is from the Sun.
fn are_leg_and_lengths_settled(visitor: Ellipse, estimate: Estimate) -> Bool {
  Estimate { pair, first_error, distance_error, .. } = estimate
  half_sin = (pair.first / 2.0).sin().abs()
  sin = 2.0 * half_sin * (pair.first / 2.0).cos().abs()
  focus = visitor.semi_major * visitor.eccentricity
  from_sun = visitor.perihelion + 2.0 * focus * half_sin * half_sin
  from_sun_error = focus * (sin + first_error) * first_error + distance_error

  // The leg changes where the anomaly's sine is 0.
  sin > first_error
    and decimals.is_settled(pair.distance(), distance_error, distance_places)
    and decimals.is_settled(from_sun, from_sun_error, from_sun_places)
}

fn are_meteors_settled(visitor: Ellipse, planet: Ellipse, estimate: Estimate) -> Bool {
  Estimate { pair, first_error, second_error, .. } = estimate
  (dust, earth) = (visitor.velocity(pair.first), planet.velocity(pair.second))
  Meteors(dust, earth).is_settled([
    Meteors(visitor.velocity(pair.first + first_error), earth),
    Meteors(dust, planet.velocity(pair.second + second_error)),
  ])
}

// The stretch of Earth's orbit that an estimate's point may be on.
type Arc {
  earth: Orbit,
  year: Year,
  zone: Zone,
  behind: F64,  // the anomalies of its two ends
  ahead: F64,
  earliest: Minute,  // Earth's first passage of each end
  latest: Minute,
}

fn Arc.new(earth: Orbit, estimate: Estimate, year: Year, zone: Zone) -> Arc {
  behind = estimate.pair.second - estimate.second_error
  ahead = estimate.pair.second + estimate.second_error
  Arc {
    earth,
    year,
    zone,
    behind,
    ahead,
    earliest: passing_minute(earth, behind, year, zone),
    latest: passing_minute(earth, ahead, year, zone),
  }
}

fn Arc.has_one_date(self) -> Bool { date_of(@earliest, @zone) == date_of(@latest, @zone) }

// Whether a shower would be listed as often at either end, and if need be at the same minutes. A
// repeat passage is always on December 31, but its minutes begin at other places than the first's.
fn Arc.has_same_passages(self, needs_minutes: Bool) -> Bool {
  earliest_repeat = repeat_passing_minute(@earth, @behind, @year, @zone)
  latest_repeat = repeat_passing_minute(@earth, @ahead, @year, @zone)
  if needs_minutes {
    @earliest == @latest and earliest_repeat == latest_repeat
  } else {
    (earliest_repeat is none) == (latest_repeat is none)
  }
}
