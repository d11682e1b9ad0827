// Sets each comet and asteroid against each planet.
import parallel
import time { Date }
import ./approaches { Limit }
import ./calendar { Year }
import ./catalog { Body, Catalog }
import ./decimals { distance_places, from_sun_places }
import ./meteors { Meteors }
import ./outline { Walk, orbits_at_once }
import ./quick { Estimate, Sketch }
import ./refine { Curves, Pair }
import ./samples { Density, Samples }

pub data Settings { limit: Limit, density: Density, year: Year }

pub data Approach {
  body: Text,
  planet: Text,
  distance: F64,
  from_sun: F64,  // how far the comet or asteroid is from the Sun there
  is_inbound: Bool,
  passage: Passage?,  // only if the planet is Earth
}

// Earth's visit to an approach. It has meteors only if the approach is inside the limit.
pub data Passage { date: Date, meteors: Meteors? }

type Planet { body: read Body, sketch: Sketch, samples: Samples }

// A comet or an asteroid, and a planet.
type Meeting { visitor: read Body, planet: read Body, curves: Curves, settings: Settings }

// Returns the approaches by body and then by planet, in the order that they were entered.
pub fn survey(catalog: Catalog, settings: Settings) -> List<Approach> {
  bodies = List.filled_by(catalog.count(), index => catalog.body(index))
  planet_bodies = bodies.filter(body => body.kind is :planet)
  visitors = bodies.filter(body => body.kind is not :planet)
  planets = planet_bodies.map(body => Planet {
    body,
    sketch: Sketch(Walk([body.orbit], settings.density).outline(0)),
    samples: Samples(body.orbit, settings.density),
  })

  // A short list is cut finer, so that it still keeps every core busy.
  group_size = visitors.size.ceil_div(64).clamp(1, orbits_at_once)
  groups = visitors.chunks(group_size).list()
  parallel.map(groups, group => survey_group(group, planets, settings)).flat_map(found => found)
}

// Tries the quick search on each pair, and the careful one where that leaves any doubt.
fn survey_group(visitors: [Body], planets: [Planet], settings: Settings) -> List<Approach> {
  orbits = visitors.map(body => body.orbit)
  walk = Walk(orbits, settings.density)
  var found = List<Approach>()
  for lane, visitor in visitors {
    sketch = Sketch(walk.outline(lane))
    var samples: Samples? = none
    for planet in planets {
      curves = Curves { first: sketch.outline.ellipse, second: planet.samples.ellipse }
      meeting = Meeting { visitor, planet: planet.body, curves, settings }
      if quick.between(sketch, planet.sketch, settings.limit) is some(estimates)
          and estimates.all(estimate => meeting.is_settled(estimate)) {
        for estimate in estimates { found.push(meeting.describe(estimate.pair)) }
        continue
      }

      if samples is none { samples = Samples(visitor.orbit, settings.density) }
      sampled = samples else panic("it was just made")
      for pair in approaches.between(sampled, planet.samples, settings.limit) {
        found.push(meeting.describe(pair))
      }
    }
  }

  found
}

fn Meeting.describe(self, pair: Pair) -> Approach {
  claim (result.passage is not none) == @planet.is_earth()
  claim if result.passage is some(passage) {
    (passage.meteors is not none) == (result.distance <= @settings.limit)
  }

  Approach {
    body: @visitor.name,
    planet: @planet.name,
    distance: pair.distance(),
    from_sun: @curves.first.position(pair.first).length(),
    is_inbound: pair.first.sin() < 0.0,
    passage: if @planet.is_earth() { @pass(pair) } else { none },
  }
}

fn Meeting.pass(self, pair: Pair) -> Passage {
  date = @date(pair.second)
  if pair.distance() > @settings.limit { return Passage { date, meteors: none } }
  Passage { date, meteors: @meteors(pair.first, pair.second) }
}

fn Meeting.date(self, anomaly: F64) -> Date {
  calendar.passing_date(@planet.orbit, anomaly, @settings.year)
}

fn Meeting.meteors(self, first: F64, second: F64) -> Meteors {
  Meteors(@curves.first.velocity(first), @curves.second.velocity(second))
}

// Whether every pair within the estimate's errors would be reported in the very same words.
fn Meeting.is_settled(self, estimate: Estimate) -> Bool {
  Estimate { pair, first_error, second_error, distance_error } = estimate
  visitor = @curves.first
  half_sin = (pair.first / 2.0).sin().abs()
  sin = 2.0 * half_sin * (pair.first / 2.0).cos().abs()
  focus = visitor.semi_major * visitor.eccentricity
  from_sun = visitor.perihelion + 2.0 * focus * half_sin * half_sin
  from_sun_error = focus * (sin + first_error) * first_error + distance_error
  if sin <= first_error
      or not decimals.is_settled(pair.distance(), distance_error, distance_places)
      or not decimals.is_settled(from_sun, from_sun_error, from_sun_places) {
    return false
  }

  if not @planet.is_earth() { return true }
  if second_error > 1.0 or @date(pair.second - second_error) != @date(pair.second + second_error) {
    return false
  }

  if pair.distance() - distance_error > @settings.limit { return true }
  pair.distance() + distance_error < @settings.limit
    and @meteors(pair.first, pair.second).is_settled([
      @meteors(pair.first + first_error, pair.second),
      @meteors(pair.first, pair.second + second_error),
    ])
}
