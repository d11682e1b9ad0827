// Sets each comet and asteroid against each planet.
import parallel
import time { Date }
import ./approaches { Limit }
import ./calendar { Year }
import ./catalog { Body }
import ./meteors { Meteors }
import ./refine { Pair }
import ./samples { Density, Samples }

pub data Settings { limit: Limit, density: Density, year: Year }

pub data Approach {
  body: Text,
  planet: Text,
  distance: F64,
  from_sun: F64,  // how far the comet or asteroid is from the Sun there
  is_inbound: Bool,
  passage: Passage?,  // only if the planet is Earth
}

// Earth's visit to an approach. It has meteors only if the approach is inside the limit.
pub data Passage { date: Date, meteors: Meteors? }

type Sampled { body: read Body, samples: Samples }

// Returns the approaches by body and then by planet, in the order that they were entered.
pub fn survey(bodies: [Body], settings: Settings) -> List<Approach> {
  planets = bodies.filter(body => body.kind is :planet)
  visitors = bodies.filter(body => body.kind is not :planet)
  sampled_planets = planets.map(body => sample(body, settings))
  by_visitor = parallel.map(visitors, body => {
    visitor = sample(body, settings)
    sampled_planets.flat_map(planet => {
      pairs = approaches.between(visitor.samples, planet.samples, settings.limit)
      pairs.map(pair => describe(visitor, planet, pair, settings))
    })
  })

  by_visitor.flat_map(found => found)
}

fn sample(body: Body, settings: Settings) -> Sampled {
  Sampled { body, samples: Samples(body.orbit, settings.density) }
}

fn describe(visitor: Sampled, planet: Sampled, pair: Pair, settings: Settings) -> Approach {
  claim (result.passage is not none) == planet.body.is_earth()
  claim if result.passage is some(passage) {
    (passage.meteors is not none) == (result.distance <= settings.limit)
  }

  Approach {
    body: visitor.body.name,
    planet: planet.body.name,
    distance: pair.distance(),
    from_sun: visitor.samples.ellipse.position(pair.first).length(),
    is_inbound: pair.first.sin() < 0.0,
    passage: if planet.body.is_earth() { pass(visitor, planet, pair, settings) } else { none },
  }
}

fn pass(visitor: Sampled, earth: Sampled, pair: Pair, settings: Settings) -> Passage {
  date = calendar.passing_date(earth.body.orbit, pair.second, settings.year)
  if pair.distance() > settings.limit { return Passage { date, meteors: none } }

  dust_velocity = visitor.samples.ellipse.velocity(pair.first)
  Passage { date, meteors: Meteors(dust_velocity, earth.samples.ellipse.velocity(pair.second)) }
}
