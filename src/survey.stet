// Sets each comet and asteroid against each planet.
import parallel
import time { Date }
import ./approaches { Limit }
import ./calendar { Year }
import ./catalog { Body }
import ./refine { Pair }
import ./samples { Density, Samples }

pub data Settings { limit: Limit, density: Density, year: Year }

pub data Approach {
  body: Text,
  planet: Text,
  distance: F64,
  from_sun: F64,  // how far the comet or asteroid is from the Sun there
  is_inbound: Bool,
  date: Date?,  // when Earth is there, if the planet is Earth
}

type Sampled { body: read Body, samples: Samples }

// Returns the approaches by body and then by planet, in the order that they were entered.
pub fn survey(bodies: [Body], settings: Settings) -> List<Approach> {
  planets = bodies.filter(body => body.kind is :planet)
  visitors = bodies.filter(body => body.kind is not :planet)
  sampled_planets = planets.map(body => sample(body, settings))
  by_visitor = parallel.map(visitors, body => {
    visitor = sample(body, settings)
    sampled_planets.flat_map(planet => {
      pairs = approaches.between(visitor.samples, planet.samples, settings.limit)
      pairs.map(pair => describe(visitor, planet, pair, settings))
    })
  })

  by_visitor.flat_map(found => found)
}

fn sample(body: Body, settings: Settings) -> Sampled {
  Sampled { body, samples: Samples(body.orbit, settings.density) }
}

fn describe(visitor: Sampled, planet: Sampled, pair: Pair, settings: Settings) -> Approach {
  claim (result.date is not none) == planet.body.is_earth()

  Approach {
    body: visitor.body.name,
    planet: planet.body.name,
    distance: pair.distance(),
    from_sun: visitor.samples.ellipse.position(pair.first).length(),
    is_inbound: pair.first.sin() < 0.0,
    date: if planet.body.is_earth() {
      calendar.passing_date(planet.body.orbit, pair.second, settings.year)
    } else {
      none
    },
  }
}
