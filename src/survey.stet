// Sets each comet and asteroid against each planet.
import time { Date }
import ./approaches { Limit }
import ./calendar { Minute, Year }
import ./catalog { Body, Catalog }
import ./choice { Question, Track }
import ./meteors { Meteors }
import ./night { Observer }
import ./outline { Walk, orbits_at_once }
import ./refine { Curves, Pair }
import ./samples { Density }
import ./zone { Zone, utc }

pub data Settings {
  limit: Limit,
  density: Density,
  year: Year,
  zone: Zone = utc,
  observer: Observer? = none,
}

// Rounding can put an approach that's exactly at the limit just outside it: in floats, 1.1 - 1 is
// more than 0.1. So this many AU are allowed for that, which is 15 cm.
const limit_rounding = 1e-12

// The greatest distance that counts as inside the limit.
pub fn Settings.reach(self) -> Limit { @limit + limit_rounding }

pub fn Settings.question(self, needs_dates: Bool) -> Question {
  Question {
    limit: @reach(),
    year: if needs_dates { @year } else { none },
    zone: @zone,
    needs_minutes: @observer is not none,
  }
}

pub data Approach {
  body: Size,  // its index in the catalog
  planet: Size,
  distance: F64,
  from_sun: F64,  // how far the comet or asteroid is from the Sun there
  is_inbound: Bool,
  passage: Passage?,  // only if the planet is Earth
}

// Earth's first visit to an approach in the year. It has a shower just if that's inside the limit.
pub data Passage { minute: Minute, shower: Shower? }

// It has a minute for each time that it's listed: the first passage, and any repeat in a leap year.
pub data Shower { meteors: Meteors, minutes: List<Minute> }

pub fn Passage.date(self, zone: Zone) -> Date { calendar.date_of(@minute, zone) }

// The work is cut into groups of bodies, which can be done in any order.
pub type Survey {
  pub readonly catalog: read Catalog,
  pub readonly settings: Settings,
  planets: List<Planet>,
  group_starts: List<Size>,  // the catalog's index of each group's first comet or asteroid
}

type Planet { index: Size, body: Body, track: Track }

// A comet or an asteroid, and a planet.
type Meeting { visitor: Size, planet: read Planet, curves: Curves, settings: read Settings }

// Returns none unless there's both a planet and something else.
pub fn Survey.new(catalog: Catalog, settings: Settings) -> Survey? {
  var planet_indexes = List<Size>()
  for index in 0..catalog.count {
    if catalog.body(index).kind is :planet { planet_indexes.push(index) }
  }

  visitor_count = catalog.count - planet_indexes.size
  if planet_indexes.is_empty() or visitor_count == 0 { return none }
  planets = planet_indexes.map(index => Planet(index, catalog.body(index), settings.density))

  // A short list is cut finer, so that it still keeps every core busy.
  group_size = visitor_count.ceil_div(64).clamp(1, orbits_at_once)
  var group_starts = List<Size>(), seen = 0
  for index in 0..catalog.count {
    if catalog.body(index).kind is :planet { continue }
    if seen % group_size == 0 { group_starts.push(index) }
    seen += 1
  }

  Survey { catalog, settings, planets, group_starts }
}

fn Planet.new(index: Size, body: Body, density: Density) -> Planet {
  var track = Track(Walk([body.orbit], density).outline(0), density)
  track.keep_samples()
  Planet { index, body, track }
}

pub fn Survey.group_count(self) -> Size { @group_starts.size }

pub fn Survey.has_earth(self) -> Bool { @planets.any(planet => planet.body.is_earth()) }

// No approach is wider than this, or farther from the Sun. Two orbits are no farther apart than
// their perihelia, and any other approach is inside the limit.
pub fn Survey.farthest(self) -> F64 {
  var perihelion = 0.0, aphelion = 0.0
  for index in 0..@catalog.count {
    perihelion = max(perihelion, @catalog.body(index).orbit.perihelion)
  }

  for planet in @planets {
    aphelion = max(aphelion, 2.0 * planet.track.sketch.outline.ellipse.semi_major)
  }

  // The factor allows for rounding.
  1.000001 * (max(@settings.reach(), 2.0 * perihelion) + aphelion)
}

// Returns a group's approaches by body and then by planet, in the order that they were entered.
pub fn Survey.approaches(self, group: Size) -> List<Approach> {
  var visitors = List<Size>()
  for index in @group_starts[group]..(@group_starts.get(group + 1) else @catalog.count) {
    if @catalog.body(index).kind is not :planet { visitors.push(index) }
  }

  settings = @settings
  orbits = visitors.map(index => @catalog.body(index).orbit)
  walk = Walk(orbits, settings.density)
  var found = List<Approach>()
  found.reserve(visitors.size * @planets.size * 3 / 2)
  for lane, visitor in visitors {
    var track = Track(walk.outline(lane), settings.density)
    is_visitor_named_earth = @catalog.body(visitor).is_named_earth()
    for planet in @planets {
      curves = Curves {
        first: track.sketch.outline.ellipse,
        second: planet.track.sketch.outline.ellipse,
      }

      meeting = Meeting { visitor, planet, curves, settings }

      // A comet named Earth gets no dates, but it would if the two lines' kinds were swapped.
      // Asking the same question either way has the same search answer, with the same distance.
      question = settings.question(is_visitor_named_earth or planet.body.is_named_earth())
      for pair in choice.find(edit track, planet.track, question) {
        found.push(meeting.describe(pair))
      }
    }
  }

  found
}

fn Meeting.describe(self, pair: Pair) -> Approach {
  claim identical(result.distance, pair.distance())
  claim (result.passage is not none) == @planet.body.is_earth()
  claim if result.passage is some(passage) {
    (passage.shower is not none) == (result.distance <= @settings.limit + 1e-12)
  }

  Approach {
    body: @visitor,
    planet: @planet.index,
    distance: pair.distance(),
    from_sun: @curves.first.position(pair.first).length(),
    is_inbound: pair.first.sin() < 0.0,
    passage: if @planet.body.is_earth() { @pass(pair) } else { none },
  }
}

fn Meeting.pass(self, pair: Pair) -> Passage {
  (earth, year, zone) = (@planet.body.orbit, @settings.year, @settings.zone)
  minute = calendar.passing_minute(earth, pair.second, year, zone)
  if pair.distance() > @settings.reach() { return Passage { minute, shower: none } }

  var minutes: List<Minute> = [minute]
  if calendar.repeat_passing_minute(earth, pair.second, year, zone) is some(repeat) {
    minutes.push(repeat)
  }

  meteors = Meteors(@curves.first.velocity(pair.first), @curves.second.velocity(pair.second))
  Passage { minute, shower: Shower { meteors, minutes } }
}
