import random
import ./fixtures { catalog_of, comet, earth, halley, planet_earth, site_at, unit_circle }
import ./model
import ./orbit { Orbit }
import ./random_orbits { any_ellipse, any_orbit }
import ./samples { Samples }

fn surveyed(
  bodies: [Body],
  limit: Limit,
  density: Density = 128,
  year: Year = 2027,
  zone: Zone = utc,
) -> List<Approach> {
  catalog = catalog_of(bodies)
  survey = Survey(catalog, Settings { limit, density, year, zone }) else panic("there's a pair")
  List.filled_by(survey.group_count(), group => survey.approaches(group)).flatten()
}

// A shower as observers list it: its peak's day of the year, its radiant and its speed.
table KnownShower | day: Int | right_ascension: F64 | declination: F64 | speed: F64 {
  lyrids          | 112      | 272.0                | 33.4             | 46.7
  perseids        | 225      | 48.2                 | 58.1             | 59.1
  leonids         | 322      | 153.8                | 21.8             | 70.2
  geminids        | 348      | 113.5                | 32.3             | 33.8
}

table parent_of(shower: KnownShower) -> Orbit {
  :lyrids   => Orbit { perihelion: 0.9207, eccentricity: 0.983465, inclination: 79.7733, node: 31.8674, argument: 213.4496 }
  :perseids => Orbit { perihelion: 0.959516, eccentricity: 0.963226, inclination: 113.4538, node: 139.3812, argument: 152.9822 }
  :leonids  => Orbit { perihelion: 0.976428, eccentricity: 0.905553, inclination: 162.4866, node: 235.271, argument: 172.5003 }
  :geminids => Orbit { perihelion: 0.1401, eccentricity: 0.8898, inclination: 22.26, node: 265.22, argument: 322.18 }
}

// The dust has drifted from its parent's orbit, so the two agree only to a few degrees.
test "well-known parents give their showers" {
  shower = each(KnownShower.all)

  // Some tables give Earth a slight tilt, and so a node, as JPL's and NASA's fact sheet do.
  home = each(
    earth,
    Orbit { ..earth, inclination: -0.00054346, node: -5.11260389, argument: 108.04266274 },
    Orbit { ..earth, inclination: 0.00005, node: -11.26064, argument: 114.20783 },
  )

  bodies = [Body { ..planet_earth, orbit: home }, comet("X", parent_of(shower))]
  [approach] = surveyed(bodies, 0.05) else panic("one approach")
  passage = approach.passage else panic("the planet is Earth")
  meteors = passage.shower?.meteors else panic("it's inside the limit")
  radiant = meteors.radiant else panic("the dust is moving")
  expect (passage.date(utc).day_of_year() - shower.day).abs() <= 1
  expect radiant.right_ascension.is_near(shower.right_ascension, 3.0)
  expect radiant.declination.is_near(shower.declination, 1.0)
  expect meteors.speed.is_near(shower.speed, 1.0)
}

test "an approach beyond the limit has a date, and no meteors" {
  [approach] = surveyed([planet_earth, comet("X", halley)], 0.05) else panic("one approach")
  expect approach.passage is some(passage) and passage.shower is none
}

test "only the planet named Earth has dates" {
  bodies = [Body { ..planet_earth, name: "Twin" }, comet("Earth", halley)]
  expect surveyed(bodies, 0.2).map(approach => approach.passage is none) == [true, true]
}

test "any two orbits that can be entered give finite answers" (home: Orbit, visitor: Orbit) {
  bodies = [Body { ..planet_earth, orbit: home }, comet("X", visitor)]
  found = surveyed(bodies, F64.max_value(), 64)
  expect 1 <= found.size <= 4
  for approach in found {
    expect approach.distance.is_finite() and approach.from_sun.is_finite()
    expect approach.passage?.shower is some(shower) and shower.meteors.entry_speed.is_finite()
  }
}

fn expect_within_bound(home: Orbit, visitor: Orbit, limit: Limit) {
  catalog = catalog_of([comet("X", visitor), Body { ..planet_earth, orbit: home }])
  survey = Survey(catalog, Settings { limit, density: 64, year: 2027 }) else panic("there's a pair")
  expect every approach in survey.approaches(0) {
    max(approach.distance, approach.from_sun) <= survey.farthest()
  }
}

test "no approach is beyond the survey's bound" (home: Orbit, visitor: Orbit, limit: Limit) {
  expect_within_bound(home, visitor, limit)
}

test "rounding doesn't put the longest ellipse's aphelion beyond the survey's bound" {
  longest = Orbit {
    perihelion: 871_463.0,
    eccentricity: 1.0.nextafter(0.0),
    inclination: 1.34,
    node: -24.0,
    argument: 94.09717076931844,
  }

  expect_within_bound(longest, longest, 0.0)
}

test "each body is in one group, wherever the planets are in the catalog" {
  is_planet = List.filled_by(70, index => index % 23 == 0)
  bodies = is_planet.map(planet => if planet { planet_earth } else { comet("X", halley) })
  visitors = List.filled_by(70, index => index).filter(index => not is_planet[index])
  expect surveyed(bodies, 0.0, 64).map(approach => (Int(approach.body), Int(approach.planet)))
    == visitors.flat_map(body => [0, 23, 46, 69].map(planet => (body, planet)))
}

fn distances(planet: Body, visitor: Body, limit: Limit) -> List<F64> {
  bodies = [Body { ..planet, kind: :planet }, Body { ..visitor, kind: :comet }]
  surveyed(bodies, limit).map(approach => approach.distance)
}

// A member can swap the words `planet` and `comet`, or else the two lines' elements.
fn swaps_exactly(name: Str, one: Orbit, other: Orbit, limit: Limit) -> Bool {
  (planet, visitor) = (Body { kind: :planet, name, orbit: one }, comet("X", other))
  found = distances(planet, visitor, limit)
  distances(visitor, planet, limit) == found
    and distances(Body { ..planet, orbit: other }, comet("X", one), limit) == found
}

test "swapping a planet and a comet changes no distance by a bit" (seed: u32) {
  var rng = random.new(seed)
  expect swaps_exactly(
    each("Earth", "Vulcan"),
    any_orbit(edit rng),
    any_orbit(edit rng),
    rng.float(),
  )
}

test "swapping changes no distance, for any orbits that can be entered" (
  one: Orbit,
  other: Orbit,
  limit: Limit,
) {
  expect swaps_exactly("Earth", one, other, limit)
}

test "swapping changes no distance where only one order leaves a leg in doubt" {
  at_perihelion = Orbit { perihelion: 1.2, eccentricity: 0.5, inclination: F64(each(1..20)) }
  expect swaps_exactly("Vulcan", Orbit { perihelion: 1.0, argument: 10.3 }, at_perihelion, 0.1)
}

test "swapping changes no distance where only Earth's date or meteors are in doubt" {
  visitor = Orbit { ..halley, inclination: F64(each(150..170)) }
  limit = distances(planet_earth, comet("X", visitor), 0.0)[0] - limit_rounding
  expect swaps_exactly("Earth", earth, visitor, limit)
}

test "a second approach is listed right at the limit, to the last bit" {
  second = approaches.between(Samples(halley, 128), Samples(earth, 128), 0.2)[1].distance()
  at = second - limit_rounding
  expect Settings { limit: at, density: 128, year: 2027 }.reach() == second

  found = surveyed([planet_earth, comet("X", halley)], at)
  expect found.map(approach => approach.passage?.shower is not none) == [true, true]
  expect surveyed([planet_earth, comet("X", halley)], at.nextafter(0.0)).size == 1
}

// Earth is there on that day, and hasn't been there earlier in the year.
fn expect_earths_day(home: Orbit, anomaly: F64, year: Year, zone: Zone, date: Date) {
  slack = model.slack_in_days(year)
  days_ahead = F64(zone.minutes_ahead) / 1440.0
  day = model.julian_date(date.year, date.month, date.day) - days_ahead
  new_year = model.julian_date(year, 1, 1) - days_ahead
  expect day >= new_year
  expect model.passes(home, anomaly, day - slack, day + 1.0 + slack)
  expect not model.passes(home, anomaly, new_year + slack, day - slack)
}

// Earth is there in that minute.
fn expect_earths_minute(home: Orbit, anomaly: F64, year: Year, minute: Minute) {
  slack = model.slack_in_days(year)
  start = model.julian_date(1970, 1, 1) + F64(minute) / 1440.0
  expect model.passes(home, anomaly, start - slack, start + 1.0 / 1440.0 + slack)
}

fn expect_shower(meteors: Meteors, expected: model.Shower) {
  expect meteors.speed.is_near(expected.speed, 1e-3)
  expect meteors.entry_speed.is_near(expected.entry_speed, 1e-3)

  // The place of a minimum is less sure than its distance, and slow dust turns most with it.
  radiant = meteors.radiant else panic("the drawn orbits differ by more than 1 m/s")
  apart = (radiant.right_ascension - expected.right_ascension + 180.0).floor_mod(360.0) - 180.0
  expect 0.0 <= radiant.right_ascension <= 360.0
  expect (apart * expected.declination.to_radians().cos()).abs() < 0.005
  expect radiant.declination.is_near(expected.declination, 0.005)
}

fn expect_the_models_report(
  home: Orbit,
  visitor: Orbit,
  limit: Limit,
  year: Year,
  zone: Zone = utc,
) {
  found =
    surveyed([Body { ..planet_earth, orbit: home }, comet("X", visitor)], limit, 1024, year, zone)
  hints = approaches.between(Samples(visitor, 256), Samples(home, 256), limit)
  minima =
    model.listed(model.minima(visitor, home, hints.map(pair => (pair.first, pair.second))), limit)
  expect found.size == minima.size

  for approach in found {
    // Two crossings tie, so their order is open.
    minimum = minima
        .filter(near => near.distance.is_near(approach.distance, 1e-9))
        .first_where(
          near => (near.first.sin() < 0.0) == approach.is_inbound
            and model.radius(visitor, near.first)
              .is_near(approach.from_sun, 1e-5 * approach.from_sun)
        )
      else panic(
        "the model has an approach at this distance, on this leg and this far from the Sun"
      )

    passage = approach.passage else panic("the planet is Earth")
    expect_earths_day(home, minimum.second, year, zone, passage.date(zone))
    expect_earths_minute(home, minimum.second, year, passage.minute)
    expect (passage.shower is not none) == (minimum.distance <= limit)
    if passage.shower?.meteors is some(meteors) {
      expect_shower(meteors, model.shower(visitor, home, minimum))
    }
  }
}

test "the dates and the showers are the model's, for any Earth and any year" (
  seed: u32,
  year: Year,
) {
  var rng = random.new(seed)
  expect_the_models_report(any_ellipse(edit rng), any_ellipse(edit rng), rng.float(), year)
}

test "the dates and the showers are the model's in any zone" (seed: u32, year: Year, zone: Zone) {
  var rng = random.new(seed)
  expect_the_models_report(any_ellipse(edit rng), any_ellipse(edit rng), rng.float(), year, zone)
}

// These are three hours apart, so some are between the zone's New Year and UTC's.
test "the date and minute of every place round an orbit are the model's" (year: Year, zone: Zone) {
  for step in 0..3000 {
    anomaly = (0.12 * F64(step)).to_radians()
    minute = calendar.passing_minute(unit_circle, anomaly, year, zone)
    expect_earths_day(unit_circle, anomaly, year, zone, calendar.date_of(minute, zone))
    expect_earths_minute(unit_circle, anomaly, year, minute)
    if calendar.repeat_passing_minute(unit_circle, anomaly, year, zone) is some(repeat) {
      expect_earths_minute(unit_circle, anomaly, year, repeat)
    }
  }
}

test "the dates and the showers are the model's for the real Earth, however its plane is written" (
  seed: u32,
) {
  var rng = random.new(seed)
  node = 360.0 * rng.float() - 180.0
  home = Orbit {
    ..earth,
    inclination: 0.002 * rng.float() - 0.001,
    node,
    argument: earth.argument - node,
  }

  expect_the_models_report(home, any_ellipse(edit rng), rng.float(), 1900 + rng.below(200))
}

test "the quick search is asked to be sure of minutes just if there's a site" {
  settings = Settings { limit: 0.1, density: 64, year: 2027 }
  observer = Observer { site: site_at("0,0"), horizon: 10.0 }
  expect not settings.question(true).needs_minutes
  expect Settings { ..settings, observer }.question(true).needs_minutes
}

test "the quick search is asked about the dates of the zone that's printed" (zone: Zone) {
  expect Settings { limit: 0.1, density: 64, year: 2027, zone }.question(true).zone == zone
}
