// The plain version of the survey and the report, for tests to compare the program with. It uses
// the careful search for every pair, keeps every row, and has the library lay out the tables.
import time { Date }
import unicode
import ./approaches
import ./calendar
import ./catalog { Body }
import ./meteors { Meteors, Radiant }
import ./night { Observer }
import ./plain_watch { Place, title_end }
import ./samples { Samples }
import ./survey { Settings }
import ./zone { Zone }

// It has meteors only inside the limit.
type Passage { minute: Int, meteors: Meteors?, repeat_minute: Int? }

type Approach {
  body: Text,
  planet: Text,
  distance: F64,
  from_sun: F64,
  is_inbound: Bool,
  passage: Passage?,
}

fn survey(bodies: [Body], settings: Settings) -> List<Approach> {
  var found = List<Approach>()
  for visitor in bodies.filter(body => body.kind is not :planet) {
    for planet in bodies.filter(body => body.kind is :planet) {
      one = Samples(visitor.orbit, settings.density)
      other = Samples(planet.orbit, settings.density)
      for pair in approaches.between(one, other, settings.limit + 1e-12) {
        meteors = Meteors(one.ellipse.velocity(pair.first), other.ellipse.velocity(pair.second))
        passage = Passage {
          minute: calendar.passing_minute(planet.orbit, pair.second, settings.year, settings.zone),
          meteors: if pair.distance() <= settings.limit + 1e-12 { meteors } else { none },
          repeat_minute: calendar.repeat_passing_minute(
            planet.orbit, pair.second, settings.year, settings.zone,
          ),
        }

        found.push(Approach {
          body: visitor.name,
          planet: planet.name,
          distance: pair.distance(),
          from_sun: one.ellipse.position(pair.first).length(),
          is_inbound: pair.first.sin() < 0.0,
          passage: if planet.is_earth() { passage } else { none },
        })
      }
    }
  }

  found
}

pub fn report(bodies: [Body], settings: Settings) -> Text {
  found = survey(bodies, settings)
  approach_table(found, settings.zone)
    + "\n"
    + shower_tables(found, settings.limit, settings.zone, settings.observer)
}

fn date_on_clock(minute: Int, zone: Zone) -> Date {
  time.date(Moment.from_seconds(60 * (minute + zone.minutes_ahead)))
}

fn approach_table(found: [Approach], zone: Zone) -> Text {
  var rows: List<List<Text>> = [
    ["Body", "Planet", "Distance AU", "From Sun AU", "Leg", "Earth passes", "Day"],
  ]
  for approach in found {
    var row: List<Text> = [
      approach.body,
      approach.planet,
      approach.distance.to_fixed(6),
      approach.from_sun.to_fixed(3),
      if approach.is_inbound { "inbound" } else { "outbound" },
    ]

    if approach.passage is some(passage) { row += date_cells(date_on_clock(passage.minute, zone)) }
    rows.push(row)
  }

  "Closest approaches{title_end(zone.minutes_ahead)}\n"
    + unicode.format_table(rows, [:left, :left, :right, :right, :left, :left, :right])
}

type Shower { date: Date, minute: Int, approach: read Approach, meteors: Meteors }

fn shower_tables(found: [Approach], limit: F64, zone: Zone, observer: Observer?) -> Text {
  if found.all(approach => approach.passage is none) {
    return "No planet is named Earth, so there are no dates or showers.\n"
  }

  var showers = List<Shower>()
  for approach in found {
    if approach.passage is some(passage) and passage.meteors is some(meteors) {
      date = date_on_clock(passage.minute, zone)
      showers.push(Shower { date, minute: passage.minute, approach, meteors })
      if passage.repeat_minute is some(minute) {
        showers.push(Shower { date: date_on_clock(minute, zone), minute, approach, meteors })
      }
    }
  }

  if showers.is_empty() { return "No orbit comes within {limit} AU of Earth's.\n" }

  showers.sort_by(shower => shower.date)
  var rows: List<List<Text>> = [
    ["Date", "Day", "Body", "Distance AU", "RA deg", "Dec deg", "Speed km/s", "Entry km/s"],
  ]

  for shower in showers {
    meteors = shower.meteors
    (right_ascension, declination) = radiant_cells(meteors.radiant)
    rows.push(
      date_cells(shower.date) + [
        shower.approach.body,
        shower.approach.distance.to_fixed(6),
        right_ascension,
        declination,
        meteors.speed.to_fixed(1),
        meteors.entry_speed.to_fixed(1),
      ]
    )
  }

  "Possible showers, within {limit} AU of Earth's orbit{title_end(zone.minutes_ahead)}\n"
    + unicode.format_table(rows, [:left, :right, :left, :right, :right, :right, :right, :right])
    + if observer is some(member) { "\n" + watch_table(member, zone, showers) } else { "" }
}

fn watch_table(observer: Observer, zone: Zone, showers: [Shower]) -> Text {
  Observer { site, horizon } = observer
  place = Place {
    typed: "{site}",
    latitude: site.latitude,
    longitude: site.longitude,
    horizon,
    minutes_ahead: zone.minutes_ahead,
  }

  plain_watch.watch_table(place, showers.map(shower => {
    (right_ascension, declination) = radiant_cells(shower.meteors.radiant)
    plain_watch.Shower {
      body: shower.approach.body,
      passage: shower.minute,
      right_ascension,
      declination,
    }
  }))
}

fn date_cells(date: Date) -> List<Text> { ["{date}", "{date.day_of_year()}"] }

// Rounding comes first, so that neither 360.0 nor -0.0 is printed.
fn radiant_cells(radiant: Radiant?) -> (Text, Text) {
  place = radiant else return ("-", "-")
  (
    place.right_ascension.round_to(1).floor_mod(360.0).to_fixed(1),
    place.declination.round_to(1).to_fixed(1),
  )
}
