// Lays out the results as tables of text.
import time { Date }
import unicode
import ./decimals { distance_places, from_sun_places, meteor_places }
import ./meteors { Meteors, Radiant }
import ./survey { Approach }

pub fn report(approaches: [Approach], limit: F64) -> Text {
  approach_table(approaches) + "\n" + shower_table(approaches, limit)
}

fn approach_table(approaches: [Approach]) -> Text {
  var rows: List<List<Text>> = [
    ["Body", "Planet", "Distance AU", "From Sun AU", "Leg", "Earth passes", "Day"],
  ]
  for approach in approaches {
    var row: List<Text> = [
      approach.body,
      approach.planet,
      approach.distance.to_fixed(distance_places),
      approach.from_sun.to_fixed(from_sun_places),
      if approach.is_inbound { "inbound" } else { "outbound" },
    ]

    if approach.passage is some(passage) { row += date_cells(passage.date) }
    rows.push(row)
  }

  "Closest approaches\n"
    + unicode.format_table(rows, [:left, :left, :right, :right, :left, :left, :right])
}

type Shower { date: Date, approach: read Approach, meteors: Meteors }

fn shower_table(approaches: [Approach], limit: F64) -> Text {
  if approaches.all(approach => approach.passage is none) {
    return "No planet is named Earth, so there are no dates or showers.\n"
  }

  var showers = List<Shower>()
  for approach in approaches {
    if approach.passage is some(passage) and passage.meteors is some(meteors) {
      showers.push(Shower { date: passage.date, approach, meteors })
    }
  }

  if showers.is_empty() { return "No orbit comes within {limit} AU of Earth's.\n" }

  showers.sort_by(shower => shower.date)
  var rows: List<List<Text>> = [
    ["Date", "Day", "Body", "Distance AU", "RA deg", "Dec deg", "Speed km/s", "Entry km/s"],
  ]

  for shower in showers {
    meteors = shower.meteors
    (right_ascension, declination) = radiant_cells(meteors.radiant)
    rows.push(
      date_cells(shower.date) + [
        shower.approach.body,
        shower.approach.distance.to_fixed(distance_places),
        right_ascension,
        declination,
        meteors.speed.to_fixed(meteor_places),
        meteors.entry_speed.to_fixed(meteor_places),
      ]
    )
  }

  "Possible showers, within {limit} AU of Earth's orbit\n"
    + unicode.format_table(rows, [:left, :right, :left, :right, :right, :right, :right, :right])
}

fn date_cells(date: Date) -> List<Text> { ["{date}", "{date.day_of_year()}"] }

// Rounding comes first, so that neither 360.0 nor -0.0 is printed.
fn radiant_cells(radiant: Radiant?) -> (Text, Text) {
  place = radiant else return ("-", "-")
  (
    place.right_ascension.round_to(meteor_places).floor_mod(360.0).to_fixed(meteor_places),
    place.declination.round_to(meteor_places).to_fixed(meteor_places),
  )
}

expect radiant_cells(Radiant { right_ascension: 359.97, declination: -0.01 }) == ("0.0", "0.0")
