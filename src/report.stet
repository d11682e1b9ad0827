// Lays out the results as tables of text.
import unicode
import ./survey { Approach }

pub fn report(approaches: [Approach]) -> Text { approach_table(approaches) }

fn approach_table(approaches: [Approach]) -> Text {
  var rows: List<List<Text>> = [
    ["Body", "Planet", "Distance AU", "From Sun AU", "Leg", "Earth passes", "Day"],
  ]
  for approach in approaches {
    var row: List<Text> = [
      approach.body,
      approach.planet,
      approach.distance.to_fixed(6),
      approach.from_sun.to_fixed(3),
      if approach.is_inbound { "inbound" } else { "outbound" },
    ]

    if approach.date is some(date) { row += ["{date}", "{date.day_of_year()}"] }
    rows.push(row)
  }

  "Closest approaches\n"
    + unicode.format_table(rows, [:left, :left, :right, :right, :left, :left, :right])
}
