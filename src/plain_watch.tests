// The plain version of the table of when to watch, written from the rules alone. It shares no code
// with the program's, and works in angles where that works in vectors. Times are minutes since
// 1970.
import time
import unicode

// A shower as the report gives it, with its radiant's two cells.
pub data Shower { body: Text, passage: Int, right_ascension: Text, declination: Text }

pub data Place { typed: Text, latitude: F64, longitude: F64, horizon: F64, minutes_ahead: Int }

fn sin(degrees: F64) -> F64 { degrees.to_radians().sin() }

fn cos(degrees: F64) -> F64 { degrees.to_radians().cos() }

fn height(place: Place, d: F64, right_ascension: F64, declination: F64) -> F64 {
  hour_angle = 280.461 + 360.98564737 * d + place.longitude - right_ascension
  (latitude, along) = (place.latitude, cos(declination) * cos(hour_angle))
  up = sin(latitude) * sin(declination) + cos(latitude) * along
  north = cos(latitude) * sin(declination) - sin(latitude) * along
  up.atan2(north.hypot(cos(declination) * sin(hour_angle))).to_degrees()
}

fn height_from_ecliptic(place: Place, d: F64, longitude: F64, latitude: F64) -> F64 {
  tangent = sin(latitude) / cos(latitude)
  right_ascension = (sin(longitude) * cos(23.439) - tangent * sin(23.439)).atan2(cos(longitude))
  declination = (sin(latitude) * cos(23.439) + cos(latitude) * sin(23.439) * sin(longitude)).asin()
  height(place, d, right_ascension.to_degrees(), declination.to_degrees())
}

data Sight { minute: Int, height: F64, is_high: Bool, is_dark: Bool, is_moon_up: Bool, lit: F64 }

fn Sight.new(place: Place, minute: Int, right_ascension: F64, declination: F64) -> Sight {
  d = F64(minute) / 1440.0 - 10_957.5
  (g, m, e) = (357.528 + 0.9856003 * d, 134.963 + 13.064993 * d, 297.85 + 12.190749 * d)
  sun = 280.46 + 0.9856474 * d + 1.915 * sin(g) + 0.02 * sin(2.0 * g)
  moon = 218.316 + 13.176396 * d + 6.289 * sin(m) + 1.274 * sin(2.0 * e - m) + 0.658 * sin(2.0 * e)
  moon_latitude = 5.128 * sin(93.272 + 13.22935 * d)

  // A tie goes to the higher side.
  radiant = height(place, d, right_ascension, declination) + 1e-12
  Sight {
    minute,
    height: radiant,
    is_high: radiant >= place.horizon,
    is_dark: height_from_ecliptic(place, d, sun, 0.0) <= -12.0,
    is_moon_up: height_from_ecliptic(place, d, moon, moon_latitude) > 0.0,
    lit: (1.0 - cos(moon_latitude) * cos(moon - sun)) / 2.0,
  }
}

fn moments(place: Place, passage: Int) -> List<Int> {
  var noon = F64((passage / 1440 + 3) * 1440 + 720) - 4.0 * place.longitude
  while noon > F64(passage) { noon -= 1440.0 }
  List
    .filled_by(3000, at => passage - 1500 + at)
    .filter(minute => minute % 10 == 0 and noon <= F64(minute) < noon + 1440.0)
}

// Returns the cells from From on, for each of the shower's rows.
fn cells(place: Place, shower: Shower) -> List<List<Text>> {
  (some(right_ascension), some(declination)) =
    (shower.right_ascension.to_float(), shower.declination.to_float()) else return [["no radiant"]]
  night = moments(place, shower.passage).map(at => Sight(place, at, right_ascension, declination))
  expect night.size == 144
  if not night.any(sight => sight.is_high) { return [["too low"]] }
  if not night.any(sight => sight.is_dark) { return [["never dark"]] }
  if not night.any(sight => sight.is_high and sight.is_dark) { return [["daytime"]] }

  var rows = List<List<Text>>()
  for run in night.chunks_by(sight => (sight.is_high and sight.is_dark, sight.is_moon_up)) {
    if run[0].is_high and run[0].is_dark { rows.push(run_cells(run, place.minutes_ahead)) }
  }

  rows
}

fn run_cells(run: [Sight], minutes_ahead: Int) -> List<Text> {
  greatest = (run.max_by(sight => sight.height) else panic("it has a moment")).height.round()
  best = run.first_where(sight => sight.height.round() == greatest) else panic("the highest does")
  [
    stamp(run[0].minute + minutes_ahead),
    stamp(run[run.size - 1].minute + minutes_ahead)[11..],
    stamp(best.minute + minutes_ahead)[11..],
    "{greatest}",
    if best.is_moon_up { "{(100.0 * best.lit).round()}%" } else { "down" },
  ]
}

fn stamp(minute: Int) -> Text {
  time.format(Moment.from_seconds(60 * minute))[..16].replace("T", " ")
}

pub fn title_end(minutes_ahead: Int) -> Text {
  if minutes_ahead == 0 { return "" }
  " (UTC{if minutes_ahead > 0 { "+" } else { "-" }}{stamp(minutes_ahead.abs())[11..]})"
}

pub fn watch_table(place: Place, showers: [Shower]) -> Text {
  // The first row only gives the columns their widths.
  var rows: List<List<Text>> = [
    [stamp(0), "", stamp(0), "00:00", "00:00"],
    ["Earth passes", "Body", "From", "To", "Best", "Height deg", "Moon"],
  ]

  for shower in showers {
    passage = stamp(shower.passage + place.minutes_ahead)
    for rest in cells(place, shower) { rows.push([passage, shower.body] + rest) }
  }

  lines = unicode.format_table(rows, [:left, :left, :left, :left, :left, :right, :right])
  clock = if place.minutes_ahead == 0 { " (UTC)" } else { title_end(place.minutes_ahead) }
  "When to watch from {place.typed}{clock}\n" + (lines.cut('\n').1 else panic("it has a heading"))
}
