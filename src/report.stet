// Lays out the results as tables of text, a piece at a time.
import parallel
import time { Date }
import unicode
import ./catalog { Catalog, is_printable_ascii }
import ./decimals { add_digits, add_fixed, digits, distance_places, from_sun_places, meteor_places }
import ./meteors { Radiant }
import ./survey { Approach, Survey }
import ./timetable { Timetable, date_and_time }
import ./calendar { Year }
import ./buffers
import ./zone { Zone, utc }

// Any length in AU that's less than this is narrower than its column's heading.
const fits_heading = 9999.0

// How much of the table of showers is written at once.
const write_size = 8192

// How many showers are kept together.
const page_size = 512

// The widths of the columns in the table of approaches. The last two are as wide as their headings.
pub type Layout {
  body: Size = "Body".size,
  planet: Size = "Planet".size,
  distance: Size = "Distance AU".size,
  from_sun: Size = "From Sun AU".size,
  leg: Size = "inbound".size,
}

// Surveys groups until no later one could widen a column, and returns their approaches too. Unless
// the orbits or the limit are huge, that's as soon as there's an outbound leg.
pub fn lay_out(survey: Survey) -> (Layout, List<List<Approach>>) {
  var layout = Layout {}, groups = List<List<Approach>>()
  for index in 0..survey.catalog.count {
    body = survey.catalog.body(index)
    edit width = if body.kind is :planet { layout.planet } else { layout.body }
    width = max(width, name_width(body.name))
  }

  lengths_fit = survey.farthest() < fits_heading
  while groups.size < survey.group_count() and not (lengths_fit and layout.leg == "outbound".size) {
    count = min(max(groups.size, 4), survey.group_count() - groups.size)
    for approaches in take parallel.filled_by(
      count,
      next => survey.approaches(groups.size + next),
    ) {
      for approach in approaches { layout.widen(approach) }
      groups.push(approaches)
    }
  }

  (layout, groups)
}

fn Layout.widen(edit self, approach: Approach) {
  @distance = widened(@distance, approach.distance, distance_places)
  @from_sun = widened(@from_sun, approach.from_sun, from_sun_places)
  @leg = max(@leg, leg(approach).size)
}

fn widened(width: Size, length: F64, places: Int) -> Size {
  if length < fits_heading { width } else { max(width, length.to_fixed(places).size) }
}

fn leg(approach: Approach) -> Str {
  if approach.is_inbound { "inbound" } else { "outbound" }
}

// The first two tables name their clock only if it isn't UTC.
fn title(words: Str, zone: Zone) -> Text {
  if zone == utc { "{words}\n" } else { "{words} ({zone.name()})\n" }
}

pub fn Layout.heading(self, zone: Zone) -> Text {
  title("Closest approaches", zone)
    + "{"Body".pad_end(@body)}  {"Planet".pad_end(@planet)}  "
    + "{"Distance AU".pad_start(@distance)}  {"From Sun AU".pad_start(@from_sun)}  "
    + "{"Leg".pad_end(@leg)}  Earth passes  Day\n"
}

fn Layout.rows(self, catalog: Catalog, approaches: [Approach], zone: Zone) -> List<u8> {
  var out = buffers.with_room<u8>(64 * approaches.size)
  for approach in approaches {
    add_name(edit out, catalog.name(approach.body), @body + 2)
    add_name(edit out, catalog.name(approach.planet), @planet + 2)
    add_fixed(edit out, approach.distance, distance_places, @distance)
    add_fixed(edit out, approach.from_sun, from_sun_places, @from_sun + 2)
    out.extend("  ")
    out.extend(leg(approach))
    if approach.passage is some(passage) {
      out.grow_by(@leg + 2 - leg(approach).size, ' ')
      out.extend(date_cells(passage.date(zone), "Earth passes".size))
    }

    out.push('\n')
  }

  out
}

fn date_cells(date: Date, date_width: Size) -> Text {
  "{"{date}".pad_end(date_width)}  {"{date.day_of_year()}".pad_start("Day".size)}"
}

// A table of one cell has the name without any character that could break a line or a terminal.
fn safe_name(name: Str) -> Text { unicode.format_table([[name]], []).trim_suffix("\n") }

fn name_width(name: Str) -> Size {
  if is_printable_ascii(name) { name.size } else { unicode.display_width(safe_name(name)) }
}

fn add_name(edit out: List<u8>, name: Str, width: Size) {
  if is_printable_ascii(name) {
    out.extend(name)
    out.grow_by(width - name.size, ' ')
  } else {
    out.extend(unicode.pad_end(safe_name(name), width))
  }
}

// These have to be kept to the end, to be sorted, so they have only the digits that are printed.
pub type Shower {
  body: Size,
  distance: F64,
  speed: i32,
  entry_speed: i32,
  radiant: (i16, i16)?,
  day: u16,     // counted from New Year's Day, on the member's clock
  minute: u16,  // when Earth passes, counted from that day's start
}

// A group's rows of the table of approaches, and its showers.
pub data Piece { rows: List<u8>, showers: List<Shower> }

pub fn Layout.piece(self, survey: Survey, approaches: [Approach]) -> Piece {
  zone = survey.settings.zone
  new_years_day = calendar.new_years_day(survey.settings.year)
  var showers = List<Shower>()
  for approach in approaches {
    if approach.passage?.shower is some(shower) {
      meteors = shower.meteors
      for minute in shower.minutes {
        date = calendar.date_of(minute, zone)
        showers.push(Shower {
          body: approach.body,
          distance: approach.distance,
          speed: i32(digits(meteors.speed, meteor_places)),
          entry_speed: i32(digits(meteors.entry_speed, meteor_places)),
          radiant: meteors.radiant.map(radiant_digits),
          day: u16(time.days_between(new_years_day, date)),
          minute: u16(minute - calendar.start_of(date, zone)),
        })
      }
    }
  }

  Piece { rows: @rows(survey.catalog, approaches, zone), showers }
}

// They're kept in pages, since a list that grows leaves its old copies behind in memory.
pub type Showers { pages: List<List<Shower>> = [] }

pub fn Showers.new() -> Showers { Showers {} }

pub fn Showers.add(edit self, showers: [Shower]) {
  for shower in showers {
    if @pages.is_empty() or @pages[@pages.size - 1].size == page_size {
      @pages.push([])
      @pages[@pages.size - 1].reserve(page_size)
    }

    @pages[@pages.size - 1].push(shower)
  }
}

// Rounding comes first, so that neither 360.0 nor -0.0 is printed.
fn radiant_digits(radiant: Radiant) -> (i16, i16) {
  (
    i16(digits(radiant.right_ascension.round_to(meteor_places).floor_mod(360.0), meteor_places)),
    i16(digits(radiant.declination.round_to(meteor_places), meteor_places)),
  )
}

expect radiant_digits(Radiant { right_ascension: 359.97, declination: -0.01 }) == (0, 0)

// Writes all that follows the table of approaches.
pub fn Showers.write<E>(take self, survey: Survey, write: fn([u8]) fails E) {
  catalog = survey.catalog
  limit = survey.settings.limit
  zone = survey.settings.zone
  if not survey.has_earth() {
    return write("\nNo planet is named Earth, so there are no dates or showers.\n")
  }

  if @pages.is_empty() {
    return write("\nNo orbit comes within {limit} AU of Earth's.\n")
  }

  var body_width: Size = "Body".size, distance_width: Size = "Distance AU".size
  for edit page in @pages {
    page.sort_by_int(shower => shower.day)
    for shower in page {
      body_width = max(body_width, name_width(catalog.name(shower.body)))
      distance_width = widened(distance_width, shower.distance, distance_places)
    }
  }

  write("\n" + title("Possible showers, within {limit} AU of Earth's orbit", zone))
  write("Date        Day  {"Body".pad_end(body_width)}  {"Distance AU".pad_start(distance_width)}")
  write("  RA deg  Dec deg  Speed km/s  Entry km/s\n")

  @write_rows(survey.settings.year, write, (edit out, date, showers) => {
    lead = date_cells(date, 0) + "  "
    for shower in showers {
      out.extend(lead)
      add_name(edit out, catalog.name(shower.body), body_width + 2)
      add_fixed(edit out, shower.distance, distance_places, distance_width)
      shower.add_meteors(edit out)
    }
  })

  observer = survey.settings.observer else return
  write("\nWhen to watch from {observer.site} ({zone.name()})\n")
  write(
    "Earth passes      {"Body".pad_end(body_width)}  From              To     Best   Height deg  Moon\n"
  )

  var timetable = Timetable(observer, zone)
  @write_rows(survey.settings.year, write, (edit out, date, showers) => {
    for shower in showers {
      passage = calendar.start_of(date, zone) + shower.minute
      var lead = concat([date_and_time(passage, zone), "  "])
      add_name(edit lead, catalog.name(shower.body), body_width + 2)
      timetable.add_rows(edit out, lead, passage, shower.printed_radiant())
    }
  })
}

// Passes the showers to `add_rows` in order, a few of one date at a time, and writes what it adds.
// Each page has to be sorted by day.
fn Showers.write_rows<E>(
  self,
  year: Year,
  write: fn([u8]) fails E,
  add_rows: fn(edit List<u8>, Date, [Shower]),
) {
  // Each day takes its showers from the front of each page in turn.
  var out = List<u8>(), taken = List.filled(@pages.size, 0)
  first_day = calendar.new_years_day(year).day_number()
  for day in 0..=calendar.latest_day {
    date = Date.from_day_number(first_day + day)
    for index, page in @pages {
      start = taken[index]
      while page.get(taken[index]) is some(shower) and shower.day == day { taken[index] += 1 }
      if taken[index] > start { add_rows(edit out, date, page[start..taken[index]]) }

      if out.size >= write_size {
        write(out)
        out.clear()
      }
    }
  }

  write(out)
}

fn Shower.printed_radiant(self) -> Radiant? {
  (right_ascension, declination) = try @radiant
  scale = 10.0.powi(meteor_places)
  Radiant { right_ascension: F64(right_ascension) / scale, declination: F64(declination) / scale }
}

// Even an orbit that's inside the Sun gives speeds that are narrower than their headings.
fn Shower.add_meteors(self, edit out: List<u8>) {
  if @radiant is some((right_ascension, declination)) {
    add_digits(edit out, right_ascension, meteor_places, "  RA deg".size)
    add_digits(edit out, declination, meteor_places, "  Dec deg".size)
  } else {
    out.extend("       -        -")
  }

  add_digits(edit out, @speed, meteor_places, "  Speed km/s".size)
  add_digits(edit out, @entry_speed, meteor_places, "  Entry km/s".size)
  out.push('\n')
}
