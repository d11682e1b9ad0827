// Lays out the results as tables of text, a piece at a time.
import parallel
import ./buffers
import ./catalog { Catalog }
import ./cells { add_name, date_cells, fits_heading, name_width, title, widened }
import ./decimals { add_digits, add_fixed, distance_places, from_sun_places, meteor_places }
import ./listings { Listing, Listings, listings_of }
import ./survey { Approach, Survey }
import ./timetable
import ./zone { Zone }

// The widths of the columns in the table of approaches. The last two are as wide as their headings.
pub type Layout {
  body: Size = "Body".size,
  planet: Size = "Planet".size,
  distance: Size = "Distance AU".size,
  from_sun: Size = "From Sun AU".size,
  leg: Size = "inbound".size,
}

// Surveys groups until no later one could widen a column, and returns their approaches too. Unless
// the orbits or the limit are huge, that's as soon as there's an outbound leg.
pub fn lay_out(survey: Survey) -> (Layout, List<List<Approach>>) {
  var layout = Layout {}, groups = List<List<Approach>>()
  for index in 0..survey.catalog.count {
    body = survey.catalog.body(index)
    edit width = if body.kind is :planet { layout.planet } else { layout.body }
    width = max(width, name_width(body.name))
  }

  lengths_fit = survey.farthest() < fits_heading
  while groups.size < survey.group_count() and not (lengths_fit and layout.leg == "outbound".size) {
    count = min(max(groups.size, 4), survey.group_count() - groups.size)
    for approaches in take parallel.filled_by(
      count,
      next => survey.approaches(groups.size + next),
    ) {
      for approach in approaches { layout.widen(approach) }
      groups.push(approaches)
    }
  }

  (layout, groups)
}

fn Layout.widen(edit self, approach: Approach) {
  @distance = widened(@distance, approach.distance, distance_places)
  @from_sun = widened(@from_sun, approach.from_sun, from_sun_places)
  @leg = max(@leg, leg(approach).size)
}

fn leg(approach: Approach) -> Str {
  if approach.is_inbound { "inbound" } else { "outbound" }
}

pub fn Layout.heading(self, zone: Zone) -> Text {
  title("Closest approaches", zone)
    + "{"Body".pad_end(@body)}  {"Planet".pad_end(@planet)}  "
    + "{"Distance AU".pad_start(@distance)}  {"From Sun AU".pad_start(@from_sun)}  "
    + "{"Leg".pad_end(@leg)}  Earth passes  Day\n"
}

fn Layout.rows(self, catalog: Catalog, approaches: [Approach], zone: Zone) -> List<u8> {
  var out = buffers.with_room<u8>(64 * approaches.size)
  for approach in approaches {
    add_name(edit out, catalog.name(approach.body), @body + 2)
    add_name(edit out, catalog.name(approach.planet), @planet + 2)
    add_fixed(edit out, approach.distance, distance_places, @distance)
    add_fixed(edit out, approach.from_sun, from_sun_places, @from_sun + 2)
    out.extend("  ")
    out.extend(leg(approach))
    if approach.passage is some(passage) {
      out.grow_by(@leg + 2 - leg(approach).size, ' ')
      out.extend(date_cells(passage.date(zone), "Earth passes".size))
    }

    out.push('\n')
  }

  out
}

// A group's rows of the table of approaches, and its showers.
pub data Piece { rows: List<u8>, listings: List<Listing> }

pub fn Layout.piece(self, survey: Survey, approaches: [Approach]) -> Piece {
  Piece {
    rows: @rows(survey.catalog, approaches, survey.settings.zone),
    listings: listings_of(approaches, survey.settings),
  }
}

// Writes all that follows the table of approaches.
pub fn write_ending<E>(take showers: Listings, survey: Survey, write: fn([u8]) fails E) {
  catalog = survey.catalog
  limit = survey.settings.limit
  zone = survey.settings.zone
  if not survey.has_earth() {
    return write("\nNo planet is named Earth, so there are no dates or showers.\n")
  }

  if showers.is_empty() {
    return write("\nNo orbit comes within {limit} AU of Earth's.\n")
  }

  by_date = showers.by_date(catalog, survey.settings.year)
  (body_width, distance_width) = (by_date.body_width, by_date.distance_width)
  write("\n" + title("Possible showers, within {limit} AU of Earth's orbit", zone))
  write("Date        Day  {"Body".pad_end(body_width)}  {"Distance AU".pad_start(distance_width)}")
  write("  RA deg  Dec deg  Speed km/s  Entry km/s\n")

  by_date.write_rows(write, (edit out, date, listed) => {
    lead = date_cells(date, 0) + "  "
    for shower in listed {
      out.extend(lead)
      add_name(edit out, catalog.name(shower.body), body_width + 2)
      add_fixed(edit out, shower.distance, distance_places, distance_width)
      add_meteors(edit out, shower)
    }
  })

  observer = survey.settings.observer else return
  timetable.write_table(by_date, catalog, observer, zone, write)
}

// Even an orbit that's inside the Sun gives speeds that are narrower than their headings.
fn add_meteors(edit out: List<u8>, listing: Listing) {
  if listing.radiant is some((right_ascension, declination)) {
    add_digits(edit out, right_ascension, meteor_places, "  RA deg".size)
    add_digits(edit out, declination, meteor_places, "  Dec deg".size)
  } else {
    out.extend("       -        -")
  }

  add_digits(edit out, listing.speed, meteor_places, "  Speed km/s".size)
  add_digits(edit out, listing.entry_speed, meteor_places, "  Entry km/s".size)
  out.push('\n')
}
