// The table of possible showers.
import ./catalog { Catalog }
import ./cells { add_name, date_cells, title }
import ./decimals { add_digits, add_fixed, distance_places, meteor_places }
import ./listings { ByDate, Listing }
import ./survey { Settings }

pub fn write_table<E>(
  showers: ByDate,
  catalog: Catalog,
  settings: Settings,
  write: fn([u8]) fails E,
) {
  (body_width, distance_width) = (showers.body_width, showers.distance_width)
  write(
    "\n" + title("Possible showers, within {settings.limit} AU of Earth's orbit", settings.zone)
  )
  write("Date        Day  {"Body".pad_end(body_width)}  {"Distance AU".pad_start(distance_width)}")
  write("  RA deg  Dec deg  Speed km/s  Entry km/s\n")

  showers.write_rows(write, (edit out, date, listed) => {
    lead = date_cells(date, 0) + "  "
    for listing in listed {
      out.extend(lead)
      add_name(edit out, catalog.name(listing.body), body_width + 2)
      add_fixed(edit out, listing.distance, distance_places, distance_width)
      add_meteors(edit out, listing)
    }
  })
}

// Even an orbit that's inside the Sun gives speeds that are narrower than their headings.
fn add_meteors(edit out: List<u8>, listing: Listing) {
  if listing.radiant is some((right_ascension, declination)) {
    add_digits(edit out, right_ascension, meteor_places, "  RA deg".size)
    add_digits(edit out, declination, meteor_places, "  Dec deg".size)
  } else {
    out.extend("       -        -")
  }

  add_digits(edit out, listing.speed, meteor_places, "  Speed km/s".size)
  add_digits(edit out, listing.entry_speed, meteor_places, "  Entry km/s".size)
  out.push('\n')
}
