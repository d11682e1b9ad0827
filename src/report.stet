// Puts the report together. The table of approaches is printed a piece at a time, and the tables of
// showers come once all the pieces are in.
import ./approach_table { Layout }
import ./listings { ByDate, Listing, listings_of }
import ./shower_table
import ./survey { Approach, Survey }
import ./timetable

// A group's rows of the table of approaches, and its showers.
pub data Piece { rows: List<u8>, listings: List<Listing> }

pub fn Piece.new(survey: Survey, layout: Layout, approaches: [Approach]) -> Piece {
  Piece {
    rows: layout.rows(survey.catalog, approaches, survey.settings.zone),
    listings: listings_of(approaches, survey.settings),
  }
}

// Writes all that follows the table of approaches: the tables of showers, or why there are none.
pub fn write_ending<E>(survey: Survey, showers: ByDate, write: fn([u8]) fails E) {
  (catalog, settings) = (survey.catalog, survey.settings)
  if not survey.has_earth() {
    return write("\nNo planet is named Earth, so there are no dates or showers.\n")
  }

  if showers.is_empty() {
    return write("\nNo orbit comes within {settings.limit} AU of Earth's.\n")
  }

  shower_table.write_table(showers, catalog, settings, write)
  if settings.observer is some(observer) {
    timetable.write_table(showers, catalog, observer, settings.zone, write)
  }
}
