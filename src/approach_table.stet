// The table of closest approaches. Its widths are fixed early, so that rows can be printed as
// they're found.
import parallel
import ./buffers
import ./catalog { Catalog }
import ./cells { add_name, date_cells, fits_heading, name_width, title, widened }
import ./decimals { add_fixed, distance_places, from_sun_places }
import ./survey { Approach, Survey }
import ./zone { Zone }

// The widths of the columns. The last two are as wide as their headings.
pub type Layout {
  body: Size = "Body".size,
  planet: Size = "Planet".size,
  distance: Size = "Distance AU".size,
  from_sun: Size = "From Sun AU".size,
  leg: Size = "inbound".size,
}

// Surveys groups until no later one could widen a column, and returns their approaches too. Unless
// the orbits or the limit are huge, that's as soon as there's an outbound leg.
pub fn lay_out(survey: Survey) -> (Layout, List<List<Approach>>) {
  var layout = Layout {}, groups = List<List<Approach>>()
  for index in 0..survey.catalog.count {
    body = survey.catalog.body(index)
    edit width = if body.kind is :planet { layout.planet } else { layout.body }
    width = max(width, name_width(body.name))
  }

  lengths_fit = survey.farthest() < fits_heading
  while groups.size < survey.group_count() and not (lengths_fit and layout.leg == "outbound".size) {
    count = min(max(groups.size, 4), survey.group_count() - groups.size)
    for approaches in take parallel.filled_by(
      count,
      next => survey.approaches(groups.size + next),
    ) {
      for approach in approaches { layout.widen(approach) }
      groups.push(approaches)
    }
  }

  (layout, groups)
}

fn Layout.widen(edit self, approach: Approach) {
  @distance = widened(@distance, approach.distance, distance_places)
  @from_sun = widened(@from_sun, approach.from_sun, from_sun_places)
  @leg = max(@leg, leg(approach).size)
}

fn leg(approach: Approach) -> Str {
  if approach.is_inbound { "inbound" } else { "outbound" }
}

pub fn Layout.heading(self, zone: Zone) -> Text {
  title("Closest approaches", zone)
    + "{"Body".pad_end(@body)}  {"Planet".pad_end(@planet)}  "
    + "{"Distance AU".pad_start(@distance)}  {"From Sun AU".pad_start(@from_sun)}  "
    + "{"Leg".pad_end(@leg)}  Earth passes  Day\n"
}

pub fn Layout.rows(self, catalog: Catalog, approaches: [Approach], zone: Zone) -> List<u8> {
  var out = buffers.with_room<u8>(64 * approaches.size)
  for approach in approaches {
    add_name(edit out, catalog.name(approach.body), @body + 2)
    add_name(edit out, catalog.name(approach.planet), @planet + 2)
    add_fixed(edit out, approach.distance, distance_places, @distance)
    add_fixed(edit out, approach.from_sun, from_sun_places, @from_sun + 2)
    out.extend("  ")
    out.extend(leg(approach))
    if approach.passage is some(passage) {
      out.grow_by(@leg + 2 - leg(approach).size, ' ')
      out.extend(date_cells(passage.date(zone), "Earth passes".size))
    }

    out.push('\n')
  }

  out
}
