// The titles and cells that more than one of the report's tables has.
import time { Date }
import unicode
import ./zone { Zone, utc }

// Any length in AU that's less than this is narrower than its column's heading.
pub const fits_heading = 9999.0

// The first two tables name their clock only if it isn't UTC.
pub fn title(words: Str, zone: Zone) -> Text {
  if zone == utc { "{words}\n" } else { "{words} ({zone.name()})\n" }
}

pub fn date_cells(date: Date, date_width: Size) -> Text {
  "{"{date}".pad_end(date_width)}  {"{date.day_of_year()}".pad_start("Day".size)}"
}

// Returns the width that a column needs, once it has this length in it.
pub fn widened(width: Size, length: F64, places: Int) -> Size {
  if length < fits_heading { width } else { max(width, length.to_fixed(places).size) }
}

const printable = ascii_set_where(c => c is ' '..='~')

fn is_printable_ascii(name: Str) -> Bool { name.bytes.skip(0, printable) == name.size }

// A table of one cell has the name without any character that could break a line or a terminal.
fn safe_name(name: Str) -> Text { unicode.format_table([[name]], []).trim_suffix("\n") }

pub fn name_width(name: Str) -> Size {
  if is_printable_ascii(name) { name.size } else { unicode.display_width(safe_name(name)) }
}

pub fn add_name(edit out: List<u8>, name: Str, width: Size) {
  if is_printable_ascii(name) {
    out.extend(name)
    out.grow_by(width - name.size, ' ')
  } else {
    out.extend(unicode.pad_end(safe_name(name), width))
  }
}
