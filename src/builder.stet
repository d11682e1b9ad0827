// Builds a catalog, a line at a time.
import ./catalog { Body, Catalog }
import ./names { UsedNames }
import ./orbit_line { Problem, parse_line }

pub type Builder {
  catalog: Catalog = Catalog(),
  used_names: UsedNames = UsedNames(),
  name: Text = "",  // the one on the latest line, kept here so that its memory is reused
}

pub fn Builder.new() -> Builder { Builder {} }

pub fn Builder.finish(take self) -> Catalog { take @catalog }

pub fn Builder.add_line(edit self, line: [u8]) {
  // A line that isn't refused adds a body, unless it has only spaces before any comment.
  claim if succeeds {
    @catalog.count == old @catalog.count + 1 or line.cut('#').0.utf8()?.is_blank() == true
  }

  // A comment may be in any encoding, since old mail often is.
  (content, _) = line.cut('#')
  text = content.utf8() else fail Problem.not_utf8
  if text.is_blank() { return }

  (kind, orbit) = parse_line(text, edit @name)
  if not @used_names.reserve(@name, @catalog) { fail Problem.repeated_name(@name) }
  @catalog.push(Body { kind, name: @name, orbit })
}
