// Builds a catalog, a line at a time.
import unicode
import ./catalog { Body, Catalog, is_earths_name, is_printable_ascii }
import ./orbit_line { Problem, parse_line }

// A catalog that's being read, and what it takes to spot a repeated name.
pub type Builder {
  catalog: Catalog = Catalog(),
  first_with_hash: Map<u32, Size> = Map(),
  other_keys: Set<Text> = Set(),  // of the names whose hash was taken
  name: Text = "",                // the one on the latest line
}

pub fn Builder.new() -> Builder { Builder {} }

pub fn Builder.finish(take self) -> Catalog { take @catalog }

pub fn Builder.add_line(edit self, line: [u8]) {
  // A line that isn't refused adds a body, unless it has only spaces before any comment.
  claim if succeeds {
    @catalog.count == old @catalog.count + 1 or line.cut('#').0.utf8()?.is_blank() == true
  }

  // A comment may be in any encoding, since old mail often is.
  (content, _) = line.cut('#')
  text = content.utf8() else fail Problem.not_utf8
  if text.is_blank() { return }

  (kind, orbit) = parse_line(text, edit @name)
  if not @reserve_name() { fail Problem.repeated_name(@name) }
  @catalog.push(Body { kind, name: @name, orbit })
}

// Returns false if an earlier body has the latest line's name.
fn Builder.reserve_name(edit self) -> Bool {
  // The hash ignores case, as Earth's name does. The keys tell other names' cases apart.
  hash = if is_printable_ascii(@name) {
    hash_no_case(@name)
  } else {
    hash_no_case(unicode.name_key(@name))
  }

  first = @first_with_hash.get_or_insert(hash, @catalog.count)
  if first == @catalog.count { return true }

  key = key_of(@name)
  key != key_of(@catalog.name(first)) and @other_keys.add(key)
}

// Two names are the same if their keys are. This is like unicode.name_key, in that it doesn't
// matter how an accent or a ligature is typed, but each letter keeps its case.
fn key_of(name: Str) -> Text {
  if is_earths_name(name) { return "Earth" }

  var key = ""
  for character in unicode.nfd(name).chars {
    if unicode.is_upper(character) {
      key.add(unicode.upper(unicode.fold_full("{character}")))
    } else if unicode.is_lower(character) {
      key.add(unicode.lower(unicode.fold_full("{character}")))
    } else {
      key.push_char(character)
    }
  }

  key
}

// This is FNV-1a.
fn hash_no_case(name: Str) -> u32 {
  var hash: u32 = 0x811c_9dc5
  for byte in name.bytes { hash = (hash ^ u32(byte.lower_ascii())) *% 0x0100_0193 }
  hash
}
