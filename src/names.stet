// Spots a name that's used twice.
import unicode
import ./catalog { Catalog, is_earths_name }

// The catalog has the names themselves, so nearly all of them take only a hash and an index here.
pub type UsedNames {
  first_with_hash: Map<u32, Size> = Map(),  // the body's index, by the hash of its name's key
  other_keys: Set<Text> = Set(),            // those whose hash was taken
}

pub fn UsedNames.new() -> UsedNames { UsedNames {} }

// Reserves the name for the catalog's next body. Returns false if an earlier one has it.
pub fn UsedNames.reserve(edit self, name: Str, catalog: Catalog) -> Bool {
  key = key_of(name)
  first = @first_with_hash.get_or_insert(hash_of(key), catalog.count)
  first == catalog.count or (key != key_of(catalog.name(first)) and @other_keys.add(key))
}

// Two names are the same just if their keys are. It doesn't matter how an accent or a ligature is
// typed, but each letter keeps its case, except in Earth's name.
fn key_of(name: Str) -> Text {
  if is_earths_name(name) { return "Earth" }
  if name.is_ascii() { return name }

  decomposed = unicode.nfd(name)
  if decomposed.chars.all(is_usual_spelling) { return decomposed }

  var key = ""
  for character in decomposed.chars {
    if is_usual_spelling(character) {
      key.push_char(character)
    } else {
      key.add(respelled(character))
    }
  }

  key
}

// Folding gives a letter one spelling, but loses its case, so this puts that back.
fn respelled(character: Char) -> Text {
  typed = "{character}"
  if unicode.is_upper(character) { return unicode.upper(unicode.fold_full(typed)) }
  if unicode.is_lower(character) { return unicode.lower(unicode.fold_full(typed)) }
  typed
}

// A quick way to tell that `respelled` would leave a character as it is. It would for any letter
// that comes back from its other case, which ß and the micro sign don't.
fn is_usual_spelling(character: Char) -> Bool {
  if Int(character) < 128 { return true }
  upper = unicode.upper_char(character)
  if upper != character { return unicode.lower_char(upper) == character }
  lower = unicode.lower_char(character)
  if lower != character { return unicode.upper_char(lower) == character }
  not unicode.is_lower(character)
}

// This is FNV-1a.
fn hash_of(key: Str) -> u32 {
  var hash: u32 = 0x811c_9dc5
  for byte in key.bytes { hash = (hash ^ u32(byte)) *% 0x0100_0193 }
  hash
}
