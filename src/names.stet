// Spots a name that's used twice.
import unicode
import ./catalog { Catalog, is_earths_name }

// The catalog has the names themselves, so nearly all of them take only a hash and an index here.
pub type UsedNames {
  first_with_hash: Map<u32, Size> = Map(),  // the body's index, by the hash of its name's key
  other_keys: Set<Text> = Set(),            // those whose hash was taken
}

pub fn UsedNames.new() -> UsedNames { UsedNames {} }

// Reserves the name for the catalog's next body. Returns false if an earlier one has it.
pub fn UsedNames.reserve(edit self, name: Str, catalog: Catalog) -> Bool {
  key = key_of(name)
  first = @first_with_hash.get_or_insert(hash_of(key), catalog.count)
  first == catalog.count or (key != key_of(catalog.name(first)) and @other_keys.add(key))
}

// Two names are the same just if their keys are. It doesn't matter how an accent or a ligature is
// typed, but each letter keeps its case, except in Earth's name.
fn key_of(name: Str) -> Text {
  if is_earths_name(name) { return "Earth" }
  if name.is_ascii() { return name }

  // Folding gives each letter one spelling but loses its case, so this takes a run of one at a
  // time.
  decomposed = unicode.nfd(name)
  var key = "", rest: Str = decomposed
  while not rest.is_empty() {
    (uppers, after_uppers) = unicode.split_prefix_where(rest, unicode.is_upper)
    (lowers, after_lowers) = unicode.split_prefix_where(after_uppers, unicode.is_lower)
    (others, after_others) = unicode.split_prefix_where(after_lowers, has_no_case)
    if not uppers.is_empty() { key.add(unicode.upper(unicode.fold_full(uppers))) }
    if not lowers.is_empty() { key.add(unicode.lower(unicode.fold_full(lowers))) }
    key.add(others)
    rest = after_others
  }

  key
}

fn has_no_case(character: Char) -> Bool {
  not (unicode.is_upper(character) or unicode.is_lower(character))
}

// This is FNV-1a.
fn hash_of(key: Str) -> u32 {
  var hash: u32 = 0x811c_9dc5
  for byte in key.bytes { hash = (hash ^ u32(byte)) *% 0x0100_0193 }
  hash
}
