// The orbits that members enter, one on each line:
//
//     comet 1P/Halley  q=0.585978 e=0.967143 i=162.2627 node=58.4201 peri=111.3325  # a comment
import unicode
import ./orbit { Angle, Eccentricity, Inclination, Orbit, Perihelion }

pub type Kind = planet | comet | asteroid

pub data Body { kind: Kind, name: Str, orbit: Orbit }

// The bodies in the order that they were entered. They're kept in pages, since a list that grows
// leaves its old copies behind in memory.
pub type Catalog { pub readonly count: Size = 0, pages: List<Page> = [] }

// Its names are end to end in one text.
type Page {
  kinds: List<Kind> = [],
  orbits: List<Orbit> = [],
  names: Text = "",
  name_ends: List<Size> = [],
}

const page_size = 256

// A catalog that's being read, and what it takes to spot a repeated name.
pub type Builder {
  catalog: Catalog = Catalog {},
  first_with_hash: Map<u32, Size> = Map(),
  other_keys: Set<Text> = Set(),  // of the names whose hash was taken
  name: Text = "",                // the one on the latest line
}

const printable = ascii_set_where(c => c is ' '..='~')

type Element = a | q | e | i | node | peri

pub type Problem =
  | not_utf8
  | unknown_kind(Text)
  | no_name
  | repeated_name(Text)
  | not_an_element(Text)
  | not_a_number(Text)
  | repeated_element(Text)
  | missing_element(Text)
  | not_one_size
  | not_an_ellipse
  | bad_size
  | bad_inclination
  | bad_angle(Text)

pub fn Problem.message(self) -> Text {
  match self {
    :not_utf8 => "the line isn't UTF-8"
    :unknown_kind(word) => "expected planet, comet or asteroid, but found '{word}'"
    :no_name => "the orbit has no name"
    :repeated_name(name) => "there's already an orbit named '{name}'"
    :not_an_element(word) => "expected a=, q=, e=, i=, node= or peri=, but found '{word}'"
    :not_a_number(word) => "'{word}' doesn't give a number"
    :repeated_element(name) => "{name}= is given twice"
    :missing_element(name) => "{name}= is missing"
    :not_one_size => "give the size by just one of a= and q="
    :not_an_ellipse => "e must be at least 0 and less than 1, since the orbit has to be an ellipse"
    :bad_size => "the perihelion distance must be from 0.000001 to 1000000 AU"
    :bad_inclination => "i must be from -180 to 180 degrees"
    :bad_angle(name) => "{name} must be from -360 to 360 degrees"
  }
}

fn is_earths_name(name: Str) -> Bool { name.equals_no_case_ascii("Earth") }

pub fn Body.is_named_earth(self) -> Bool { is_earths_name(@name) }

pub fn Body.is_earth(self) -> Bool { @kind is :planet and @is_named_earth() }

pub fn is_printable_ascii(name: Str) -> Bool { name.bytes.skip(0, printable) == name.size }

pub fn Catalog.name(self, index: Size) -> Str {
  page = @pages[index / page_size]
  at = index % page_size
  page.names[if at == 0 { 0 } else { page.name_ends[at - 1] }..page.name_ends[at]]
}

pub fn Catalog.body(self, index: Size) -> Body {
  page = @pages[index / page_size]
  Body {
    kind: page.kinds[index % page_size],
    name: @name(index),
    orbit: page.orbits[index % page_size],
  }
}

pub fn Catalog.of(bodies: [Body]) -> Catalog {
  var catalog = Catalog {}
  for body in bodies { catalog.push(body) }
  catalog
}

fn Catalog.push(edit self, body: Body) {
  if @count % page_size == 0 { @pages.push(Page {}) }
  edit page = @pages[@count / page_size]
  page.kinds.push(body.kind)
  page.orbits.push(body.orbit)
  page.names.add(body.name)
  page.name_ends.push(page.names.size)
  @count += 1
}

pub fn Builder.new() -> Builder { Builder {} }

pub fn Builder.finish(take self) -> Catalog { take @catalog }

pub fn Builder.add_line(edit self, line: [u8]) {
  // A line that isn't refused adds a body, unless it has only spaces before any comment.
  claim if succeeds {
    @catalog.count == old @catalog.count + 1 or line.cut('#').0.utf8()?.is_blank() == true
  }

  // A comment may be in any encoding, since old mail often is.
  (content, _) = line.cut('#')
  text = content.utf8() else fail Problem.not_utf8
  if text.is_blank() { return }

  (kind, orbit) = parse_line(text, edit @name)
  if not @reserve_name() { fail Problem.repeated_name(@name) }
  @catalog.push(Body { kind, name: @name, orbit })
}

// Whether a line that was accepted has an orbit, and no space or comment after its last number.
pub fn ends_in_a_number(line: [u8]) -> Bool {
  not line.has('#') and line.utf8()?.char_list().last() is some(last) and not last.is_space()
}

// Returns false if an earlier body has the latest line's name.
fn Builder.reserve_name(edit self) -> Bool {
  // The hash ignores case, as Earth's name does. The keys tell other names' cases apart.
  hash = if is_printable_ascii(@name) {
    hash_no_case(@name)
  } else {
    hash_no_case(unicode.name_key(@name))
  }

  first = @first_with_hash.get_or_insert(hash, @catalog.count)
  if first == @catalog.count { return true }

  key = key_of(@name)
  key != key_of(@catalog.name(first)) and @other_keys.add(key)
}

// Two names are the same if their keys are. This is like unicode.name_key, in that it doesn't
// matter how an accent or a ligature is typed, but each letter keeps its case.
fn key_of(name: Str) -> Text {
  if is_earths_name(name) { return "Earth" }

  var key = ""
  for character in unicode.nfd(name).chars {
    if unicode.is_upper(character) {
      key.add(unicode.upper(unicode.fold_full("{character}")))
    } else if unicode.is_lower(character) {
      key.add(unicode.lower(unicode.fold_full("{character}")))
    } else {
      key.push_char(character)
    }
  }

  key
}

// This is FNV-1a.
fn hash_no_case(name: Str) -> u32 {
  var hash: u32 = 0x811c_9dc5
  for byte in name.bytes { hash = (hash ^ u32(byte.lower_ascii())) *% 0x0100_0193 }
  hash
}

// What each Element was given as, by its position.
type Values = [F64?; 6]

// The name runs from the kind to the first element, so it may have spaces.
fn parse_line(text: Str, edit name: Text) -> (Kind, Orbit) {
  // Mail often has no-break spaces where its writer typed plain ones.
  words = unicode.words(text)
  first = words.first() else panic("the line isn't blank")
  kind = Kind.from_name(first)
    else Kind.from_name(first.lower_ascii())
    else fail Problem.unknown_kind(first)

  name.clear()
  var values: Values = [none; 6], is_in_name = true
  for word in words[1..] {
    (label, number) = word.cut('=')
    is_in_name = is_in_name and number is none
    if is_in_name {
      if not name.is_empty() { name.push(' ') }
      name.add(word)
      continue
    }

    if name.is_empty() { fail Problem.no_name }
    digits = number else fail Problem.not_an_element(word)

    // Case matters here, because Q is the aphelion distance in most tables.
    element = Element.from_name(label) else fail Problem.not_an_element(word)
    if values[Int(element)] is not none { fail Problem.repeated_element(element.name) }
    values[Int(element)] = digits.to_float() else fail Problem.not_a_number(word)
  }

  if name.is_empty() { fail Problem.no_name }
  (kind, orbit_of(values))
}

fn orbit_of(values: Values) -> Orbit {
  eccentricity = Eccentricity.of(required(values, :e)) else fail Problem.not_an_ellipse
  perihelion = match (values[Int(Element.a)], values[Int(Element.q)]) {
    (some(semi_major), none) => semi_major * (1.0 - eccentricity)
    (none, some(given)) => given
    else => fail Problem.not_one_size
  }

  Orbit {
    perihelion: Perihelion.of(perihelion) else fail Problem.bad_size,
    eccentricity,
    inclination: Inclination.of(required(values, :i)) else fail Problem.bad_inclination,
    node: angle(values, :node),
    argument: angle(values, :peri),
  }
}

fn required(values: Values, element: Element) -> F64 {
  values[Int(element)] else fail Problem.missing_element(element.name)
}

fn angle(values: Values, element: Element) -> Angle {
  Angle.of(required(values, element)) else fail Problem.bad_angle(element.name)
}
