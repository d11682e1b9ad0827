// The orbits that members enter, one on each line:
//
//     comet 1P/Halley  q=0.585978 e=0.967143 i=162.2627 node=58.4201 peri=111.3325  # a comment
import unicode
import ./orbit { Angle, Eccentricity, Inclination, Orbit, Perihelion }

pub type Kind = planet | comet | asteroid

pub data Body { kind: Kind, name: Text, orbit: Orbit }

pub type Catalog { pub readonly bodies: List<Body> = [], name_keys: Set<Text> = Set() }

type Element = a | q | e | i | node | peri

pub type Problem =
  | not_utf8
  | unknown_kind(Text)
  | no_name
  | repeated_name(Text)
  | not_an_element(Text)
  | not_a_number(Text)
  | repeated_element(Text)
  | missing_element(Text)
  | not_one_size
  | not_an_ellipse
  | bad_size
  | bad_inclination
  | bad_angle(Text)

pub fn Problem.message(self) -> Text {
  match self {
    :not_utf8 => "the line isn't UTF-8"
    :unknown_kind(word) => "expected planet, comet or asteroid, but found '{word}'"
    :no_name => "the orbit has no name"
    :repeated_name(name) => "there's already an orbit named '{name}'"
    :not_an_element(word) => "expected a=, q=, e=, i=, node= or peri=, but found '{word}'"
    :not_a_number(word) => "'{word}' doesn't give a number"
    :repeated_element(name) => "{name}= is given twice"
    :missing_element(name) => "{name}= is missing"
    :not_one_size => "give the size by just one of a= and q="
    :not_an_ellipse => "e must be at least 0 and less than 1, since the orbit has to be an ellipse"
    :bad_size => "the perihelion distance must be from 0.000001 to 1000000 AU"
    :bad_inclination => "i must be from -180 to 180 degrees"
    :bad_angle(name) => "{name} must be from -360 to 360 degrees"
  }
}

pub fn Body.is_earth(self) -> Bool { @kind is :planet and @name.equals_no_case_ascii("Earth") }

pub fn Catalog.new() -> Catalog { Catalog {} }

pub fn Catalog.add_line(edit self, line: [u8]) {
  // A comment may be in any encoding, since old mail often is.
  (content, _) = line.cut('#')
  text = content.utf8() else fail Problem.not_utf8
  if text.is_blank() { return }

  body = parse_body(text.words().list())
  if not @name_keys.add(unicode.name_key(body.name)) { fail Problem.repeated_name(body.name) }
  @bodies.push(body)
}

// The name runs from the kind to the first element, so it may have spaces.
fn parse_body(words: [Str]) -> Body {
  kind = Kind.from_name(words[0].lower_ascii()) else fail Problem.unknown_kind(words[0])
  name_end = words.find_where(word => word.has('=')) else words.size
  if name_end <= 1 { fail Problem.no_name }
  Body { kind, name: words[1..name_end].join(" "), orbit: parse_orbit(words[name_end..]) }
}

fn parse_orbit(words: [Str]) -> Orbit {
  var values = Map<Element, F64>()
  for word in words {
    (name, some(number)) = word.cut('=') else fail Problem.not_an_element(word)

    // Case matters here, because Q is the aphelion distance in most tables.
    element = Element.from_name(name) else fail Problem.not_an_element(word)
    if values.has(element) { fail Problem.repeated_element(element.name) }
    values[element] = number.to_float() else fail Problem.not_a_number(word)
  }

  eccentricity = Eccentricity.of(required(values, :e)) else fail Problem.not_an_ellipse
  perihelion = match (values.get(:a), values.get(:q)) {
    (some(semi_major), none) => semi_major * (1.0 - eccentricity)
    (none, some(given)) => given
    else => fail Problem.not_one_size
  }

  Orbit {
    perihelion: Perihelion.of(perihelion) else fail Problem.bad_size,
    eccentricity,
    inclination: Inclination.of(required(values, :i)) else fail Problem.bad_inclination,
    node: angle(values, :node),
    argument: angle(values, :peri),
  }
}

fn required(values: Map<Element, F64>, element: Element) -> F64 {
  values.get(element) else fail Problem.missing_element(element.name)
}

fn angle(values: Map<Element, F64>, element: Element) -> Angle {
  Angle.of(required(values, element)) else fail Problem.bad_angle(element.name)
}
