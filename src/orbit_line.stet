// Parses the line on which a member enters an orbit:
//
//     comet 1P/Halley  q=0.585978 e=0.967143 i=162.2627 node=58.4201 peri=111.3325  # a comment
import unicode
import ./catalog { Kind }
import ./lines { Line }
import ./orbit { Angle, Eccentricity, Inclination, Orbit, Perihelion }

type Element = a | q | e | i | node | peri

pub type Problem =
  | not_utf8
  | unknown_kind(Text)
  | no_name
  | repeated_name(Text)
  | not_an_element(Text)
  | not_a_number(Text)
  | repeated_element(Text)
  | missing_element(Text)
  | not_one_size
  | not_an_ellipse
  | bad_size
  | bad_inclination
  | bad_angle(Text)

pub fn Problem.message(self) -> Text {
  match self {
    :not_utf8 => "the line isn't UTF-8"
    :unknown_kind(word) => "expected planet, comet or asteroid, but found '{word}'"
    :no_name => "the orbit has no name"
    :repeated_name(name) => "there's already an orbit named '{name}'"
    :not_an_element(word) => "expected a=, q=, e=, i=, node= or peri=, but found '{word}'"
    :not_a_number(word) => "'{word}' doesn't give a number"
    :repeated_element(name) => "{name}= is given twice"
    :missing_element(name) => "{name}= is missing"
    :not_one_size => "give the size by just one of a= and q="
    :not_an_ellipse => "e must be at least 0 and less than 1, since the orbit has to be an ellipse"
    :bad_size => "the perihelion distance must be from 0.000001 to 1000000 AU"
    :bad_inclination => "i must be from -180 to 180 degrees"
    :bad_angle(name) => "{name} must be from -360 to 360 degrees"
  }
}

// What each Element was given as, by its position.
type Values = [F64?; 6]

// The name runs from the kind to the first element, so it may have spaces.
pub fn parse_line(text: Str, edit name: Text) -> (Kind, Orbit) {
  // Mail often has no-break spaces where its writer typed plain ones.
  words = unicode.words(text)
  first = words.first() else panic("the line isn't blank")
  kind = Kind.from_name(first)
    else Kind.from_name(first.lower_ascii())
    else fail Problem.unknown_kind(first)

  name.clear()
  var values: Values = [none; 6], is_in_name = true
  for word in words[1..] {
    (label, number) = word.cut('=')
    is_in_name = is_in_name and number is none
    if is_in_name {
      if not name.is_empty() { name.push(' ') }
      name.add(word)
      continue
    }

    if name.is_empty() { fail Problem.no_name }
    digits = number else fail Problem.not_an_element(word)

    // Case matters here, because Q is the aphelion distance in most tables.
    element = Element.from_name(label) else fail Problem.not_an_element(word)
    if values[Int(element)] is not none { fail Problem.repeated_element(element.name) }
    values[Int(element)] = digits.to_float() else fail Problem.not_a_number(word)
  }

  if name.is_empty() { fail Problem.no_name }
  (kind, orbit_of(values))
}

fn orbit_of(values: Values) -> Orbit {
  eccentricity = Eccentricity.of(required(values, :e)) else fail Problem.not_an_ellipse
  perihelion = match (values[Int(Element.a)], values[Int(Element.q)]) {
    (some(semi_major), none) => semi_major * (1.0 - eccentricity)
    (none, some(given)) => given
    else => fail Problem.not_one_size
  }

  Orbit {
    perihelion: Perihelion.of(perihelion) else fail Problem.bad_size,
    eccentricity,
    inclination: Inclination.of(required(values, :i)) else fail Problem.bad_inclination,
    node: angle(values, :node),
    argument: angle(values, :peri),
  }
}

fn required(values: Values, element: Element) -> F64 {
  values[Int(element)] else fail Problem.missing_element(element.name)
}

fn angle(values: Values, element: Element) -> Angle {
  Angle.of(required(values, element)) else fail Problem.bad_angle(element.name)
}

// Whether a line that was accepted may have lost digits: its source ends straight after the orbit's
// last number, with no space, comment or line end.
pub fn may_be_cut_short(line: Line) -> Bool {
  if line.has_end or line.text.has('#') { return false }
  line.text.utf8()?.char_list().last() is some(last) and not last.is_space()
}
