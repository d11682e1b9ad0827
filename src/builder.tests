import random
import ./catalog { Kind }
import ./fixtures { catalog_of }
import ./orbit { Orbit }

pub fn read_lines(text: Str) -> Catalog {
  var builder = Builder()
  for line in text.lines() { builder.add_line(line) }
  builder.finish()
}

pub fn refusal(text: Str) -> Text {
  _ = read_lines(text) catch problem { return problem.message() }
  "accepted"
}

test "names may have spaces, and elements may come in any order" {
  expect read_lines("# ours\n\n Asteroid\t3200   Phaethon peri=4 node=3 i=2 e=0.75 a=2 # new")
    == catalog_of([
      Body {
        kind: :asteroid,
        name: "3200 Phaethon",
        orbit: Orbit {
          perihelion: 0.5,
          eccentricity: 0.75,
          inclination: 2.0,
          node: 3.0,
          argument: 4.0,
        },
      },
    ])
}

test "any orbit that's written out reads back the same" (kind: Kind, orbit: Orbit) {
  line = "{kind.name} X q={orbit.perihelion} e={orbit.eccentricity} i={orbit.inclination}"
    + " node={orbit.node} peri={orbit.argument}"
  expect read_lines(line) == catalog_of([Body { kind, name: "X", orbit }])
}

// Unicode's White_Space characters, but for LF and CR.
const spaces = "\t\u{b}\u{c} \u{85}\u{a0}\u{1680}\u{2000}\u{2001}\u{2002}\u{2003}\u{2004}\u{2005}"
  + "\u{2006}\u{2007}\u{2008}\u{2009}\u{200a}\u{2028}\u{2029}\u{202f}\u{205f}\u{3000}"

// Returns a run of one to three spaces of any kind.
fn any_gap(edit rng: random.Rng) -> Text {
  kinds = spaces.char_list()
  var gap = ""
  for _ in 0..=rng.below(3) { gap.push_char(kinds[rng.below(kinds.size)]) }
  gap
}

test "a line reads the same with any spaces around its words" (seed: u32) {
  var rng = random.new(seed)
  name = each("Earth", "C/1861 G1 Thatcher", "Honda-Mrkos-Pajdu\u{161}\u{e1}kov\u{e1}")
  line = "planet {name} q=1 e=0.5 i=2 node=3 peri=4"
  var spaced = any_gap(edit rng)
  for word in line.split(' ') { spaced.add("{word}{any_gap(edit rng)}") }
  expect read_lines(spaced) == read_lines(line)
  expect read_lines(spaced).name(0) == name
}

test "only a comment may be in another encoding" {
  var builder = Builder()
  expect builder.add_line(['#', 0xE9]) succeeds
  expect builder.add_line([0xE9, '#']) fails :not_utf8
}

test refusal {
  "moon X"                       => "expected planet, comet or asteroid, but found 'moon'"
  "comet"                        => "the orbit has no name"
  "comet q=1"                    => "the orbit has no name"
  "comet X q=1 AU"               => "expected a=, q=, e=, i=, node= or peri=, but found 'AU'"
  "comet X w=1"                  => "expected a=, q=, e=, i=, node= or peri=, but found 'w=1'"
  "comet X q=1,5"                => "'q=1,5' doesn't give a number"
  "comet X q=nan"                => "'q=nan' doesn't give a number"
  "comet X q=1 Q=2"              => "expected a=, q=, e=, i=, node= or peri=, but found 'Q=2'"
  "comet X q=1 q=1"              => "q= is given twice"
  "comet X"                      => "e= is missing"
  "comet X q=1 e=0 i=0 node=0"   => "peri= is missing"
  "comet X e=0"                  => "give the size by just one of a= and q="
  "comet X e=0 a=1 q=1"          => "give the size by just one of a= and q="
  "comet X q=1 e=0 i=181"        => "i must be from -180 to 180 degrees"
  "comet X q=1 e=0 i=0 node=361" => "node must be from -360 to 360 degrees"
}

test "what isn't an ellipse is refused" {
  expect read_lines("comet X q=1 e={each("1", "1.2", "-0.1")}") fails :not_an_ellipse
  expect read_lines("comet X e=0.5 {each("q=0", "a=-2", "a=1e308")}") fails :bad_size
}
