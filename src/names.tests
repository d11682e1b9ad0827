import random
import ./builder { Builder, read_lines, refusal }

test "a name can be used once" {
  elements = "q=1 e=0 i=0 node=0 peri=0"
  expect refusal("planet Earth {elements}\ncomet EARTH {elements}")
    == "there's already an orbit named 'EARTH'"
}

fn comets(names: [Str]) -> Text {
  names.map(name => "comet {name} q=1 e=0 i=0 node=0 peri=0").join("\n")
}

test "a name can be used once, even if it's outside ASCII or shares its hash with another" {
  expect hash_of("costarring") == hash_of("liquid")
  names = ["costarring", "liquid", "Kelvin", "Mrkos\u{e1}"]
  catalog = read_lines(comets(names))
  expect every index, name in names { catalog.name(index) == name }

  repeated = each("costarring", "liquid", "\u{212a}elvin", "Kelvin\u{a0}", "Mrkosa\u{301}")
  expect read_lines(comets(names) + "\n" + comets([repeated])) fails :repeated_name(_)
}

// Each row is one piece of a name, in the ways that it can be typed. Its neighbors are other cases.
const spellings: List<List<Text>> = [
  ["k"],
  ["K", "\u{212a}"],
  ["\u{e1}", "a\u{301}"],
  ["\u{c1}", "A\u{301}"],
  ["fi", "\u{fb01}"],
  ["Fi"],
  ["ss", "\u{df}"],
  ["SS", "\u{1e9e}"],
  ["\u{3bc}", "\u{b5}"],
  ["\u{39c}"],
  ["\u{1c4}"],
  ["\u{1c5}"],
  ["\u{1c6}"],
  ["\u{13a0}"],
  ["\u{ab70}"],
]

test "a name is refused just if an earlier one is the same, in case too, however it's typed" (
  seed: u32,
) {
  var rng = random.new(seed)
  var builder = Builder(), used = Set<(Int, Int)>()
  for _ in 0..100 {
    pieces = (rng.below(spellings.size), rng.below(spellings.size))
    (one, other) = (spellings[pieces.0], spellings[pieces.1])
    line = comets([one[rng.below(one.size)] + other[rng.below(other.size)]])
    if used.add(pieces) {
      expect builder.add_line(line) succeeds
    } else {
      expect builder.add_line(line) fails :repeated_name(_)
    }
  }
}

test "no character that's taken for a usual spelling would be respelled" {
  for code in 0..=0x10_ffff {
    character = Char.of(u32(code)) else continue
    typed = "{character}"
    if is_usual_spelling(character) and unicode.nfd(typed) == typed {
      expect respelled(character) == typed
    }
  }
}

test "Earth can be used only once, whatever its case and its kind" {
  (one, other) = (each("Earth", "earth", "eARTh"), each("Earth", "EARTH"))
  first = comets([one]).replace("comet", each("planet", "comet"))
  expect read_lines(first + "\n" + comets([other])) fails :repeated_name(_)
}
