// How the command reads its orbits: sources, line ends, unseen characters, cut files and names.
import random
import server/scenarios { CommandResult, run_command }
import ../main { refused, with_tool }
import ../orbit_line { Problem }
import ./inputs { earth, halley, mars, phaethon, swift_tuttle, thatcher }

test "standard input is read when there's no file, or for a dash" with scenarios {
  with_tool(() => {
    from_files = run_command("earth halley --samples 64")
    expect from_files.exit_code == 0
    expect run_command("--samples 64", input: earth + halley) == from_files
    expect run_command("earth - --samples 64", input: halley) == from_files
  })
}

test "files and standard input are read in the order named, however they're written"
    with scenarios {
  first = "# ours\n\n"
    + "Asteroid\t3200\u{a0} Phaethon e=0.8898 a=1.2714 i=22.26 node=265.22 peri=322.18 # Geminids\n"
    + mars
  input = "COMET 1P/Halley peri=111.3325 node=-301.5799 i=162.2627 e=0.967143 q=5.85978e-1\n"
  options = "first.txt - last.txt --year 2027"
  with_tool(() => {
    scenarios.write_file("first.txt", first)
    scenarios.write_file("last.txt", earth.replace("Earth", "earth"))
    expect run_command(options, input: input) == CommandResult {
      stdout: """
        Closest approaches
        Body           Planet  Distance AU  From Sun AU  Leg       Earth passes  Day
        3200 Phaethon  Mars       0.137503        1.491  inbound
        3200 Phaethon  earth      0.019470        0.980  inbound   2027-12-15    349
        1P/Halley      Mars       0.061921        1.491  inbound
        1P/Halley      earth      0.063814        0.986  outbound  2027-05-08    128

        Possible showers, within 0.1 AU of Earth's orbit
        Date        Day  Body           Distance AU  RA deg  Dec deg  Speed km/s  Entry km/s
        2027-05-08  128  1P/Halley         0.063814   338.3      1.4        66.5        67.4
        2027-12-15  349  3200 Phaethon     0.019470   114.6     32.7        33.8        35.6

        """,
    }
  })
}

test "a mistake is reported with its file and line, and nothing is printed" with scenarios {
  with_tool(() => {
    expect run_command("earth halley -", input: "\ncomet X q=1\n")
      == refused(1, "standard input, line 2: e= is missing")
    expect run_command("earth halley earth")
      == refused(1, "earth, line 1: there's already an orbit named 'Earth'")
    expect run_command("x") == refused(2, "\"x\": no such file or folder")
  })
}

test "a file that's missing is reported after a good one, and nothing is printed" with scenarios {
  with_tool(() => {
    scenarios.write_file("ours.txt", earth + thatcher.replace("C/1861 G1 ", ""))
    expect run_command("ours.txt missing.txt --year 2027")
      == refused(2, "\"missing.txt\": no such file or folder")
  })
}

test "a run with no planet, or with only planets, is refused" with scenarios {
  with_tool(() => {
    expect run_command(each("", "earth mars", "halley"), input: "")
      == refused(1, "enter at least one planet, and at least one comet or asteroid")
  })
}

test "a comment doesn't hide the next line if they end with CR alone" with scenarios {
  with_tool(() => {
    expect run_command(
      "earth halley - --samples 64",
      input: "# planets\r" + mars.replace("\n", "\r"),
    ) == run_command("earth halley mars --samples 64")
  })
}

test "a comment doesn't hide the next line if they end as a word processor's do" with scenarios {
  with_tool(() => {
    input = earth
      + "# May\u{2028}"
      + halley.replace("1P/", "")
      + "# August\u{b}"
      + "comet Swift-Tuttle q=0.959516 e=0.963226 i=113.4538 node=139.3812 peri=152.9822\n"
      + "# April\u{85}comet Thatcher q=0.9207 e=0.983465 i=79.7733 node=31.8674 peri=213.4496\n"
    expect run_command("--year 2027", input: input) == CommandResult {
      stdout: """
        Closest approaches
        Body          Planet  Distance AU  From Sun AU  Leg       Earth passes  Day
        Halley        Earth      0.063814        0.986  outbound  2027-05-08    128
        Swift-Tuttle  Earth      0.000440        1.014  outbound  2027-08-12    224
        Thatcher      Earth      0.002005        1.003  inbound   2027-04-22    112

        Possible showers, within 0.1 AU of Earth's orbit
        Date        Day  Body          Distance AU  RA deg  Dec deg  Speed km/s  Entry km/s
        2027-04-22  112  Thatcher         0.002005   272.0     33.5        47.1        48.4
        2027-05-08  128  Halley           0.063814   338.3      1.4        66.5        67.4
        2027-08-12  224  Swift-Tuttle     0.000440    45.8     57.7        59.4        60.4

        """,
    }
  })
}

test "a mistake has the right line number after a word processor's line ends" with scenarios {
  with_tool(() => {
    input = earth.replace("\n", "\u{2029}")
      + "# a comment\u{c}"
      + halley.replace("\n", "\r\n")
      + "# another\u{2028}comet Open q=1 e=1.5 i=0 node=0 peri=0\n"
    expect run_command("--year 2027", input: input)
      == refused(1, "standard input, line 5: {Problem.not_an_ellipse.message()}")
  })
}

// Each way that Unicode has to force a new line.
table LineEnd         | text: Str {
  lf                  | "\n"
  cr_lf               | "\r\n"
  cr                  | "\r"
  vertical_tab        | "\u{b}"
  form_feed           | "\u{c}"
  next_line           | "\u{85}"
  line_separator      | "\u{2028}"
  paragraph_separator | "\u{2029}"
}

// A line as a member might write it. A comment may look like an orbit.
data WrittenLine { has_orbit: Bool, has_comment: Bool, end: LineEnd }

type Document = List<WrittenLine> where it.size <= 8

// Each orbit is named for its line. No line is empty, since CR and then LF would be one line end.
fn written(lines: [WrittenLine]) -> Text {
  var text = ""
  for index, line in lines {
    text.add(if line.has_orbit { halley.trim().replace("1P/Halley", "N{index}") } else { " " })
    if line.has_comment { text.add("# {mars.trim()}") }
    text.add(line.end.text)
  }

  text
}

test "every orbit is read, and every line is counted, however the lines end" (lines: Document)
    with scenarios {
  var names: List<Text> = ["1P/Halley"]
  for index, line in lines {
    if line.has_orbit { names.push("N{index}") }
  }

  with_tool(() => {
    printed = run_command("earth halley - --samples 64 --limit 0", input: written(lines)).stdout
    expect printed.lines()
        .filter(row => row.contains(" Earth      0.063814 "))
        .map(row => "{row.cut(' ').0}")
      == names
    expect run_command("earth halley -", input: written(lines) + "comet X q=1")
      == refused(1, "standard input, line {lines.size + 1}: e= is missing")
  })
}

test "two line ends in a row count as two, unless they're CR and LF" with scenarios {
  (one, other) = (each(LineEnd.all), each(LineEnd.all))
  line = if one is :cr and other is :lf { 2 } else { 3 }
  with_tool(() => {
    expect run_command("", input: "# a comment{one.text}{other.text}comet X q=1")
      == refused(1, "standard input, line {line}: e= is missing")
  })
}

// The first two have a byte 0x85 in UTF-8, and the others are Windows-1252's ellipsis and Latin-1's
// e with an acute accent.
test "a comment in any encoding runs to the end of its line, and no farther" with scenarios {
  other = each(
    copy "\u{c5}".bytes,
    copy "\u{2005}".bytes,
    List.filled(1, u8(0x85)),
    List.filled(1, u8(0xE9)),
  )
  input = concat(["# ", other, "moon", other, each(LineEnd.all).text, "comet X q=1"])
  with_tool(() => {
    scenarios.write_file("mail", input)
    expect run_command("mail") == refused(1, "mail, line 2: e= is missing")
  })
}

test "Earth is still Earth where mail has put no-break spaces after its name" with scenarios {
  with_tool(() => {
    expect run_command("- halley --samples 64", input: earth.replace("Earth", "Earth\u{a0} \u{a0}"))
      == run_command("earth halley --samples 64")
  })
}

test "Earth is still Earth, and a number a number, beside an unseen character" with scenarios {
  with_tool(() => {
    input = "planet \u{200e}Earth\u{200b} a=1.000003 e=0.016711 i=0 node=0 peri=102.9377\u{2060}\n"
      + "\u{200b}\n"
      + "\u{feff}comet Halley q=0.\u{200b}585978 e=0.967143 i=162.2627 node=58.4201"
      + " peri=111.3325\u{200f}\n"
    expect run_command("--year 2027", input: input) == CommandResult {
      stdout: """
        Closest approaches
        Body    Planet  Distance AU  From Sun AU  Leg       Earth passes  Day
        Halley  Earth      0.063814        0.986  outbound  2027-05-08    128

        Possible showers, within 0.1 AU of Earth's orbit
        Date        Day  Body    Distance AU  RA deg  Dec deg  Speed km/s  Entry km/s
        2027-05-08  128  Halley     0.063814   338.3      1.4        66.5        67.4

        """,
    }
  })
}

test "two files that begin with a byte-order mark can be joined" with scenarios {
  with_tool(() => {
    expect run_command("--samples 64", input: "\u{feff}{earth}\u{feff}{halley}")
      == run_command("earth halley --samples 64")
  })
}

table Unseen         | text: Str {
  zero_width_space   | "\u{200b}"
  left_to_right_mark | "\u{200e}"
  right_to_left_mark | "\u{200f}"
  word_joiner        | "\u{2060}"
  byte_order_mark    | "\u{feff}"
}

// Returns the text with a run of unseen characters, which may be empty, in each of its gaps.
fn sprinkled(edit rng: random.Rng, text: Str) -> Text {
  var out = ""
  rarity = 2 + rng.below(10)
  for character in text.char_list() {
    while rng.below(rarity) == 0 { out.add(Unseen.all[rng.below(Unseen.all.size)].text) }
    out.push_char(character)
  }

  out + Unseen.all[rng.below(Unseen.all.size)].text
}

test "unseen characters change no report and no refusal, wherever they are" (
  lines: Document,
  seed: u32,
) with scenarios {
  var rng = random.new(seed)
  last = each("", "comet EARTH q=1 e=0 i=0 node=0 peri=0", "comet  q=1", "comet X q=1,5\r\n")
  input = earth + halley + written(lines) + last
  with_tool(() => {
    expect run_command("--samples 64", input: sprinkled(edit rng, input))
      == run_command("--samples 64", input: input)
  })
}

test "an unseen character between two line ends changes nothing, even in a CR LF" with scenarios {
  (one, other) = (each(LineEnd.all).text, each(LineEnd.all).text)
  with_tool(() => {
    expect run_command("", input: "#{one}\u{200b}{other}comet X q=1")
      == run_command("", input: "#{one}{other}comet X q=1")
  })
}

test "a character with no width stays in a name, unless it's one of the five unseen ones"
    with scenarios {
  name = "Earth" + each("\u{ad}", "\u{200c}", "\u{200d}", "\u{202c}", "\u{2061}", "\u{fe0f}")
  with_tool(() => {
    expect run_command("earth halley - --samples 64", input: mars.replace("Mars", name)).exit_code
      == 0
  })
}

fn warning(source: Str, line: Int) -> Text {
  "meet: {source}, line {line}: warning: this line has no line end, so it may be cut short\n"
}

test "a file that ends straight after a number gets a warning, and the usual report"
    with scenarios {
  with_tool(() => {
    scenarios.write_file("parents.txt", thatcher + phaethon.replace("322.18\n", "3"))
    expect run_command("parents.txt earth --year 2027") == CommandResult {
      stdout: """
        Closest approaches
        Body                Planet  Distance AU  From Sun AU  Leg       Earth passes  Day
        C/1861 G1 Thatcher  Earth      0.002005        1.003  inbound   2027-04-22    112
        3200 Phaethon       Earth      0.196833        1.003  outbound  2027-11-18    322

        Possible showers, within 0.1 AU of Earth's orbit
        Date        Day  Body                Distance AU  RA deg  Dec deg  Speed km/s  Entry km/s
        2027-04-22  112  C/1861 G1 Thatcher     0.002005   272.0     33.5        47.1        48.4

        """,
      stderr: warning("parents.txt", 2),
    }
  })
}

test "standard input gets the cut-short warning, even with an unseen character at its end"
    with scenarios {
  with_tool(() => {
    expect run_command("--year 2027", input: earth + phaethon.replace("\n", "\u{200b}"))
      == CommandResult {
        stdout: """
          Closest approaches
          Body           Planet  Distance AU  From Sun AU  Leg      Earth passes  Day
          3200 Phaethon  Earth      0.019470        0.980  inbound  2027-12-15    349

          Possible showers, within 0.1 AU of Earth's orbit
          Date        Day  Body           Distance AU  RA deg  Dec deg  Speed km/s  Entry km/s
          2027-12-15  349  3200 Phaethon     0.019470   114.6     32.7        33.8        35.6

          """,
        stderr: warning("standard input", 2),
      }
  })
}

// Every way to cut a file either leaves whole orbits, or is refused, or gets the warning.
test "no cut changes an orbit in silence" with scenarios {
  whole = "comet X q=0.5 e=0.75 i=10 node=20 peri=-1.25e2{each(LineEnd.all).text}"
  with_tool(() => {
    uncut = run_command("earth - --samples 64", input: whole)
    for size in 1..whole.size {
      scenarios.write_file("cut", whole.bytes[..size])
      result = run_command("earth cut --samples 64")
      expect result.exit_code == 1 or result.stderr == warning("cut", 1) or result == uncut
    }
  })
}

test "the cut-short warning comes just if nothing that can be seen follows the last number" (
  lines: Document,
  seed: u32,
) with scenarios {
  var rng = random.new(seed)
  endings: List<Text> = [" ", "\t", "\u{a0}", "\u{3000}", "#", "# peri=3", "\n ", "\r# 3"]
    + LineEnd.all.map(end => "{end.text}")
  ending = if each(true, false) { "" } else { endings[rng.below(endings.size)] }
  input = written(lines) + halley.trim()
  with_tool(() => {
    expect run_command("earth - --samples 64", input: sprinkled(edit rng, input + ending))
      == CommandResult {
        stdout: run_command("earth - --samples 64", input: input + "\n").stdout,
        stderr: if ending == "" { warning("standard input", lines.size + 1) } else { "" },
      }
  })
}

test "each source gets its own cut-short warning, unless there's no report" with scenarios {
  with_tool(() => {
    scenarios.write_file("cut", earth.trim())
    scenarios.write_file("empty", each("", "\u{feff}"))
    expect run_command("cut empty - mars --samples 64", input: "\n" + halley.trim()).stderr
      == warning("cut", 1) + warning("standard input", 2)

    expect run_command("cut -", input: "comet X q=1")
      == refused(1, "standard input, line 1: e= is missing")
    expect run_command("cut")
      == refused(1, "enter at least one planet, and at least one comet or asteroid")
    expect run_command("cut x") == refused(2, "\"x\": no such file or folder")
  })
}

const packed = earth
  + phaethon.replace("3200 Phaethon", "K07Tf8A")
  + "asteroid K07TF8A a=1.9 e=0.52 i=12.5 node=65.2 peri=28.4\n"

test "two packed names that differ only in case are two asteroids" with scenarios {
  with_tool(() => {
    expect run_command("--year 2027", input: packed) == CommandResult {
      stdout: """
        Closest approaches
        Body     Planet  Distance AU  From Sun AU  Leg      Earth passes  Day
        K07Tf8A  Earth      0.019470        0.980  inbound  2027-12-15    349
        K07TF8A  Earth      0.027913        0.966  inbound  2027-11-23    327

        Possible showers, within 0.1 AU of Earth's orbit
        Date        Day  Body     Distance AU  RA deg  Dec deg  Speed km/s  Entry km/s
        2027-11-23  327  K07TF8A     0.027913    37.8    -31.0        11.7        16.1
        2027-12-15  349  K07Tf8A     0.019470   114.6     32.7        33.8        35.6

        """,
    }
  })
}

test "a packed name is refused a second time, and so is Earth in any case" with scenarios {
  with_tool(() => {
    expect run_command(
      "--year 2027",
      input: packed + "comet K07TF8A q=0.9 e=0.9 i=40 node=10 peri=20\n",
    ) == refused(1, "standard input, line 4: there's already an orbit named 'K07TF8A'")
    expect run_command(
      "--year 2027",
      input: earth + thatcher + "planet EARTH a=1 e=0 i=0 node=0 peri=0\n",
    ) == refused(1, "standard input, line 3: there's already an orbit named 'EARTH'")
  })
}

test "a name is refused if another file has it, with its accents typed another way" with scenarios {
  (composed, decomposed) = ("V\u{e4}is\u{e4}l\u{e4}", "Va\u{308}isa\u{308}la\u{308}")
  theirs = "# new\n" + swift_tuttle.replace("109P/Swift-Tuttle", decomposed)
  with_tool(() => {
    scenarios.write_file("ours.txt", earth + thatcher.replace("C/1861 G1 Thatcher", composed))
    scenarios.write_file("theirs.txt", theirs)
    expect run_command("ours.txt theirs.txt --year 2027")
      == refused(1, "theirs.txt, line 2: there's already an orbit named '{decomposed}'")
  })
}
