// Cuts the input into the lines that a member sees. It goes by bytes, since a comment may be in any
// encoding.
import io

// These are read as if they had never been typed.
const unseen: List<Text> = ["\u{200b}", "\u{200e}", "\u{200f}", "\u{2060}", "\u{feff}"]

// These end a line as LF does.
const other_ends: List<Text> = ["\r", "\u{b}", "\u{c}", "\u{85}", "\u{2028}", "\u{2029}"]

// Its text has no unseen characters and no line end. Only a source's last line can lack an end.
pub data Line { number: Int, text: [u8], has_end: Bool }

pub fn for_each<E>(edit reader: io.Reader, handle: fn(Line) fails E) {
  var number = 0
  loop {
    start = reader.position()
    raw = reader.read_until('\n') else break
    has_lf = reader.position() - start > raw.size
    seen = as_seen(raw, has_lf)
    var rest: [u8]? = seen[..]
    while rest is some(unread) {
      (text, after) = unread.cut('\n')
      number += 1
      handle(Line { number, text, has_end: has_lf or after is not none })
      rest = after
    }
  }
}

// Takes all that came before an LF, or before the end of the input, and returns it without its
// unseen characters, and with an LF for each other line end.
fn as_seen(take text: List<u8>, has_lf: Bool) -> List<u8> {
  for character in unseen {
    if text.contains(character) { text = text.replace(character, "") }
  }

  // CR LF is one line end, even if an unseen character stood between the two.
  if has_lf and text.ends_with("\r") { _ = text.pop() }
  for end in other_ends {
    if text.contains(end) { text = text.replace(end, "\n") }
  }

  text
}
