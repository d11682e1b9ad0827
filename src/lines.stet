// Cuts the input into the lines that a member sees. It goes by bytes, since a comment may be in any
// encoding.

// These are read as if they had never been typed.
const unseen: List<Text> = ["\u{200b}", "\u{200e}", "\u{200f}", "\u{2060}", "\u{feff}"]

// These end a line as LF does.
const other_ends: List<Text> = ["\r", "\u{b}", "\u{c}", "\u{85}", "\u{2028}", "\u{2029}"]

// Takes all that came before an LF, or before the end of the input, and returns it without its
// unseen characters, and with an LF for each other line end.
pub fn as_seen(take text: List<u8>, has_lf: Bool) -> List<u8> {
  for character in unseen {
    if text.contains(character) { text = text.replace(character, "") }
  }

  // CR LF is one line end, even if an unseen character stood between the two.
  if has_lf and text.ends_with("\r") { _ = text.pop() }
  for end in other_ends {
    if text.contains(end) { text = text.replace(end, "\n") }
  }

  text
}
