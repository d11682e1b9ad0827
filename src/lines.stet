// Cuts the input into the lines that a member sees. It goes by bytes, since a comment may be in any
// encoding.

// These end a line as LF does.
const other_ends: List<Text> = ["\r", "\u{b}", "\u{c}", "\u{85}", "\u{2028}", "\u{2029}"]

// Takes what came before an LF or a CR LF, and returns it with an LF for each other line end.
pub fn as_seen(written: [u8]) -> List<u8> {
  var text = copy written
  for end in other_ends {
    if text.contains(end) { text = text.replace(end, "\n") }
  }

  text
}
