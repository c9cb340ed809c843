// Where a line ends. Files come from many editors, and a comment runs to the end of its line, so a
// line end that's overlooked would lose words.

// CR LF is first, so that it counts as one.
const other_ends: List<Text> = ["\r\n", "\r", "\u{85}", "\u{2028}", "\u{2029}"]

// Calls `visit` with each line, without its end. The text needn't be UTF-8.
pub fn each_line<E>(text: [u8], visit: fn([u8]) fails E) {
  var plain = copy text
  for end in other_ends {
    if plain.contains(end) { plain = plain.replace(end, "\n") }
  }

  for line in plain.split('\n') { visit(line) }
}
