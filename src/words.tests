fn found_in(line: Str) -> List<(Text, Int)> {
  var found = List<(Text, Int)>()
  each_word(line, (word, column) => {
    if not is_invisible(word) { found.push((Text.from_chars(word), column)) }
  })

  found
}

fn emoji_chars() -> List<Char> {
  ranges = unicode.property_ranges("Emoji") else panic("Unicode has this property")
  var chars = List<Char>()
  for range in ranges.chunks(2) {
    for code in range[0]..=range[1] { chars.push(Char.of(u32(code)) else panic("it's assigned")) }
  }

  chars
}

// What can follow an emoji's first character, by Unicode's UTS #51.
table Sequel     | text: Str {
  nothing        | ""
  as_text        | "\u{fe0e}"
  as_picture     | "\u{fe0f}"
  keycap         | "\u{fe0f}\u{20e3}"
  bare_keycap    | "\u{20e3}"
  skin_tone      | "\u{1f3fd}"
  rest_of_a_flag | "\u{1f1f3}"
  tags           | "\u{e0067}\u{e0062}\u{e007f}"
}

test "no emoji joins the words beside it, or is a word itself" {
  sequel = each(Sequel.all).text
  for first in emoji_chars() {
    for emoji in ["{first}{sequel}", "{first}{sequel}\u{200d}{first}{sequel}"] {
      size = emoji.char_count()
      expect found_in("{emoji}മരം{emoji}ഈ{emoji}") == [("മരം", size + 1), ("ഈ", 2 * size + 4)]
    }
  }
}
