import ./generators { Letter, Lines, chars }

fn table_of(lines: [Str]) -> Table {
  Table.of(lines.map(line => line.split('=').map(sequence => sequence.char_list())))
}

fn Table.is_same(self, a: Str, b: Str) -> Bool { @key(a.char_list()) == @key(b.char_list()) }

test "an old chillu inside another declared sequence" {
  same = table_of(["ൻ=ന്\u{200d}", "ന്റ=ൻ്റ"])
  expect same.is_same("എന്റെ", each("എൻ്റെ", "എന്\u{200d}\u{0d4d}റെ"))
  expect not same.is_same("അവൻ", "അവന്")
}

test "a character that counts for nothing, even inside a sequence" {
  same = table_of(["\u{200c}=", "\u{d4b}=\u{d47}\u{d3e}"])
  expect same.is_same("ക\u{d4b}ഴി", "\u{200c}ക\u{d47}\u{200c}\u{d3e}ഴി")
}

test "sequences that overlap" {
  same = table_of(["ab=x", "bc=y"])
  expect same.is_same("xc", "ay")
  expect not same.is_same("xc", "xy")
}

test "lines that share a sequence are one group" {
  expect table_of(["a=b", "c=b"]).is_same("a", "c")
}

test "respellings swap one sequence at a time" {
  found = table_of(["a=xy", "b=xy", "z="]).respellings("aza".char_list())
  expect found.map(word => Text.from_chars(word)) == ["aza", "xyza", "azxy", "bza", "azb", "aa"]
}

test "a letter's piece takes in what was merged into it, and what counts for nothing beside it" {
  pieces = table_of(["x=ab", "z="]).pieces("zcabzc".char_list())
  expect pieces.map(((letter, piece)) => "{letter}:{Text.from_chars(piece)}")
    == ["c:zc", "x:abz", "c:c"]
}

test "a table that never settles is refused" { expect table_of(["aba=bab"]) fails Unsettled {} }

test "declared sequences have one key, whatever is around them" (
  lines: Lines,
  before: List<Letter>,
  after: List<Letter>,
) {
  set_time_limit(120s)
  same = Table.of(generators.groups(lines)) catch _ { return }
  for (a, b) in lines {
    expect same.key(chars(before + a + after)) == same.key(chars(before + b + after))
  }
}

// With these lines, two words are the same just when writing out x and y makes them equal.
test "nothing else has the same key" {
  same = table_of(["ab=x", "ba=y"])
  var words: List<Text> = [""]
  for _ in 0..3 {
    words = words.flat_map(word => ["", "a", "b", "x", "y"].map(next => word + next))
  }

  for a in words {
    written_out = a.replace("x", "ab").replace("y", "ba")
    for b in words {
      expect same.is_same(a, b) == (written_out == b.replace("x", "ab").replace("y", "ba"))
    }
  }
}

test "in any table, words share a key just when swaps lead from one to the other" (lines: Lines) {
  set_time_limit(120s)
  same = Table.of(generators.groups(lines)) catch Unsettled(_) { return }
  keys = Map.of(generators.words_up_to(3), word => (word, same.key(word)))
  for word, key in keys {
    spellings = generators.all_spellings(lines, word) else continue
    for other, other_key in keys { expect (other_key == key) == spellings.has(other) }
  }
}

fn stripped(lines: Str, word: Str, tail: Str) -> Text? {
  same = table_of(lines.words().list())
  same.strip(word.char_list(), tail.char_list()).map(base => Text.from_chars(base))
}

test stripped {
  "ac=d aa=c", "xd", "a"              => "xc"
  "ac=d aa=c", "dx", "a"              => none
  "ab=", "x", "b"                     => "xa"
  "ab=ba", "abbb", "a"                => "bbb"
  "ab=ba", "acbb", "a"                => none
  "aa=cb cc=ab", "aaa", "cc"          => none
  "ab=ba ac=ca", "bc".repeat(8), "a"  => none
  "ab=ba ac=ca", "abcbcbcbcbcbc", "a" => "bcbcbcbcbcbc"
  "z=", "", "z"                       => ""
}

test "a tail that can be neither found nor ruled out" {
  expect stripped("ab=ba ac=ca z=", "bc".repeat(8), "a") fails Undecided {}
}
