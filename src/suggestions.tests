import ./compile
import ./fixtures { file_of, school }
import ./generators { Letters, Lines, chars }

fn suggested(text: [u8], word: Str) -> (Text, Bool) {
  file = file_of(text)
  found = Finder.of(Dictionary.open(file)).find(word.char_list())
  (found.words.map(each => Text.from_chars(each)).join(" "), found.is_complete)
}

test "one edit can make a long word short" {
  set_time_limit(120s)
  expect suggested(school, "സ{"\u{d46}".repeat(30)}മ്യ") == ("സൗമ്യ", true)
  expect suggested("b\n[same]\nab = b", "a".repeat(100)) == ("b", true)
  expect suggested("c\n[same]\nab = -", "c{"a".repeat(50)}x{"b".repeat(50)}") == ("c", true)
}

test "characters that count for nothing don't keep a word from being edited as it's typed" {
  expect suggested("acbd\n[same]\nx = ab\ny = cd\nz = -", "abcd{"z".repeat(100)}") == ("acbd", true)
}

test "a stacked word is suggested as its lines spell it" {
  ending = each("x", "ab")
  text = "[same]\nx = ab\n[class n]\n+ t then v\n[class v]\n+ {ending}\n[stems n]\ns"
  expect suggested(text, "sx") == ("st{ending}", true)
}

test "a word may be one letter longer than any in the dictionary" {
  expect suggested("abc", "abcd") == ("abc", true)
  expect suggested("abc", "abcde") == ("", true)
}

test "a long run of letters is ruled out without a search" {
  letters = each("ക", "x", "ന്\u{200d}", "ന്റ", "\u{d46}\u{d3e}", "\u{d57}")
  expect suggested(school, letters.repeat(2000)) == ("", true)
}

test "a word that's too long to search, and can't be ruled out, says so" {
  set_time_limit(120s)
  expect suggested("b\n[same]\nab = b", "a".repeat(201)) == ("b", true)
  expect suggested("b\n[same]\nab = b", "a".repeat(202)) == ("", false)
  expect suggested("ab\n[same]\nz = -", "a{"z".repeat(2000)}") == ("ab", false)
}

test "in any table, each slip leads back to its word" (lines: Lines, start: Letters, end: Letters) {
  set_time_limit(120s)
  same = Table.of(generators.groups(lines)) catch _ { return }
  meant = chars(start + [:a] + end)
  file = compile.to_file(Lexicon { same, classes: [], stems: [], words: [meant] })
  dictionary = Dictionary.open(file)
  finder = Finder.of(dictionary)
  for typed in generators.edits(meant, ['b', 'x']) {
    expect finder.find(typed) == Suggestions { words: [copy meant], is_complete: true }
  }
}
