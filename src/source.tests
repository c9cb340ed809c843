import ./fixtures { lexicon_of, school }
import ./generators { LineEnd }

fn mistake(text: [u8]) -> (Int, Problem)? {
  _ = lexicon_of(text) catch Mistake(found) { return (found.place.line, found.problem) }
  none
}

test "every kind of line" {
  lexicon = lexicon_of("""
    ഒരു ഈ  # Words need no heading.
    [stems two one]
    s
    [class one]
    + -
    [class two]
    \{61} > b + c : a label
    [same]
    x = y\{ZWJ}z = \{0D4D}\{ZWNJ} = -
    [words]
    ആ
    """)

  expect lexicon.words == ["ഒരു".char_list(), ['ഈ'], ['ആ']]
  expect lexicon.stems == [Stem { spelling: ['s'], class: 1 }, Stem { spelling: ['s'], class: 0 }]
  expect lexicon.classes == [
    Class { name: "one", endings: [Ending { drop: [], link: [], suffix: [], label: "" }] },
    Class {
      name: "two",
      endings: [Ending { drop: ['a'], link: ['b'], suffix: ['c'], label: "a label" }],
    },
  ]
  expect lexicon.same.groups.map(group => group.map(sequence => Text.from_chars(sequence)))
    == [["x", "y\u{200d}z", "\u{d4d}\u{200c}", ""]]
}

test "a file from Notepad" {
  expect lexicon_of("\u{feff}[words]\r\nആ\r\n").words == [['ആ']]
}

test "a source says the same, however its lines end" (first: LineEnd, others: List<LineEnd>) {
  ends = [first] + others
  written = school.utf8_lossy().lines().filter(line => not line.is_empty())
  var text = ""
  for index, line in written { text += line + ends[index % ends.size].text }

  expect lexicon_of(text) == lexicon_of(school)
  expect mistake(text + "[") == (written.size + 1, :bad_heading)
}

test "each file begins with words, and can use another's classes" {
  lexicon = parse([
    File { name: "a", bytes: "[stems n]\ns".bytes },
    File { name: "b", bytes: "w\n[class n]".bytes },
  ]).lexicon
  expect lexicon.stems == [Stem { spelling: ['s'], class: 0 }] and lexicon.words == [['w']]
}

test "then names classes from any file, each once" {
  lexicon = parse([
    File { name: "a", bytes: "[class n]\na > b + c  then\tv then v: then x\n[class then]".bytes },
    File { name: "b", bytes: "[class v]\n+ then\n+ then then then".bytes },
  ]).lexicon

  plain = Ending { drop: [], link: [], suffix: "then".char_list(), label: "" }
  expect lexicon.classes.map(class => class.endings) == [
    [Ending { drop: ['a'], link: ['b'], suffix: ['c'], label: "then x", then: [2, 1] }],
    [],
    [plain, Ending { ..plain, then: [1] }],
  ]
}

type ClassNumber = Int where 0 <= it < 4
type Links = List<(ClassNumber, ClassNumber)> where it.size <= 6

test "the first line that leads back to its own class is refused" (links: Links) {
  var written = List<Text>(), expected: (Int, Problem)? = none
  for class in 0..4 {
    written.push("[class c{class}]")
    for (_, next) in links.filter(link => link.0 == class) {
      written.push("+ a then end c{next}")
      var reached: List<Int> = [next]
      for (from, to) in links.repeat(4) {
        if reached.has(from) { reached.push(to) }
      }

      if expected is none and reached.has(class) {
        expected = (written.size, :follows_itself("c{class}"))
      }
    }
  }

  expect mistake("{written.join("\n")}\n[class end]") == expected
}

test "a digit or a part of an emoji is refused in any word or sequence" {
  char = each('\u{fe0e}', '\u{fe0f}', '\u{20e3}', '\u{2139}', '5', '൦', '൪', '൯')
  written = each("{char}", "\{{Int(char).hex(4)}}")
  text = each(
    "[words]\na?",
    "[stems n]\n?a",
    "[same]\n? = -",
    "[class n]\n? > a + b",
    "[class n]\na > ? + b",
    "[class n]\n+ ?",
  )

  expect mistake(text.replace("?", written)) == (2, :not_in_words(char))
}

test mistake {
  each("[words", "[]", "[class]", "[class a b]", "[stems]", "[word]") => (1, :bad_heading)
  "[same]\n" + each("a", "a =", "= a") => (2, :bad_group)
  "[class n]\n" + each("a", "+", "a + b", "a > + b", "> a + b") => (2, :bad_ending)
  each(`a{ZWJ`, `{zwj}`, `{}`, `{D800}`, `{FFFFFFFFF}`) => (1, :bad_escape)
  "a-b"                                => (1, :not_in_words('-'))
  "[same]\na = b c"                    => (2, :not_in_words(' '))
  "a".repeat(1000)                     => none
  "a".repeat(1001)                     => (1, :too_long)
  "[class n]\n[class n]"               => (2, :repeated_class("n"))
  "\n[stems n]\ns"                     => (2, :unknown_class("n"))
  "[class n]\n+ " + each("a then", "- then : n", "then then") => (2, :bad_then)
  "[class n]\n+ " + each("then n", "a b then n") => (2, :not_in_words(' '))
  "[class n]\n[class v]\n+ a then n x" => (3, :unknown_class("x"))
  "[class n]\n+ a\n+ b then n"         => (3, :follows_itself("n"))
  "[same]\nx = y\naba = bab\nc = d"    => (3, :unsettled)
  ['a', '\n', 0xff]                    => (2, :not_utf8)
}
