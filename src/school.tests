// Compares a packed dictionary with a plain model, for the hardest lines of the sample's table. Two
// have three sequences, and let a word have endless spellings. The model calls none of the real
// code.
import ./dictionary { Dictionary }
import ./fixtures { file_of }
import ./generators
import ./suggestions { Finder }

// Words are made of these, so that sequences often meet, overlap and break.
table Piece  | text: Str {
  ka         | "ക"
  na         | "ന"
  rra        | "റ"
  virama     | "\u{d4d}"
  joiner     | "\u{200d}"
  non_joiner | "\u{200c}"
  chillu     | "ൻ"
  old_chillu | "ന്\u{200d}"
  nta        | "ന്റ"
  long_nta   | "ൻ്റ"
  short_nta  | "ൻറ"
  e          | "\u{d46}"
  aa         | "\u{d3e}"
  o          | "\u{d4a}"
  split_o    | "\u{d46}\u{d3e}"
  au         | "\u{d4c}"
  split_au   | "\u{d46}\u{d57}"
  new_au     | "\u{d57}"
}

// The simplest sequence of each line comes first. A last line makes the non-joiner nothing.
const lines: List<List<Piece>> = [
  [:chillu, :old_chillu],
  [:short_nta, :nta, :long_nta],
  [:o, :split_o],
  [:au, :split_au, :new_au],
]

type Part = List<Piece> where it.size <= 3

// Each of these leaves just one thing before it. dictionary.tests has the other kind.
type Drop = Piece where it is :ka | :chillu | :old_chillu | :non_joiner | :aa | :o | :split_o

data Word { first: Piece, middle: Part, last: Part }
data ModelEnding { drop: Drop?, suffix: Part }

data Model { words: List<Word>, stems: List<Word>, endings: List<ModelEnding> }
  where words.size <= 3, stems.size <= 3, endings.size <= 3

data Form { key: Text, origin: Text }

fn spell(pieces: [Piece]) -> Text { pieces.map(piece => piece.text).join("") }

fn or_dash(text: Str) -> Text {
  if text.is_empty() { "-" } else { text }
}

fn Word.spelling(self) -> Text { @first.text + spell(@middle) + spell(@last) }

fn simplest(word: Str) -> Text {
  var next = word.replace(Piece.non_joiner.text, "").replace(spell([:e, :au]), Piece.au.text)
  for line in lines {
    for piece in line[1..] { next = next.replace(piece.text, line[0].text) }
  }

  if next == word { next } else { simplest(next) }
}

fn written_out(word: Str) -> Text { simplest(word).replace(Piece.o.text, Piece.split_o.text) }

// The word, and all that swapping one sequence makes of it.
fn respelled(word: Str) -> List<Text> {
  var found: List<Text> = [word]
  for line in lines {
    for from in line {
      parts = word.split_text(from.text).list()
      for at in 1..parts.size {
        (before, after) = (parts[..at].join(from.text), parts[at..].join(from.text))
        for to in line { found.push("{before}{to.text}{after}") }
      }
    }
  }

  found
}

fn Model.file(self) -> List<u8> {
  var text = "[same]\n"
  for line in lines { text += "{line.map(piece => piece.text).join(" = ")}\n" }
  text += "{Piece.non_joiner.text} = -\n"
  text += "[words]\n{@words.map(word => word.spelling()).join(" ")}\n"
  text += "[stems noun]\n{@stems.map(stem => stem.spelling()).join(" ")}\n[class noun]\n"
  for number, ending in @endings {
    text += "{ending.drop?.text else "-"} > - + {or_dash(spell(ending.suffix))} : {number}\n"
  }

  file_of(text)
}

fn Model.forms(self) -> List<Form> {
  var forms = @words.map(word => Form { key: simplest(word.spelling()), origin: word.spelling() })
  for stem in @stems {
    letters = written_out(stem.spelling())
    for number, ending in @endings {
      base = letters.strip_suffix(written_out(ending.drop?.text else "")) else continue
      forms.push(Form {
        key: simplest(base + spell(ending.suffix)),
        origin: "{stem.spelling()} {number}",
      })
    }
  }

  forms
}

test "every spelling gets the model's verdict and explanations" (model: Model) {
  set_time_limit(120s)
  file = model.file()
  dictionary = Dictionary.open(file)
  forms = model.forms()
  written = (model.words + model.stems).map(word => word.spelling())
  for word in (written + forms.map(form => form.key)).flat_map(each => respelled(each)) {
    expected = Set.of(forms.filter(form => form.key == simplest(word)))
    found = dictionary.readings(word.char_list()).map(reading => Form {
      key: simplest(Text.from_chars(reading.spelling)),
      origin: match reading.origin {
        :listed => Text.from_chars(reading.spelling)
        :made(stem, steps) => Text.from_chars(stem) + steps.map(step => " {step.label}").join("")
      },
    })

    expect dictionary.accepts(word.char_list()) == not expected.is_empty()
    expect Set.of(found) == expected and found.size == expected.size
  }
}

test "a slip in a respelled word gets just the model's suggestions" (
  others: Model,
  listed: Word,
  choices: (u16, u16, u16),
) {
  set_time_limit(120s)
  model = Model { ..others, words: [listed] + others.words.first_items(2) }
  keys = Set.of(model.forms().map(form => form.key))
  alphabet = Set.of(spell(Piece.all).char_list()).keys()

  spellings = respelled(keys.key_at(Int(choices.0) % keys.size)) + [listed.spelling()]
  slips = generators.edits(spellings[Int(choices.1) % spellings.size].char_list(), alphabet)
  typed = Text.from_chars(slips[Int(choices.2) % slips.size])

  near = ([typed] + respelled(simplest(typed)))
    .flat_map(spelling => generators.edits(spelling.char_list(), alphabet))
    .map(edited => simplest(Text.from_chars(edited)))
  expected = near.filter(key => keys.has(key) and key.replace(Piece.joiner.text, "") != "")

  file = model.file()
  found = Finder.of(Dictionary.open(file)).find(typed.char_list())
  found_keys = found.words.map(word => simplest(Text.from_chars(word)))
  expect found_keys.sorted() == Set.of(expected).keys().sorted()
  expect found.is_complete and found.words.is_sorted()
}
