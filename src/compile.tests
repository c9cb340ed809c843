// Compares a packed dictionary with a plain list of forms. The model calls none of the real code.
import ./dictionary { Dictionary }
import ./fixtures { file_of }
import ./suggestions { Finder }

// These sequences overlap, but the model can still compare two words by writing them out.
const same = "[same]\nx = ab\ny = ba\nz = -\n"

fn written_out(word: Str) -> Text { word.replace("x", "ab").replace("y", "ba").replace("z", "") }

type Letter = a | b | x | y | z
type ClassName = noun | verb
type Part = List<Letter> where it.size <= 2

data Word { first: Letter, rest: Part }
data ModelEnding { class: ClassName, drop: Part, link: Letter?, suffix: Part }
data ModelStem { class: ClassName, word: Word }

data Model { words: List<Word>, stems: List<ModelStem>, endings: List<ModelEnding> }
  where words.size <= 4, stems.size <= 6, endings.size <= 6

// `origin` has the spelling that was listed, or the stem, its class and the number of the ending.
data ModelForm { letters: Text, origin: Text }

fn spell(letters: [Letter]) -> Text { letters.map(letter => letter.name).join("") }

fn spell_or_dash(letters: [Letter]) -> Text {
  if letters.is_empty() { "-" } else { spell(letters) }
}

fn Word.spelling(self) -> Text { @first.name + spell(@rest) }

fn Model.file(self) -> List<u8> {
  var text = "{same}[words]\n{@words.map(word => word.spelling()).join(" ")}\n"
  for stem in @stems {
    text += "[stems {stem.class.name}]\n{stem.word.spelling()}\n"
  }

  for class in ClassName.all {
    text += "[class {class.name}]\n"
    for number, ending in @endings {
      if ending.class != class { continue }
      change = "{spell_or_dash(ending.drop)} > {ending.link?.name else "-"}"
      text += "{change} + {spell_or_dash(ending.suffix)} : {number}\n"
    }
  }

  file_of(text)
}

fn Model.forms(self) -> List<ModelForm> {
  var forms = @words.map(word => ModelForm {
    letters: written_out(word.spelling()),
    origin: "listed {word.spelling()}",
  })

  for stem in @stems {
    letters = written_out(stem.word.spelling())
    for number, ending in @endings {
      if ending.class != stem.class { continue }
      base = letters.strip_suffix(written_out(spell(ending.drop))) else continue
      forms.push(ModelForm {
        letters: written_out("{base}{ending.link?.name else ""}{spell(ending.suffix)}"),
        origin: "{stem.word.spelling()} {stem.class.name} {number}",
      })
    }
  }

  forms
}

// Each stem, whole and cut short, with every class's endings.
fn Model.near_misses(self) -> List<Text> {
  var words = List<Text>()
  for stem in @stems {
    letters = written_out(stem.word.spelling())
    words.push(letters)
    for ending in @endings {
      for cut in 0..=letters.size {
        words.push("{letters[..cut]}{ending.link?.name else ""}{spell(ending.suffix)}")
      }
    }
  }

  words
}

// Every spelling of some written-out letters, apart from those with a z.
fn spellings(letters: Str) -> List<Text> {
  if letters.is_empty() { return [""] }
  var found = List<Text>()
  for first in ["a", "b", "x", "y"] {
    rest = letters.strip_prefix(written_out(first)) else continue
    found.append(spellings(rest).map(spelling => first + spelling))
  }

  found
}

// What one edit can make of a word, written out.
fn neighbours(word: Str) -> List<Text> {
  var found = List<Text>()
  for start in 0..=word.size {
    for end in start..=min(start + 1, word.size) {
      for new in ["", "a", "b", "x", "y"] { found.push("{word[..start]}{new}{word[end..]}") }
    }

    if start + 2 <= word.size {
      found.push("{word[..start]}{Char(word[start + 1])}{Char(word[start])}{word[start + 2..]}")
    }
  }

  found.map(each => written_out(each))
}

test "verdicts and explanations agree with the model" (model: Model, other: List<Letter>) {
  set_time_limit(120s)
  file = model.file()
  dictionary = Dictionary.open(file)
  forms = model.forms()
  for word in forms.map(form => form.letters) + model.near_misses() + [spell(other)] {
    expected = Set.of(forms.filter(form => form.letters == written_out(word)))
    found = dictionary.readings(word.char_list()).map(reading => ModelForm {
      letters: written_out(Text.from_chars(reading.spelling)),
      origin: match reading.origin {
        :listed => "listed {Text.from_chars(reading.spelling)}"
        :made(stem, steps) =>
          Text.from_chars(stem) + steps.map(step => " {step.class} {step.label}").join("")
      },
    })

    expect dictionary.accepts(word.char_list()) == not expected.is_empty()
    expect Set.of(found) == expected and found.size == expected.size
  }
}

test "suggestions agree with the model" (model: Model, start: Word, end: Part) {
  set_time_limit(120s)
  file = model.file()
  word = start.spelling() + spell(end)
  suggested = Finder.of(Dictionary.open(file)).find(word.char_list()).words
  found = Set.of(suggested.map(each => written_out(Text.from_chars(each))))
  forms = Set.of(model.forms().map(form => form.letters))

  near_as_typed = Set.of(neighbours(word).filter(each => each != ""))
  near_in_any_spelling = Set.of(spellings(written_out(word)).flat_map(each => neighbours(each)))
  expect found.has_all(forms.intersection(near_as_typed))
  expect forms.intersection(near_in_any_spelling).has_all(found)
  expect found.size == suggested.size
}
