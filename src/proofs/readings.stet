part of dictionary

// The reading is one of those that this note stands for.
spec fn Reading.is_supported_by(self, note: Note, lexicon: Lexicon, key: [Char]) -> Bool {
  opaque

  match note {
    :listed(spelling) => @origin is :listed and @spelling == spelling
    :form(class, ending, stem_key) => class < lexicon.classes.size
      and ending < lexicon.classes[class].endings.size
      and lexicon.same.key_of(@spelling) == key
      and @origin is :made(stem, _)
      and Note.stem(class, stem).is_true(lexicon, stem_key)
      and @is_made(
        stem,
        lexicon.classes[class].name,
        lexicon.classes[class].endings[ending],
        lexicon.same,
      )
    :stacked(class, stem_key, _) => @is_stacked_from(lexicon, stem_key, class, key)
    :stem(_, _) => false
  }
}

spec fn Reading.is_stacked_from(
  self,
  lexicon: Lexicon,
  stem_key: [Char],
  class: Int,
  key: [Char],
) -> Bool {
  any stem in lexicon.stems {
    stem.class == class
      and lexicon.same.key_of(stem.spelling) == stem_key
      and @is_from(lexicon, stem, key)
  }
}

spec fn has_maker(lexicon: Lexicon, stem_key: [Char], class: Int, key: [Char]) -> Bool {
  any stem in lexicon.stems {
    stem.class == class
      and lexicon.same.key_of(stem.spelling) == stem_key
      and lexicon.makes_key(stem, key)
  }
}

spec fn Dictionary.leads_to(self, run: [Form], stem: [Char], class: Size, key: [Char]) -> Bool {
  is_word_run(run, stem, class, key, @grammar.same, @grammar.classes)
}

spec fn Dictionary.makes(self, stem: [Char], class: Size, key: [Char]) -> Bool {
  opaque

  any run: List<Form> { @leads_to(run, stem, class, key) }
}

spec fn is_supported(lexicon: Lexicon, key: [Char], reading: Reading) -> Bool {
  any note: Note {
    note.is_true(lexicon, key) and reading.is_supported_by(note, lexicon, key)
  }
}

proof fn notes_cover_readings(lexicon: Lexicon, key: [Char], reading: Reading) {
  claim reading.is_true(lexicon, key) == is_supported(lexicon, key, reading)

  if reading.is_true(lexicon, key) and reading.origin is :listed {
    prove Note.listed(reading.spelling).is_true(lexicon, key)
  } else if reading.is_true(lexicon, key) {
    prove every stem in lexicon.stems {
      if reading.is_from(lexicon, stem, key) { is_supported(lexicon, key, reading) }
    } by {
      prove every run: List<Form> {
        if lexicon.leads_to(run, stem, key) and reading.tells(stem.spelling, run, lexicon.classes) {
          is_supported(lexicon, key, reading)
        }
      } by {
        run_is_supported(lexicon, stem, run, key, reading)
      }
    }
  } else {
    prove every note: Note {
      if note.is_true(lexicon, key) and reading.is_supported_by(note, lexicon, key) {
        reading.is_true(lexicon, key)
      }
    } by {
      supported_is_true(lexicon, note, key, reading)
    }
  }
}

proof fn run_is_supported(
  lexicon: Lexicon,
  stem: Stem,
  run: List<Form>,
  key: [Char],
  reading: Reading,
) {
  require lexicon.stems.has(stem), lexicon.leads_to(run, stem, key)
  require reading.tells(stem.spelling, run, lexicon.classes)

  claim is_supported(lexicon, key, reading)

  run_has_a_note(lexicon, stem, run, key)
}

proof fn supported_is_true(lexicon: Lexicon, note: Note, key: [Char], reading: Reading) {
  require note.is_true(lexicon, key), reading.is_supported_by(note, lexicon, key)

  claim reading.is_true(lexicon, key)

  if note is :form(class, ending, _) and reading.origin is :made(spelling, _) {
    run: List<Form> = [Form { line: Line { class, ending }, spelling: reading.spelling }]
    prove is_word_run(run, spelling, class, key, lexicon.same, lexicon.classes)
  }
}

proof fn true_reading_is_a_word(lexicon: Lexicon, key: [Char], reading: Reading) {
  require reading.is_true(lexicon, key)

  claim lexicon.has_word(reading.spelling)
}

proof fn run_ends_in_a_word(lexicon: Lexicon, stem: Stem, run: List<Form>, word: List<Char>) {
  require lexicon.stems.has(stem), lexicon.leads_to(run, stem, lexicon.same.key_of(word))
  require run[run.size - 1].spelling == word

  claim lexicon.has_word(word)
}
