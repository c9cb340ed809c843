part of notes

pub proof fn run_has_a_note(lexicon: Lexicon, stem: Stem, run: List<Form>, key: [Char]) {
  require lexicon.leads_to(run, stem, key)

  claim Note.of_run(lexicon, stem, run, key).is_of_stem(lexicon, stem, key)
}

pub proof fn note_has_a_run(lexicon: Lexicon, stem: Stem, note: Note, key: [Char]) {
  require note.is_of_stem(lexicon, stem, key)

  claim note is :stem(_, _) or any run: List<Form> {
    lexicon.leads_to(run, stem, key) and note == Note.of_run(lexicon, stem, run, key)
  }

  if note is :form(class, ending, _)
      and lexicon.classes[class].endings[ending].form_of(stem.spelling, lexicon.same)
        is some(spelling) {
    single: List<Form> = [Form { line: Line { class, ending }, spelling }]
    prove lexicon.leads_to(single, stem, key) and note == Note.of_run(lexicon, stem, single, key)
  }
}

pub spec fn has_word_note(lexicon: Lexicon, key: [Char]) -> Bool {
  opaque

  any note: Note { note.is_true(lexicon, key) and note is not :stem(_, _) }
}

pub proof fn notes_cover_keys(lexicon: Lexicon, key: [Char]) {
  claim lexicon.has_key(key) == has_word_note(lexicon, key)

  prove every word in lexicon.words {
    if lexicon.same.key_of(word) == key { has_word_note(lexicon, key) }
  } by {
    prove Note.listed(word).is_true(lexicon, key)
  }

  prove every stem in lexicon.stems {
    if lexicon.makes_key(stem, key) { has_word_note(lexicon, key) }
  } by {
    prove every run: List<Form> {
      if lexicon.leads_to(run, stem, key) { has_word_note(lexicon, key) }
    } by {
      run_has_a_note(lexicon, stem, run, key)
    }
  }

  prove every stem in lexicon.stems {
    every note: Note {
      if note.is_of_stem(lexicon, stem, key) and note is not :stem(_, _) {
        lexicon.makes_key(stem, key)
      }
    }
  } by {
    note_has_a_run(lexicon, stem, note, key)
  }
}
