part of dictionary

// What a note says of its key, with nothing left out to save space.
pub spec type Fact =
  | listed(spelling: List<Char>)
  | form(class: Int, ending: Int, stem_key: List<Char>)
  | stem(class: Int, spelling: List<Char>)
  | stacked(class: Int, stem_key: List<Char>, is_key: Bool)
  | nonsense

pub spec fn Note.fact(self, key: [Char]) -> Fact {
  match self {
    :listed(spelling) => :listed(spelling else key)
    :form(class, ending, cut, rest) => if cut <= key.size {
      :form(class, ending, key[..key.size - cut] + rest)
    } else {
      :nonsense
    }
    :stem(class, spelling) => :stem(class, spelling else key)
    :stacked(class, cut, rest, is_key) => if cut <= key.size {
      :stacked(class, key[..key.size - cut] + rest, is_key)
    } else {
      :nonsense
    }
    :listed_by_habit(_) | :stem_by_habit(_, _) => :nonsense
  }
}

// The same, for a note as it's saved, whose spelling may go by habit.
pub spec fn Note.saved_fact(self, key: [Char], usual: [Habit]) -> Fact {
  match self {
    :listed_by_habit(choices) => if habits.spelled(usual, key, choices) is some(word) {
      :listed(word)
    } else {
      :nonsense
    }
    :stem_by_habit(class, choices) => if habits.spelled(usual, key, choices) is some(stem) {
      :stem(class, stem)
    } else {
      :nonsense
    }
    else => @fact(key)
  }
}

pub spec fn says(saved: [u8], key: [Char], fact: Fact, usual: [Habit]) -> Bool {
  any note: Note {
    bytes.spells(saved, note) and note.saved_fact(key, usual) == fact
  }
}

pub spec fn Fact.is_true(self, lexicon: Lexicon, key: [Char]) -> Bool {
  opaque

  (any word in lexicon.words { @is_of_word(lexicon, word, key) })
    or any stem in lexicon.stems { @is_of_stem(lexicon, stem, key) }
}

pub spec fn Fact.is_of_word(self, lexicon: Lexicon, word: [Char], key: [Char]) -> Bool {
  self == Fact.listed(word) and lexicon.same.key_of(word) == key
}

pub spec fn Fact.is_of_stem(self, lexicon: Lexicon, stem: Stem, key: [Char]) -> Bool {
  opaque

  match self {
    :stem(class, spelling) => class == stem.class
      and spelling == stem.spelling
      and lexicon.same.key_of(stem.spelling) == key
    :form(class, ending, stem_key) => class == stem.class
      and stem_key == lexicon.same.key_of(stem.spelling)
      and class < lexicon.classes.size
      and 0 <= ending < lexicon.classes[class].endings.size
      and lexicon.classes[class].endings[ending].form_of(stem.spelling, lexicon.same) is some(form)
      and form.size <= Size.max_items()
      and lexicon.same.key_of(form) == key
      and lexicon.classes[class].endings[ending].then.is_empty()
    :stacked(class, stem_key, is_key) => class == stem.class
      and stem_key == lexicon.same.key_of(stem.spelling)
      and any run: List<Form> {
        run.size > 1
          and lexicon.leads_to(run, stem, key)
          and is_key == (run[run.size - 1].spelling == key)
      }
    :listed(_) | :nonsense => false
  }
}

// What's noted at the key that a finished run leads to.
pub spec fn Fact.of_run(lexicon: Lexicon, stem: Stem, run: [Form], key: [Char]) -> Fact {
  last = run.last() else return :nonsense
  stem_key = lexicon.same.key_of(stem.spelling)
  if run.size > 1 {
    :stacked(stem.class, stem_key, last.spelling == key)
  } else {
    :form(stem.class, last.line.ending, stem_key)
  }
}

pub proof fn run_has_a_fact(lexicon: Lexicon, stem: Stem, run: List<Form>, key: [Char]) {
  require lexicon.leads_to(run, stem, key)

  claim Fact.of_run(lexicon, stem, run, key).is_of_stem(lexicon, stem, key)
}

pub proof fn fact_has_a_run(lexicon: Lexicon, stem: Stem, fact: Fact, key: [Char]) {
  require fact.is_of_stem(lexicon, stem, key)

  claim fact is :stem(_, _) or any run: List<Form> {
    lexicon.leads_to(run, stem, key) and fact == Fact.of_run(lexicon, stem, run, key)
  }

  if fact is :form(class, ending, _)
      and lexicon.classes[class].endings[ending].form_of(stem.spelling, lexicon.same)
        is some(spelling) {
    single: List<Form> = [Form { line: Line { class, ending }, spelling }]
    prove lexicon.leads_to(single, stem, key) and fact == Fact.of_run(lexicon, stem, single, key)
  }
}

// The graph's notes are true, and they say all that's true.
pub spec fn is_graph_of(nodes: [Node], root: Int, lexicon: Lexicon, usual: [Habit]) -> Bool {
  every key: List<Char> {
    (every note: List<u8> {
      if graph.has(nodes, root, key, note) { is_justified(lexicon, key, note, usual) }
    })
      and every fact: Fact {
        if fact.is_true(lexicon, key) {
          any note: List<u8> {
            graph.has(nodes, root, key, note) and says(note, key, fact, usual)
          }
        }
      }
  }
}

pub spec fn is_justified(lexicon: Lexicon, key: [Char], saved: [u8], usual: [Habit]) -> Bool {
  any note: Note {
    bytes.spells(saved, note) and note.saved_fact(key, usual).is_true(lexicon, key)
  }
}

// The reading is one of those that this fact stands for.
spec fn Fact.supports(self, reading: Reading, lexicon: Lexicon, key: [Char]) -> Bool {
  opaque

  match self {
    :listed(spelling) => reading.origin is :listed and reading.spelling == spelling
    :form(class, ending, stem_key) => 0 <= class < lexicon.classes.size
      and 0 <= ending < lexicon.classes[class].endings.size
      and lexicon.same.key_of(reading.spelling) == key
      and reading.origin is :made(stem, _)
      and Fact.stem(class, stem).is_true(lexicon, stem_key)
      and reading.is_made(
        stem,
        lexicon.classes[class].name,
        lexicon.classes[class].endings[ending],
        lexicon.same,
      )
    :stacked(class, stem_key, _) => reading.is_stacked_from(lexicon, stem_key, class, key)
    :stem(_, _) | :nonsense => false
  }
}

spec fn Reading.is_stacked_from(
  self,
  lexicon: Lexicon,
  stem_key: [Char],
  class: Int,
  key: [Char],
) -> Bool {
  any stem in lexicon.stems {
    stem.class == class
      and lexicon.same.key_of(stem.spelling) == stem_key
      and @is_from(lexicon, stem, key)
  }
}

spec fn has_maker(lexicon: Lexicon, stem_key: [Char], class: Int, key: [Char]) -> Bool {
  any stem in lexicon.stems {
    stem.class == class
      and lexicon.same.key_of(stem.spelling) == stem_key
      and lexicon.makes_key(stem, key)
  }
}

spec fn Dictionary.leads_to(self, run: [Form], stem: [Char], class: Size, key: [Char]) -> Bool {
  is_word_run(run, stem, class, key, @grammar.same, @grammar.classes)
}

spec fn Dictionary.makes(self, stem: [Char], class: Size, key: [Char]) -> Bool {
  opaque

  any run: List<Form> { @leads_to(run, stem, class, key) }
}

spec fn has_word_fact(lexicon: Lexicon, key: [Char]) -> Bool {
  opaque

  any fact: Fact { fact.is_true(lexicon, key) and fact is not :stem(_, _) }
}

spec fn is_supported(lexicon: Lexicon, key: [Char], reading: Reading) -> Bool {
  any fact: Fact {
    fact.is_true(lexicon, key) and fact.supports(reading, lexicon, key)
  }
}

proof fn facts_cover_keys(lexicon: Lexicon, key: [Char]) {
  claim lexicon.has_key(key) == has_word_fact(lexicon, key)

  prove every word in lexicon.words {
    if lexicon.same.key_of(word) == key { has_word_fact(lexicon, key) }
  } by {
    prove Fact.listed(word).is_true(lexicon, key)
  }

  prove every stem in lexicon.stems {
    if lexicon.makes_key(stem, key) { has_word_fact(lexicon, key) }
  } by {
    prove every run: List<Form> {
      if lexicon.leads_to(run, stem, key) { has_word_fact(lexicon, key) }
    } by {
      run_has_a_fact(lexicon, stem, run, key)
    }
  }

  prove every stem in lexicon.stems {
    every fact: Fact {
      if fact.is_of_stem(lexicon, stem, key) and fact is not :stem(_, _) {
        lexicon.makes_key(stem, key)
      }
    }
  } by {
    fact_has_a_run(lexicon, stem, fact, key)
  }
}

proof fn facts_cover_readings(lexicon: Lexicon, key: [Char], reading: Reading) {
  claim reading.is_true(lexicon, key) == is_supported(lexicon, key, reading)

  if reading.is_true(lexicon, key) and reading.origin is :listed {
    prove Fact.listed(reading.spelling).is_true(lexicon, key)
  } else if reading.is_true(lexicon, key) {
    prove every stem in lexicon.stems {
      if reading.is_from(lexicon, stem, key) { is_supported(lexicon, key, reading) }
    } by {
      prove every run: List<Form> {
        if lexicon.leads_to(run, stem, key) and reading.tells(stem.spelling, run, lexicon.classes) {
          is_supported(lexicon, key, reading)
        }
      } by {
        run_is_supported(lexicon, stem, run, key, reading)
      }
    }
  } else {
    prove every fact: Fact {
      if fact.is_true(lexicon, key) and fact.supports(reading, lexicon, key) {
        reading.is_true(lexicon, key)
      }
    } by {
      supported_is_true(lexicon, fact, key, reading)
    }
  }
}

proof fn run_is_supported(
  lexicon: Lexicon,
  stem: Stem,
  run: List<Form>,
  key: [Char],
  reading: Reading,
) {
  require lexicon.stems.has(stem), lexicon.leads_to(run, stem, key)
  require reading.tells(stem.spelling, run, lexicon.classes)

  claim is_supported(lexicon, key, reading)

  run_has_a_fact(lexicon, stem, run, key)
}

proof fn supported_is_true(lexicon: Lexicon, fact: Fact, key: [Char], reading: Reading) {
  require fact.is_true(lexicon, key), fact.supports(reading, lexicon, key)

  claim reading.is_true(lexicon, key)

  if fact is :form(class, ending, _) and reading.origin is :made(spelling, _) {
    run: List<Form> = [Form { line: Line { class, ending }, spelling: reading.spelling }]
    prove is_word_run(run, spelling, class, key, lexicon.same, lexicon.classes)
  }
}

proof fn true_reading_is_a_word(lexicon: Lexicon, key: [Char], reading: Reading) {
  require reading.is_true(lexicon, key)

  claim lexicon.has_word(reading.spelling)
}
