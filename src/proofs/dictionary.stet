part of dictionary

// What a note says of its key, with nothing left out to save space.
pub spec type Fact =
  | listed(spelling: List<Char>)
  | form(class: Int, ending: Int, stem_key: List<Char>)
  | stem(class: Int, spelling: List<Char>)
  | stacked(class: Int, stem_key: List<Char>, is_key: Bool)
  | nonsense

pub spec fn Note.fact(self, key: [Char]) -> Fact {
  match self {
    :listed(spelling) => :listed(spelling else key)
    :form(class, ending, cut, rest) => if cut <= key.size {
      :form(class, ending, key[..key.size - cut] + rest)
    } else {
      :nonsense
    }
    :stem(class, spelling) => :stem(class, spelling else key)
    :stacked(class, cut, rest, is_key) => if cut <= key.size {
      :stacked(class, key[..key.size - cut] + rest, is_key)
    } else {
      :nonsense
    }
  }
}

pub spec fn says(saved: [u8], key: [Char], fact: Fact) -> Bool {
  any note: Note { bytes.spells(saved, note) and note.fact(key) == fact }
}

pub spec fn Fact.is_true(self, lexicon: Lexicon, key: [Char]) -> Bool {
  opaque

  (any word in lexicon.words { @is_of_word(lexicon, word, key) })
    or any stem in lexicon.stems { @is_of_stem(lexicon, stem, key) }
}

pub spec fn Fact.is_of_word(self, lexicon: Lexicon, word: [Char], key: [Char]) -> Bool {
  self == Fact.listed(word) and lexicon.same.key_of(word) == key
}

pub spec fn Fact.is_of_stem(self, lexicon: Lexicon, stem: Stem, key: [Char]) -> Bool {
  opaque

  match self {
    :stem(class, spelling) => class == stem.class
      and spelling == stem.spelling
      and lexicon.same.key_of(stem.spelling) == key
    :form(class, ending, stem_key) => class == stem.class
      and stem_key == lexicon.same.key_of(stem.spelling)
      and class < lexicon.classes.size
      and 0 <= ending < lexicon.classes[class].endings.size
      and lexicon.classes[class].endings[ending].form_of(stem.spelling, lexicon.same) is some(form)
      and lexicon.same.key_of(form) == key
      and lexicon.classes[class].endings[ending].then.is_empty()
    :stacked(class, stem_key, is_key) => class == stem.class
      and stem_key == lexicon.same.key_of(stem.spelling)
      and any run: List<Form> {
        run.size > 1
          and lexicon.leads_to(run, stem, key)
          and is_key == (run[run.size - 1].spelling == key)
      }
    :listed(_) | :nonsense => false
  }
}

// The graph's notes are true, and they say all that's true.
pub spec fn is_graph_of(nodes: [Node], root: Int, lexicon: Lexicon) -> Bool {
  every key: List<Char> {
    (every note: List<u8> {
      if graph.has(nodes, root, key, note) { is_justified(lexicon, key, note) }
    })
      and every fact: Fact {
        if fact.is_true(lexicon, key) {
          any note: List<u8> { graph.has(nodes, root, key, note) and says(note, key, fact) }
        }
      }
  }
}

pub spec fn is_justified(lexicon: Lexicon, key: [Char], saved: [u8]) -> Bool {
  any note: Note {
    bytes.spells(saved, note) and note.fact(key).is_true(lexicon, key)
  }
}

// The reading is one of those that this fact stands for.
spec fn Fact.supports(self, reading: Reading, lexicon: Lexicon, key: [Char]) -> Bool {
  opaque

  match self {
    :listed(spelling) => reading.origin is :listed and reading.spelling == spelling
    :form(class, ending, stem_key) => 0 <= class < lexicon.classes.size
      and 0 <= ending < lexicon.classes[class].endings.size
      and lexicon.same.key_of(reading.spelling) == key
      and reading.origin is :made(stem, _)
      and Fact.stem(class, stem).is_true(lexicon, stem_key)
      and reading.is_made(
        stem,
        lexicon.classes[class].name,
        lexicon.classes[class].endings[ending],
        lexicon.same,
      )
    :stacked(class, stem_key, _) => any stem in lexicon.stems {
      stem.class == class
        and lexicon.same.key_of(stem.spelling) == stem_key
        and reading.is_from(lexicon, stem, key)
    }
    :stem(_, _) | :nonsense => false
  }
}

spec fn has_word_fact(lexicon: Lexicon, key: [Char]) -> Bool {
  opaque

  any fact: Fact { fact.is_true(lexicon, key) and fact is not :stem(_, _) }
}

spec fn is_supported(lexicon: Lexicon, key: [Char], reading: Reading) -> Bool {
  any fact: Fact {
    fact.is_true(lexicon, key) and fact.supports(reading, lexicon, key)
  }
}

proof fn facts_cover_keys(lexicon: Lexicon, key: [Char]) {
  claim lexicon.has_key(key) == has_word_fact(lexicon, key)

  prove every word in lexicon.words {
    if lexicon.same.key_of(word) == key { has_word_fact(lexicon, key) }
  } by {
    prove Fact.listed(word).is_true(lexicon, key)
  }

  prove every stem in lexicon.stems {
    if lexicon.makes_key(stem, key) { has_word_fact(lexicon, key) }
  } by {
    prove every index, ending in lexicon.classes[stem.class].endings {
      if ending.form_of(stem.spelling, lexicon.same) is some(form)
          and lexicon.same.key_of(form) == key {
        has_word_fact(lexicon, key)
      }
    } by {
      prove Fact.form(stem.class, index, lexicon.same.key_of(stem.spelling)).is_true(lexicon, key)
    }
  }
}

proof fn facts_cover_readings(lexicon: Lexicon, key: [Char], reading: Reading) {
  claim reading.is_true(lexicon, key) == is_supported(lexicon, key, reading)

  if reading.is_true(lexicon, key) and reading.origin is :listed {
    prove Fact.listed(reading.spelling).is_true(lexicon, key)
  } else if reading.is_true(lexicon, key) {
    prove every stem in lexicon.stems {
      if reading.is_from(lexicon, stem, key) { is_supported(lexicon, key, reading) }
    } by {
      class = lexicon.classes[stem.class]
      stem_key = lexicon.same.key_of(stem.spelling)
      prove Fact.stem(stem.class, stem.spelling).is_true(lexicon, stem_key)
      prove every index, ending in class.endings {
        if reading.is_made(stem.spelling, class.name, ending, lexicon.same) {
          is_supported(lexicon, key, reading)
        }
      } by {
        fact = Fact.form(stem.class, index, stem_key)
        prove fact.is_true(lexicon, key)
        prove fact.supports(reading, lexicon, key)
      }
    }
  }
}
