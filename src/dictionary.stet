// A packed dictionary, and what it says about a word.
part readings, proofs/readings

import bytes
import ./declared
import ./dictionary_file { NotADictionary }
import ./equivalence { Group, Table }
import ./graph { Node }
import ./habits { Habit }
import ./lexicon {
  Class, Ending, Family, Form, Grammar, Lexicon, Line, Stem, UnsureFit, is_word_run,
}
import ./notes { Note, SavedNote, is_graph_of, notes_cover_keys, run_has_a_note }
import ./packed { Damaged, Packed }

pub type Dictionary {
  pub readonly same: Table,
  pub readonly alphabet: List<Char>,
  pub readonly max_word_size: Size,
  grammar: Grammar,
  habits: List<Habit>,
  pub readonly graph: Packed,
}

// Only the header is decoded. The graph stays where it is, in `file`.
pub fn Dictionary.open(file: [u8]) -> Dictionary fails NotADictionary | Damaged {
  (header, graph_bytes) = dictionary_file.split(file)
  same = Table.of(header.groups) catch _ { fail Damaged {} }
  if not lexicon.are_linked(header.classes) { fail Damaged {} }
  Dictionary {
    same,
    alphabet: header.alphabet,
    max_word_size: header.max_word_size,
    grammar: Grammar.of(same, header.classes),
    habits: header.habits,
    graph: Packed { bytes: graph_bytes, root: header.root },
  }
}

pub fn Dictionary.accepts(self, word: [Char]) -> Bool fails Damaged {
  claim every lexicon: Lexicon {
    if @holds(lexicon) { succeeds and result == lexicon.has_key(@same.key_of(word)) }
  } by {
    notes_cover_keys(lexicon, @same.key_of(word))
  }

  @saved_notes(@same.key(word)).any(saved => saved.is_of_word())
}

// The word as the teacher's files give it, if it's accepted.
pub fn Dictionary.spelling(self, word: [Char]) -> List<Char>? fails Damaged {
  claim every lexicon: Lexicon {
    if @holds(lexicon) {
      succeeds
        and (result is not none) == lexicon.has_key(@same.key_of(word))
        and if result is some(found) {
          lexicon.has_word(found) and @same.key_of(found) == @same.key_of(word)
        }
    }
  } by {
    notes_cover_keys(lexicon, @same.key_of(word))
  }

  key = @same.key(word)
  notes = @notes(key, note => note.is_of_word())
  @note_spelling(key, try notes.first())
}

// The stems of a class that have this key, as the teacher spelled them.
fn Dictionary.stems(self, key: [Char], class: Size) -> List<List<Char>> fails Damaged {
  claim every lexicon: Lexicon {
    if @holds(lexicon) {
      succeeds and every stem: List<Char> {
        result.has(stem) == Note.stem(class, stem).is_true(lexicon, key)
      }
    }
  }

  claim every lexicon: Lexicon {
    every stem in lexicon.stems {
      if succeeds
          and @holds(lexicon)
          and stem.class == class
          and lexicon.same.key_of(stem.spelling) == key {
        result.has(stem.spelling)
      }
    }
  }

  claim every lexicon: Lexicon {
    if succeeds and @holds(lexicon) {
      every stem in result { @grammar.has_family(stem, class) }
    }
  }

  @notes(key, note => note is :stem(own_class, _) and own_class == class)
    .filter_map(note => if note is :stem(_, spelling) { spelling } else { none })
}

// Those of the key's notes that are wanted, in order.
fn Dictionary.notes(self, key: [Char], is_wanted: fn(Note) -> Bool) -> List<Note> fails Damaged {
  claim every lexicon: Lexicon {
    if @holds(lexicon) {
      succeeds and every note: Note {
        result.has(note) == (note.is_true(lexicon, key) and is_wanted(note))
      }
    }
  }

  var notes = @saved_notes(key).map(saved => saved.in_full(key, @habits) else fail Damaged {})
  notes.retain(note => is_wanted(note))
  notes.sort_by(note => note.order(key))
  notes
}

fn Dictionary.saved_notes(self, key: [Char]) -> List<SavedNote> fails Damaged {
  claim every lexicon: Lexicon {
    if @holds(lexicon) {
      succeeds
        and (every saved in result {
          any note: Note { saved.means(note, key, @habits) }
        })
        and every note: Note {
          note.is_true(lexicon, key) == any saved in result { saved.means(note, key, @habits) }
        }
    }
  }

  @graph.notes(key).map(encoded => bytes.try_decode<SavedNote>(encoded) else fail Damaged {})
}

// ## What's proved

// The dictionary has all that's in the lexicon, and nothing else. `compile.to_file` claims this.
pub spec fn Dictionary.holds(self, lexicon: Lexicon) -> Bool {
  opaque

  @same == lexicon.same
    and @grammar.is_of(lexicon)
    and (every stem in lexicon.stems { @grammar.has_family(stem.spelling, stem.class) })
    and lexicon.is_spelled_with(@alphabet)
    and any nodes: List<Node> {
      any root: Size {
        packed.stores(@graph.bytes, @graph.root, nodes, root)
          and is_graph_of(nodes, root, lexicon, @habits)
          and graph.is_within(nodes, root, @max_word_size)
      }
    }
}

// The header's alphabet and size, which suggestions rely on, leave out no word.
pub proof fn header_covers(dictionary: Dictionary, lexicon: Lexicon, word: List<Char>) {
  require dictionary.holds(lexicon), lexicon.has_key(dictionary.same.key_of(word))

  claim every letter in word { dictionary.alphabet.has(letter) }
  claim dictionary.same.key_of(word).size <= dictionary.max_word_size

  // Without these two steps, the search for the first claim is long.
  prove dictionary.same == lexicon.same and lexicon.is_spelled_with(dictionary.alphabet)
  prove declared.uses_only(word, dictionary.alphabet) by {
    unfold lexicon.is_spelled_with(dictionary.alphabet)
  }

  notes_cover_keys(lexicon, dictionary.same.key_of(word))
}

// Two words that differ only in which of a group's sequences they use get the same verdict.
pub proof fn declared_share_a_verdict(
  dictionary: Dictionary,
  group: Group,
  a: [Char],
  b: [Char],
  before: [Char],
  after: [Char],
) {
  require dictionary.same.groups.has(group), group.has(a), group.has(b)
  require before.size + max(a.size, b.size) + after.size <= Size.max_items()

  claim if dictionary.accepts(before + a + after) returns verdict {
    dictionary.accepts(before + b + after) == verdict
  }

  equivalence.declared_share_a_key(dictionary.same, group, a, b, before, after)
}
