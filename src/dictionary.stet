// A packed dictionary, and what it says about a word.
part readings, proofs/dictionary

import bytes { Bytes }
import ./declared
import ./dictionary_file { NotADictionary }
import ./equivalence { Group, Table }
import ./graph { Node }
import ./habits { Choices, Habit }
import ./lexicon {
  Class, Ending, Family, Form, Grammar, Lexicon, Line, Stem, UnsureFit, is_word_run,
}
import ./packed { Damaged, Packed }

// What the graph holds at the end of a key. A note has as little of its word in it as it can, since
// only words with equal notes can share an ending. So a `spelling`, which is the teacher's, is left
// out if it's the key itself.
pub type Note =
  | listed(spelling: List<Char>?)
  // To get the stem's key, cut that many characters from this one, and add `rest`.
  | form(class: Size, ending: Size, cut: Size, rest: List<Char>)
  | stem(class: Size, spelling: List<Char>?)
  // Like `form`, for two or more endings. A word may be made in thousands of ways, each of any
  // length, so those are worked out again from the stem when they're asked for. A suggestion needs
  // none of that if the teacher's spelling is the key itself.
  | stacked(class: Size, cut: Size, rest: List<Char>, is_key: Bool)
  // These stand for `listed` and `stem`, with the spelling that the header's habits give.
  | listed_by_habit(choices: Choices)
  | stem_by_habit(class: Size, choices: Choices)

pub Note is Bytes { is_saved = true }

pub fn Note.encode(self) -> List<u8> {
  claim bytes.spells(result, self)

  bytes.encode(self)
}

// The note with its spelling written out. It stays as it is if its choices are damaged.
fn Note.in_full(self, key: [Char], usual: [Habit]) -> Note {
  claim result.fact(key) == @saved_fact(key, usual), result.is_of_word() == @is_of_word()

  match self {
    :listed_by_habit(choices) => :listed(habits.spell(usual, key, choices) else return self)
    :stem_by_habit(class, choices) =>
      :stem(class, habits.spell(usual, key, choices) else return self)
    :listed(_) | :form(_, _, _, _) | :stem(_, _) | :stacked(_, _, _, _) => self
  }
}

fn Note.is_of_word(self) -> Bool { self is not :stem(_, _) | :stem_by_habit(_, _) }

pub type Dictionary {
  pub readonly same: Table,
  pub readonly alphabet: List<Char>,
  pub readonly max_word_size: Size,
  grammar: Grammar,
  habits: List<Habit>,
  pub readonly graph: Packed,
}

// Only the header is decoded. The graph stays where it is, in `file`.
pub fn Dictionary.open(file: [u8]) -> Dictionary fails NotADictionary | Damaged {
  (header, graph_bytes) = dictionary_file.split(file)
  same = Table.of(header.groups) catch _ { fail Damaged {} }
  if not lexicon.are_linked(header.classes) { fail Damaged {} }
  Dictionary {
    same,
    alphabet: header.alphabet,
    max_word_size: header.max_word_size,
    grammar: Grammar.of(same, header.classes),
    habits: header.habits,
    graph: Packed { bytes: graph_bytes, root: header.root },
  }
}

pub fn Dictionary.accepts(self, word: [Char]) -> Bool fails Damaged {
  claim every lexicon: Lexicon {
    if @holds(lexicon) { succeeds and result == lexicon.has_key(@same.key_of(word)) }
  } by {
    facts_cover_keys(lexicon, @same.key_of(word))
  }

  @saved_notes(@same.key(word)).any(note => note.is_of_word())
}

// The word as the teacher's files give it, if it's accepted.
pub fn Dictionary.spelling(self, word: [Char]) -> List<Char>? fails Damaged {
  claim every lexicon: Lexicon {
    if @holds(lexicon) {
      succeeds
        and (result is not none) == lexicon.has_key(@same.key_of(word))
        and if result is some(found) {
          lexicon.has_word(found) and @same.key_of(found) == @same.key_of(word)
        }
    }
  } by {
    facts_cover_keys(lexicon, @same.key_of(word))
  }

  key = @same.key(word)
  notes = @notes(key)
  @note_spelling(key, try notes.first_where(note => note is not :stem(_, _)))
}

// The stems of a class that have this key, as the teacher spelled them.
fn Dictionary.stems(self, key: [Char], class: Size) -> List<List<Char>> fails Damaged {
  claim every lexicon: Lexicon {
    if @holds(lexicon) {
      succeeds and every stem: List<Char> {
        result.has(stem) == Fact.stem(class, stem).is_true(lexicon, key)
      }
    }
  }

  claim every lexicon: Lexicon {
    every stem in lexicon.stems {
      if succeeds
          and @holds(lexicon)
          and stem.class == class
          and lexicon.same.key_of(stem.spelling) == key {
        result.has(stem.spelling)
      }
    }
  } by {
    prove Fact.stem(class, stem.spelling).is_true(lexicon, key)
  }

  notes = @notes(key)
  var stems = List<List<Char>>()
  for done, note in notes {
    invariant every stem: List<Char> {
      stems.has(stem) == any i in 0..done { notes[i].fact(key) == Fact.stem(class, stem) }
    }

    if note is :stem(own_class, spelling) and own_class == class { stems.push(spelling else key) }
  }

  stems
}

// In the order of their bytes once they're in full, so that habits make no difference to the order
// of explanations, or to which spelling is suggested.
fn Dictionary.notes(self, key: [Char]) -> List<Note> fails Damaged {
  claim every lexicon: Lexicon {
    if @holds(lexicon) {
      succeeds and every fact: Fact {
        fact.is_true(lexicon, key) == any note in result { note.fact(key) == fact }
      }
    }
  }

  @saved_notes(key).map(note => note.in_full(key, @habits)).sorted_by(note => note.encode())
}

fn Dictionary.saved_notes(self, key: [Char]) -> List<Note> fails Damaged {
  claim every lexicon: Lexicon {
    if @holds(lexicon) {
      succeeds and every fact: Fact {
        fact.is_true(lexicon, key) == any note in result { note.saved_fact(key, @habits) == fact }
      }
    }
  }

  @graph.notes(key).map(note => bytes.try_decode<Note>(note) else fail Damaged {})
}

// ## What's proved

// The dictionary has all that's in the lexicon, and nothing else. `compile.to_file` claims this.
pub spec fn Dictionary.holds(self, lexicon: Lexicon) -> Bool {
  opaque

  @same == lexicon.same
    and @grammar.is_of(lexicon)
    and (every stem in lexicon.stems { @grammar.has_family(stem.spelling, stem.class) })
    and lexicon.is_spelled_with(@alphabet)
    and any nodes: List<Node> {
      any root: Size {
        packed.stores(@graph.bytes, @graph.root, nodes, root)
          and is_graph_of(nodes, root, lexicon, @habits)
          and graph.is_within(nodes, root, @max_word_size)
      }
    }
}

// The header's alphabet and size, which suggestions rely on, leave out no word.
pub proof fn header_covers(dictionary: Dictionary, lexicon: Lexicon, word: List<Char>) {
  require dictionary.holds(lexicon), lexicon.has_key(dictionary.same.key_of(word))

  claim every letter in word { dictionary.alphabet.has(letter) }
  claim dictionary.same.key_of(word).size <= dictionary.max_word_size

  // Without these two steps, the search for the first claim is long.
  prove dictionary.same == lexicon.same and lexicon.is_spelled_with(dictionary.alphabet)
  prove declared.uses_only(word, dictionary.alphabet) by {
    unfold lexicon.is_spelled_with(dictionary.alphabet)
  }

  facts_cover_keys(lexicon, dictionary.same.key_of(word))
}

// Two words that differ only in which of a group's sequences they use get the same verdict.
pub proof fn declared_share_a_verdict(
  dictionary: Dictionary,
  group: Group,
  a: [Char],
  b: [Char],
  before: [Char],
  after: [Char],
) {
  require dictionary.same.groups.has(group), group.has(a), group.has(b)
  require before.size + max(a.size, b.size) + after.size <= Size.max_items()

  claim if dictionary.accepts(before + a + after) returns verdict {
    dictionary.accepts(before + b + after) == verdict
  }

  equivalence.declared_share_a_key(dictionary.same, group, a, b, before, after)
}
