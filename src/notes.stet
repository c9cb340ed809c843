// What a dictionary keeps at the end of a key, and how that's made small enough to share.
part proofs/notes

import bytes { Bytes }
import ./equivalence { Table }
import ./graph { Node, NoteBytes }
import ./habits { Choices, Habit, choices_for, spell, spelled }
import ./lexicon { Form, Lexicon, Line, Stem }

// Why a key is in the dictionary. A `spelling` is the teacher's.
pub type Note =
  | listed(spelling: List<Char>)
  | form(class: Size, ending: Size, stem_key: List<Char>)
  // A stem isn't a word. It's here so that its forms can be made again.
  | stem(class: Size, spelling: List<Char>)
  // Like `form`, for two or more endings. A word may be made in thousands of ways, each of any
  // length, so those are worked out again from the stem when they're asked for. A suggestion needs
  // none of that if the teacher's spelling is the key itself.
  | stacked(class: Size, stem_key: List<Char>, is_key: Bool)

// A note as the file has it. Only words with equal notes can share an ending, so this has as little
// of its word in it as it can.
pub type SavedNote =
  // A spelling is left out if it's the key itself.
  | listed(spelling: List<Char>?)
  // To get the stem's key, cut that many characters from this one, and add `rest`.
  | form(class: Size, ending: Size, cut: Size, rest: List<Char>)
  | stem(class: Size, spelling: List<Char>?)
  | stacked(class: Size, cut: Size, rest: List<Char>, is_key: Bool)
  // These stand for `listed` and `stem`, with the spelling that the header's habits give.
  | listed_by_habit(choices: Choices)
  | stem_by_habit(class: Size, choices: Choices)

pub SavedNote is Bytes { is_saved = true }

pub fn Note.is_of_word(self) -> Bool { self is not :stem(_, _) }

// The same, so that a verdict needn't wait for `in_full`.
pub fn SavedNote.is_of_word(self) -> Bool { self is not :stem(_, _) | :stem_by_habit(_, _) }

// ## Saving
// These take a note's parts, so that `pack` needn't copy each word into a Note first.

pub fn SavedNote.of_listed(word: [Char], key: [Char]) -> SavedNote {
  :listed(unless_key(word, key))
}

pub fn SavedNote.of_stem(class: Size, stem: [Char], key: [Char]) -> SavedNote {
  :stem(class, unless_key(stem, key))
}

pub fn SavedNote.of_form(class: Size, ending: Size, stem_key: [Char], key: [Char]) -> SavedNote {
  shared = key.common_prefix(stem_key).size
  :form(class, ending, key.size - shared, stem_key[shared..])
}

pub fn SavedNote.of_stacked(class: Size, stem_key: [Char], is_key: Bool, key: [Char]) -> SavedNote {
  shared = key.common_prefix(stem_key).size
  :stacked(class, key.size - shared, stem_key[shared..], is_key)
}

fn unless_key(spelling: [Char], key: [Char]) -> List<Char>? {
  if spelling == key { none } else { spelling }
}

// Puts choices in place of the note's spelling, if it has one that the habits can give.
pub fn SavedNote.by_habit(take self, key: [Char], same: Table, habits: [Habit]) -> SavedNote {
  claim every note: Note {
    result.means(note, key, habits) == (old self).means(note, key, habits)
  }

  match self {
    :listed(some(word)) if choices_for(habits, word, key, same) is some(choices) =>
      :listed_by_habit(choices)
    :stem(class, some(stem)) if choices_for(habits, stem, key, same) is some(choices) =>
      :stem_by_habit(class, choices)
    else => self
  }
}

pub fn SavedNote.encode(self) -> NoteBytes {
  claim bytes.spells(result, self)

  bytes.encode(self)
}

// ## Reading

// This is none if the note is damaged.
pub fn SavedNote.in_full(self, key: [Char], habits: [Habit]) -> Note? {
  claim every note: Note { (result == note) == @means(note, key, habits) }
  claim if result is some(note) { note.is_of_word() == @is_of_word() }

  match self {
    :listed(word) => :listed(word else key)
    :listed_by_habit(choices) => :listed(try spell(habits, key, choices))
    :stem(class, stem) => :stem(class, stem else key)
    :stem_by_habit(class, choices) => :stem(class, try spell(habits, key, choices))
    :form(class, ending, cut, rest) => :form(class, ending, try stem_key_of(key, cut, rest))
    :stacked(class, cut, rest, is_key) => :stacked(class, try stem_key_of(key, cut, rest), is_key)
  }
}

fn stem_key_of(key: [Char], cut: Size, rest: [Char]) -> List<Char>? {
  (try key.slice(0, key.size - cut)) + rest
}

// A key's notes go in the order of the bytes that they'd have without habits. So habits make no
// difference to the order of explanations, or to which spelling is suggested.
pub fn Note.order(self, key: [Char]) -> NoteBytes {
  saved = match self {
    :listed(word) => SavedNote.of_listed(word, key)
    :stem(class, stem) => SavedNote.of_stem(class, stem, key)
    :form(class, ending, stem_key) => SavedNote.of_form(class, ending, stem_key, key)
    :stacked(class, stem_key, is_key) => SavedNote.of_stacked(class, stem_key, is_key, key)
  }

  saved.encode()
}

// ## What's proved

pub spec fn SavedNote.means(self, note: Note, key: [Char], habits: [Habit]) -> Bool {
  match self {
    :listed(word) => note is :listed(spelling) and spelling == (word else key)
    :listed_by_habit(choices) =>
      note is :listed(spelling) and spelled(habits, key, choices) == spelling
    :stem(class, stem) =>
      note is :stem(own_class, spelling) and own_class == class and spelling == (stem else key)
    :stem_by_habit(class, choices) => note is :stem(own_class, spelling)
      and own_class == class
      and spelled(habits, key, choices) == spelling
    :form(class, ending, cut, rest) => note is :form(own_class, own_ending, stem_key)
      and own_class == class
      and own_ending == ending
      and cut <= key.size
      and stem_key == key[..key.size - cut] + rest
    :stacked(class, cut, rest, is_key) => note is :stacked(own_class, stem_key, own_is_key)
      and own_class == class
      and own_is_key == is_key
      and cut <= key.size
      and stem_key == key[..key.size - cut] + rest
  }
}

pub spec fn says(encoded: [u8], key: [Char], note: Note, habits: [Habit]) -> Bool {
  any saved: SavedNote {
    bytes.spells(encoded, saved) and saved.means(note, key, habits)
  }
}

pub spec fn Note.is_true(self, lexicon: Lexicon, key: [Char]) -> Bool {
  opaque

  (any word in lexicon.words { @is_of_listed(lexicon, word, key) })
    or any stem in lexicon.stems { @is_of_stem(lexicon, stem, key) }
}

spec fn Note.is_of_listed(self, lexicon: Lexicon, word: [Char], key: [Char]) -> Bool {
  self is :listed(spelling) and spelling == word and lexicon.same.key_of(word) == key
}

pub spec fn Note.is_of_stem(self, lexicon: Lexicon, stem: Stem, key: [Char]) -> Bool {
  opaque

  match self {
    :stem(class, spelling) => class == stem.class
      and spelling == stem.spelling
      and lexicon.same.key_of(stem.spelling) == key
    :form(class, ending, stem_key) => class == stem.class
      and stem_key == lexicon.same.key_of(stem.spelling)
      and class < lexicon.classes.size
      and ending < lexicon.classes[class].endings.size
      and lexicon.classes[class].endings[ending].form_of(stem.spelling, lexicon.same) is some(form)
      and form.size <= Size.max_items()
      and lexicon.same.key_of(form) == key
      and lexicon.classes[class].endings[ending].then.is_empty()
    :stacked(class, stem_key, is_key) => class == stem.class
      and stem_key == lexicon.same.key_of(stem.spelling)
      and any run: List<Form> {
        run.size > 1
          and lexicon.leads_to(run, stem, key)
          and is_key == (run[run.size - 1].spelling == key)
      }
    :listed(_) => false
  }
}

// What's noted at the key that a finished run leads to.
pub spec fn Note.of_run(lexicon: Lexicon, stem: Stem, run: [Form], key: [Char]) -> Note {
  require run.size > 0

  last = run[run.size - 1]
  stem_key = lexicon.same.key_of(stem.spelling)
  if run.size > 1 {
    :stacked(stem.class, stem_key, last.spelling == key)
  } else {
    :form(stem.class, last.line.ending, stem_key)
  }
}

// The graph's notes are true, and they say all that's true.
pub spec fn is_graph_of(nodes: [Node], root: Int, lexicon: Lexicon, habits: [Habit]) -> Bool {
  every key: List<Char> {
    (every encoded: NoteBytes {
      if graph.has(nodes, root, key, encoded) { is_justified(lexicon, key, encoded, habits) }
    })
      and every note: Note {
        if note.is_true(lexicon, key) {
          any encoded: NoteBytes {
            graph.has(nodes, root, key, encoded) and says(encoded, key, note, habits)
          }
        }
      }
  }
}

pub spec fn is_justified(lexicon: Lexicon, key: [Char], encoded: [u8], habits: [Habit]) -> Bool {
  any note: Note {
    says(encoded, key, note, habits) and note.is_true(lexicon, key)
  }
}
