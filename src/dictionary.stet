// A packed dictionary, and what it says about a word. Its file is:
//
//   magic, varint size of the header, header, the graph (see packed.stet), CRC-32 of all those
part proofs/dictionary

import bytes { Bytes }
import crc
import cursor
import ./declared
import ./equivalence { Group, Table }
import ./graph { Node }
import ./lexicon { Class, Ending, Lexicon, Stem }
import ./packed { Damaged, Packed }

pub const magic = "spellpack 1\n"
const checksum_size = 4

pub data Header {
  groups: List<Group>,
  classes: List<Class>,
  alphabet: List<Char>,
  max_word_size: Size,
  root: Size,
}

Header is Bytes { is_saved = true }

// What the graph holds at the end of a key. A note has as little of its word in it as it can, since
// only words with equal notes can share an ending. So a `spelling`, which is the teacher's, is left
// out if it's the key itself.
pub type Note =
  | listed(spelling: List<Char>?)
  // To get the stem's key, cut that many characters from this one, and add `rest`.
  | form(class: Size, ending: Size, cut: Size, rest: List<Char>)
  | stem(class: Size, spelling: List<Char>?)

pub Note is Bytes { is_saved = true }

pub fn Note.encode(self) -> List<u8> {
  claim bytes.spells(result, self)

  bytes.encode(self)
}

pub type Dictionary {
  pub readonly same: Table,
  pub readonly alphabet: List<Char>,
  pub readonly max_word_size: Size,
  classes: List<Class>,
  pub readonly graph: Packed,
}

// A reason why a word is accepted. `spelling` is the word as the teacher's files give it.
pub data Reading { spelling: List<Char>, origin: Origin }

pub type Origin = listed | made(stem: List<Char>, class: Text, ending: Ending)

pub data NotADictionary {}

NotADictionary is Shown {
  fn text(self) -> Text {
    "the first file isn't a dictionary; make one with spellpack pack"
  }
}

pub fn file_bytes(header: Header, graph: [u8]) -> List<u8> {
  claim split_file(result) == (header, graph)

  var file = copy magic.bytes
  cursor.put_length_prefixed(edit file, bytes.encode(header))
  file.extend(graph)
  file.put_le32(crc.crc32(0, file))
  file
}

pub fn split_file(file: [u8]) -> (Header, [u8]) fails NotADictionary | Damaged {
  if not file.starts_with(magic) { fail NotADictionary {} }
  checked = file[..file.size - checksum_size]
  if file.le32(checked.size) != crc.crc32(0, checked) { fail Damaged {} }

  var input = cursor.new(checked.strip_prefix(magic) else fail Damaged {})
  header_bytes = input.length_prefixed() catch _ { fail Damaged {} }
  header = bytes.try_decode<Header>(header_bytes) else fail Damaged {}
  (header, input.rest)
}

// Only the header is decoded. The graph stays where it is, in `file`.
pub fn Dictionary.open(file: [u8]) -> Dictionary fails NotADictionary | Damaged {
  (header, graph_bytes) = split_file(file)
  same = Table.of(header.groups) catch _ { fail Damaged {} }
  Dictionary {
    same,
    alphabet: header.alphabet,
    max_word_size: header.max_word_size,
    classes: header.classes,
    graph: Packed { bytes: graph_bytes, root: header.root },
  }
}

pub fn Dictionary.accepts(self, word: [Char]) -> Bool fails Damaged {
  claim every lexicon: Lexicon {
    if @holds(lexicon) { succeeds and result == lexicon.has_key(@same.key_of(word)) }
  } by {
    facts_cover_keys(lexicon, @same.key_of(word))
  }

  @notes(@same.key(word)).any(note => note is not :stem(_, _))
}

// Every way in which the word is listed or made, each once.
pub fn Dictionary.readings(self, word: [Char]) -> List<Reading> fails Damaged {
  claim if succeeds { result.all_distinct(reading => reading) }
  claim every lexicon: Lexicon {
    if @holds(lexicon) {
      succeeds and result.is_empty() != lexicon.has_key(@same.key_of(word))
    }
  } by {
    facts_cover_keys(lexicon, @same.key_of(word))
  }

  // `explain` and `check` agree, whatever is in the file.
  claim if succeeds { @accepts(word) == not result.is_empty() }
  claim every lexicon: Lexicon {
    if @holds(lexicon) {
      succeeds and every reading: Reading {
        result.has(reading) == reading.is_true(lexicon, @same.key_of(word))
      }
    }
  }

  key = @same.key(word)
  notes = @notes(key)
  var readings = List<Reading>()
  for done, note in notes {
    invariant readings.is_empty() == every i in 0..done { notes[i] is :stem(_, _) }
    invariant every lexicon: Lexicon {
      every reading: Reading {
        if @holds(lexicon) {
          readings.has(reading)
            == any i in 0..done { notes[i].fact(key).supports(reading, lexicon, key) }
        }
      }
    }

    readings.append(@note_readings(key, note))
  }

  prove every lexicon: Lexicon {
    every reading: Reading {
      if @holds(lexicon) { readings.has(reading) == reading.is_true(lexicon, key) }
    }
  } by {
    prove every note in notes { note.fact(key).is_true(lexicon, key) }
    prove readings.has(reading) == is_supported(lexicon, key, reading)
    facts_cover_readings(lexicon, key, reading)
  }

  without_repeats(readings)  // A class may have the same ending twice.
}

fn without_repeats(readings: [Reading]) -> List<Reading> {
  claim result.all_distinct(reading => reading), result.is_empty() == readings.is_empty()
  claim every reading: Reading { result.has(reading) == readings.has(reading) }

  Set.of(readings).keys()
}

// The word as the teacher's files give it, if it's accepted.
pub fn Dictionary.spelling(self, word: [Char]) -> List<Char>? fails Damaged {
  claim every lexicon: Lexicon {
    if @holds(lexicon) {
      succeeds
        and (result is not none) == lexicon.has_key(@same.key_of(word))
        and if result is some(found) {
          lexicon.has_word(found) and @same.key_of(found) == @same.key_of(word)
        }
    }
  }

  @readings(word).first()?.spelling
}

fn Dictionary.note_readings(self, key: [Char], note: Note) -> List<Reading> fails Damaged {
  claim if succeeds { result.is_empty() == (note is :stem(_, _)) }
  claim every lexicon: Lexicon {
    if @holds(lexicon) and note.fact(key).is_true(lexicon, key) {
      succeeds and every reading: Reading {
        result.has(reading) == note.fact(key).supports(reading, lexicon, key)
      }
    }
  }

  match note {
    :listed(spelling) => [Reading { spelling: spelling else key, origin: :listed }]
    :form(class, ending, cut, rest) => {
      shared = key.slice(0, key.size - cut) else fail Damaged {}
      readings = @form_readings(key, shared + rest, class, ending)
      if readings.is_empty() { fail Damaged {} }
      readings
    }
    :stem(_, _) => []
  }
}

// Makes the form again, from each spelling that the teacher gave for its stem.
fn Dictionary.form_readings(
  self,
  key: [Char],
  stem_key: [Char],
  class_index: Size,
  ending_index: Size,
) -> List<Reading> fails Damaged {
  spec fact = Fact.form(class_index, ending_index, stem_key)
  claim every lexicon: Lexicon {
    if @holds(lexicon) and fact.is_true(lexicon, key) {
      succeeds
        and not result.is_empty()
        and every reading: Reading { result.has(reading) == fact.supports(reading, lexicon, key) }
    }
  }

  class = @classes.get(class_index) else fail Damaged {}
  ending = class.endings.get(ending_index) else fail Damaged {}
  stems = @stems(stem_key, class_index)
  var readings = List<Reading>()
  for done, stem in stems {
    invariant every reading: Reading {
      readings.has(reading)
        == (@same.key_of(reading.spelling) == key
          and any i in 0..done { reading.is_made(stems[i], class.name, ending, @same) })
    }

    invariant every i in 0..done {
      if ending.form_of(stems[i], @same) is some(made) and @same.key_of(made) == key {
        not readings.is_empty()
      }
    }

    // Two spellings of one stem make different forms if the change cuts into where they differ.
    if ending.form(stem, @same) is some(spelling) and @same.key(spelling) == key {
      readings.push(Reading { spelling, origin: :made(stem, class.name, ending) })
    }
  }

  prove every lexicon: Lexicon {
    if @holds(lexicon) and fact.is_true(lexicon, key) {
      not readings.is_empty() and every reading: Reading {
        readings.has(reading) == fact.supports(reading, lexicon, key)
      }
    }
  } by {
    prove @same == lexicon.same and @classes == lexicon.classes
    prove every stem in lexicon.stems {
      if fact.is_of_stem(lexicon, stem, key) { not readings.is_empty() }
    } by {
      prove Fact.stem(class_index, stem.spelling).is_true(lexicon, stem_key)
      prove stems.has(stem.spelling)
    }
  }

  readings
}

// The stems of a class that have this key, as the teacher spelled them.
fn Dictionary.stems(self, key: [Char], class: Size) -> List<List<Char>> fails Damaged {
  claim every lexicon: Lexicon {
    if @holds(lexicon) {
      succeeds and every stem: List<Char> {
        result.has(stem) == Fact.stem(class, stem).is_true(lexicon, key)
      }
    }
  }

  notes = @notes(key)
  var stems = List<List<Char>>()
  for done, note in notes {
    invariant every stem: List<Char> {
      stems.has(stem) == any i in 0..done { notes[i].fact(key) == Fact.stem(class, stem) }
    }

    if note is :stem(own_class, spelling) and own_class == class { stems.push(spelling else key) }
  }

  stems
}

fn Dictionary.notes(self, key: [Char]) -> List<Note> fails Damaged {
  claim every lexicon: Lexicon {
    if @holds(lexicon) {
      succeeds and every fact: Fact {
        fact.is_true(lexicon, key) == any note in result { note.fact(key) == fact }
      }
    }
  }

  @graph.notes(key).map(note => bytes.try_decode<Note>(note) else fail Damaged {})
}

// ## What's proved

// The dictionary has all that's in the lexicon, and nothing else. `compile.to_file` claims this.
pub spec fn Dictionary.holds(self, lexicon: Lexicon) -> Bool {
  opaque

  @same == lexicon.same
    and @classes == lexicon.classes
    and lexicon.is_spelled_with(@alphabet)
    and any nodes: List<Node> {
      any root: Size {
        packed.stores(@graph.bytes, @graph.root, nodes, root)
          and is_graph_of(nodes, root, lexicon)
          and graph.is_within(nodes, root, @max_word_size)
      }
    }
}

// The reading's spelling has this key, and it's listed, or made as it says from a stem and an
// ending of that stem's own class.
pub spec fn Reading.is_true(self, lexicon: Lexicon, key: [Char]) -> Bool {
  opaque

  lexicon.same.key_of(@spelling) == key and match @origin {
    :listed => lexicon.words.has(@spelling)
    :made(_, _, _) => any stem in lexicon.stems { @is_from(lexicon, stem) }
  }
}

spec fn Reading.is_from(self, lexicon: Lexicon, stem: Stem) -> Bool {
  class = lexicon.classes.get(stem.class) else return false
  any ending in class.endings { @is_made(stem.spelling, class.name, ending, lexicon.same) }
}

spec fn Reading.is_made(self, stem: [Char], class: Str, ending: Ending, same: Table) -> Bool {
  @origin is :made(own_stem, own_class, own_ending)
    and own_stem == stem
    and own_class == class
    and own_ending == ending
    and ending.form_of(own_stem, same) is some(form)
    and form == @spelling
}

// The header's alphabet and size, which suggestions rely on, leave out no word.
pub proof fn header_covers(dictionary: Dictionary, lexicon: Lexicon, word: List<Char>) {
  require dictionary.holds(lexicon), lexicon.has_key(dictionary.same.key_of(word))

  claim every letter in word { dictionary.alphabet.has(letter) }
  claim dictionary.same.key_of(word).size <= dictionary.max_word_size

  // Without these two steps, the search for the first claim is long.
  prove dictionary.same == lexicon.same and lexicon.is_spelled_with(dictionary.alphabet)
  prove declared.uses_only(word, dictionary.alphabet) by {
    unfold lexicon.is_spelled_with(dictionary.alphabet)
  }

  facts_cover_keys(lexicon, dictionary.same.key_of(word))
}

// Two words that differ only in which of a group's sequences they use get the same verdict.
pub proof fn declared_share_a_verdict(
  dictionary: Dictionary,
  group: Group,
  a: [Char],
  b: [Char],
  before: [Char],
  after: [Char],
) {
  require dictionary.same.groups.has(group), group.has(a), group.has(b)
  require before.size + max(a.size, b.size) + after.size <= Size.max_items()

  claim if dictionary.accepts(before + a + after) returns verdict {
    dictionary.accepts(before + b + after) == verdict
  }

  equivalence.declared_share_a_key(dictionary.same, group, a, b, before, after)
}
