// A packed dictionary, and what it says about a word. Its file is:
//
//   magic, varint size of the header, header, the graph (see packed.stet), CRC-32 of all those
import bytes { Bytes }
import crc
import cursor
import ./equivalence { Group, Table }
import ./lexicon { Class, Ending }
import ./packed { Damaged, Packed }

const magic = "spellpack 1\n"
const checksum_size = 4

pub data Header {
  groups: List<Group>,
  classes: List<Class>,
  alphabet: List<Char>,
  max_word_size: Size,
  root: Size,
}

Header is Bytes { is_saved = true }

// What the graph holds at the end of a key. A note has as little of its word in it as it can, since
// only words with equal notes can share an ending. So a `spelling`, which is the teacher's, is left
// out if it's the key itself.
pub type Note =
  | listed(spelling: List<Char>?)
  // To get the stem's key, cut that many characters from this one, and add `rest`.
  | form(class: Size, ending: Size, cut: Size, rest: List<Char>)
  | stem(class: Size, spelling: List<Char>?)

pub Note is Bytes { is_saved = true }

pub fn Note.encode(self) -> List<u8> {
  claim if self is :stem(_, _) { marks_stem(result) } else { marks_word(result) }

  bytes.encode(self)
}

pub type Dictionary {
  pub readonly same: Table,
  pub readonly alphabet: List<Char>,
  pub readonly max_word_size: Size,
  classes: List<Class>,
  pub readonly graph: Packed,
}

// A reason why a word is accepted. `spelling` is the word as the teacher's files give it.
pub data Reading { spelling: List<Char>, origin: Origin }

pub type Origin = listed | made(stem: List<Char>, class: Text, ending: Ending)

pub data NotADictionary {}

NotADictionary is Shown {
  fn text(self) -> Text {
    "the first file isn't a dictionary; make one with spellpack pack"
  }
}

pub fn file_bytes(header: Header, graph: [u8]) -> List<u8> {
  claim split_file(result) == (header, graph)

  var file = copy magic.bytes
  cursor.put_length_prefixed(edit file, bytes.encode(header))
  file.extend(graph)
  file.put_le32(crc.crc32(0, file))
  file
}

pub fn split_file(file: [u8]) -> (Header, [u8]) fails NotADictionary | Damaged {
  if not file.starts_with(magic) { fail NotADictionary {} }
  checked = file[..file.size - checksum_size]
  if file.le32(checked.size) != crc.crc32(0, checked) { fail Damaged {} }

  var input = cursor.new(checked.strip_prefix(magic) else fail Damaged {})
  header_bytes = input.length_prefixed() catch _ { fail Damaged {} }
  header = bytes.try_decode<Header>(header_bytes) else fail Damaged {}
  (header, input.rest)
}

// Only the header is decoded. The graph stays where it is, in `file`.
pub fn Dictionary.open(file: [u8]) -> Dictionary fails NotADictionary | Damaged {
  (header, graph_bytes) = split_file(file)
  same = Table.of(header.groups) catch _ { fail Damaged {} }
  Dictionary {
    same,
    alphabet: header.alphabet,
    max_word_size: header.max_word_size,
    classes: header.classes,
    graph: Packed { bytes: graph_bytes, root: header.root },
  }
}

pub fn Dictionary.accepts(self, word: [Char]) -> Bool fails Damaged {
  claim if @graph.notes(@same.key(word)) returns found {
    if every note in found { marks_word(note) or marks_stem(note) } {
      succeeds
        and if result {
          any note in found { not marks_stem(note) }
        } else {
          every note in found { not marks_word(note) }
        }
    }
  }

  @notes(@same.key(word)).any(note => note is not :stem(_, _))
}

// Every way in which the word is listed or made.
pub fn Dictionary.readings(self, word: [Char]) -> List<Reading> fails Damaged {
  key = @same.key(word)
  var readings = List<Reading>()
  for note in @notes(key) {
    match note {
      :listed(spelling) => readings.push(Reading { spelling: spelling else key, origin: :listed })
      :form(class, ending, cut, rest) => {
        shared = key.slice(0, key.size - cut) else fail Damaged {}
        readings.append(@form_readings(key, shared + rest, class, ending))
      }
      :stem(_, _) => {}
    }
  }

  readings
}

// Makes the form again, from each spelling that the teacher gave for its stem.
fn Dictionary.form_readings(
  self,
  key: [Char],
  stem_key: [Char],
  class_index: Size,
  ending_index: Size,
) -> List<Reading> fails Damaged {
  class = @classes.get(class_index) else fail Damaged {}
  ending = class.endings.get(ending_index) else fail Damaged {}
  var readings = List<Reading>()
  for note in @notes(stem_key) {
    :stem(stem_class, stem_spelling) = note else continue
    if stem_class != class_index { continue }

    // Two spellings of one stem make different forms if the change cuts into where they differ.
    stem = stem_spelling else stem_key
    form = ending.attach(stem, @same) catch _ { fail Damaged {} }  // Packing would have failed too.
    if form is some(spelling) and @same.key(spelling) == key {
      readings.push(Reading { spelling, origin: :made(stem, class.name, ending) })
    }
  }

  readings
}

fn Dictionary.notes(self, key: [Char]) -> List<Note> fails Damaged {
  @graph.notes(key).map(note => bytes.try_decode<Note>(note) else fail Damaged {})
}

// ## What's proved

pub spec fn marks_word(saved: [u8]) -> Bool {
  any note: Note { bytes.spells(saved, note) and note is not :stem(_, _) }
}

pub spec fn marks_stem(saved: [u8]) -> Bool {
  any note: Note { bytes.spells(saved, note) and note is :stem(_, _) }
}

// Two words that differ only in which of a group's sequences they use get the same verdict.
pub proof fn declared_share_a_verdict(
  dictionary: Dictionary,
  group: Group,
  a: [Char],
  b: [Char],
  before: [Char],
  after: [Char],
) {
  require dictionary.same.groups.has(group), group.has(a), group.has(b)
  require before.size + max(a.size, b.size) + after.size <= Size.max_items()

  claim if dictionary.accepts(before + a + after) returns verdict {
    dictionary.accepts(before + b + after) == verdict
  }

  equivalence.declared_share_a_key(dictionary.same, group, a, b, before, after)
}
