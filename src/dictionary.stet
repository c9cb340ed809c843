// A packed dictionary, and what it says about a word. Its file is:
//
//   magic, varint size of the header, header, the graph (see packed.stet), CRC-32 of all those
import bytes { Bytes }
import crc
import cursor
import ./equivalence { Group, Table }
import ./lexicon { Class, Ending }
import ./packed { Damaged, Packed }

const magic = "spellpack 1\n"
const checksum_size = 4

pub data Header {
  groups: List<Group>,
  classes: List<Class>,
  alphabet: List<Char>,
  max_word_size: Size,
  root: Size,
}

Header is Bytes { is_saved = true }

// What the graph holds at the end of a key. A note has as little of its word in it as it can, since
// only words with equal notes can share an ending. So a `spelling`, which is the teacher's, is left
// out if it's the key itself.
pub type Note =
  | listed(spelling: List<Char>?)
  // To get the stem's key, cut that many characters from this one, and add `rest`.
  | form(class: Size, ending: Size, cut: Size, rest: List<Char>)
  | stem(class: Size, spelling: List<Char>?)

pub Note is Bytes { is_saved = true }

pub type Dictionary {
  pub readonly same: Table,
  pub readonly alphabet: List<Char>,
  pub readonly max_word_size: Size,
  classes: List<Class>,
  graph: Packed,
}

// A reason why a word is accepted. `spelling` is the word as the teacher's files give it.
pub data Reading { spelling: List<Char>, origin: Origin }

pub type Origin = listed | made(stem: List<Char>, class: Text, ending: Ending)

pub data NotADictionary {}

NotADictionary is Shown {
  fn text(self) -> Text {
    "the first file isn't a dictionary; make one with spellpack pack"
  }
}

pub fn file_bytes(header: Header, graph: [u8]) -> List<u8> {
  var file = copy magic.bytes
  cursor.put_length_prefixed(edit file, bytes.encode(header))
  file.extend(graph)
  file.put_le32(crc.crc32(0, file))
  file
}

// Only the header is decoded. The graph stays where it is, in `file`.
pub fn Dictionary.open(file: [u8]) -> Dictionary fails NotADictionary | Damaged {
  if not file.starts_with(magic) { fail NotADictionary {} }
  checked = file[..file.size - checksum_size]
  if file.le32(checked.size) != crc.crc32(0, checked) { fail Damaged {} }

  var input = cursor.new(checked.strip_prefix(magic) else fail Damaged {})
  header_bytes = input.length_prefixed() catch _ { fail Damaged {} }
  header = bytes.try_decode<Header>(header_bytes) else fail Damaged {}
  same = Table.of(header.groups) catch _ { fail Damaged {} }
  Dictionary {
    same,
    alphabet: header.alphabet,
    max_word_size: header.max_word_size,
    classes: header.classes,
    graph: Packed { bytes: input.rest, root: header.root },
  }
}

pub fn Dictionary.accepts(self, word: [Char]) -> Bool fails Damaged {
  @notes(@same.key(word)).any(note => note is :listed(_) | :form(_, _, _, _))
}

// Every way in which the word is listed or made.
pub fn Dictionary.readings(self, word: [Char]) -> List<Reading> fails Damaged {
  key = @same.key(word)
  var readings = List<Reading>()
  for note in @notes(key) {
    match note {
      :listed(spelling) => readings.push(Reading { spelling: spelling else key, origin: :listed })
      :form(class, ending, cut, rest) => {
        shared = key.slice(0, key.size - cut) else fail Damaged {}
        readings.append(@form_readings(key, shared + rest, class, ending))
      }
      :stem(_, _) => {}
    }
  }

  readings
}

// Makes the form again, from each spelling that the teacher gave for its stem.
fn Dictionary.form_readings(
  self,
  key: [Char],
  stem_key: [Char],
  class_index: Size,
  ending_index: Size,
) -> List<Reading> fails Damaged {
  class = @classes.get(class_index) else fail Damaged {}
  ending = class.endings.get(ending_index) else fail Damaged {}
  var readings = List<Reading>()
  for note in @notes(stem_key) {
    :stem(stem_class, stem_spelling) = note else continue
    if stem_class != class_index { continue }

    // Two spellings of one stem make different forms if the change cuts into where they differ.
    stem = stem_spelling else stem_key
    if ending.attach(stem, @same) is some(spelling) and @same.key(spelling) == key {
      readings.push(Reading { spelling, origin: :made(stem, class.name, ending) })
    }
  }

  readings
}

fn Dictionary.notes(self, key: [Char]) -> List<Note> fails Damaged {
  @graph.notes(key).map(note => bytes.try_decode<Note>(note) else fail Damaged {})
}
