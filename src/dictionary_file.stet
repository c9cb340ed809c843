// The layout of a dictionary's file:
//
//   magic, varint size of the header, header, the graph (see packed.stet), CRC-32 of all those
import bytes { Bytes }
import crc
import cursor
import ./equivalence { Group }
import ./habits { Habit }
import ./lexicon { Class }
import ./packed { Damaged }

pub const magic = "spellpack 1\n"
pub const checksum_size = 4

pub data Header {
  groups: List<Group>,
  classes: List<Class>,
  alphabet: List<Char>,
  max_word_size: Size,
  root: Size,
  habits: List<Habit> = [],
}

Header is Bytes { is_saved = true }

pub data NotADictionary {}

NotADictionary is Shown {
  fn text(self) -> Text {
    "the first file isn't a dictionary; make one with spellpack pack"
  }
}

pub fn join(header: Header, graph: [u8]) -> List<u8> {
  claim split(result) == (header, graph)

  var file = copy magic.bytes
  cursor.put_length_prefixed(edit file, bytes.encode(header))
  file.extend(graph)
  file.put_le32(crc.crc32(0, file))
  file
}

pub fn split(file: [u8]) -> (Header, [u8]) fails NotADictionary | Damaged {
  if not file.starts_with(magic) { fail NotADictionary {} }
  checked = file[..file.size - checksum_size]
  if file.le32(checked.size) != crc.crc32(0, checked) { fail Damaged {} }

  var input = cursor.new(checked.strip_prefix(magic) else fail Damaged {})
  header_bytes = input.length_prefixed() catch _ { fail Damaged {} }
  header = bytes.try_decode<Header>(header_bytes) else fail Damaged {}
  (header, input.rest)
}
