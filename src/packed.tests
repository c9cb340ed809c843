import ./generators { Letters, chars }

fn packed_bytes(entries: [(List<Char>, NoteBytes)]) -> (List<u8>, Size) {
  var graph = Graph()
  branches = entries.map(((word, note)) => graph.entry(word, note))
  all = graph.merge_all(branches)
  root = graph.root(all)
  pack(graph, root)
}

test "the format, worked by hand" {
  (bytes, root) = packed_bytes([("കല".char_list(), [7]), ("മല".char_list(), [7])])
  expect bytes[..4] == [1, 2, 1, 7]              // The end of both words.
  expect bytes[4..root] == [2, 0x32, 4]          // ല
  expect bytes[root..] == [4, 0x15, 3, 0x2e, 3]  // ക and മ
}

test "a link takes as many bytes as its distance needs" {
  (note_size, link_size) = each((100, 1), (200, 2), (20_000, 3))
  note = List.filled(note_size, u8(0))
  (bytes, root) = packed_bytes([(['ക'], note)])
  expect bytes.size - root == 2 + link_size
  expect Packed { bytes, root }.notes(['ക']) == [note]
}

test "a search finds a word's own notes" (drawn: List<(Letters, NoteBytes)>, other: Letters) {
  (bytes, root) = packed_bytes(drawn.map(((letters, note)) => (chars(letters), note)))
  for word in drawn.map(entry => entry.0) + [other] {
    expected = Set.of(drawn.filter(entry => entry.0 == word).map(entry => entry.1))
    expect Packed { bytes, root }.notes(chars(word)) == expected.keys().sorted()
  }
}

test "a root, a link or a note that's outside the bytes" {
  expect Packed { bytes: [0], root: each(1, 2) }.notes([]) fails Damaged {}
  expect Packed { bytes: [2, 0x15, 1], root: 0 }.notes(['ക']) fails Damaged {}
  expect Packed { bytes: [1, 2, 5, 0], root: 0 }.notes([]) fails Damaged {}
}
