// A word graph as bytes, which are searched without being unpacked.
//
// Each node comes after the nodes that it links to, and every number is a varint (LEB128):
//
//   node  = 2 * edge count + (1 if it has notes), [size of the notes, note...], edge...
//   note  = size, bytes
//   edge  = letter code, distance back from the start of this node to the start of the target
import cursor { Cursor }
import leb128
import ./graph { Graph, Node, Note }

// `root` is the offset at which every search starts.
pub data Packed { bytes: [u8], root: Size }

// The bytes aren't a graph.
pub data Damaged {}

Damaged is Shown {
  fn text(self) -> Text { "the dictionary is damaged; copy it or pack it again" }
}

// Returns the bytes of all that can be reached from `root`, and root's offset in them.
pub fn pack(graph: Graph, root: Size) -> (List<u8>, Size) {
  is_used = used_nodes(graph, root)
  var bytes = List<u8>(), offsets = List<Size>()
  for id in 0..root + 1 {
    offsets.push(bytes.size)
    if is_used[id] { put_node(edit bytes, graph.node(id), offsets) }
  }

  (bytes, offsets[root])
}

// The notes of a word, which are none if the graph doesn't have it.
pub fn Packed.notes(self, word: [Char]) -> List<Note> fails Damaged {
  @search(word) catch _ { fail Damaged {} }
}

// Moves the Malayalam block, U+0D00 to U+0D7F, to the codes that take one byte.
fn letter_code(letter: Char) -> u64 { u64(u32(letter) ^ 0xd00) }

// ## Writing

// Merging leaves nodes behind that nothing links to.
fn used_nodes(graph: Graph, root: Size) -> List<Bool> {
  var is_used = List.filled(root + 1, false)
  is_used[root] = true
  for id in reverse 0..root + 1 {
    if not is_used[id] { continue }
    for edge in graph.node(id).edges { is_used[edge.target] = true }
  }

  is_used
}

fn put_node(edit out: List<u8>, node: Node, offsets: [Size]) {
  start = out.size
  has_notes = not node.notes.is_empty()
  leb128.put(edit out, u64(2 * node.edges.size + Int(has_notes)))
  if has_notes { cursor.put_length_prefixed(edit out, pack_notes(node.notes)) }
  for edge in node.edges {
    leb128.put(edit out, letter_code(edge.letter))
    leb128.put(edit out, u64(start - offsets[edge.target]))
  }
}

fn pack_notes(notes: [Note]) -> List<u8> {
  var out = List<u8>()
  for note in notes { cursor.put_length_prefixed(edit out, note) }
  out
}

// ## Reading

// A node as it lies in the bytes. `edges` runs on past the end of the node.
data NodeView { notes: [u8], edge_count: Size, edges: [u8] }

fn Packed.search(self, word: [Char]) -> List<Note> {
  var at = @root
  for letter in word {
    distance = view_node(@bytes, at).link(letter) else return []
    at = Size.of(at - distance) else fail Damaged {}
  }

  unpack_notes(view_node(@bytes, at).notes)
}

fn view_node(bytes: [u8], at: Size) -> NodeView {
  var input = cursor.new(bytes.slice(at, bytes.size) else fail Damaged {})
  head = input.varint_size()
  notes = if head % 2 == 1 { input.length_prefixed() } else { bytes[..0] }
  NodeView { notes, edge_count: head / 2, edges: input.rest }
}

// How far back the node is that `letter` leads to.
fn NodeView.link(self, letter: Char) -> Size? {
  var input = cursor.new(@edges)
  for _ in 0..@edge_count {
    code = input.varint()
    distance = input.varint_size()
    if code == letter_code(letter) { return distance }
  }

  none
}

fn unpack_notes(bytes: [u8]) -> List<Note> {
  var input = cursor.new(bytes), notes = List<Note>()
  while not input.is_at_end() { notes.push(input.length_prefixed()) }
  notes
}
