// A word graph as bytes, which are searched without being unpacked.
//
// Each node comes after the nodes that it links to, and every number is a varint (LEB128):
//
//   node  = 2 * edge count + (1 if it has notes), [size of the notes, note...], edge...
//   note  = size, bytes
//   edge  = letter code, distance back from the start of this node to the start of the target
part proofs/packed

import cursor
import leb128
import ./graph { Graph, Node, NoteBytes, are_sound, has }

// `root` is the offset at which every search starts.
pub data Packed { bytes: [u8], root: Size }

// The bytes aren't a graph.
pub data Damaged {}

Damaged is Shown {
  fn text(self) -> Text { "the dictionary is damaged; copy it or pack it again" }
}

// Returns the bytes of all that can be reached from `root`, and root's offset in them.
pub fn pack(graph: Graph, root: Size) -> (List<u8>, Size) {
  proved require root < graph.all().size

  claim stores(result.0, result.1, graph.all(), root)

  is_used = used_nodes(graph, root)
  var bytes = List<u8>(), offsets = List<Size>()
  for id in 0..root + 1 {
    invariant offsets.size == id

    // So whatever this node links to has been written already.
    invariant every done in 0..id {
      if is_used[done] { stores(bytes, offsets[done], graph.all(), done) }
    }

    start = bytes.size
    if is_used[id] {
      node = graph.node(id)
      links =
        node.edges.map(edge => Link { letter: edge.letter, distance: start - offsets[edge.target] })
      spec before = bytes
      put_node(edit bytes, node.notes, links)
      prove every done in 0..id {
        if is_used[done] { stores(bytes, offsets[done], graph.all(), done) }
      } by {
        appending_keeps_nodes(before, bytes, offsets[done], graph.all(), done)
      }
    }

    offsets.push(start)
  }

  (bytes, offsets[root])
}

// The notes of a word, which are none if the graph doesn't have it.
pub fn Packed.notes(self, word: [Char]) -> List<NoteBytes> fails Damaged {
  claim every nodes: List<Node> {
    every id: Size {
      if stores(@bytes, @root, nodes, id) {
        succeeds and every n: NoteBytes { result.has(n) == has(nodes, id, word, n) }
      }
    }
  }

  @search(word) catch _ { fail Damaged {} }
}

data Link { letter: Char, distance: Size }

// Moves the Malayalam block, U+0D00 to U+0D7F, to the codes that take one byte.
fn letter_code(letter: Char) -> u64 {
  claim (result ^ 0xd00) == u64(u32(letter))

  u64(u32(letter)) ^ 0xd00
}

// ## Writing

// Merging leaves nodes behind that nothing links to.
fn used_nodes(graph: Graph, root: Size) -> List<Bool> {
  claim result.size == root + 1 and result[root]
  claim every id in 0..root + 1 {
    if result[id] {
      id < graph.all().size and every edge in graph.all()[id].edges { result[edge.target] }
    }
  }

  var is_used = List.filled(root + 1, false)
  is_used[root] = true
  for id in reverse 0..root + 1 {
    if not is_used[id] { continue }
    for edge in graph.node(id).edges { is_used[edge.target] = true }
  }

  is_used
}

fn put_node(edit out: List<u8>, notes: [NoteBytes], links: [Link]) {
  claim out == old out + node_bytes(notes, links)

  leb128.put(edit out, u64(2 * links.size + Int(notes.size > 0)))
  if notes.size > 0 { cursor.put_length_prefixed(edit out, pack_notes(notes)) }
  spec head = out
  for done, link in links {
    invariant out == head + links[..done].flat_map(link_bytes)

    leb128.put(edit out, letter_code(link.letter))
    leb128.put(edit out, u64(link.distance))
  }
}

fn pack_notes(notes: [NoteBytes]) -> List<u8> {
  claim result == notes.flat_map(sized)

  var out = List<u8>()
  for note in notes { cursor.put_length_prefixed(edit out, note) }
  out
}

// ## Reading

// A node as it lies in the bytes. `edges` runs on past the end of the node.
data NodeView { notes: [u8], edge_count: Size, edges: [u8] }

fn Packed.search(self, word: [Char]) -> List<NoteBytes> {
  claim every nodes: List<Node> {
    every id: Size {
      if stores(@bytes, @root, nodes, id) {
        succeeds and every n: NoteBytes { result.has(n) == has(nodes, id, word, n) }
      }
    }
  }

  var at = @root
  for done, letter in word {
    invariant every nodes: List<Node> {
      every id: Size {
        if stores(@bytes, @root, nodes, id) {
          any here: Size {
            stores(@bytes, at, nodes, here) and every n: NoteBytes {
              has(nodes, id, word, n) == has(nodes, here, word[done..], n)
            }
          }
        }
      }
    }

    at = follow(@bytes, at, letter) else return []
  }

  unpack_notes(view_node(@bytes, at).notes)
}

// The offset of the node that `letter` leads to.
fn follow(bytes: [u8], at: Size, letter: Char) -> Size? {
  claim every nodes: List<Node> {
    every id: Size {
      if stores(bytes, at, nodes, id) {
        succeeds
          and (result is none) == (every edge in nodes[id].edges { edge.letter != letter })
          and every edge in nodes[id].edges {
            if edge.letter == letter {
              result is some(next) and stores(bytes, next, nodes, edge.target)
            }
          }
      }
    }
  }

  distance = try view_node(bytes, at).link(letter)
  Size.of(at - distance) else fail Damaged {}
}

fn view_node(bytes: [u8], at: Size) -> NodeView {
  claim every all: List<NoteBytes> {
    every links: List<Link> {
      if at <= bytes.size and node_bytes(all, links).is_prefix_of(bytes[at..]) {
        succeeds and result.notes == all.flat_map(sized) and result.has_links(links)
      }
    }
  }

  var input = cursor.new(bytes.slice(at, bytes.size) else fail Damaged {})
  head = input.varint_size()
  notes = if head % 2 == 1 { input.length_prefixed() } else { bytes[..0] }
  NodeView { notes, edge_count: head / 2, edges: input.rest }
}

// How far back the node is that `letter` leads to.
fn NodeView.link(self, letter: Char) -> Size? {
  claim every links: List<Link> {
    if @has_links(links) {
      succeeds
        and if result is some(distance) {
          links.has(Link { letter, distance })
        } else {
          every link in links { link.letter != letter }
        }
    }
  }

  var input = cursor.new(@edges)
  for done in 0..@edge_count {
    invariant every links: List<Link> {
      if @has_links(links) {
        links[done..].flat_map(link_bytes).is_prefix_of(input.rest)
          and every link in links[..done] { link.letter != letter }
      }
    }

    (code, distance) = read_link(edit input)
    if code == letter_code(letter) { return distance }
  }

  none
}

fn read_link(edit input: cursor.Cursor) -> (u64, Size) {
  claim every link: Link {
    if link_bytes(link).is_prefix_of(old input.rest) {
      succeeds
        and result == (letter_code(link.letter), link.distance)
        and old input.rest == link_bytes(link) + input.rest
    }
  }

  code = input.varint()
  (code, input.varint_size())
}

fn unpack_notes(bytes: [u8]) -> List<NoteBytes> {
  claim every all: List<NoteBytes> {
    if bytes == all.flat_map(sized) { succeeds and result == all }
  }

  var input = cursor.new(bytes), notes = List<NoteBytes>()
  while not input.is_at_end() {
    invariant every all: List<NoteBytes> {
      if bytes == all.flat_map(sized) {
        notes.is_prefix_of(all) and input.rest == all[notes.size..].flat_map(sized)
      }
    }

    notes.push(input.length_prefixed())
  }

  notes
}

// ## What's proved

spec fn sized(bytes: List<u8>) -> List<u8> { leb128.encoding(bytes.size) + bytes }

spec fn link_bytes(link: Link) -> List<u8> {
  leb128.encoding(Int(letter_code(link.letter))) + leb128.encoding(link.distance)
}

spec fn node_bytes(notes: [NoteBytes], links: [Link]) -> List<u8> {
  head = leb128.encoding(2 * links.size + Int(notes.size > 0))
  head
    + (if notes.size > 0 { sized(notes.flat_map(sized)) } else { [] })
    + links.flat_map(link_bytes)
}

spec fn NodeView.has_links(self, links: [Link]) -> Bool {
  @edge_count == links.size and links.flat_map(link_bytes).is_prefix_of(@edges)
}

// Node `id` is written at offset `at`, and each of its links leads to where its target is written.
pub spec fn stores(bytes: [u8], at: Int, nodes: [Node], id: Int) -> Bool {
  decreases id

  if not (0 <= at <= bytes.size and 0 <= id < nodes.size and are_sound(nodes[id].edges, id)) {
    return false
  }

  edges = nodes[id].edges
  any links: List<Link> {
    links.size == edges.size
      and node_bytes(nodes[id].notes, links).is_prefix_of(bytes[at..])
      and every i in 0..edges.size {
        links[i].letter == edges[i].letter
          and stores(bytes, at - links[i].distance, nodes, edges[i].target)
      }
  }
}
