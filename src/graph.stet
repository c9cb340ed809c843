// A word graph in memory. Each word is a path of letters, and the node at its end holds that
// word's notes. Words share the nodes of a common beginning, as in a trie. They share a common
// ending too, because a node is stored only once. Its notes are part of what makes it that node, so
// two paths meet only if all that can follow them is the same.

// The graph doesn't look inside a note.
pub type Note = List<u8>

pub data Edge { letter: Char, target: Size }

// Notes and edges are kept in order, so that equal nodes are seen to be equal.
pub data Node { notes: List<Note> = [], edges: List<Edge> = [] }

// Some words and their notes: all that can be reached from `node`, with `prefix` in front. The
// prefix gets nodes only when a merge needs them, which keeps the graph from filling with paths
// that are never used.
pub data Branch { prefix: List<Char>, node: Size }

// A node's id is its position, and never changes. Edges lead only to earlier nodes.
pub type Graph { nodes: Set<Node> = Set() }

pub fn Graph.new() -> Graph { Graph {} }

pub fn Graph.node(self, id: Size) -> read Node { @nodes.key_at(id) }

// A branch of one word.
pub fn Graph.entry(edit self, take word: List<Char>, take note: Note) -> Branch {
  Branch { prefix: word, node: @share(Node { notes: [note] }) }
}

// One branch that has the words of all of these.
pub fn Graph.merge_all(edit self, take branches: List<Branch>) -> Branch {
  if branches.is_empty() { return Branch { prefix: [], node: @share(Node {}) } }

  // Any order gives the same result, but neighbours in this one leave the fewest unused nodes.
  branches.sort_by(branch => branch.prefix[..])
  @merge_halves(branches)
}

// The node from which a branch's words are spelled in full.
pub fn Graph.root(edit self, branch: Branch) -> Size { @path(branch.prefix, branch.node) }

fn Graph.merge_halves(edit self, branches: [Branch]) -> Branch {
  require branches.size > 0

  if branches.size == 1 { return branches[0] }
  middle = branches.size / 2
  left = @merge_halves(branches[..middle])
  right = @merge_halves(branches[middle..])
  @merge(left, right)
}

fn Graph.merge(edit self, a: Branch, b: Branch) -> Branch {
  prefix = a.prefix.common_prefix(b.prefix)
  rest_of_a = @path(a.prefix[prefix.size..], a.node)
  rest_of_b = @path(b.prefix[prefix.size..], b.node)
  Branch { prefix, node: @union(rest_of_a, rest_of_b) }
}

// A node from which `letters`, and nothing else, leads to `end`.
fn Graph.path(edit self, letters: [Char], end: Size) -> Size {
  var start = end
  for letter in reverse letters {
    start = @share(Node { edges: [Edge { letter, target: start }] })
  }

  start
}

// A node that has the words of both. It recurses once for each letter that they have in common.
fn Graph.union(edit self, a: Size, b: Size) -> Size {
  if a == b { return a }

  var merged = copy @node(a)
  other = copy @node(b)
  for note in other.notes { merged.notes.push_unique(note) }
  for edge in other.edges {
    if merged.edges.find_where(own => own.letter == edge.letter) is some(at) {
      merged.edges[at].target = @union(merged.edges[at].target, edge.target)
    } else {
      merged.edges.push(edge)
    }
  }

  merged.notes.sort()
  merged.edges.sort_by(edge => edge.letter)
  @share(merged)
}

// Returns the node's id, and adds it if the graph has none like it.
fn Graph.share(edit self, take node: Node) -> Size {
  if @nodes.position(node) is some(id) { return id }
  @nodes.put(node)
  @nodes.size - 1
}
