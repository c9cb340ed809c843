// A word graph in memory. Each word is a path of letters, and the node at its end holds that
// word's notes. Words share the nodes of a common beginning, as in a trie. They share a common
// ending too, because a node is stored only once. Its notes are part of what makes it that node, so
// two paths meet only if all that can follow them is the same.
part proofs/graph

// The graph doesn't look inside a note.
pub type NoteBytes = List<u8>

pub data Edge { letter: Char, target: Size }

pub data Node { notes: List<NoteBytes> = [], edges: List<Edge> = [] }

// Some words and their notes: all that can be reached from `node`, with `prefix` in front. The
// prefix gets nodes only when a merge needs them, which keeps the graph from filling with paths
// that are never used.
pub data Branch { prefix: List<Char>, node: Size }

// A node's id is its position, and never changes.
pub type Graph { nodes: Set<Node> = Set() }
  claim is_sound(@nodes.keys())

pub fn Graph.new() -> Graph { Graph {} }

pub fn Graph.node(self, id: Size) -> read Node {
  claim id < @all().size and result == @all()[id]

  @nodes.key_at(id)
}

// A branch of one word.
pub fn Graph.entry(edit self, take word: List<Char>, take note: NoteBytes) -> Branch {
  claim (old self).all().is_prefix_of(@all()), result.node < @all().size
  claim every w: List<Char> {
    every n: NoteBytes {
      branch_has(@all(), result, w, n) == (w == old word and n == old note)
    }
  }

  Branch { prefix: word, node: @share(Node { notes: [note] }) }
}

// One branch that has the words of all of these.
pub fn Graph.merge_all(edit self, take branches: List<Branch>) -> Branch {
  proved require every branch in branches { branch.node < @all().size }

  claim (old self).all().is_prefix_of(@all()), result.node < @all().size
  claim every w: List<Char> {
    every n: NoteBytes {
      branch_has(@all(), result, w, n) == some_has((old self).all(), old branches, w, n)
    }
  }

  if branches.is_empty() { return Branch { prefix: [], node: @share(Node {}) } }

  // Any order gives the same result, but neighbours in this one leave the fewest unused nodes.
  branches.sort_by(branch => branch.prefix[..])
  @merge_halves(branches)
}

// The node from which a branch's words are spelled in full.
pub fn Graph.root(edit self, branch: Branch) -> Size {
  proved require branch.node < @all().size

  claim result < @all().size
  claim every w: List<Char> {
    every n: NoteBytes {
      has(@all(), result, w, n) == branch_has((old self).all(), branch, w, n)
    }
  }

  @path(branch.prefix, branch.node)
}

// The size of the longest word that's spelled from `root`.
pub fn Graph.max_word_size(self, root: Size) -> Size {
  proved require root < @all().size

  claim is_within(@all(), root, result)

  var sizes = List<Size>()
  for id in 0..root + 1 {
    invariant sizes.size == id and every done in 0..id { is_within(@all(), done, sizes[done]) }

    var size: Size = 0
    edges = @node(id).edges
    for index, edge in edges {
      invariant every done in edges[..index] { sizes[done.target] < size }

      size = max(size, sizes[edge.target] + 1)
    }

    sizes.push(size)
  }

  sizes[root]
}

fn Graph.merge_halves(edit self, branches: [Branch]) -> Branch {
  require branches.size > 0
  proved require every branch in branches { branch.node < @all().size }

  claim (old self).all().is_prefix_of(@all()), result.node < @all().size
  claim every w: List<Char> {
    every n: NoteBytes {
      branch_has(@all(), result, w, n) == some_has((old self).all(), branches, w, n)
    }
  }

  if branches.size == 1 { return branches[0] }
  middle = branches.size / 2
  left = @merge_halves(branches[..middle])
  right = @merge_halves(branches[middle..])
  @merge(left, right)
}

fn Graph.merge(edit self, a: Branch, b: Branch) -> Branch {
  proved require a.node < @all().size, b.node < @all().size

  claim (old self).all().is_prefix_of(@all()), result.node < @all().size
  claim every w: List<Char> {
    every n: NoteBytes {
      branch_has(@all(), result, w, n)
        == (branch_has((old self).all(), a, w, n) or branch_has((old self).all(), b, w, n))
    }
  }

  prefix = a.prefix.common_prefix(b.prefix)
  rest_of_a = @path(a.prefix[prefix.size..], a.node)
  rest_of_b = @path(b.prefix[prefix.size..], b.node)
  Branch { prefix, node: @union(rest_of_a, rest_of_b) }
}

// A node from which `letters`, and nothing else, leads to `end`.
fn Graph.path(edit self, letters: [Char], end: Size) -> Size {
  proved require end < @all().size

  claim (old self).all().is_prefix_of(@all()), result < @all().size
  claim every w: List<Char> {
    every n: NoteBytes {
      has(@all(), result, w, n) == has_after((old self).all(), letters, end, w, n)
    }
  }

  var start = end
  for at, letter in reverse letters {
    invariant (old self).all().is_prefix_of(@all()) and start < @all().size
    invariant every w: List<Char> {
      every n: NoteBytes {
        has(@all(), start, w, n) == has_after((old self).all(), letters[at..], end, w, n)
      }
    }

    start = @share(Node { edges: [Edge { letter, target: start }] })
  }

  start
}

// A node that has the words of both. It recurses once for each letter that they have in common.
fn Graph.union(edit self, a: Size, b: Size) -> Size {
  proved require a < @all().size, b < @all().size

  claim (old self).all().is_prefix_of(@all()), result < @all().size
  claim every w: List<Char> {
    every n: NoteBytes {
      has(@all(), result, w, n)
        == (has((old self).all(), a, w, n) or has((old self).all(), b, w, n))
    }
  }

  if a == b { return a }

  var merged = copy @node(a)
  other = copy @node(b)
  for note in other.notes { merged.notes.push_unique(note) }
  for done, edge in other.edges {
    invariant (old self).all().is_prefix_of(@all()) and are_sound(merged.edges, @all().size)
    invariant every w: List<Char> {
      every n: NoteBytes {
        leads_to(@all(), merged.edges, w, n)
          == (leads_to((old self).all(), (old self).all()[a].edges, w, n)
            or leads_to((old self).all(), other.edges[..done], w, n))
      }
    }

    if merged.edges.find_where(own => own.letter == edge.letter) is some(at) {
      merged.edges[at].target = @union(merged.edges[at].target, edge.target)
    } else {
      merged.edges.push(edge)
    }
  }

  prove every n: NoteBytes {
    merged.notes.has(n) == ((old self).all()[a].notes.has(n) or other.notes.has(n))
  }

  @share(merged)
}

// Returns the node's id, and adds it if the graph has none like it. Its notes and edges are sorted
// first, so that the order they came in makes no difference.
fn Graph.share(edit self, take node: Node) -> Size {
  proved require are_sound(node.edges, @all().size)

  claim (old self).all().is_prefix_of(@all()), result < @all().size
  claim every w: List<Char> {
    every n: NoteBytes {
      has(@all(), result, w, n) == node_has((old self).all(), old node, w, n)
    }
  }

  node.notes.sort()
  node.edges.sort_by(edge => edge.letter)

  @find_or_add(node)
}

fn Graph.find_or_add(edit self, take node: Node) -> Size {
  proved require are_sound(node.edges, @all().size)

  claim (old self).all().is_prefix_of(@all()), result < @all().size and @all()[result] == old node

  if @nodes.position(node) is some(id) { return id }
  @nodes.put(node)
  @nodes.size - 1
}

// ## What's proved

pub spec fn Graph.all(self) -> [Node] {
  claim is_sound(result)

  @nodes.keys()
}

pub spec fn is_sound(nodes: [Node]) -> Bool {
  every id, node in nodes { are_sound(node.edges, id) }
}

// A node's edges lead to earlier nodes, and no two have the same letter.
pub spec fn are_sound(edges: [Edge], id: Int) -> Bool {
  every i, edge in edges {
    edge.target < id and every j in 0..i { edges[j].letter != edge.letter }
  }
}

// Whether `word` leads from node `id` to a node that has `note`.
pub spec fn has(nodes: [Node], id: Int, word: [Char], note: NoteBytes) -> Bool {
  decreases word.size

  if not 0 <= id < nodes.size { return false }
  if word.is_empty() { return nodes[id].notes.has(note) }
  any edge in nodes[id].edges {
    edge.letter == word[0] and has(nodes, edge.target, word[1..], note)
  }
}

pub spec fn is_within(nodes: [Node], id: Int, max_size: Int) -> Bool {
  every w: List<Char> {
    every n: NoteBytes {
      if has(nodes, id, w, n) { w.size <= max_size }
    }
  }
}

spec fn leads_to(nodes: [Node], edges: [Edge], word: [Char], note: NoteBytes) -> Bool {
  word.size > 0 and any edge in edges {
    edge.letter == word[0] and has(nodes, edge.target, word[1..], note)
  }
}

spec fn node_has(nodes: [Node], node: Node, word: [Char], note: NoteBytes) -> Bool {
  if word.is_empty() { node.notes.has(note) } else { leads_to(nodes, node.edges, word, note) }
}

spec fn has_after(nodes: [Node], prefix: [Char], id: Int, word: [Char], note: NoteBytes) -> Bool {
  prefix.is_prefix_of(word) and has(nodes, id, word[prefix.size..], note)
}

pub spec fn branch_has(nodes: [Node], branch: Branch, word: [Char], note: NoteBytes) -> Bool {
  has_after(nodes, branch.prefix, branch.node, word, note)
}

pub spec fn some_has(nodes: [Node], branches: [Branch], word: [Char], note: NoteBytes) -> Bool {
  any branch in branches { branch_has(nodes, branch, word, note) }
}
