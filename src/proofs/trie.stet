part of trie

// The word's letters, in the order in which they're read.
spec fn Side.read(self, word: [Char]) -> [Char] {
  claim result.size == word.size

  match self {
    :start => word
    :end => word.reversed()
  }
}

// There's a root, and no node names a node or a sequence that isn't there.
spec fn are_sound(nodes: [Node], count: Int) -> Bool {
  nodes.size > 0 and every node in nodes {
    (every edge in node.edges { edge.target < nodes.size })
      and (every id in node.whole { id < count })
      and every id in node.longer { id < count }
  }
}

// The node that these letters lead to.
spec fn node_of(nodes: [Node], letters: [Char]) -> Int? {
  last = letters.last() else return 0
  parent = try nodes.get(try node_of(nodes, letters[..letters.size - 1]))
  try parent.child(last)
}

// The first `count` nodes on the way have the sequence as a longer one.
spec fn passes(nodes: [Node], letters: [Char], id: Int, count: Int) -> Bool {
  every done in 0..min(count, letters.size + 1) {
    node_of(nodes, letters[..done]) is some(here)
      and 0 <= here < nodes.size
      and nodes[here].longer.has(id)
  }
}

spec fn holds(nodes: [Node], letters: [Char], id: Int) -> Bool {
  opaque

  passes(nodes, letters, id, letters.size)
    and node_of(nodes, letters) is some(here)
    and 0 <= here < nodes.size
    and nodes[here].whole.has(id)
}

spec fn grows(nodes: [Node], grown: [Node]) -> Bool {
  nodes.size <= grown.size and every at, node in nodes {
    node.edges.is_prefix_of(grown[at].edges)
      and node.whole.is_prefix_of(grown[at].whole)
      and node.longer.is_prefix_of(grown[at].longer)
  }
}

proof fn reads_alike(side: Side, word: [Char], sequence: [Char]) {
  claim if side.has(word, sequence) { side.read(sequence).is_prefix_of(side.read(word)) }
}

proof fn growth_keeps_path(nodes: [Node], grown: [Node], letters: [Char], id: Int, count: Int) {
  require grows(nodes, grown), 0 <= count <= letters.size, passes(nodes, letters, id, count)
  require node_of(nodes, letters[..count]) is not none

  claim passes(grown, letters, id, count)
  claim node_of(grown, letters[..count]) == node_of(nodes, letters[..count])
}

proof fn growth_keeps_sequence(nodes: [Node], grown: [Node], letters: [Char], id: Int) {
  require grows(nodes, grown), holds(nodes, letters, id)

  claim holds(grown, letters, id)

  growth_keeps_path(nodes, grown, letters, id, letters.size)
}
