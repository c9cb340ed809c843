// Finds which of many sequences a word begins or ends with, in a time that doesn't grow with their
// number. A table may have thousands, and they're looked for at every letter.

// The side of a word from which it's read.
pub type Side = start | end

// A sequence's id is the number of those that were added before it.
pub type Trie {
  pub readonly side: Side,
  pub readonly sequences: List<List<Char>>,
  nodes: List<Node>,
}
  claim are_linked(@nodes)
  claim every id, sequence in @sequences { holds(@nodes, @side.read(sequence), id) }

// It's reached by reading some letters. `whole` has the sequences that are just those letters, and
// `longer` the ones that go on.
data Node { edges: List<Edge> = [], whole: List<Size> = [], longer: List<Size> = [] }

data Edge { letter: Char, target: Size }

pub fn Trie.new(side: Side) -> Trie {
  claim result.side == side and result.sequences.is_empty()

  Trie { side, sequences: [], nodes: [Node {}] }
}

pub fn Trie.of(side: Side, sequences: [List<Char>]) -> Trie {
  claim result.side == side and result.sequences == sequences

  var trie = Trie(side)
  for sequence in sequences { trie.add(sequence) }
  trie
}

pub fn Trie.add(edit self, sequence: [Char]) {
  claim @side == old @side and @sequences == old @sequences + [sequence]

  var here: Size = 0
  for done in 0..sequence.size {
    @nodes[here].longer.push(@sequences.size)
    here = find_or_add_child(edit @nodes, here, @side.letter(sequence, done))
  }

  @nodes[here].whole.push(@sequences.size)
  @sequences.push(sequence)
}

// The sequences that the word has at that side.
pub fn Trie.within(self, word: [Char]) -> List<Size> {
  claim every id: Size {
    result.has(id) == (id < @sequences.size and @side.has(word, @sequences[id]))
  }

  var found = List<Size>(), here: Size = 0
  for done in 0..word.size + 1 {
    for id in @nodes[here].whole {
      if @side.has(word, @sequences[id]) { found.push(id) }
    }

    if done == word.size { break }
    here = @nodes[here].child(@side.letter(word, done)) else break
  }

  found
}

// The earliest of those.
pub fn Trie.first_within(self, word: [Char]) -> Size? {
  claim result == @sequences.find_where(sequence => @side.has(word, sequence))

  @within(word).min()
}

// The longer sequences that have the word at that side.
pub fn Trie.beyond(self, word: [Char]) -> [Size] {
  claim every id, sequence in @sequences {
    if sequence.size > word.size and @side.has(sequence, word) { result.has(id) }
  }

  var here: Size = 0
  for done in 0..word.size {
    here = @nodes[here].child(@side.letter(word, done)) else return []
  }

  @nodes[here].longer
}

pub fn Side.has(self, word: [Char], sequence: [Char]) -> Bool {
  match self {
    :start => word.starts_with(sequence)
    :end => word.ends_with(sequence)
  }
}

fn Side.letter(self, word: [Char], done: Size) -> Char {
  match self {
    :start => word[done]
    :end => word[word.size - 1 - done]
  }
}

fn Node.child(self, letter: Char) -> Size? {
  @edges.first_where(edge => edge.letter == letter)?.target
}

fn find_or_add_child(edit nodes: List<Node>, parent: Size, letter: Char) -> Size {
  if nodes[parent].child(letter) is some(child) { return child }
  nodes[parent].edges.push(Edge { letter, target: nodes.size })
  nodes.push(Node {})
  nodes.size - 1
}

// ## What's proved

spec fn Side.read(self, word: [Char]) -> [Char] {
  match self {
    :start => word
    :end => word.reversed()
  }
}

spec fn are_linked(nodes: [Node]) -> Bool {
  nodes.size > 0 and every node in nodes {
    every edge in node.edges { edge.target < nodes.size }
  }
}

// The node that these letters lead to.
spec fn node_of(nodes: [Node], letters: [Char]) -> Int? {
  last = letters.last() else return 0
  parent = try nodes.get(try node_of(nodes, letters[..letters.size - 1]))
  try parent.child(last)
}

spec fn holds(nodes: [Node], letters: [Char], id: Int) -> Bool {
  every done in 0..letters.size + 1 {
    node_of(nodes, letters[..done]) is some(here)
      and 0 <= here < nodes.size
      and if done == letters.size { nodes[here].whole.has(id) } else { nodes[here].longer.has(id) }
  }
}
