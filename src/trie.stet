// Finds which of many sequences a word begins or ends with, in a time that doesn't grow with their
// number. A table may have thousands, and they're looked for at every letter.
part proofs/trie

// The side of a word from which it's read.
pub type Side = start | end

// A sequence's id is the number of those that were added before it.
pub type Trie {
  pub readonly side: Side,
  pub readonly sequences: List<List<Char>>,
  nodes: List<Node>,
}
  claim are_sound(@nodes, @sequences.size)
  claim every id, sequence in @sequences { holds(@nodes, @side.read(sequence), id) }

// It's reached by reading some letters. `whole` has the sequences that are just those letters, and
// `longer` the ones that go on.
data Node { edges: List<Edge> = [], whole: List<Size> = [], longer: List<Size> = [] }

data Edge { letter: Char, target: Size }

pub fn Trie.new(side: Side) -> Trie {
  claim result.side == side and result.sequences.is_empty()

  Trie { side, sequences: [], nodes: [Node {}] }
}

pub fn Trie.add(edit self, sequence: [Char]) {
  claim @side == old @side and @sequences == old @sequences + [sequence]

  add_path(edit @nodes, @side, sequence, @sequences.size)
  prove every id, each in @sequences { holds(@nodes, @side.read(each), id) } by {
    growth_keeps_sequence(old @nodes, @nodes, @side.read(each), id)
  }

  @sequences.push(sequence)
}

// The sequences that the word has at that side.
pub fn Trie.within(self, word: [Char]) -> List<Size> {
  claim every id: Size {
    result.has(id) == (id < @sequences.size and @side.has(word, @sequences[id]))
  }

  var found = List<Size>(), here: Size = 0
  for done in 0..word.size + 1 {
    invariant if done <= word.size { node_of(@nodes, @side.read(word)[..done]) == here }
    invariant every id in found { id < @sequences.size and @side.has(word, @sequences[id]) }
    invariant every id, sequence in @sequences {
      if sequence.size < done and @side.has(word, sequence) { found.has(id) }
    }

    prove every id, sequence in @sequences {
      if @side.has(word, sequence) and sequence.size >= done {
        if sequence.size == done {
          @nodes[here].whole.has(id)
        } else {
          done < word.size and @nodes[here].child(@side.read(word)[done]) is not none
        }
      }
    } by {
      reads_alike(@side, word, sequence)
    }

    spec earlier = found
    whole = @nodes[here].whole
    for at, id in whole {
      invariant earlier.is_prefix_of(found)
      invariant every i in 0..at {
        if @side.has(word, @sequences[whole[i]]) { found.has(whole[i]) }
      }

      if @side.has(word, @sequences[id]) { found.push(id) }
    }

    if done == word.size { break }
    here = @nodes[here].child(@side.letter(word, done)) else break
  }

  found
}

// The earliest of those.
pub inline fn Trie.first_within(self, word: [Char]) -> Size? {
  claim result == @sequences.find_where(sequence => @side.has(word, sequence))

  // Most words fail on the first letter that's read, which is much quicker to test.
  root = @nodes[0]
  if word.size > 0 and root.whole.is_empty() and root.child(@side.letter(word, 0)) is none {
    // A sequence that the word has would be empty, or have a node for that letter.
    prove every id, sequence in @sequences { not @side.has(word, sequence) } by {
      reads_alike(@side, word, sequence)
      prove holds(@nodes, @side.read(sequence), id)
      if sequence.size > 0 { prove node_of(@nodes, @side.read(sequence)[..1]) is not none }
    }

    return none
  }

  @within(word).min()
}

// The longer sequences that have the word at that side.
pub fn Trie.beyond(self, word: [Char]) -> [Size] {
  claim every id in result { id < @sequences.size }
  claim every id, sequence in @sequences {
    if sequence.size > word.size and @side.has(sequence, word) { result.has(id) }
  }

  spec letters = @side.read(word)
  prove every id, sequence in @sequences {
    if sequence.size > word.size and @side.has(sequence, word) {
      passes(@nodes, letters, id, word.size + 1)
    }
  } by {
    reads_alike(@side, sequence, word)
  }

  var here: Size = 0
  for done in 0..word.size {
    invariant here < @nodes.size and node_of(@nodes, letters[..done]) == here

    here = @nodes[here].child(@side.letter(word, done)) else return []
  }

  @nodes[here].longer
}

pub fn Side.has(self, word: [Char], sequence: [Char]) -> Bool {
  match self {
    :start => word.starts_with(sequence)
    :end => word.ends_with(sequence)
  }
}

fn Side.letter(self, word: [Char], done: Size) -> Char {
  require done < word.size

  claim result == @read(word)[done]

  match self {
    :start => word[done]
    :end => word[word.size - 1 - done]
  }
}

fn Node.child(self, letter: Char) -> Size? {
  @edges.first_where(edge => edge.letter == letter)?.target
}

fn add_path(edit nodes: List<Node>, side: Side, sequence: [Char], id: Size) {
  proved require are_sound(nodes, id)

  claim are_sound(nodes, id + 1), grows(old nodes, nodes), holds(nodes, side.read(sequence), id)

  spec letters = side.read(sequence)
  var here: Size = 0
  for done in 0..sequence.size {
    invariant are_sound(nodes, id + 1) and grows(old nodes, nodes) and here < nodes.size
    invariant node_of(nodes, letters[..done]) == here and passes(nodes, letters, id, done)

    spec before = nodes
    nodes[here].longer.push(id)
    here = find_or_add_child(edit nodes, here, side.letter(sequence, done))
    proof growth_keeps_path(before, nodes, letters, id, done)  // The path so far stays as it was.
  }

  spec before = nodes
  nodes[here].whole.push(id)
  proof growth_keeps_path(before, nodes, letters, id, letters.size)
}

fn find_or_add_child(edit nodes: List<Node>, parent: Size, letter: Char) -> Size {
  require parent < nodes.size

  claim grows(old nodes, nodes), nodes[parent].child(letter) == result
  claim every count: Int {
    if are_sound(old nodes, count) { are_sound(nodes, count) and result < nodes.size }
  }

  if nodes[parent].child(letter) is some(child) { return child }
  nodes[parent].edges.push(Edge { letter, target: nodes.size })
  nodes.push(Node {})
  nodes.size - 1
}
