part of graph

// Adding nodes doesn't change the words of those that were there.
proof fn growth_keeps_words(nodes: [Node], grown: [Node], id: Int, word: [Char], note: NoteBytes) {
  about has(grown, id, word, note), nodes.is_prefix_of(grown)

  require is_sound(nodes), nodes.is_prefix_of(grown), 0 <= id < nodes.size
  decreases word.size

  claim has(grown, id, word, note) == has(nodes, id, word, note)

  if word.size > 0 {
    prove every edge in nodes[id].edges {
      has(grown, edge.target, word[1..], note) == has(nodes, edge.target, word[1..], note)
    } by {
      growth_keeps_words(nodes, grown, edge.target, word[1..], note)
    }
  }
}
