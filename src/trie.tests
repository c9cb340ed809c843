import ./generators { Letters, chars }

test "a trie finds just what trying each sequence would" (drawn: List<Letters>, side: Side) {
  sequences = drawn.map(chars)
  var trie = Trie(side)
  for sequence in sequences { trie.add(sequence) }

  for word in generators.words_up_to(4) {
    var within = List<Size>(), beyond = List<Size>()
    for id, sequence in sequences {
      if side.has(word, sequence) {
        within.push(id)
      } else if side.has(sequence, word) {
        beyond.push(id)
      }
    }

    expect trie.within(word).sorted() == within and trie.first_within(word) == within.first()
    expect trie.beyond(word) == beyond
  }
}
