part of suggestions

proof fn long_word_has_no_neighbours(
  dictionary: Dictionary,
  lexicon: Lexicon,
  skipped: [Char],
  word: [Char],
  spelling: [Char],
) {
  require dictionary.holds(lexicon), is_tried(lexicon.same, word, spelling)
  require every group in dictionary.same.groups { declared.is_even(group, skipped) }
  require tally(word, skipped) > dictionary.max_word_size + 1

  claim has_neighbours([], lexicon, spelling)

  same = dictionary.same
  prove same == lexicon.same
  equivalence.key_is_a_spelling(same, word)
  if spelling != word {
    equivalence.one_swap_keeps_key(same, same.key_of(word), spelling)
  }

  key_keeps_tally(same, skipped, word, spelling)
  prove every edited: List<Char> {
    every at in 0..spelling.size + 1 {
      if is_edit_at(spelling, edited, at) { not lexicon.has_key(same.key_of(edited)) }
    }
  } by {
    edit_removes_one_at_most(spelling, edited, at, skipped)
    key_keeps_tally(same, skipped, edited, same.key_of(edited))
    if lexicon.has_key(same.key_of(edited)) { header_covers(dictionary, lexicon, edited) }
  }
}

proof fn key_keeps_tally(same: Table, skipped: [Char], a: [Char], b: [Char]) {
  require every group in same.groups { declared.is_even(group, skipped) }
  require same.key_of(a) == same.key_of(b)

  claim tally(a, skipped) == tally(b, skipped)

  equivalence.keys_are_exact(same, a, b)
  declared.keeps_tally(same.groups, skipped, a, b)
}

proof fn edit_removes_one_at_most(word: [Char], edited: [Char], at: Int, skipped: [Char]) {
  require is_edit_at(word, edited, at)

  claim tally(edited, skipped) >= tally(word, skipped) - 1

  prove tally(word, skipped) == tally(word[..at], skipped) + tally(word[at..], skipped)
  prove tally(edited, skipped) == tally(word[..at], skipped) + tally(edited[at..], skipped)
}
