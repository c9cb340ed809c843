part of suggestions

proof fn long_word_has_no_neighbours(
  dictionary: Dictionary,
  lexicon: Lexicon,
  skipped: [Char],
  word: [Char],
  spelling: [Char],
) {
  require dictionary.holds(lexicon), is_tried(lexicon.same, word, spelling)
  require every group in dictionary.same.groups { declared.is_even(group, skipped) }
  require tally(word, skipped) > dictionary.max_word_size + 1

  claim has_neighbours([], lexicon, spelling)

  same = dictionary.same
  equivalence.key_is_a_spelling(same, word)
  if spelling != word {
    equivalence.one_swap_keeps_key(same, same.key_of(word), spelling)
  }

  key_keeps_tally(same, skipped, word, spelling)
  prove every edited: List<Char> {
    every at in 0..spelling.size + 1 {
      if is_edit_at(spelling, edited, at) { not lexicon.has_key(same.key_of(edited)) }
    }
  } by {
    edit_removes_one_at_most(spelling, edited, at, skipped)
    key_keeps_tally(same, skipped, edited, same.key_of(edited))
    if lexicon.has_key(same.key_of(edited)) { header_covers(dictionary, lexicon, edited) }
  }
}

proof fn key_keeps_tally(same: Table, skipped: [Char], a: [Char], b: [Char]) {
  require every group in same.groups { declared.is_even(group, skipped) }
  require same.key_of(a) == same.key_of(b)

  claim tally(a, skipped) == tally(b, skipped)

  equivalence.keys_are_exact(same, a, b)
  declared.keeps_tally(same.groups, skipped, a, b)
}

proof fn edit_removes_one_at_most(word: [Char], edited: [Char], at: Int, skipped: [Char]) {
  require is_edit_at(word, edited, at)

  claim tally(edited, skipped) >= tally(word, skipped) - 1

  prove tally(word, skipped) == tally(word[..at], skipped) + tally(word[at..], skipped)
  prove tally(edited, skipped) == tally(word[..at], skipped) + tally(edited[at..], skipped)
}

proof fn simpler_surroundings(same: Table, before: [Char], middle: [Char], after: [Char]) {
  claim same.key_of(same.key_of(before) + middle + same.key_of(after))
    == same.key_of(before + middle + after)

  equivalence.key_is_a_spelling(same, before)
  equivalence.same_in_any_word(same, [], same.key_of(before), before, middle + same.key_of(after))
  equivalence.same_in_any_word(same, before + middle, same.key_of(after), after, [])
}

proof fn sites_suffice(found: [List<Char>], lexicon: Lexicon, sites: [Site], word: [Char]) {
  require has_sites(sites, lexicon.same, word, word.size + 1)
  require every site in sites { has_neighbours_at(found, lexicon, site.word, site.at) }

  claim has_neighbours(found, lexicon, word)

  prove every edited: List<Char> {
    every at in 0..word.size + 1 {
      if is_edit_at(word, edited, at) { covers(found, lexicon, edited) }
    }
  } by {
    prove every site in sites {
      if site.stands_for(lexicon.same, word, at) { covers(found, lexicon, edited) }
    } by {
      site_suffices(found, lexicon, site, word, edited, at)
    }
  }
}

// The same edit, made at the site, gives a spelling of the same word.
proof fn site_suffices(
  found: [List<Char>],
  lexicon: Lexicon,
  site: Site,
  word: [Char],
  edited: [Char],
  at: Int,
) {
  require site.stands_for(lexicon.same, word, at), is_edit_at(word, edited, at)
  require has_neighbours_at(found, lexicon, site.word, site.at)

  claim covers(found, lexicon, edited)

  same = lexicon.same
  end = min(at + 2, word.size)
  (before, after) = (word[..at], word[end..])
  edit_is_local(before, word[at..end], after, edited, same.key_of(before), same.key_of(after))
  changed = edited[at..edited.size - after.size]
  simpler_surroundings(same, before, changed, after)

  // This is the word that the site's edit gives.
  prove covers(found, lexicon, same.key_of(before) + changed + same.key_of(after))
}

proof fn edit_is_local(
  before: [Char],
  middle: [Char],
  after: [Char],
  edited: [Char],
  other_before: [Char],
  other_after: [Char],
) {
  require is_edit_at(before + middle + after, edited, before.size)
  require middle.size == 2 or (after.is_empty() and other_after.is_empty())

  spec end = edited.size - after.size
  claim before.size <= end
    and edited == before + edited[before.size..end] + after
    and is_edit_at(
      other_before + middle + other_after,
      other_before + edited[before.size..end] + other_after,
      other_before.size,
    )
}
