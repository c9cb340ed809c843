part of rewriting

// Rewriting never leads out of a closed set of ends.
proof fn normal_keeps_an_end(rules: [Rule], ends: [KeyEnd], word: [Char]) {
  require is_settled(rules), are_closed(rules, ends), has_end(word, ends)
  decreases rank(word)

  claim has_end(normal(rules, word), ends)

  if first_match(rules, word) is some(found)
      and ends.first_where(
        each => each.letters.size <= word.size
          and word[word.size - each.letters.size..] == each.letters
      ) is some(end) {
    rule = rules[found.rule]
    cut = word.size - end.letters.size - found.at
    if cut >= rule.from.size {
      // The match is before the end, which stays.
      match_lowers_rank(rule, word, found.at)
      normal_keeps_an_end(rules, ends, rewritten(rule, word, found.at))
    } else if cut >= 0 {
      // It overlaps the end, in one of the ways that were followed up.
      rest = rule.from[..cut] + end.letters
      prove word == word[..found.at] + rest and rule.from[cut..].is_prefix_of(end.letters)
      prove has_end(normal(rules, rest), ends)
      prove applies(rule, rest, 0)
      normal_is_reduced(rules, rest)
      normal_lowers_rank(rules, word[..found.at], rest)
      middle_first(rules, word[..found.at], rest, [])
      normal_keeps_an_end(rules, ends, word[..found.at] + normal(rules, rest))
    } else {
      // It can't be inside the end.
      prove applies(rule, end.letters, -cut)
    }
  }
}

proof fn normal_lowers_rank(rules: [Rule], before: [Char], word: [Char]) {
  decreases rank(word)

  claim normal(rules, word) == word or rank(before + normal(rules, word)) < rank(before + word)

  if first_match(rules, word) is some(found) {
    rule = rules[found.rule]
    (left, right) = (word[..found.at], word[found.at + rule.from.size..])
    rule_lowers_rank(before + left, rule, right)
    normal_lowers_rank(rules, before, left + rule.to + right)
  }
}

// A list that has each of its words' predecessors has every word that's reduced to one of them.
proof fn listing_is_complete(rules: [Rule], words: [List<Char>], word: [Char]) {
  require every each in words { has_predecessors(rules, words, each) }
  decreases rank(word)

  claim if is_among(normal(rules, word), words) { is_among(word, words) }

  if first_match(rules, word) is some(found) {
    rule = rules[found.rule]
    next = rewritten(rule, word, found.at)
    match_lowers_rank(rule, word, found.at)
    listing_is_complete(rules, words, next)
    prove rule.to.is_prefix_of(next[found.at..])
  }
}
