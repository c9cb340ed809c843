part of rewriting

// ## Rewriting ends

// A word as a number whose digits are its characters, so that a simpler word has a lower rank.
spec fn rank(word: [Char]) -> Int {
  claim result >= word.size

  last = word.last() else return 0
  rank(word[..word.size - 1]) * 0x110001 + Int(last) + 1
}

proof fn shorter_ranks_lower(a: [Char], b: [Char]) {
  require a.size < b.size

  claim rank(a) < rank(b)

  if a.size > 0 { shorter_ranks_lower(a[..a.size - 1], b[..b.size - 1]) }
}

proof fn first_difference_decides(a: [Char], b: [Char], at: Int) {
  require 0 <= at < a.size, a.size == b.size, a[..at] == b[..at], a[at] < b[at]

  claim rank(a) < rank(b)

  if at < a.size - 1 {
    first_difference_decides(a[..a.size - 1], b[..b.size - 1], at)
  }
}

proof fn rule_lowers_rank(before: [Char], rule: Rule, after: [Char]) {
  claim rank(before + rule.to + after) < rank(before + rule.from + after)

  if rule.to.size < rule.from.size {
    shorter_ranks_lower(before + rule.to + after, before + rule.from + after)
  } else {
    at = before.size + rule.to.common_prefix(rule.from).size
    first_difference_decides(before + rule.to + after, before + rule.from + after, at)
  }
}

// ## `reduce` rewrites the first match

proof fn first_match_stays(rules: [Rule], word: [Char], size: Int) {
  require 0 <= size <= word.size

  claim if not is_reduced(rules, word[..size]) {
    first_match(rules, word) == first_match(rules, word[..size])
  }

  if size < word.size { first_match_stays(rules, word[..word.size - 1], size) }
}

proof fn first_match_at_end(rules: [Rule], done: [Char], found: Int, rest: [Char]) {
  require done.size > 0, is_reduced(rules, done[..done.size - 1])
  require rules.find_where(rule => applies(rule, done, done.size - rule.from.size)) == found

  spec kept = done[..done.size - rules[found].from.size]
  claim is_reduced(rules, kept)
  claim normal(rules, done + rest) == normal(rules, kept + rules[found].to + rest)

  first_match_stays(rules, done + rest, done.size)
}

proof fn normal_is_reduced(rules: [Rule], word: [Char]) {
  decreases rank(word)

  claim is_reduced(rules, normal(rules, word))

  if first_match(rules, word) is some(found) {
    match_lowers_rank(rules[found.rule], word, found.at)
    normal_is_reduced(rules, rewritten(rules[found.rule], word, found.at))
  }
}

proof fn suffix_is_reduced(rules: [Rule], word: [Char], start: Int) {
  require is_reduced(rules, word), 0 <= start <= word.size

  claim is_reduced(rules, word[start..])

  prove every rule in rules {
    every at in 0..word.size - start { not applies(rule, word[start..], at) }
  }
}

// ## The order of rewriting doesn't matter
// This is Newman's lemma. These three prove one another, by induction on the whole word's rank.

// Any part of a word can be reduced first.
proof fn middle_first(rules: [Rule], before: [Char], middle: [Char], after: [Char]) {
  require is_settled(rules)
  decreases (rank(before + middle + after), 2)

  claim normal(rules, before + middle + after)
    == normal(rules, before + normal(rules, middle) + after)

  if first_match(rules, middle) is some(found) {
    rule = rules[found.rule]
    (left, right) = (middle[..found.at], middle[found.at + rule.from.size..])
    any_match_first(rules, before + left, found.rule, right + after)
    rule_lowers_rank(before + left, rule, right + after)
    middle_first(rules, before, left + rule.to + right, after)
  }
}

// Any match can be rewritten first.
proof fn any_match_first(rules: [Rule], before: [Char], rule: Int, after: [Char]) {
  require is_settled(rules), 0 <= rule < rules.size
  decreases (rank(before + rules[rule].from + after), 1)

  claim normal(rules, before + rules[rule].from + after)
    == normal(rules, before + rules[rule].to + after)

  word = before + rules[rule].from + after
  prove applies(rules[rule], word, before.size)
  if first_match(rules, word) is some(found) {
    chosen = Match { rule, at: before.size }
    if found.at <= chosen.at {
      matches_meet(rules, word, found, chosen)
    } else {
      matches_meet(rules, word, chosen, found)
    }
  }
}

spec fn rewritten(rule: Rule, word: [Char], at: Int) -> [Char] {
  require applies(rule, word, at)

  word[..at] + rule.to + word[at + rule.from.size..]
}

// Two matches in a word lead to the same result.
proof fn matches_meet(rules: [Rule], word: [Char], left: Match, right: Match) {
  require is_settled(rules), 0 <= left.rule < rules.size, 0 <= right.rule < rules.size
  require left.at <= right.at,
    applies(rules[left.rule], word, left.at),
    applies(rules[right.rule], word, right.at)
  decreases (rank(word), 0)

  claim normal(rules, rewritten(rules[left.rule], word, left.at))
    == normal(rules, rewritten(rules[right.rule], word, right.at))

  (first, second) = (rules[left.rule], rules[right.rule])
  (left_end, right_end) = (left.at + first.from.size, right.at + second.from.size)
  (before, after) = (word[..left.at], word[max(left_end, right_end)..])
  match_lowers_rank(first, word, left.at)
  match_lowers_rank(second, word, right.at)
  if left_end <= right.at {
    // They're apart, so each can still be rewritten after the other.
    gap = word[left_end..right.at]
    any_match_first(rules, before + first.to + gap, right.rule, after)
    any_match_first(rules, before, left.rule, gap + second.to + after)
  } else {
    // They overlap, in one of the ways that `conflicts` tried.
    offset = right.at - left.at
    overlap = min(first.from.size - offset, second.from.size)
    a = first.to + second.from[overlap..]
    b = first.from[..offset] + second.to + first.from[offset + overlap..]
    prove overlap_agrees(rules, first, second, offset)
    middle_first(rules, before, a, after)
    middle_first(rules, before, b, after)
  }
}

proof fn match_lowers_rank(rule: Rule, word: [Char], at: Int) {
  require applies(rule, word, at)

  claim rank(rewritten(rule, word, at)) < rank(word)

  rule_lowers_rank(word[..at], rule, word[at + rule.from.size..])
}

// ## Rewriting makes nothing the same that the table doesn't

proof fn match_is_same(groups: [Group], rule: Rule, word: [Char], at: Int) {
  require declared.are_same(groups, rule.from, rule.to), applies(rule, word, at)

  claim declared.are_same(groups, word, rewritten(rule, word, at))

  declared.in_any_word(groups, word[..at], rule.from, rule.to, word[at + rule.from.size..])
}

pub proof fn normals_are_same(groups: [Group], rules: [Rule], a: [Char], b: [Char]) {
  require follow_from(rules, groups), declared.are_same(groups, a, b)

  claim declared.are_same(groups, normal(rules, a), normal(rules, b))
  claim declared.are_same(groups, normal(rules, b), normal(rules, a))

  normal_is_same(groups, rules, a)
  normal_is_same(groups, rules, b)  // So a chain joins the normal forms, through a and b.
  declared.symmetric(groups, a, normal(rules, a))
  declared.transitive(groups, a, b, normal(rules, b))
}

// Both results come from one word.
proof fn overlap_is_same(groups: [Group], rules: [Rule], first: Rule, second: Rule, offset: Int) {
  require follow_from(rules, groups), rules.has(first), rules.has(second)
  require 0 <= offset < first.from.size

  spec overlap = min(first.from.size - offset, second.from.size)
  spec a = first.to + second.from[overlap..]
  spec b = first.from[..offset] + second.to + first.from[offset + overlap..]
  claim if first.from[offset..offset + overlap] == second.from[..overlap] {
    declared.are_same(groups, normal(rules, a), normal(rules, b))
  }

  if first.from[offset..offset + overlap] == second.from[..overlap] {
    word = first.from + second.from[overlap..]
    declared.in_any_word(groups, [], first.from, first.to, second.from[overlap..])

    // And the second rule takes the same word to b.
    declared.in_any_word(
      groups,
      first.from[..offset],
      second.from,
      second.to,
      first.from[offset + overlap..],
    )
    declared.symmetric(groups, word, a)
    declared.transitive(groups, a, word, b)
    normals_are_same(groups, rules, a, b)
  }
}
