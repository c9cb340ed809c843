// Rules that replace one sequence of characters with a simpler one.
part cutting, margins, pieces, stripping, proofs/rewriting, proofs/stripping

import ./declared
import ./equivalence { Group }
import ./trie { Trie }

// Every rule makes a word simpler, so rewriting always comes to an end.
pub data Rule { from: List<Char>, to: List<Char> } where is_simpler(to, from)

// Rules in the order in which they're tried, which can be looked up by what they replace.
pub type Rules { pub readonly all: List<Rule>, by_start: Trie, by_end: Trie }
  claim @by_start.side is :start and lists(@by_start, @all)
  claim @by_end.side is :end and lists(@by_end, @all)

// Two spellings that ought to count as the same.
pub type Pair = (List<Char>, List<Char>)

// A shorter spelling is simpler, and code point order breaks a tie.
fn is_simpler(a: [Char], b: [Char]) -> Bool {
  if a.size != b.size { return a.size < b.size }
  at = a.common_prefix(b).size
  at < a.size and a[at] < b[at]
}

// The rule that makes two different spellings the same.
pub fn Rule.between(take a: List<Char>, take b: List<Char>) -> Rule {
  require a != b

  claim (result.from == old a and result.to == old b)
    or (result.from == old b and result.to == old a)

  if is_simpler(a, b) { Rule { from: b, to: a } } else { Rule { from: a, to: b } }
}

pub fn Rules.new() -> Rules {
  claim result.all.is_empty()

  Rules { all: [], by_start: Trie(:start), by_end: Trie(:end) }
}

pub fn Rules.add(edit self, take rule: Rule) {
  claim @all == old @all + [old rule]

  @by_start.add(rule.from)
  @by_end.add(rule.from)
  @all.push(rule)
}

// Applies rules, from the left, until none applies.
pub fn reduce(rules: Rules, word: [Char]) -> List<Char> {
  claim result == normal(rules.all, word)

  var done = List<Char>()
  done.reserve(word.size)
  append_reducing(rules, edit done, word)
  done
}

// Puts letters after a word that's been reduced, without going over that again.
fn append_reducing(rules: Rules, edit done: List<Char>, letters: [Char]) {
  proved require is_reduced(rules.all, done)

  claim done == normal(rules.all, old done + letters), is_reduced(rules.all, done)

  var pending = List<Char>(), rest = letters
  while pending.size > 0 or rest.size > 0 {
    invariant is_reduced(rules.all, done)
    invariant normal(rules.all, done + pending.reversed() + rest)
      == normal(rules.all, old done + letters)

    if pending.pop() is some(next) {
      done.push(next)
    } else {
      done.push(rest[0])
      rest = rest[1..]
    }

    if rules.by_end.first_within(done) is some(found) {
      proof first_match_at_end(rules.all, done, found, pending.reversed() + rest)
      done.truncate(done.size - rules.all[found].from.size)
      pending.append(rules.all[found].to.reversed())  // The replacement may set off another rule.
    }
  }
}

// Where two rules overlap in a word, either could be applied first. Returns the pairs of results
// for which that choice matters.
pub fn conflicts(rules: Rules) -> List<Pair> {
  claim if result.is_empty() { is_settled(rules.all) }
  claim every groups: List<Group> {
    if follow_from(rules.all, groups) {
      every pair in result { declared.are_same(groups, pair.0, pair.1) }
    }
  }

  margins = List.filled_by(rules.all.size, id => Margins.of(rules, id))
  var found = List<Pair>()
  for id, first in rules.all {
    invariant if found.is_empty() {
      every i in 0..id { agrees_with_all(rules.all, rules.all[i]) }
    }

    tried = overlaps(rules, margins, id).sorted()
    spec was_empty = found.is_empty()
    for done, (second, offset) in tried {
      invariant if found.is_empty() {
        was_empty and every i in 0..done {
          overlap_agrees(rules.all, first, rules.all[tried[i].0], tried[i].1)
        }
      }

      if conflict(rules, first, rules.all[second], offset) is some(pair) { found.push(pair) }
    }
  }

  found
}

// The position of each rule that overlaps the first and may disagree with it, and at which offset.
fn overlaps(rules: Rules, margins: [Margins], first: Size) -> List<(Size, Size)> {
  proved require first < rules.all.size, are_margins_of(margins, rules.all)

  claim every (second, offset) in result {
    second < rules.all.size and offset < rules.all[first].from.size
  }

  claim every second, rule in rules.all {
    every offset in 0..rules.all[first].from.size {
      result.has((second, offset)) or overlap_agrees(rules.all, rules.all[first], rule, offset)
    }
  }

  var found = List<(Size, Size)>()
  for offset in 0..rules.all[first].from.size {
    invariant every second, rule in rules.all {
      every done in 0..offset {
        found.has((second, done)) or overlap_agrees(rules.all, rules.all[first], rule, done)
      }
    }

    found.append(overlaps_at(rules, margins, first, offset).map(second => (second, offset)))
  }

  found
}

fn overlaps_at(rules: Rules, margins: [Margins], first: Size, offset: Size) -> List<Size> {
  proved require first < rules.all.size, are_margins_of(margins, rules.all)
  proved require offset < rules.all[first].from.size

  claim every second in result { second < rules.all.size }
  claim every second, rule in rules.all {
    result.has(second) or overlap_agrees(rules.all, rules.all[first], rule, offset)
  } by {
    passing_rules_agree(rules.all, margins, first, second, offset)
  }

  tail = rules.all[first].from[offset..]
  rules.by_start.within(tail).filter(second => second != first)
    + rules.by_start.beyond(tail)
      .filter(second => not margins[first].pass(margins[second], tail.size))
}

// Tries the shortest word that has `first`'s sequence at its start, and `second`'s at `offset`.
fn conflict(rules: Rules, first: Rule, second: Rule, offset: Size) -> Pair? {
  require offset < first.from.size

  claim if result is none { overlap_agrees(rules.all, first, second, offset) }
  claim every groups: List<Group> {
    if follow_from(rules.all, groups)
        and rules.all.has(first)
        and rules.all.has(second)
        and result is some(pair) {
      declared.are_same(groups, pair.0, pair.1)
    }
  } by {
    overlap_is_same(groups, rules.all, first, second, offset)
  }

  overlap = min(first.from.size - offset, second.from.size)
  if first.from[offset..offset + overlap] != second.from[..overlap] { return none }

  by_first = reduce(rules, first.to + second.from[overlap..])
  by_second = reduce(rules, first.from[..offset] + second.to + first.from[offset + overlap..])
  if by_first == by_second { none } else { (by_first, by_second) }
}

// ## What's proved

spec fn lists(trie: Trie, rules: [Rule]) -> Bool {
  trie.sequences.size == rules.size and every id, rule in rules { trie.sequences[id] == rule.from }
}

spec data Match { rule: Int, at: Int }

// The match that ends first, and the earliest rule among those that end there.
spec fn first_match(rules: [Rule], word: [Char]) -> Match? {
  claim (result is none) == is_reduced(rules, word)
  claim if result is some(found) {
    0 <= found.rule < rules.size and applies(rules[found.rule], word, found.at)
  }

  if word.is_empty() { return none }
  if first_match(rules, word[..word.size - 1]) is some(earlier) { return earlier }
  found = try rules.find_where(rule => applies(rule, word, word.size - rule.from.size))
  Match { rule: found, at: word.size - rules[found].from.size }
}

spec fn applies(rule: Rule, word: [Char], at: Int) -> Bool {
  0 <= at <= word.size - rule.from.size and word[at..at + rule.from.size] == rule.from
}

// No rule applies anywhere in the word.
spec fn is_reduced(rules: [Rule], word: [Char]) -> Bool {
  every rule in rules {
    every at in 0..word.size { not applies(rule, word, at) }
  }
}

// What a word becomes when its first match is rewritten, again and again.
pub spec fn normal(rules: [Rule], word: [Char]) -> [Char] {
  decreases rank(word)

  claim result.size <= word.size

  found = first_match(rules, word) else return word
  rule = rules[found.rule]
  (before, after) = (word[..found.at], word[found.at + rule.from.size..])
  prove word == before + rule.from + after
  proof rule_lowers_rank(before, rule, after)
  normal(rules, before + rule.to + after)
}

spec fn overlap_agrees(rules: [Rule], first: Rule, second: Rule, offset: Int) -> Bool {
  if not 0 <= offset < first.from.size { return true }
  overlap = min(first.from.size - offset, second.from.size)
  first.from[offset..offset + overlap] != second.from[..overlap]
    or normal(rules, first.to + second.from[overlap..])
      == normal(rules, first.from[..offset] + second.to + first.from[offset + overlap..])
}

pub spec fn is_settled(rules: [Rule]) -> Bool {
  every first in rules { agrees_with_all(rules, first) }
}

spec fn agrees_with_all(rules: [Rule], first: Rule) -> Bool {
  every second in rules {
    every offset in 0..first.from.size { overlap_agrees(rules, first, second, offset) }
  }
}

// Once no overlap is in conflict, sequences that reduce alike do so inside every word.
pub proof fn same_in_any_word(rules: [Rule], before: [Char], a: [Char], b: [Char], after: [Char]) {
  require is_settled(rules), normal(rules, a) == normal(rules, b)

  claim normal(rules, before + a + after) == normal(rules, before + b + after)

  // Reducing the middle first makes the two words equal.
  middle_first(rules, before, a, after)
  middle_first(rules, before, b, after)
}

pub spec fn follow_from(rules: [Rule], groups: [Group]) -> Bool {
  every rule in rules { declared.are_same(groups, rule.from, rule.to) }
}

// Rules that follow from the table take a word only to another of its spellings.
pub proof fn normal_is_same(groups: [Group], rules: [Rule], word: [Char]) {
  require follow_from(rules, groups)
  decreases rank(word)

  claim declared.are_same(groups, word, normal(rules, word))

  if first_match(rules, word) is some(found) {
    rule = rules[found.rule]
    next = rewritten(rule, word, found.at)
    match_is_same(groups, rule, word, found.at)
    match_lowers_rank(rule, word, found.at)
    normal_is_same(groups, rules, next)
    declared.transitive(groups, word, next, normal(rules, word))
  }
}
