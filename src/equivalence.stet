// The table of sequences that count as the same spelling. It gives each word a *key*, which is the
// simplest of its spellings, and a dictionary stores and looks up only keys.
//
// One pass of search and replace wouldn't do, because sequences overlap. If ൻ്റ is the same as ന്റ,
// then so is ൻ്റ with its chillu spelled the old way. So the table adds rules until no overlap is
// in conflict, which is known as Knuth-Bendix completion.
import ./declared
import ./rewriting { Pair, Rule, Rules, Undecided }
import ./trie { Trie }

// Sequences that are all the same spelling.
pub type Group = List<List<Char>>

pub type Table {
  pub readonly groups: List<Group>,
  pub readonly max_sequence_size: Size,
  rules: Rules,
  swaps: List<Pair>,
  swaps_by_start: Trie,
}
  claim rewriting.is_settled(@rules.all) and unites(@rules.all, @groups)
  claim rewriting.follow_from(@rules.all, @groups)
  claim share_keys(@rules.all, @swaps) and pairs_up(@swaps, @groups)
  claim @swaps_by_start.side is :start and @swaps_by_start.sequences == @swaps.map(swap => swap.0)

// Some tables, such as aba = bab, need new rules forever.
pub data Unsettled {}

pub fn Table.of(groups: [Group]) -> Table fails Unsettled {
  claim if succeeds { result.groups == groups }

  rules = settled_rules(groups)
  swaps = swaps_of(rules, groups)
  swaps_by_start = trie_of(swaps)
  Table { groups, max_sequence_size: longest_size(groups), rules, swaps, swaps_by_start }
}

fn settled_rules(groups: [Group]) -> Rules fails Unsettled {
  claim if succeeds {
    rewriting.is_settled(result.all)
      and unites(result.all, groups)
      and rewriting.follow_from(result.all, groups)
  }

  // There's no way to tell whether completion will ever end. So it stops when one rule, or all of
  // them together, are far longer than a real table needs.
  max_rule_size = 16 + 4 * longest_size(groups)
  var allowance = 2000 + 4 * groups.flatten().sum(sequence => sequence.size)
  var rules = Rules()
  loop {
    invariant rewriting.follow_from(rules.all, groups)  // So nothing else is ever merged.

    pairs = unmet(rules, groups) + rewriting.conflicts(rules)
    if pairs.is_empty() { return rules }

    for (a, b) in pairs {
      proof rewriting.normals_are_same(groups, rules.all, a, b)
      reduced_a = rewriting.reduce(rules, a)
      reduced_b = rewriting.reduce(rules, b)
      if reduced_a == reduced_b { continue }

      rule_size = reduced_a.size + reduced_b.size
      allowance -= rule_size
      if rule_size > max_rule_size or allowance < 0 { fail Unsettled {} }
      rules.add(Rule.between(reduced_a, reduced_b))
    }
  }
}

// For groups that don't settle, finds one to blame: those before it settle, and with it they don't.
pub fn unsettling_group(groups: [Group]) -> Size {
  var settled = 0, unsettled = groups.size
  while unsettled - settled > 1 {
    middle = (settled + unsettled) / 2
    if settles(groups[..middle]) { settled = middle } else { unsettled = middle }
  }

  settled
}

fn settles(groups: [Group]) -> Bool {
  _ = settled_rules(groups) catch Unsettled(_) { return false }
  true
}

pub fn Table.key(self, word: [Char]) -> List<Char> {
  claim result == @key_of(word)

  rewriting.reduce(@rules, word)
}

// What comes before `tail` in some spelling of the word, or none if no spelling ends in it.
pub fn Table.strip(self, word: [Char], tail: [Char]) -> List<Char>? fails Undecided {
  claim if succeeds and result is some(base) { @key_of(base + tail) == @key_of(word) }
  claim if succeeds and result is none { not @can_end_in(word, tail) }

  rewriting.strip(@rules, @key(word), tail)
}

// The ways in which a word's key can end, if some spelling of the word ends in `tail`.
pub fn Table.key_ends(self, tail: [Char]) -> List<List<Char>> {
  claim @are_key_ends(result, tail)

  rewriting.possible_ends(@rules, tail)
}

// No spelling of the word has any other letter.
pub fn Table.letters_of(self, word: [Char]) -> List<Char> {
  claim @spells_with(word, result)

  var letters = copy word
  while @groups.first_where(group => adds_letters(group, letters)) is some(group) {
    letters = Set.of(letters + group.flatten()).keys()
  }

  prove every other: List<Char> {
    if @key_of(other) == @key_of(word) { declared.uses_only(other, letters) }
  } by {
    keys_are_exact(self, word, other)
    declared.keeps_alphabet(@groups, letters, word, other)
  }

  letters
}

fn adds_letters(group: Group, letters: [Char]) -> Bool {
  claim if not result {
    every a in group {
      every b in group {
        declared.uses_only(a, letters) == declared.uses_only(b, letters)
      }
    }
  }

  0 < group.count(sequence => sequence.all(letter => letters.has(letter))) < group.size
}

// For each letter of the word, whether what's before it counts as the same as `head`.
pub fn Table.heads_like(self, word: [Char], head: [Char]) -> List<Bool> {
  claim result.size == word.size
  claim every cut in 0..word.size { result[cut] == (@key_of(word[..cut]) == @key_of(head)) }

  rewriting.heads_like(@rules, word, @key(head))
}

// For each letter of the word, whether the tail that it begins counts as the same as `tail`.
pub fn Table.tails_like(self, word: [Char], tail: [Char]) -> List<Bool> {
  claim result.size == word.size
  claim every cut in 0..word.size { result[cut] == (@key_of(word[cut..]) == @key_of(tail)) }

  rewriting.tails_like(@rules, word, @key(tail))
}

// Each letter of the word's key, with the part of the word that it stands for.
pub fn Table.pieces(self, word: [Char]) -> List<(Char, [Char])> { rewriting.pieces(@rules, word) }

// The word itself, and then each spelling of it that has one sequence swapped for another.
pub fn Table.respellings(self, word: [Char]) -> List<List<Char>> {
  claim result.size > 0 and result[0] == word
  claim every spelling in result { @key_of(spelling) == @key_of(word) }
  claim every other: List<Char> {
    if declared.is_within_one_swap(@groups, word, other) { result.has(other) }
  }

  var found: List<List<Char>> = [word]
  present = @swaps_in(word)
  for done, id in present {
    invariant every i in 0..done { has_swapped(found, word, @swaps[present[i]], word.size) }

    (from, to) = @swaps[id]
    spec earlier = found
    for at in 0..word.size {
      invariant earlier.is_prefix_of(found) and has_swapped(found, word, @swaps[id], at)

      if word[at..].strip_prefix(from) is some(rest) {
        proof same_in_any_word(self, word[..at], from, to, rest)
        found.push(word[..at] + to + rest)
      }
    }
  }

  found
}

// The positions of the swaps whose first sequence is in the word, in order.
fn Table.swaps_in(self, word: [Char]) -> List<Size> {
  claim every id in result { id < @swaps.size }
  claim every id, swap in @swaps {
    every at in 0..word.size {
      if swap.0.is_prefix_of(word[at..]) { result.has(id) }
    }
  }

  var ids = Set<Size>()
  for at in 0..word.size {
    invariant every id in ids { id < @swaps.size }
    invariant every id, swap in @swaps {
      every i in 0..at {
        if swap.0.is_prefix_of(word[i..]) { ids.has(id) }
      }
    }

    ids.extend(@swaps_by_start.within(word[at..]))
  }

  ids.keys().sorted()
}

// Pairs up the sequences that have the same key, even if they were declared on different lines.
fn swaps_of(rules: Rules, groups: [Group]) -> List<Pair> {
  claim share_keys(rules.all, result)
  claim if unites(rules.all, groups) { pairs_up(result, groups) }

  written = groups.flatten()
  sequences = Set.of(written + written.map(each => rewriting.reduce(rules, each))).keys()
  prove every group in groups {
    every sequence in group { sequences.has(sequence) }
  }

  by_key = grouped_by_key(rules, sequences)
  var swaps = List<Pair>()
  for done, from in sequences {
    invariant every i in 0..done {
      every to in sequences {
        sequences[i] == to
          or sequences[i].is_empty()
          or rewriting.normal(rules.all, sequences[i]) != rewriting.normal(rules.all, to)
          or swaps.has((sequences[i], to))
      }
    }

    if from.is_empty() { continue }
    alike = by_key[rewriting.reduce(rules, from)]
    spec earlier = swaps
    for at, to in alike {
      invariant earlier.is_prefix_of(swaps) and share_keys(rules.all, swaps)
      invariant every i in 0..at { from == alike[i] or swaps.has((from, alike[i])) }

      if from != to { swaps.push((from, to)) }
    }
  }

  swaps
}

fn grouped_by_key(rules: Rules, sequences: [List<Char>]) -> Map<List<Char>, List<List<Char>>> {
  claim every key, alike in result {
    every each in alike { rewriting.normal(rules.all, each) == key }
  }

  claim every each in sequences {
    result.get(rewriting.normal(rules.all, each)) is some(alike) and alike.has(each)
  }

  var by_key = Map<List<Char>, List<List<Char>>>()
  for done, sequence in sequences {
    invariant every key, alike in by_key {
      every each in alike { rewriting.normal(rules.all, each) == key }
    }

    invariant every i in 0..done {
      by_key.get(rewriting.normal(rules.all, sequences[i])) is some(alike)
        and alike.has(sequences[i])
    }

    by_key.get_or_insert(rewriting.reduce(rules, sequence), []).push(sequence)
  }

  by_key
}

fn trie_of(swaps: [Pair]) -> Trie {
  claim result.side is :start and result.sequences == swaps.map(swap => swap.0)

  var trie = Trie(:start)
  for (from, _) in swaps { trie.add(from) }

  trie
}

// The declared pairs that the rules don't yet make the same.
fn unmet(rules: Rules, groups: [Group]) -> List<Pair> {
  claim if result.is_empty() { unites(rules.all, groups) }
  claim every pair in result { declared.are_same(groups, pair.0, pair.1) }

  var pairs = List<Pair>()
  for group in groups {
    key = rewriting.reduce(rules, group.first() else continue)
    for sequence in group[1..] {
      if rewriting.reduce(rules, sequence) != key {
        proof declared.on_one_line(groups, sequence, group[0])
        pairs.push((sequence, group[0]))
      }
    }
  }

  pairs
}

fn longest_size(groups: [Group]) -> Size {
  var longest: Size = 0
  for group in groups {
    for sequence in group { longest = max(longest, sequence.size) }
  }

  longest
}

// ## What's proved

pub spec fn Table.key_of(self, word: [Char]) -> [Char] { rewriting.normal(@rules.all, word) }

pub spec fn Table.can_end_in(self, word: [Char], tail: [Char]) -> Bool {
  any base: List<Char> { @key_of(base + tail) == @key_of(word) }
}

pub spec fn Table.spells_with(self, word: [Char], letters: [Char]) -> Bool {
  opaque

  every other: List<Char> {
    if @key_of(other) == @key_of(word) { declared.uses_only(other, letters) }
  }
}

pub spec fn Table.are_key_ends(self, ends: [List<Char>], tail: [Char]) -> Bool {
  opaque

  every base: List<Char> {
    any end in ends { rewriting.ends_in(@key_of(base + tail), end) }
  }
}

spec fn unites(rules: [Rule], groups: [Group]) -> Bool {
  every group in groups {
    every sequence in group {
      rewriting.normal(rules, sequence) == rewriting.normal(rules, group[0])
    }
  }
}

spec fn pairs_up(swaps: [Pair], groups: [Group]) -> Bool {
  every group in groups {
    every from in group {
      every to in group { from == to or from.is_empty() or swaps.has((from, to)) }
    }
  }
}

spec fn has_swapped(found: [List<Char>], word: [Char], swap: Pair, end: Int) -> Bool {
  every at in 0..min(end, word.size) {
    if swap.0.is_prefix_of(word[at..]) {
      any spelling in found { spelling == word[..at] + swap.1 + word[at + swap.0.size..] }
    }
  }
}

spec fn share_keys(rules: [Rule], pairs: [Pair]) -> Bool {
  every pair in pairs {
    rewriting.normal(rules, pair.0) == rewriting.normal(rules, pair.1)
  }
}

pub proof fn same_in_any_word(same: Table, before: [Char], a: [Char], b: [Char], after: [Char]) {
  require same.key_of(a) == same.key_of(b)

  claim same.key_of(before + a + after) == same.key_of(before + b + after)

  rewriting.same_in_any_word(same.rules.all, before, a, b, after)
}

// Swapping one declared sequence for another, anywhere in any word, doesn't change its key.
pub proof fn declared_share_a_key(
  same: Table,
  group: Group,
  a: [Char],
  b: [Char],
  before: [Char],
  after: [Char],
) {
  require same.groups.has(group), group.has(a), group.has(b)

  claim same.key_of(before + a + after) == same.key_of(before + b + after)

  same_in_any_word(same, before, a, b, after)
}

// Two words share a key exactly when swapping declared sequences turns one into the other.
pub proof fn keys_are_exact(same: Table, a: [Char], b: [Char]) {
  claim (same.key_of(a) == same.key_of(b)) == declared.are_same(same.groups, a, b)

  if same.key_of(a) == same.key_of(b) {
    rewriting.normal_is_same(same.groups, same.rules.all, a)
    rewriting.normal_is_same(same.groups, same.rules.all, b)  // So the two chains meet at the key.
    declared.symmetric(same.groups, b, same.key_of(b))
    declared.transitive(same.groups, a, same.key_of(a), b)
  }

  if declared.are_same(same.groups, a, b) { declared.keeps_key(same, a, b) }
}

pub proof fn key_is_a_spelling(same: Table, word: [Char]) {
  claim same.key_of(same.key_of(word)) == same.key_of(word), same.key_of(word).size <= word.size

  rewriting.normal_is_same(same.groups, same.rules.all, word)
  keys_are_exact(same, word, same.key_of(word))
}

pub proof fn one_swap_keeps_key(same: Table, a: [Char], b: [Char]) {
  require declared.is_within_one_swap(same.groups, a, b)

  claim same.key_of(a) == same.key_of(b)

  prove every group in same.groups {
    every from in group {
      every to in group {
        every at in 0..a.size {
          if from.is_prefix_of(a[at..]) {
            same.key_of(a[..at] + to + a[at + from.size..]) == same.key_of(a)
          }
        }
      }
    }
  } by {
    same_in_any_word(same, a[..at], from, to, a[at + from.size..])
  }
}
