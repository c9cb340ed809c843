// Word variants overlap by the million, since one word's last letters are often another's first.
// But both rules usually leave those letters as they are, and then it can't matter which comes
// first. This tells so from a few numbers, and passes over only overlaps that `conflict` would.
part of rewriting

// How many letters a rule leaves as they are, at its start and at its end. No rule can begin in its
// replacement, except in the last `exposed` letters.
data Margins { start: Size, end: Size, exposed: Size }

fn Margins.of(rules: Rules, id: Size) -> Margins {
  require id < rules.all.size

  claim result.are_of(rules.all, id)

  (from, to) = (rules.all[id].from, rules.all[id].to)
  if not is_applied_first(rules, id) { return Margins { start: 0, end: 0, exposed: to.size } }
  Margins {
    start: from.common_prefix(to).size,
    end: from.common_suffix(to).size,
    exposed: to.size - first_opening(rules, to),
  }
}

// Whether the two rules surely agree, where this one's last `size` letters are the next one's
// first.
fn Margins.pass(self, next: Margins, size: Size) -> Bool {
  @exposed <= size <= min(@end, next.start)
}

// No other rule gets to the rule's own sequence before it does.
fn is_applied_first(rules: Rules, id: Size) -> Bool {
  require id < rules.all.size

  claim if result {
    first_match(rules.all, rules.all[id].from) == Match { rule: id, at: 0 }
  }

  from = rules.all[id].from
  for size in 1..from.size {
    invariant is_reduced(rules.all, from[..size - 1])

    if rules.by_end.first_within(from[..size]) is not none { return false }
  }

  rules.by_end.first_within(from) == id
}

// The first place in the word where a rule applies, or could if more letters followed.
fn first_opening(rules: Rules, word: [Char]) -> Size {
  claim result <= word.size and every at in 0..result { not can_begin(rules.all, word[at..]) }

  for at in 0..word.size {
    rest = word[at..]
    if rules.by_start.within(rest).size > 0 or rules.by_start.beyond(rest).size > 0 { return at }
  }

  word.size
}

// ## What's proved

spec fn Margins.are_of(self, rules: [Rule], id: Int) -> Bool {
  if not 0 <= id < rules.size { return false }
  (from, to) = (rules[id].from, rules[id].to)
  (@start + @end == 0 or first_match(rules, from) == Match { rule: id, at: 0 })
    and max(max(@start, @end), @exposed) <= to.size <= from.size
    and from[..@start] == to[..@start]
    and from[from.size - @end..] == to[to.size - @end..]
    and every at in 0..to.size - @exposed { not can_begin(rules, to[at..]) }
}

spec fn can_begin(rules: [Rule], letters: [Char]) -> Bool {
  any rule in rules {
    rule.from.is_prefix_of(letters) or letters.is_prefix_of(rule.from)
  }
}

spec fn are_margins_of(margins: [Margins], rules: [Rule]) -> Bool {
  margins.size == rules.size and every id, each in margins { each.are_of(rules, id) }
}

// Whichever rule is applied first, the other is the very next to be, and they give the same word.
proof fn passing_rules_agree(
  rules: [Rule],
  margins: [Margins],
  first: Int,
  second: Int,
  offset: Int,
) {
  require are_margins_of(margins, rules), 0 <= first < rules.size, 0 <= second < rules.size
  require 0 <= offset < rules[first].from.size

  spec (a, b) = (rules[first], rules[second])
  spec size = a.from.size - offset
  claim if margins[first].pass(margins[second], size) { overlap_agrees(rules, a, b, offset) }

  if margins[first].pass(margins[second], size) and a.from[offset..] == b.from[..size] {
    (before, after) = (a.to[..a.to.size - size], b.to[size..])
    prove a.to[before.size..] == a.from[offset..] and b.to[..size] == b.from[..size]

    // `b` first leaves a.from + after, and `a` first leaves before + b.from. Both go on to this.
    prove before + b.to == a.to + after
    first_match_stays(rules, a.from + after, a.from.size)
    first_match_moves(rules, before, b.from)
  }
}

proof fn first_match_moves(rules: [Rule], before: [Char], word: [Char]) {
  require every rule in rules {
    every at in 0..before.size { not applies(rule, before + word, at) }
  }

  claim if first_match(rules, word) is some(found) {
    first_match(rules, before + word) == Match { rule: found.rule, at: before.size + found.at }
  } else {
    is_reduced(rules, before + word)
  }

  if word.size > 0 {
    shorter = word[..word.size - 1]
    prove (before + word)[..before.size + shorter.size] == before + shorter

    first_match_moves(rules, before, shorter)
  }
}
