part of declared

// ## Being the same is an equivalence, and holds inside any word

pub proof fn symmetric(groups: [Group], a: [Char], b: [Char]) {
  require are_same(groups, a, b)

  claim are_same(groups, b, a)

  prove every chain: Chain {
    if leads(groups, a, chain.swaps, b) { are_same(groups, b, a) }
  } by {
    swaps_undone(groups, a, chain.swaps, b)
  }
}

pub proof fn transitive(groups: [Group], a: [Char], b: [Char], c: [Char]) {
  require are_same(groups, a, b), are_same(groups, b, c)

  claim are_same(groups, a, c)

  prove every first: Chain {
    every second: Chain {
      if leads(groups, a, first.swaps, b) and leads(groups, b, second.swaps, c) {
        are_same(groups, a, c)
      }
    }
  } by {
    swaps_joined(groups, a, first.swaps, b, second.swaps, c)
  }
}

pub proof fn in_any_word(groups: [Group], before: [Char], a: [Char], b: [Char], after: [Char]) {
  require are_same(groups, a, b)

  claim are_same(groups, before + a + after, before + b + after)

  prove every chain: Chain {
    if leads(groups, a, chain.swaps, b) { are_same(groups, before + a + after, before + b + after) }
  } by {
    swaps_inside(groups, before, a, chain.swaps, b, after)
  }
}

pub proof fn on_one_line(groups: [Group], a: [Char], b: [Char]) {
  require share_a_line(groups, a, b)

  claim are_same(groups, a, b)

  one_swap(groups, Swap { before: [], from: a, to: b, after: [] })
}

proof fn by_chain(groups: [Group], a: [Char], chain: Chain, b: [Char]) {
  require leads(groups, a, chain.swaps, b)

  claim are_same(groups, a, b)
}

proof fn one_swap(groups: [Group], swap: Swap) {
  require share_a_line(groups, swap.from, swap.to)

  spec a = swap.before + swap.from + swap.after
  spec b = swap.before + swap.to + swap.after
  claim are_same(groups, a, b)

  by_chain(groups, a, Chain { swaps: [swap] }, b)
}

proof fn swaps_joined(
  groups: [Group],
  a: [Char],
  first: [Swap],
  b: [Char],
  second: [Swap],
  c: [Char],
) {
  require leads(groups, a, first, b), leads(groups, b, second, c)

  claim leads(groups, a, first + second, c)

  if first.first() is some(swap) {
    swaps_joined(groups, swap.before + swap.to + swap.after, first[1..], b, second, c)
  }
}

proof fn swaps_undone(groups: [Group], a: [Char], swaps: [Swap], b: [Char]) {
  require leads(groups, a, swaps, b)

  claim are_same(groups, b, a)

  if swaps.first() is some(swap) {
    next = swap.before + swap.to + swap.after
    swaps_undone(groups, next, swaps[1..], b)
    one_swap(groups, Swap { ..swap, from: swap.to, to: swap.from })
    transitive(groups, b, next, a)
  }
}

proof fn swaps_inside(
  groups: [Group],
  before: [Char],
  a: [Char],
  swaps: [Swap],
  b: [Char],
  after: [Char],
) {
  require leads(groups, a, swaps, b)

  claim are_same(groups, before + a + after, before + b + after)

  if swaps.first() is some(swap) {
    next = swap.before + swap.to + swap.after
    swaps_inside(groups, before, next, swaps[1..], b, after)
    one_swap(groups, Swap { ..swap, before: before + swap.before, after: swap.after + after })
    transitive(groups, before + a + after, before + next + after, before + b + after)
  }
}

// ## What no swap changes is the same in every spelling

pub proof fn keeps_key(same: Table, a: [Char], b: [Char]) {
  require are_same(same.groups, a, b)

  claim same.key_of(a) == same.key_of(b)

  prove every chain: Chain {
    if leads(same.groups, a, chain.swaps, b) { same.key_of(a) == same.key_of(b) }
  } by {
    swaps_keep_key(same, a, chain.swaps, b)
  }
}

proof fn swaps_keep_key(same: Table, a: [Char], swaps: [Swap], b: [Char]) {
  require leads(same.groups, a, swaps, b)

  claim same.key_of(a) == same.key_of(b)

  if swaps.first() is some(swap) {
    swaps_keep_key(same, swap.before + swap.to + swap.after, swaps[1..], b)
    equivalence.same_in_any_word(same, swap.before, swap.from, swap.to, swap.after)
  }
}

pub proof fn keeps_alphabet(groups: [Group], alphabet: [Char], a: [Char], b: [Char]) {
  require is_closed(groups, alphabet)
  require are_same(groups, a, b), uses_only(a, alphabet)

  claim uses_only(b, alphabet)

  prove every chain: Chain {
    if leads(groups, a, chain.swaps, b) { uses_only(b, alphabet) }
  } by {
    swaps_keep_alphabet(groups, alphabet, a, chain.swaps, b)
  }
}

proof fn swaps_keep_alphabet(
  groups: [Group],
  alphabet: [Char],
  a: [Char],
  swaps: [Swap],
  b: [Char],
) {
  require is_closed(groups, alphabet)
  require leads(groups, a, swaps, b), uses_only(a, alphabet)

  claim uses_only(b, alphabet)

  if swaps.first() is some(swap) {
    swaps_keep_alphabet(groups, alphabet, swap.before + swap.to + swap.after, swaps[1..], b)
  }
}

pub proof fn keeps_tally(groups: [Group], skipped: [Char], a: [Char], b: [Char]) {
  require every group in groups { is_even(group, skipped) }
  require are_same(groups, a, b)

  claim tally(a, skipped) == tally(b, skipped)

  prove every chain: Chain {
    if leads(groups, a, chain.swaps, b) { tally(a, skipped) == tally(b, skipped) }
  } by {
    swaps_keep_tally(groups, skipped, a, chain.swaps, b)
  }
}

proof fn swaps_keep_tally(groups: [Group], skipped: [Char], a: [Char], swaps: [Swap], b: [Char]) {
  require every group in groups { is_even(group, skipped) }
  require leads(groups, a, swaps, b)

  claim tally(a, skipped) == tally(b, skipped)

  if swaps.first() is some(swap) {
    swaps_keep_tally(groups, skipped, swap.before + swap.to + swap.after, swaps[1..], b)
  }
}
