// Takes a tail off a word, even if none of the spellings at hand ends in it.
//
// A word can have endless spellings, so listing them is the last resort. First this works out how a
// key can end, if its word ends in the tail. With `aa = c` and `ac = d`, the key of a word that
// ends in a ends in a, c or d.
part of rewriting

// No method works for every table, so each search stops once it has added this many letters. A real
// table needs a few.
const search_allowance = 5000

pub data Undecided {}

// A way for a key to end: `before` followed by the tail is rewritten to end in `letters`.
data KeyEnd { before: List<Char>, letters: List<Char> }

// Finds letters that have this key once `tail` is put after them, or none if there aren't any.
pub fn strip(rules: Rules, key: [Char], tail: [Char]) -> List<Char>? fails Undecided {
  proved require is_settled(rules.all)

  claim if succeeds and result is some(base) { normal(rules.all, base + tail) == key }
  claim every base: List<Char> {
    if succeeds and result is none { normal(rules.all, base + tail) != key }
  }

  (ends, are_all) = key_ends(rules, tail, key.size + tail.size + 1)
  for end in ends {
    if key.strip_suffix(end.letters) is some(rest)
        and reduce(rules, rest + end.before + tail) == key {
      return rest + end.before
    }
  }

  if not are_all or ends.any(end => key.ends_with(end.letters)) {
    return strip_by_listing(rules, key, tail)
  }

  prove every base: List<Char> { has_end(normal(rules.all, base + tail), ends) } by {
    middle_first(rules.all, base, tail, [])
    normal_keeps_an_end(rules.all, ends, base + normal(rules.all, tail))
  }

  none
}

// The key of any word that ends in `tail` ends in one of these. If there are too many to list, the
// empty end stands for them all.
pub fn possible_ends(rules: Rules, tail: [Char]) -> List<List<Char>> {
  proved require is_settled(rules.all)

  claim every base: List<Char> {
    any end in result { ends_in(normal(rules.all, base + tail), end) }
  }

  (ends, are_all) = key_ends(rules, tail, tail.size + search_allowance)
  if not are_all { return [[]] }

  prove every base: List<Char> { has_end(normal(rules.all, base + tail), ends) } by {
    middle_first(rules.all, base, tail, [])
    normal_keeps_an_end(rules.all, ends, base + normal(rules.all, tail))
  }

  ends.map(end => end.letters)
}

// Also says whether it found them all. Only the last `max_size` letters of an end are kept, or a
// line such as `ab = ba` would give ab, abb, abbb and so on forever.
fn key_ends(rules: Rules, tail: [Char], max_size: Size) -> (List<KeyEnd>, Bool) {
  claim has_end(normal(rules.all, tail), result.0)
  claim if result.1 { are_closed(rules.all, result.0) }

  var ends: List<KeyEnd> = [KeyEnd { before: [], letters: reduce(rules, tail) }]
  var done = 0, allowance = search_allowance
  while done < ends.size {
    invariant every end in ends { is_reduced(rules.all, end.letters) }

    // So the ends are closed once all of them are done.
    invariant every i in 0..done { is_followed_up(rules.all, ends, ends[i].letters) }

    if allowance < 0 { return (ends, false) }
    found = overlapped_ends(rules, ends[done])
    for index, next in found {
      invariant every i in 0..index { has_end(found[i].letters, ends) }

      if ends.any(end => next.letters.ends_with(end.letters)) { continue }
      allowance -= 1 + next.before.size
      proof suffix_is_reduced(rules.all, next.letters, max(next.letters.size - max_size, 0))
      ends.push(KeyEnd { before: next.before, letters: next.letters.last_items(max_size) })
    }

    done += 1
  }

  (ends, true)
}

// What an end becomes under each rule that begins before it and finishes inside it.
fn overlapped_ends(rules: Rules, end: KeyEnd) -> List<KeyEnd> {
  claim every next in result { is_reduced(rules.all, next.letters) }
  claim every rule in rules.all { has_overlaps(rules.all, result, rule, end, rule.from.size) }

  var found = List<KeyEnd>()
  ids = rules_ending_in(rules, end.letters)
  for done, id in ids {
    invariant every i in 0..done {
      has_overlaps(rules.all, found, rules.all[ids[i]], end, rules.all[ids[i]].from.size)
    }

    rule = rules.all[id]
    spec earlier = found
    for cut in 0..rule.from.size {
      invariant earlier.is_prefix_of(found) and has_overlaps(rules.all, found, rule, end, cut)

      if not end.letters.starts_with(rule.from[cut..]) { continue }
      start = rule.from[..cut]
      proof normal_is_reduced(rules.all, start + end.letters)
      found.push(KeyEnd {
        before: start + end.before,
        letters: reduce(rules, start + end.letters[..]),
      })
    }
  }

  found
}

// The positions of the rules that may finish inside these letters, in order.
fn rules_ending_in(rules: Rules, letters: [Char]) -> List<Size> {
  claim every id in result { id < rules.all.size }
  claim every id, rule in rules.all {
    every cut in 0..rule.from.size {
      if rule.from[cut..].is_prefix_of(letters) { result.has(id) }
    }
  }

  var ids = Set<Size>()
  for size in 1..letters.size + 1 {
    invariant every id in ids { id < rules.all.size }
    invariant every id, rule in rules.all {
      every cut in 0..rule.from.size {
        if rule.from.size - cut < size and rule.from[cut..].is_prefix_of(letters) { ids.has(id) }
      }
    }

    ids.extend(rules.by_end.within(letters[..size]))
    ids.extend(rules.by_end.beyond(letters[..size]))
  }

  ids.keys().sorted()
}

// Undoes the rules in every way, which comes to an end if the word has few spellings.
fn strip_by_listing(rules: Rules, key: [Char], tail: [Char]) -> List<Char>? fails Undecided {
  claim if succeeds and result is some(base) { normal(rules.all, base + tail) == key }
  claim every base: List<Char> {
    if succeeds and result is none { normal(rules.all, base + tail) != key }
  }

  var spellings: List<List<Char>> = [key]
  var done = 0, allowance = search_allowance
  while done < spellings.size {
    invariant every i in 0..done {
      not spellings[i].ends_with(tail) or normal(rules.all, spellings[i]) != key
    }

    if spellings[done].strip_suffix(tail) is some(base) and reduce(rules, base + tail) == key {
      return base
    }

    found = predecessors(rules, spellings[done])
    for index, next in found {
      invariant every i in 0..index { is_among(found[i], spellings) }

      if spellings.has(next) { continue }
      allowance -= next.size
      if allowance < 0 { fail Undecided {} }
      spellings.push(next)
    }

    done += 1
  }

  spec all = spellings
  prove every base: List<Char> { normal(rules.all, base + tail) != key } by {
    listing_is_complete(rules.all, all, base + tail)
  }

  none
}

// The words that one rule rewrites to this one.
fn predecessors(rules: Rules, word: [Char]) -> List<List<Char>> {
  claim has_predecessors(rules.all, result, word)

  var found = List<List<Char>>()
  for rule in rules.all {
    for at in 0..word.size + 1 {
      if word[at..].strip_prefix(rule.to) is some(rest) {
        found.push(word[..at] + rule.from[..] + rest)
      }
    }
  }

  found
}

// ## What's proved

spec fn is_among(word: [Char], words: [List<Char>]) -> Bool {
  any each in words { each == word }
}

spec fn has_predecessors(rules: [Rule], words: [List<Char>], word: [Char]) -> Bool {
  every rule in rules {
    every at in 0..word.size + 1 {
      if rule.to.is_prefix_of(word[at..]) {
        is_among(word[..at] + rule.from + word[at + rule.to.size..], words)
      }
    }
  }
}

pub spec fn ends_in(word: [Char], end: [Char]) -> Bool {
  end.size <= word.size and word[word.size - end.size..] == end
}

spec fn has_end(word: [Char], ends: [KeyEnd]) -> Bool {
  any end in ends { ends_in(word, end.letters) }
}

spec fn has_overlaps(rules: [Rule], found: [KeyEnd], rule: Rule, end: KeyEnd, count: Int) -> Bool {
  every cut in 0..min(count, rule.from.size) {
    if rule.from[cut..].is_prefix_of(end.letters) {
      any next in found {
        next.letters == normal(rules, rule.from[..cut] + end.letters)
      }
    }
  }
}

spec fn is_followed_up(rules: [Rule], ends: [KeyEnd], letters: [Char]) -> Bool {
  every rule in rules {
    every cut in 0..rule.from.size {
      if rule.from[cut..].is_prefix_of(letters) {
        has_end(normal(rules, rule.from[..cut] + letters), ends)
      }
    }
  }
}

// No rule applies inside one of these ends, and each rule that overlaps one leads to another.
spec fn are_closed(rules: [Rule], ends: [KeyEnd]) -> Bool {
  every end in ends {
    is_reduced(rules, end.letters) and is_followed_up(rules, ends, end.letters)
  }
}
