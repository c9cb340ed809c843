// Rules that replace one sequence of characters with a simpler one.

// Every rule makes a word simpler, so rewriting always comes to an end.
pub data Rule { from: List<Char>, to: List<Char> } where is_simpler(to, from)

// Two spellings that ought to count as the same.
pub type Pair = (List<Char>, List<Char>)

// A shorter spelling is simpler, and code point order breaks a tie.
fn is_simpler(a: [Char], b: [Char]) -> Bool {
  if a.size != b.size { return a.size < b.size }
  at = a.common_prefix(b).size
  at < a.size and a[at] < b[at]
}

// The rule that makes two different spellings the same.
pub fn Rule.between(take a: List<Char>, take b: List<Char>) -> Rule {
  require a != b

  if is_simpler(a, b) { Rule { from: b, to: a } } else { Rule { from: a, to: b } }
}

// Applies rules, from the left, until none applies.
pub fn reduce(rules: [Rule], word: [Char]) -> List<Char> {
  var done = List<Char>(), pending = word.reversed()
  done.reserve(word.size)
  while pending.pop() is some(next) {
    done.push(next)
    if rules.find_where(rule => done.ends_with(rule.from)) is some(found) {
      done.truncate(done.size - rules[found].from.size)
      pending.append(rules[found].to.reversed())  // The replacement may set off another rule.
    }
  }

  done
}

// Where two rules overlap in a word, either could be applied first. Returns the pairs of results
// for which that choice matters.
pub fn conflicts(rules: [Rule]) -> List<Pair> {
  var found = List<Pair>()
  for first in rules {
    for second in rules {
      for offset in 0..first.from.size {
        if conflict(rules, first, second, offset) is some(pair) { found.push(pair) }
      }
    }
  }

  found
}

// Tries the shortest word that has `first`'s sequence at its start, and `second`'s at `offset`.
fn conflict(rules: [Rule], first: Rule, second: Rule, offset: Size) -> Pair? {
  require offset < first.from.size

  overlap = min(first.from.size - offset, second.from.size)
  if first.from[offset..offset + overlap] != second.from[..overlap] { return none }

  by_first = reduce(rules, first.to + second.from[overlap..])
  by_second = reduce(rules, first.from[..offset] + second.to + first.from[offset + overlap..])
  if by_first == by_second { none } else { (by_first, by_second) }
}
