// Which tables are refused, and how a stem is respelled, depend on the order in which rules are
// found. Dictionaries that are already packed rely on that, so these compare it with a plain
// search.
import ./generators { Letters, chars }

type Drawn = List<(Letters, Letters)> where it.size <= 6

// With a frame around their sides, rules leave their ends as they are, as word variants do.
fn rules_of(plain: Drawn, framed: Drawn, frames: (Letters, Letters)) -> Rules {
  var sides = plain.map(((a, b)) => (chars(a), chars(b)))
  for (a, b) in framed {
    for (start, end) in [frames, (frames.1, frames.0), (frames.0, frames.0)] {
      sides.push((chars(start + a + end), chars(start + b + end)))
    }
  }

  var rules = Rules()
  for (a, b) in sides {
    if a != b { rules.add(Rule.between(a, b)) }
  }

  rules
}

test "conflicts are those of trying every pair of rules at every offset, in that order" (
  plain: Drawn,
  framed: Drawn,
  frames: (Letters, Letters),
) {
  set_time_limit(120s)
  rules = rules_of(plain, framed, frames)
  var expected = List<Pair>()
  for first in rules.all {
    for second in rules.all {
      for offset in 0..first.from.size {
        if conflict(rules, first, second, offset) is some(pair) { expected.push(pair) }
      }
    }
  }

  expect conflicts(rules) == expected
}

test "an end's overlaps are those of trying every rule at every cut, in that order" (
  plain: Drawn,
  end: Letters,
) {
  rules = rules_of(plain, [], ([], []))
  var expected = List<List<Char>>()
  for rule in rules.all {
    for cut in 0..rule.from.size {
      if chars(end).starts_with(rule.from[cut..]) { expected.push(rule.from[..cut]) }
    }
  }

  found = overlapped_ends(rules, KeyEnd { before: [], letters: chars(end) })
  expect found.map(each => each.before) == expected
}
