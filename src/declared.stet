// What the teacher's table means. This is only for claims, and knows nothing of rules or keys, so
// it can't share a mistake with the code that works those out.
part proofs/declared

import ./equivalence { Group, Table }

// Two spellings are the same if a chain of swaps, which may be empty, turns one into the other.
pub spec fn are_same(groups: [Group], a: [Char], b: [Char]) -> Bool {
  opaque

  any chain: Chain { leads(groups, a, chain.swaps, b) }
}

spec data Chain { swaps: List<Swap> }

spec data Swap { before: List<Char>, from: List<Char>, to: List<Char>, after: List<Char> }

spec fn leads(groups: [Group], a: [Char], swaps: [Swap], b: [Char]) -> Bool {
  swap = swaps.first() else return a == b
  share_a_line(groups, swap.from, swap.to)
    and a == swap.before + swap.from + swap.after
    and leads(groups, swap.before + swap.to + swap.after, swaps[1..], b)
}

pub spec fn share_a_line(groups: [Group], a: [Char], b: [Char]) -> Bool {
  any group in groups {
    (any sequence in group { sequence == a }) and any sequence in group { sequence == b }
  }
}

// `b` is `a` itself, or has another sequence in place of one that's in `a`.
pub spec fn is_within_one_swap(groups: [Group], a: [Char], b: [Char]) -> Bool {
  opaque

  a == b or any group in groups {
    any from in group {
      any to in group {
        any at in 0..a.size {
          from.size > 0 and from.is_prefix_of(a[at..]) and b == a[..at] + to + a[at + from.size..]
        }
      }
    }
  }
}

pub spec fn uses_only(word: [Char], alphabet: [Char]) -> Bool {
  every letter in word { alphabet.has(letter) }
}

// If one sequence on a line has only these letters, so do the others.
pub spec fn is_closed(groups: [Group], letters: [Char]) -> Bool {
  every group in groups {
    every a in group {
      every b in group {
        if uses_only(a, letters) { uses_only(b, letters) }
      }
    }
  }
}

pub spec fn tally(word: [Char], skipped: [Char]) -> Int {
  word.count(letter => not skipped.has(letter))
}

pub spec fn is_even(group: Group, skipped: [Char]) -> Bool {
  every sequence in group { tally(sequence, skipped) == tally(group[0], skipped) }
}
