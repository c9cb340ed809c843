// Finds the joining changes that drop only part of a spelling of OLD. A source can't say whether
// the teacher meant that, so this is only for warnings, and has no say in which forms are made.
import ./equivalence { Table }
import ./lexicon { Form, Grammar }

// A stem or a passed-on form loses `drop`, though it ends in `run`, which is longer and counts as
// the same.
pub data HalfDrop { class: Size, stem: List<Char>, drop: List<Char>, run: List<Char> }

// The first for each class and OLD, by the positions of the class and its change.
pub type Found = Map<(Size, Size), HalfDrop>

pub fn add(edit found: Found, grammar: Grammar, stem: [Char], class: Size) {
  for at, change in grammar.changes[class] {
    if not stem.ends_with(change.drop) or found.has((class, at)) { continue }
    cut = rival_cut(stem, change.drop, change.letters, grammar.same) else continue
    found[(class, at)] = HalfDrop { class, stem, drop: change.drop, run: stem[cut..] }
  }
}

pub fn add_passed_on(edit found: Found, grammar: Grammar, forms: [Form]) {
  for form in forms {
    for class in grammar.ending(form.line).then { add(edit found, grammar, form.spelling, class) }
  }
}

// Where the longest run begins that counts as the same as `drop`, and would leave something else.
fn rival_cut(stem: [Char], drop: [Char], letters: [Char], same: Table) -> Size? {
  proved require same.spells_with(drop, letters)

  claim if result is some(cut) { is_first_rival(stem, drop, cut, same) }
  claim if result is none { not is_half_dropped(stem, drop, same) }

  base = try stem.strip_suffix(drop)
  if not letters.has(try base.last()) { return none }  // Any longer run would have this letter.

  is_like_drop = same.tails_like(stem, drop)
  leaves_same = same.heads_like(base, base)
  for cut in 0..base.size {
    if is_like_drop[cut] and not leaves_same[cut] { return cut }
  }

  none
}

// ## What's proved

// The stem ends in `drop` as it's written. The longer run from `cut` counts as the same, and what
// the two would leave doesn't.
spec fn is_rival(stem: [Char], drop: [Char], cut: Int, same: Table) -> Bool {
  base = stem.strip_suffix(drop) else return false
  0 <= cut < base.size
    and same.key_of(stem[cut..]) == same.key_of(drop)
    and same.key_of(stem[..cut]) != same.key_of(base)
}

spec fn is_first_rival(stem: [Char], drop: [Char], cut: Int, same: Table) -> Bool {
  is_rival(stem, drop, cut, same) and every i in 0..cut { not is_rival(stem, drop, i, same) }
}

spec fn is_half_dropped(stem: [Char], drop: [Char], same: Table) -> Bool {
  any cut in 0..stem.size { is_rival(stem, drop, cut, same) }
}

pub spec fn HalfDrop.is_true(self, same: Table) -> Bool {
  @stem.ends_with(@run) and is_first_rival(@stem, @drop, @stem.size - @run.size, same)
}
