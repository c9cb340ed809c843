// Finds the joining changes that drop only part of a spelling of OLD. A source can't say whether
// the teacher meant that, so this is only for warnings, and has no say in which forms are made.
import ./equivalence { Table }
import ./lexicon { Form, Grammar, Lexicon }

// A stem or a passed-on form loses `drop`, though it ends in `run`, which is longer and counts as
// the same.
pub data HalfDrop { class: Size, stem: List<Char>, drop: List<Char>, run: List<Char> }

// The first for each class and OLD, by the positions of the class and its change.
pub type Found = Map<(Size, Size), HalfDrop>

pub fn add(edit found: Found, grammar: Grammar, stem: [Char], class: Size) {
  claim every place, _ in old found { found.has(place) }
  claim has_searched(found, grammar, stem, class)
  claim every place, each in found {
    (old found).get(place) == each
      or (each.is_at(place, grammar) and each.stem == stem and each.class == class)
  }

  for at, change in grammar.changes[class] {
    invariant every place, _ in old found { found.has(place) }

    if not stem.ends_with(change.drop) or found.has((class, at)) { continue }
    cut = rival_cut(stem, change.drop, change.letters, grammar.same) else continue
    found[(class, at)] = HalfDrop { class, stem, drop: change.drop, run: stem[cut..] }
  }
}

pub fn add_passed_on(edit found: Found, grammar: Grammar, forms: [Form]) {
  claim every place, _ in old found { found.has(place) }
  claim every form in forms { has_searched_on(found, grammar, form) }
  claim every place, each in found {
    (old found).get(place) == each or (each.is_at(place, grammar) and each.is_among(forms, grammar))
  }

  for done, form in forms {
    classes = grammar.ending(form.line).then
    for at, class in classes {
      invariant every i in 0..done { has_searched_on(found, grammar, forms[i]) }
      invariant every i in 0..at { has_searched(found, grammar, form.spelling, classes[i]) }

      add(edit found, grammar, form.spelling, class)
    }
  }
}

// Where the longest run begins that counts as the same as `drop`, and would leave something else.
fn rival_cut(stem: [Char], drop: [Char], letters: [Char], same: Table) -> Size? {
  proved require same.spells_with(drop, letters)

  claim if result is some(cut) { is_first_rival(stem, drop, cut, same) }
  claim if result is none { not is_half_dropped(stem, drop, same) }

  base = try stem.strip_suffix(drop)
  if not letters.has(try base.last()) { return none }  // Any longer run would have that letter.

  is_like_drop = same.tails_like(stem, drop)
  leaves_same = same.heads_like(base, base)
  for cut in 0..base.size {
    if is_like_drop[cut] and not leaves_same[cut] { return cut }
  }

  none
}

// ## What's proved

// The stem ends in `drop` as it's written. The longer run from `cut` counts as the same, and what
// the two would leave doesn't.
spec fn is_rival(stem: [Char], drop: [Char], cut: Int, same: Table) -> Bool {
  base = stem.strip_suffix(drop) else return false
  0 <= cut < base.size
    and same.key_of(stem[cut..]) == same.key_of(drop)
    and same.key_of(stem[..cut]) != same.key_of(base)
}

spec fn is_first_rival(stem: [Char], drop: [Char], cut: Int, same: Table) -> Bool {
  is_rival(stem, drop, cut, same) and every i in 0..cut { not is_rival(stem, drop, i, same) }
}

spec fn is_half_dropped(stem: [Char], drop: [Char], same: Table) -> Bool {
  opaque

  any cut in 0..stem.size { is_rival(stem, drop, cut, same) }
}

pub spec fn HalfDrop.is_true(self, same: Table) -> Bool {
  opaque

  @stem.ends_with(@run) and is_first_rival(@stem, @drop, @stem.size - @run.size, same)
}

pub spec fn HalfDrop.is_at(self, place: (Size, Size), grammar: Grammar) -> Bool {
  @is_true(grammar.same)
    and @class == place.0
    and @class < grammar.changes.size
    and place.1 < grammar.changes[@class].size
    and @drop == grammar.changes[@class][place.1].drop
}

pub spec fn HalfDrop.is_among(self, forms: [Form], grammar: Grammar) -> Bool {
  any form in forms {
    form.spelling == @stem and form.line.then(grammar.classes).has(@class)
  }
}

pub spec fn has_searched(found: Found, grammar: Grammar, stem: [Char], class: Size) -> Bool {
  class < grammar.changes.size and every at, change in grammar.changes[class] {
    if is_half_dropped(stem, change.drop, grammar.same) { found.has((class, at)) }
  }
}

pub spec fn has_searched_on(found: Found, grammar: Grammar, form: Form) -> Bool {
  every class in form.line.then(grammar.classes) {
    has_searched(found, grammar, form.spelling, class)
  }
}

// Each change that the stem loses only part of a run to has been found, for some stem of its class.
pub spec fn covers(found: [HalfDrop], lexicon: Lexicon, stem: [Char], class: Size) -> Bool {
  class < lexicon.classes.size and every ending in lexicon.classes[class].endings {
    if is_half_dropped(stem, ending.drop, lexicon.same) {
      any each in found { each.class == class and each.drop == ending.drop }
    }
  }
}

pub proof fn search_covers(
  found: Found,
  listed: [HalfDrop],
  lexicon: Lexicon,
  grammar: Grammar,
  stem: [Char],
  class: Size,
) {
  require grammar.is_of(lexicon), has_searched(found, grammar, stem, class)
  require every place, each in found { each.is_at(place, grammar) and listed.has(each) }

  claim covers(listed, lexicon, stem, class)
}
