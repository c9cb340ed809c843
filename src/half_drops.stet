// Finds the joining changes that drop only part of a spelling of OLD. A source can't say whether
// the teacher meant that, so this is only for warnings, and has no say in which forms are made.
import ./equivalence { Table }
import ./lexicon { Lexicon, Stem }

// The stem loses `drop`, though it ends in `run`, which is longer and counts as the same.
pub data HalfDrop { stem: Stem, drop: List<Char>, run: List<Char> }

// The first stem for each class and OLD, in the order in which the changes are first written.
pub fn find(lexicon: Lexicon) -> List<HalfDrop> {
  claim every each in result { lexicon.stems.has(each.stem) and each.is_true(lexicon.same) }
  claim every stem in lexicon.stems { covers(result, lexicon, stem) }

  stems_by_class = lexicon.stems.group_by(stem => stem.class)
  var found = List<HalfDrop>()
  for index, class in lexicon.classes {
    invariant every stem in lexicon.stems {
      if stem.class < index { covers(found, lexicon, stem) }
    }

    stems = stems_by_class.get(index) else continue
    drops = Set.of(class.endings.map(ending => ending.drop)).keys()
    found.append(drops.filter_map(drop => first_among(stems, drop, lexicon.same)))
  }

  found
}

fn first_among(stems: [Stem], drop: [Char], same: Table) -> HalfDrop? {
  claim if result is some(found) {
    stems.has(found.stem) and found.drop == drop and found.is_true(same)
  }

  claim if result is none {
    every stem in stems { not is_half_dropped(stem.spelling, drop, same) }
  }

  for stem in stems {
    if rival_cut(stem.spelling, drop, same) is some(cut) {
      return HalfDrop { stem, drop, run: stem.spelling[cut..] }
    }
  }

  none
}

// Where the longest run begins that counts as the same as `drop`, and would leave something else.
fn rival_cut(stem: [Char], drop: [Char], same: Table) -> Size? {
  claim if result is some(cut) { is_first_rival(stem, drop, cut, same) }
  claim if result is none { not is_half_dropped(stem, drop, same) }

  base = try stem.strip_suffix(drop)
  is_like_drop = same.tails_like(stem, drop)
  if not is_like_drop[..base.size].has(true) { return none }  // Most stems need no second pass.

  leaves_same = same.heads_like(base, base)
  for cut in 0..base.size {
    if is_like_drop[cut] and not leaves_same[cut] { return cut }
  }

  none
}

// ## What's proved

// The stem ends in `drop` as it's written. The longer run from `cut` counts as the same, and what
// the two would leave doesn't.
spec fn is_rival(stem: [Char], drop: [Char], cut: Int, same: Table) -> Bool {
  base = stem.strip_suffix(drop) else return false
  0 <= cut < base.size
    and same.key_of(stem[cut..]) == same.key_of(drop)
    and same.key_of(stem[..cut]) != same.key_of(base)
}

spec fn is_first_rival(stem: [Char], drop: [Char], cut: Int, same: Table) -> Bool {
  is_rival(stem, drop, cut, same) and every i in 0..cut { not is_rival(stem, drop, i, same) }
}

spec fn is_half_dropped(stem: [Char], drop: [Char], same: Table) -> Bool {
  any cut in 0..stem.size { is_rival(stem, drop, cut, same) }
}

spec fn HalfDrop.is_true(self, same: Table) -> Bool {
  stem = @stem.spelling
  stem.ends_with(@run) and is_first_rival(stem, @drop, stem.size - @run.size, same)
}

// Each change that the stem loses only part of a run to has been found, for some stem of its class.
spec fn covers(found: [HalfDrop], lexicon: Lexicon, stem: Stem) -> Bool {
  class = lexicon.classes.get(stem.class) else return true
  every ending in class.endings {
    if is_half_dropped(stem.spelling, ending.drop, lexicon.same) {
      any each in found { each.stem.class == stem.class and each.drop == ending.drop }
    }
  }
}
