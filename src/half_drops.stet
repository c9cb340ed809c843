// Finds the joining changes that drop only part of a spelling of OLD. A source can't say whether
// the teacher meant that, so this is only for warnings, and has no say in which forms are made.
import ./equivalence { Table }
import ./lexicon { Lexicon, Stem }

// The stem loses `drop`, though it ends in `run`, which is longer and counts as the same.
pub data HalfDrop { stem: Stem, drop: List<Char>, run: List<Char> }

// The first stem for each class and OLD, in the order in which the changes are first written.
pub fn find(lexicon: Lexicon) -> List<HalfDrop> {
  stems_by_class = lexicon.stems.group_by(stem => stem.class)
  var found = List<HalfDrop>()
  for index, class in lexicon.classes {
    stems = stems_by_class.get(index) else continue
    drops = Set.of(class.endings.map(ending => ending.drop)).keys()
    found.append(drops.filter_map(drop => first_among(stems, drop, lexicon.same)))
  }

  found
}

fn first_among(stems: [Stem], drop: [Char], same: Table) -> HalfDrop? {
  for stem in stems {
    if rival_cut(stem.spelling, drop, same) is some(cut) {
      return HalfDrop { stem, drop, run: stem.spelling[cut..] }
    }
  }

  none
}

// Where the longest run begins that counts as the same as `drop`, and would leave something else.
fn rival_cut(stem: [Char], drop: [Char], same: Table) -> Size? {
  base = try stem.strip_suffix(drop)
  is_like_drop = same.tails_like(stem, drop)
  if not is_like_drop[..base.size].has(true) { return none }  // Most stems need no second pass.

  leaves_same = same.heads_like(base, base)
  for cut in 0..base.size {
    if is_like_drop[cut] and not leaves_same[cut] { return cut }
  }

  none
}
