// A way to measure a word that gives the same number for all its spellings.
//
// Its size won't do. By the sample's table, any number of U+0D46 before U+0D57 is the same as none.
// So the count skips some characters: in the sample, the joiners, the virama and two vowel signs.
import ./declared { tally }
import ./equivalence { Group }

pub fn count(word: [Char], skipped: [Char]) -> Size {
  claim result == tally(word, skipped)

  word.count(letter => not skipped.has(letter))
}

// Characters to skip, so that the sequences on each line have equal counts. Skipping all of them
// would be right too, but the fewer there are, the more the count says.
pub fn skipped_by(groups: [Group]) -> List<Char> {
  claim every group in groups { declared.is_even(group, result) }

  affected = groups_by_letter(groups)
  var skipped = List<Char>()
  while groups.first_where(group => unevenness(group, skipped) > 0) is some(uneven) {
    counted = uneven.flatten().filter(letter => not skipped.has(letter))
    best = counted.min_by(letter => {
      positions = affected.get(letter) else return 0
      more = skipped[..] + [letter]
      positions.sum(at => unevenness(groups[at], more) - unevenness(groups[at], skipped))
    })

    skipped.push(best else panic("counts that differ aren't all 0"))
  }

  skipped
}

// The lines on which skipping a letter makes a difference: their sequences have unequal numbers of
// it.
fn groups_by_letter(groups: [Group]) -> Map<Char, List<Size>> {
  var positions = Map<Char, List<Size>>()
  for at, group in groups {
    for letter in Set.of(group.flatten()) {
      counts = group.map(sequence => sequence.count(each => each == letter))
      if counts.min() != counts.max() { positions.get_or_insert(letter, []).push(at) }
    }
  }

  positions
}

fn unevenness(group: Group, skipped: [Char]) -> Int {
  claim if result <= 0 { declared.is_even(group, skipped) }

  group.sum(sequence => (count(sequence, skipped) - count(group[0], skipped)).abs())
}
