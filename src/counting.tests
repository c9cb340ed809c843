import ./fixtures { lexicon_of, school }
import ./generators { Letters, chars }

test "the sample's table skips five characters" {
  lexicon = lexicon_of(school)
  expect Text.from_chars(skipped_by(lexicon.same.groups).sorted())
    == "\u{d46}\u{d47}\u{d4d}\u{200c}\u{200d}"
}

type Table = List<List<Letters>> where it.size <= 5

// Which long words are said to be searched in full depends on just which characters are skipped.
test "each character that's skipped is the one that leaves the whole table least uneven" (
  lines: Table,
) {
  groups = lines.map(line => line.map(chars))
  var expected = List<Char>()
  while groups.first_where(group => unevenness(group, expected) > 0) is some(uneven) {
    counted = uneven.flatten().filter(letter => not expected.has(letter))
    best = counted.min_by(letter => groups.sum(group => unevenness(group, expected[..] + [letter])))
    expected.push(best else panic("counts that differ aren't all 0"))
  }

  expect skipped_by(groups) == expected
}
