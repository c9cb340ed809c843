// What teachers supply, and how a stem joins an ending.
import ./equivalence { Table }

// The joining change replaces `drop`, at the end of the stem, with `link`. `suffix` comes after.
pub data Ending { drop: List<Char>, link: List<Char>, suffix: List<Char>, label: Text }

pub data Class { name: Text, endings: List<Ending> }

// A stem that's in two classes is two of these.
pub data Stem { spelling: List<Char>, class: Size }

pub data Lexicon { same: Table, classes: List<Class>, stems: List<Stem>, words: List<List<Char>> }

// The word that a stem makes with this ending, or none if the joining change doesn't fit the stem.
pub fn Ending.attach(self, stem: [Char], same: Table) -> List<Char>? {
  base = try without_tail(stem, @drop, same)
  base + @link + @suffix
}

// A stem that fits none of its class's endings makes no word, and is probably in the wrong class.
pub fn Lexicon.unused_stems(self) -> List<Stem> {
  @stems.filter(stem => {
    @classes[stem.class].endings.all(ending => ending.attach(stem.spelling, @same) is none)
  })
}

// The stem and the ending may have been typed on different keyboards. So if the stem doesn't end in
// `tail` as it's written, other spellings of both are tried.
fn without_tail(stem: [Char], tail: [Char], same: Table) -> List<Char>? {
  if stem.strip_suffix(tail) is some(base) { return base }

  tail_key = same.key(tail)
  for spelling in same.respellings(stem) {
    for cut in 0..spelling.size + 1 {
      if same.key(spelling[cut..]) == tail_key { return spelling[..cut] }
    }
  }

  none
}
