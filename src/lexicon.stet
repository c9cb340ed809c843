// What teachers supply, and how a stem joins an ending.
import ./equivalence { Table }

// The joining change replaces `drop`, at the end of the stem, with `link`. `suffix` comes after.
pub data Ending { drop: List<Char>, link: List<Char>, suffix: List<Char>, label: Text }

pub data Class { name: Text, endings: List<Ending> }

// A stem that's in two classes is two of these.
pub data Stem { spelling: List<Char>, class: Size }

pub data Lexicon { same: Table, classes: List<Class>, stems: List<Stem>, words: List<List<Char>> }

// The word that a stem makes with this ending, or none if the joining change doesn't fit the stem.
pub fn Ending.attach(self, stem: [Char], same: Table) -> List<Char>? {
  claim if stem.strip_suffix(@drop) is some(base) { result == base + @link + @suffix }
  claim if result is some(word) {
    word.ends_with(@link + @suffix)
      and same.key_of(word[..word.size - @link.size - @suffix.size] + @drop) == same.key_of(stem)
  }

  base = try without_tail(stem, @drop, same)
  base + @link + @suffix
}

// A stem that fits none of its class's endings makes no word, and is probably in the wrong class.
pub fn Lexicon.unused_stems(self) -> List<Stem> {
  @stems.filter(stem => {
    @classes[stem.class].endings.all(ending => ending.attach(stem.spelling, @same) is none)
  })
}

// Every character that any spelling of a word can have, in order.
pub fn Lexicon.alphabet(self) -> List<Char> {
  var letters = Set.of(@same.groups.flatten().flatten())
  for word in @words { letters.extend(word) }
  for stem in @stems { letters.extend(stem.spelling) }
  for ending in @endings() { letters.extend(ending.link + ending.suffix) }
  letters.keys().sorted()
}

// No word is listed or made with more characters than this.
pub fn Lexicon.max_word_size(self) -> Size {
  word = @words.map(each => each.size).max() else 0
  stem = @stems.map(each => each.spelling.size).max() else 0
  ending = @endings().map(each => each.link.size + each.suffix.size).max() else 0
  max(word, stem + @same.max_sequence_size() + ending)  // Joining may respell the stem.
}

fn Lexicon.endings(self) -> List<Ending> { @classes.flat_map(class => class.endings) }

// The stem and the ending may have been typed on different keyboards. So if the stem doesn't end in
// `tail` as it's written, other spellings of both are tried.
fn without_tail(stem: [Char], tail: [Char], same: Table) -> List<Char>? {
  claim if stem.strip_suffix(tail) is some(base) { result == base }
  claim if result is some(base) { same.key_of(base + tail) == same.key_of(stem) }

  if stem.strip_suffix(tail) is some(base) { return base }

  tail_key = same.key(tail)
  for spelling in same.respellings(stem) {
    for cut in 0..spelling.size + 1 {
      if same.key(spelling[cut..]) == tail_key {
        proof equivalence.same_in_any_word(same, spelling[..cut], spelling[cut..], tail, [])
        return spelling[..cut]
      }
    }
  }

  none
}

// ## What's proved

// SPEC.md's rule: some word with this key is listed, or is made from a stem and a permitted ending.
pub spec fn Lexicon.has_key(self, key: [Char]) -> Bool {
  (any word in @words { @same.key_of(word) == key }) or any stem in @stems { @makes_key(stem, key) }
}

pub spec fn Lexicon.makes_key(self, stem: Stem, key: [Char]) -> Bool {
  stem.class < @classes.size and any ending in @classes[stem.class].endings {
    ending.attach(stem.spelling, @same) is some(form) and @same.key_of(form) == key
  }
}
