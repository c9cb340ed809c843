// The definition of how one stem joins one ending, which is `Ending.attach`.
//
// `pack` doesn't call it, but takes the quick way in grammar.stet. The two have `without_tail` and
// `joined_to` in common, and each is proved to make just what `form_of` says. Keep them apart,
// since the tests compare one with the other.
part of lexicon

// The table is too tangled to tell whether this stem has a spelling that ends in `drop`.
pub data UnsureFit { stem: Text, drop: Text }

UnsureFit is Shown {
  fn text(self) -> Text {
    "can't tell whether any spelling of {@stem} ends in {@drop}; simplify the [same] sequences"
  }
}

// The word that a stem makes with this ending, or none if the joining change doesn't fit the stem.
pub fn Ending.attach(self, stem: [Char], same: Table) -> List<Char>? fails UnsureFit {
  claim (if succeeds { result } else { none }) == @form_of(stem, same)
  claim if stem.strip_suffix(@drop) is some(base) { succeeds and result == base + @link + @suffix }
  claim if succeeds { (result is not none) == same.can_end_in(stem, @drop) }
  claim if succeeds and result is some(word) {
    word.ends_with(@link + @suffix)
      and same.key_of(word[..word.size - @link.size - @suffix.size] + @drop) == same.key_of(stem)
  }

  claim every cut in 0..stem.size + 1 {
    if not stem.ends_with(@drop) and begins_longest_spelling(stem, cut, @drop, same) {
      succeeds and result == stem[..cut] + @link + @suffix
    }
  }

  @joined_to(try without_tail(stem, @drop, same.letters_of(@drop), same))
}

fn Ending.joined_to(self, base: [Char]) -> List<Char> { base + @link + @suffix }

// The stem and the ending may have been typed on different keyboards. So if the stem doesn't end in
// `tail` as it's written, other spellings of both are tried. The nearest come first, so that the
// form keeps as much of the teacher's spelling as it can.
fn without_tail(stem: [Char], tail: [Char], letters: [Char], same: Table) -> List<Char>?
    fails UnsureFit {
  proved require same.spells_with(tail, letters)

  claim if stem.strip_suffix(tail) is some(base) { succeeds and result == base }
  claim if succeeds and result is some(base) { same.key_of(base + tail) == same.key_of(stem) }
  claim if succeeds and result is none { not same.can_end_in(stem, tail) }
  claim every cut in 0..stem.size + 1 {
    if not stem.ends_with(tail) and begins_longest_spelling(stem, cut, tail, same) {
      succeeds and result == stem[..cut]
    }
  }

  if stem.strip_suffix(tail) is some(base) { return base }
  if find_tail(stem, tail, letters, same) is some(cut) {
    proof equivalence.same_in_any_word(same, stem[..cut], stem[cut..], tail, [])
    return stem[..cut]
  }

  // No spelling of the tail reaches past a letter that isn't one of its `letters`, so it's no use
  // to respell a sequence that ends before one.
  start = max(last_run_start(stem, letters) - same.max_sequence_size, 0)
  for end in same.respellings(stem[start..]) {
    cut = find_tail(end, tail, letters, same) else continue
    proof equivalence.same_in_any_word(same, stem[..start], end, stem[start..], [])
    proof equivalence.same_in_any_word(same, stem[..start] + end[..cut], end[cut..], tail, [])
    return stem[..start] + end[..cut]
  }

  same.strip(stem, tail) catch Undecided(_) {
    fail UnsureFit { stem: Text.from_chars(stem), drop: Text.from_chars(tail) }
  }
}

// Where the longest of the word's tails begins that counts as the same as `tail`.
fn find_tail(word: [Char], tail: [Char], letters: [Char], same: Table) -> Size? {
  proved require same.spells_with(tail, letters)

  claim if result is some(cut) { begins_longest_spelling(word, cut, tail, same) }
  claim if result is none {
    every cut in 0..word.size + 1 { same.key_of(word[cut..]) != same.key_of(tail) }
  }

  start = last_run_start(word, letters)
  if same.tails_like(word[start..], tail).find(true) is some(cut) { return start + cut }
  if same.key(tail).is_empty() { word.size } else { none }
}

// From here to its end, the word has only these letters.
fn last_run_start(word: [Char], letters: [Char]) -> Size {
  (word.find_last_where(letter => not letters.has(letter)) else return 0) + 1
}

// ## What's proved

// `attach` as claims put it, where an unsure fit makes no word. It's in two steps, so that it can
// also describe a base that was found once and kept.
pub spec fn Ending.form_of(self, stem: [Char], same: Table) -> [Char]? {
  (try base_of(stem, @drop, same)) + @link + @suffix
}

// The first step: what's left of the stem without `drop`. Only claims call this.
fn base_of(stem: [Char], drop: [Char], same: Table) -> List<Char>? {
  without_tail(stem, drop, same.letters_of(drop), same) catch UnsureFit(_) { none }
}

// Of the stem's tails, the one from `cut` is the longest that counts as the same as `drop`.
spec fn begins_longest_spelling(stem: [Char], cut: Int, drop: [Char], same: Table) -> Bool {
  0 <= cut <= stem.size
    and same.key_of(stem[cut..]) == same.key_of(drop)
    and every i in 0..cut { same.key_of(stem[i..]) != same.key_of(drop) }
}

// Two spellings of a stem take the same endings. They make the same word too, unless the table
// allows for two different things before what's dropped, as `ac = bc` does for c.
pub proof fn spellings_join_alike(same: Table, ending: Ending, a: [Char], b: [Char]) {
  require same.key_of(a) == same.key_of(b)

  claim if ending.attach(a, same) returns from_a and ending.attach(b, same) returns from_b {
    (from_a is none) == (from_b is none)
      and if from_a is some(x) and from_b is some(y) and has_one_base(same, a, ending.drop) {
        same.key_of(x) == same.key_of(y)
      }
  }

  added = ending.link + ending.suffix
  if has_one_base(same, a, ending.drop)
      and ending.attach(a, same) returns some(x)
      and ending.attach(b, same) returns some(y) {
    equivalence.same_in_any_word(
      same,
      [],
      x[..x.size - added.size],
      y[..y.size - added.size],
      added,
    )
  }
}

spec fn has_one_base(same: Table, stem: [Char], drop: [Char]) -> Bool {
  every a: List<Char> {
    every b: List<Char> {
      if same.key_of(a + drop) == same.key_of(stem) and same.key_of(b + drop) == same.key_of(stem) {
        same.key_of(a) == same.key_of(b)
      }
    }
  }
}
