// What teachers supply, and how a stem joins an ending.
part grammar, proofs/grammar, proofs/lexicon

import ./declared { uses_only }
import ./equivalence { Table }
import ./rewriting { Undecided }

// The joining change replaces `drop`, at the end of the stem, with `link`. `suffix` comes after.
// The form is passed on to the classes at the positions in `then`, and is a word if there are none.
pub data Ending {
  drop: List<Char>,
  link: List<Char>,
  suffix: List<Char>,
  label: Text,
  then: List<Size> = [],
}

pub data Class { name: Text, endings: List<Ending> }

// A stem that's in two classes is two of these. `position` counts the stems written before it.
pub data Stem { spelling: List<Char>, class: Size, position: Size = 0 }

// This line's label has "then" and a class's name, which were probably meant to come before it.
pub data LateThen { file: Text, line: Int, class: Text }

pub data Lexicon {
  same: Table,
  classes: List<Class>,
  stems: List<Stem>,
  words: List<List<Char>>,
  late_thens: List<LateThen> = [],
}

// The table is too tangled to tell whether this stem has a spelling that ends in `drop`.
pub data UnsureFit { stem: Text, drop: Text }

UnsureFit is Shown {
  fn text(self) -> Text {
    "can't tell whether any spelling of {@stem} ends in {@drop}; simplify the [same] sequences"
  }
}

// The word that a stem makes with this ending, or none if the joining change doesn't fit the stem.
pub fn Ending.attach(self, stem: [Char], same: Table) -> List<Char>? fails UnsureFit {
  claim if stem.strip_suffix(@drop) is some(base) { succeeds and result == base + @link + @suffix }
  claim if succeeds { (result is not none) == same.can_end_in(stem, @drop) }
  claim if succeeds and result is some(word) {
    word.ends_with(@link + @suffix)
      and same.key_of(word[..word.size - @link.size - @suffix.size] + @drop) == same.key_of(stem)
  }

  claim every cut in 0..stem.size + 1 {
    if not stem.ends_with(@drop) and begins_longest_spelling(stem, cut, @drop, same) {
      succeeds and result == stem[..cut] + @link + @suffix
    }
  }

  @joined_to(try without_tail(stem, @drop, same.letters_of(@drop), same))
}

// `attach`, for a lexicon that has been packed, and so has no unsure fit.
pub fn Ending.form(self, stem: [Char], same: Table) -> List<Char>? {
  claim result == @form_of(stem, same)

  @attach(stem, same) catch UnsureFit(_) { none }
}

pub fn Lexicon.grammar(self) -> Grammar { Grammar.of(@same, @classes) }

// Every character that any spelling of a word can have, in order.
pub fn Lexicon.alphabet(self) -> List<Char> {
  claim @is_spelled_with(result)

  var letters = Set<Char>()
  for done, group in @same.groups {
    invariant every i in 0..done { has_letters(letters, @same.groups[i]) }

    add_letters(edit letters, group)
  }

  spec of_groups = letters
  for done, class in @classes {
    invariant every letter in of_groups { letters.has(letter) }
    invariant every i in 0..done {
      every ending in @classes[i].endings {
        every letter in ending.link + ending.suffix { letters.has(letter) }
      }
    }

    add_letters(edit letters, class.endings.map(ending => ending.link + ending.suffix))
  }

  add_letters(edit letters, @words)
  add_letters(edit letters, @stems.map(stem => stem.spelling))
  alphabet = letters.keys().sorted()
  prove every letter: Char {
    if letters.has(letter) { alphabet.has(letter) }
  }

  prove every group in @same.groups { has_letters(letters, group) }
  proof parts_spell_every_word(self, alphabet)
  alphabet
}

fn add_letters(edit letters: Set<Char>, words: [List<Char>]) {
  claim has_letters(letters, words), every letter in old letters { letters.has(letter) }

  for word in words { letters.extend(word) }
}

fn Ending.joined_to(self, base: [Char]) -> List<Char> { base + @link + @suffix }

// The stem and the ending may have been typed on different keyboards. So if the stem doesn't end in
// `tail` as it's written, other spellings of both are tried. The nearest come first, so that the
// form keeps as much of the teacher's spelling as it can.
fn without_tail(stem: [Char], tail: [Char], letters: [Char], same: Table) -> List<Char>?
    fails UnsureFit {
  proved require same.spells_with(tail, letters)

  claim if stem.strip_suffix(tail) is some(base) { succeeds and result == base }
  claim if succeeds and result is some(base) { same.key_of(base + tail) == same.key_of(stem) }
  claim if succeeds and result is none { not same.can_end_in(stem, tail) }
  claim every cut in 0..stem.size + 1 {
    if not stem.ends_with(tail) and begins_longest_spelling(stem, cut, tail, same) {
      succeeds and result == stem[..cut]
    }
  }

  if stem.strip_suffix(tail) is some(base) { return base }
  if find_tail(stem, tail, letters, same) is some(cut) {
    proof equivalence.same_in_any_word(same, stem[..cut], stem[cut..], tail, [])
    return stem[..cut]
  }

  // No spelling of the tail reaches past a letter that isn't one of its `letters`, so it's no use
  // to respell a sequence that ends before one.
  start = max(last_run_start(stem, letters) - same.max_sequence_size, 0)
  for end in same.respellings(stem[start..]) {
    cut = find_tail(end, tail, letters, same) else continue
    proof equivalence.same_in_any_word(same, stem[..start], end, stem[start..], [])
    proof equivalence.same_in_any_word(same, stem[..start] + end[..cut], end[cut..], tail, [])
    return stem[..start] + end[..cut]
  }

  same.strip(stem, tail) catch Undecided(_) {
    fail UnsureFit { stem: Text.from_chars(stem), drop: Text.from_chars(tail) }
  }
}

// Where the longest of the word's tails begins that counts as the same as `tail`.
fn find_tail(word: [Char], tail: [Char], letters: [Char], same: Table) -> Size? {
  proved require same.spells_with(tail, letters)

  claim if result is some(cut) { begins_longest_spelling(word, cut, tail, same) }
  claim if result is none {
    every cut in 0..word.size + 1 { same.key_of(word[cut..]) != same.key_of(tail) }
  }

  start = last_run_start(word, letters)
  if same.tails_like(word[start..], tail).find(true) is some(cut) { return start + cut }
  if same.key(tail).is_empty() { word.size } else { none }
}

// From here to its end, the word has only these letters.
fn last_run_start(word: [Char], letters: [Char]) -> Size {
  (word.find_last_where(letter => not letters.has(letter)) else return 0) + 1
}

// ## What's proved

// The word that `attach` makes, as `form` claims. This way of putting it fits a base that was found
// once and kept, too.
pub spec fn Ending.form_of(self, stem: [Char], same: Table) -> [Char]? {
  (try base_of(stem, @drop, same)) + @link + @suffix
}

fn base_of(stem: [Char], drop: [Char], same: Table) -> List<Char>? {
  without_tail(stem, drop, same.letters_of(drop), same) catch UnsureFit(_) { none }
}

spec fn is_base(base: List<Char>?, stem: [Char], drop: [Char], same: Table) -> Bool {
  base == base_of(stem, drop, same) and (base is not none) == same.can_end_in(stem, drop)
}

// Of the stem's tails, the one from `cut` is the longest that counts as the same as `drop`.
spec fn begins_longest_spelling(stem: [Char], cut: Int, drop: [Char], same: Table) -> Bool {
  0 <= cut <= stem.size
    and same.key_of(stem[cut..]) == same.key_of(drop)
    and every i in 0..cut { same.key_of(stem[i..]) != same.key_of(drop) }
}

// The form's line is in one of the `allowed` classes, and makes it from `before` as from a stem.
pub spec fn Form.follows(
  self,
  before: [Char],
  allowed: [Size],
  same: Table,
  classes: [Class],
) -> Bool {
  allowed.has(@line.class) and @is_made_from(before, same, classes)
}

pub spec fn Form.is_made_from(self, before: [Char], same: Table, classes: [Class]) -> Bool {
  opaque

  @line.is_in(classes)
    and classes[@line.class].endings[@line.ending].form_of(before, same) is some(made)
    and made == @spelling
}

pub spec fn Line.is_in(self, classes: [Class]) -> Bool {
  @class < classes.size and @ending < classes[@class].endings.size
}

pub spec fn Line.then(self, classes: [Class]) -> [Size] {
  if @is_in(classes) { classes[@class].endings[@ending].then } else { [] }
}

// The first ending is from the stem's class, and each later one from a class that the line before
// names. Each is joined to the form before it.
pub spec fn is_run(run: [Form], stem: [Char], class: Size, same: Table, classes: [Class]) -> Bool {
  opaque

  run.size > 0 and run[0].follows(stem, [class], same, classes) and every i in 1..run.size {
    run[i].follows(run[i - 1].spelling, run[i - 1].line.then(classes), same, classes)
  }
}

// The run is finished, and its word has this key.
pub spec fn is_word_run(
  run: [Form],
  stem: [Char],
  class: Size,
  key: [Char],
  same: Table,
  classes: [Class],
) -> Bool {
  run.size > 0
    and is_run(run, stem, class, same, classes)
    and run[run.size - 1].line.then(classes).is_empty()
    and same.key_of(run[run.size - 1].spelling) == key
}

pub spec fn Lexicon.leads_to(self, run: [Form], stem: Stem, key: [Char]) -> Bool {
  is_word_run(run, stem.spelling, stem.class, key, @same, @classes)
}

// The first rule in NOTES.md: some word with this key is listed, or is made by a finished run.
pub spec fn Lexicon.has_key(self, key: [Char]) -> Bool {
  opaque

  (any word in @words { @same.key_of(word) == key }) or any stem in @stems { @makes_key(stem, key) }
}

pub spec fn Lexicon.makes_key(self, stem: Stem, key: [Char]) -> Bool {
  opaque

  any run: List<Form> { @leads_to(run, stem, key) }
}

// It's a listed stem of the class, or a form that some stem's run passes on to the class.
pub spec fn Lexicon.offers(self, spelling: [Char], class: Size) -> Bool {
  opaque

  any stem in @stems {
    (stem.spelling == spelling and stem.class == class) or @passes_on(stem, spelling, class)
  }
}

pub spec fn Lexicon.passes_on(self, stem: Stem, spelling: [Char], class: Size) -> Bool {
  opaque

  any run: List<Form> {
    run.size > 0
      and is_run(run, stem.spelling, stem.class, @same, @classes)
      and run[run.size - 1].spelling == spelling
      and run[run.size - 1].line.then(@classes).has(class)
  }
}

// It's listed or made in just this spelling.
pub spec fn Lexicon.has_word(self, word: [Char]) -> Bool {
  opaque

  (any listed in @words { listed == word }) or any stem in @stems {
    any run: List<Form> {
      @leads_to(run, stem, @same.key_of(word)) and run[run.size - 1].spelling == word
    }
  }
}

// No spelling of any of its words has another letter.
pub spec fn Lexicon.is_spelled_with(self, alphabet: [Char]) -> Bool {
  opaque

  every word: List<Char> {
    if @has_key(@same.key_of(word)) { uses_only(word, alphabet) }
  }
}

// The stem has a form for each ending of the class whose change fits any of its spellings.
pub spec fn misses_no_fit(stem: [Char], class: Size, same: Table, classes: [Class]) -> Bool {
  opaque

  class < classes.size and every ending in classes[class].endings {
    if same.can_end_in(stem, ending.drop) { ending.form_of(stem, same) is not none }
  }
}

// Nor does the form miss any, in the classes that it's passed on to.
pub spec fn Form.misses_no_fit(self, same: Table, classes: [Class]) -> Bool {
  every class in @line.then(classes) { misses_no_fit(@spelling, class, same, classes) }
}

pub spec fn Lexicon.misses_no_form(self, stem: Stem) -> Bool {
  opaque

  misses_no_fit(stem.spelling, stem.class, @same, @classes) and every run: List<Form> {
    if run.size > 0 and is_run(run, stem.spelling, stem.class, @same, @classes) {
      run[run.size - 1].misses_no_fit(@same, @classes)
    }
  }
}

// Two spellings of a stem take the same endings. They make the same word too, unless the table
// allows for two different things before what's dropped, as `ac = bc` does for c.
pub proof fn spellings_join_alike(same: Table, ending: Ending, a: [Char], b: [Char]) {
  require same.key_of(a) == same.key_of(b)

  claim if ending.attach(a, same) returns from_a and ending.attach(b, same) returns from_b {
    (from_a is none) == (from_b is none)
      and if from_a is some(x) and from_b is some(y) and has_one_base(same, a, ending.drop) {
        same.key_of(x) == same.key_of(y)
      }
  }

  added = ending.link + ending.suffix
  if has_one_base(same, a, ending.drop)
      and ending.attach(a, same) returns some(x)
      and ending.attach(b, same) returns some(y) {
    equivalence.same_in_any_word(
      same,
      [],
      x[..x.size - added.size],
      y[..y.size - added.size],
      added,
    )
  }
}

spec fn has_one_base(same: Table, stem: [Char], drop: [Char]) -> Bool {
  every a: List<Char> {
    every b: List<Char> {
      if same.key_of(a + drop) == same.key_of(stem) and same.key_of(b + drop) == same.key_of(stem) {
        same.key_of(a) == same.key_of(b)
      }
    }
  }
}
