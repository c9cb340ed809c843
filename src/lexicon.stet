// What teachers supply, and which words that stands for: `Lexicon.has_key` says so exactly.
//
// joining.stet defines how a stem joins an ending. grammar.stet is the quick way to all of a stem's
// forms, which `pack` takes.
part joining, grammar, proofs/grammar, proofs/lexicon

import ./declared { uses_only }
import ./equivalence { Table }
import ./rewriting { Undecided }

// The joining change replaces `drop`, at the end of the stem, with `link`. `suffix` comes after.
// The form is passed on to the classes at the positions in `then`, and is a word if there are none.
pub data Ending {
  drop: List<Char>,
  link: List<Char>,
  suffix: List<Char>,
  label: Text,
  then: List<Size> = [],
}

pub data Class { name: Text, endings: List<Ending> }

// A stem that's in two classes is two of these. `position` counts the stems written before it.
pub data Stem { spelling: List<Char>, class: Size, position: Size = 0 }

pub data Lexicon { same: Table, classes: List<Class>, stems: List<Stem>, words: List<List<Char>> }

pub fn Lexicon.grammar(self) -> Grammar { Grammar.of(@same, @classes) }

// Every character that any spelling of a word can have, in order.
pub fn Lexicon.alphabet(self) -> List<Char> {
  claim @is_spelled_with(result)

  var letters = Set<Char>()
  for done, group in @same.groups {
    invariant every i in 0..done { has_letters(letters, @same.groups[i]) }

    add_letters(edit letters, group)
  }

  spec of_groups = letters
  for done, class in @classes {
    invariant every letter in of_groups { letters.has(letter) }
    invariant every i in 0..done {
      every ending in @classes[i].endings {
        every letter in ending.link + ending.suffix { letters.has(letter) }
      }
    }

    add_letters(edit letters, class.endings.map(ending => ending.link + ending.suffix))
  }

  add_letters(edit letters, @words)
  add_letters(edit letters, @stems.map(stem => stem.spelling))
  alphabet = letters.keys().sorted()
  prove every letter: Char {
    if letters.has(letter) { alphabet.has(letter) }
  }

  prove every group in @same.groups { has_letters(letters, group) }
  proof parts_spell_every_word(self, alphabet)
  alphabet
}

fn add_letters(edit letters: Set<Char>, words: [List<Char>]) {
  claim has_letters(letters, words), every letter in old letters { letters.has(letter) }

  for word in words { letters.extend(word) }
}

// ## What's proved

// The form's line is in one of the `allowed` classes, and makes it from `before` as from a stem.
pub spec fn Form.follows(
  self,
  before: [Char],
  allowed: [Size],
  same: Table,
  classes: [Class],
) -> Bool {
  allowed.has(@line.class) and @is_made_from(before, same, classes)
}

pub spec fn Form.is_made_from(self, before: [Char], same: Table, classes: [Class]) -> Bool {
  opaque

  @line.is_in(classes)
    and classes[@line.class].endings[@line.ending].form_of(before, same) is some(made)
    and made == @spelling
}

pub spec fn Line.is_in(self, classes: [Class]) -> Bool {
  @class < classes.size and @ending < classes[@class].endings.size
}

pub spec fn Line.then(self, classes: [Class]) -> [Size] {
  if @is_in(classes) { classes[@class].endings[@ending].then } else { [] }
}

// The first ending is from the stem's class, and each later one from a class that the line before
// names. Each is joined to the form before it.
pub spec fn is_run(run: [Form], stem: [Char], class: Size, same: Table, classes: [Class]) -> Bool {
  opaque

  run.size > 0 and run[0].follows(stem, [class], same, classes) and every i in 1..run.size {
    run[i].follows(run[i - 1].spelling, run[i - 1].line.then(classes), same, classes)
  }
}

// The run is finished, and its word has this key.
pub spec fn is_word_run(
  run: [Form],
  stem: [Char],
  class: Size,
  key: [Char],
  same: Table,
  classes: [Class],
) -> Bool {
  run.size > 0
    and is_run(run, stem, class, same, classes)
    and run[run.size - 1].line.then(classes).is_empty()
    and same.key_of(run[run.size - 1].spelling) == key
}

pub spec fn Lexicon.leads_to(self, run: [Form], stem: Stem, key: [Char]) -> Bool {
  is_word_run(run, stem.spelling, stem.class, key, @same, @classes)
}

// The first rule in NOTES.md: some word with this key is listed, or is made by a finished run.
pub spec fn Lexicon.has_key(self, key: [Char]) -> Bool {
  opaque

  (any word in @words { @same.key_of(word) == key }) or any stem in @stems { @makes_key(stem, key) }
}

pub spec fn Lexicon.makes_key(self, stem: Stem, key: [Char]) -> Bool {
  opaque

  any run: List<Form> { @leads_to(run, stem, key) }
}

// It's a listed stem of the class, or a form that some stem's run passes on to the class.
pub spec fn Lexicon.offers(self, spelling: [Char], class: Size) -> Bool {
  opaque

  any stem in @stems {
    (stem.spelling == spelling and stem.class == class) or @passes_on(stem, spelling, class)
  }
}

pub spec fn Lexicon.passes_on(self, stem: Stem, spelling: [Char], class: Size) -> Bool {
  opaque

  any run: List<Form> {
    run.size > 0
      and is_run(run, stem.spelling, stem.class, @same, @classes)
      and run[run.size - 1].spelling == spelling
      and run[run.size - 1].line.then(@classes).has(class)
  }
}

// It's listed or made in just this spelling.
pub spec fn Lexicon.has_word(self, word: [Char]) -> Bool {
  opaque

  (any listed in @words { listed == word }) or any stem in @stems {
    any run: List<Form> {
      @leads_to(run, stem, @same.key_of(word)) and run[run.size - 1].spelling == word
    }
  }
}

// No spelling of any of its words has another letter.
pub spec fn Lexicon.is_spelled_with(self, alphabet: [Char]) -> Bool {
  opaque

  every word: List<Char> {
    if @has_key(@same.key_of(word)) { uses_only(word, alphabet) }
  }
}

// The stem has a form for each ending of the class whose change fits any of its spellings.
pub spec fn misses_no_fit(stem: [Char], class: Size, same: Table, classes: [Class]) -> Bool {
  opaque

  class < classes.size and every ending in classes[class].endings {
    if same.can_end_in(stem, ending.drop) { ending.form_of(stem, same) is not none }
  }
}

// Nor does the form miss any, in the classes that it's passed on to.
pub spec fn Form.misses_no_fit(self, same: Table, classes: [Class]) -> Bool {
  every class in @line.then(classes) { misses_no_fit(@spelling, class, same, classes) }
}

pub spec fn Lexicon.misses_no_form(self, stem: Stem) -> Bool {
  opaque

  misses_no_fit(stem.spelling, stem.class, @same, @classes) and every run: List<Form> {
    if run.size > 0 and is_run(run, stem.spelling, stem.class, @same, @classes) {
      run[run.size - 1].misses_no_fit(@same, @classes)
    }
  }
}
