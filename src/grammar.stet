// Makes all of a stem's forms.
part of lexicon

// A table and its classes, arranged so that an OLD which doesn't fit is quickly ruled out.
pub type Grammar {
  pub readonly same: Table,
  pub readonly classes: List<Class>,
  changes: List<List<Change>>,
}
  claim @changes.size == @classes.size
    and every i, class in @classes { are_changes_of(@changes[i], class, @same) }

// The positions of a class's endings that drop the same thing. If a word can be spelled to end in
// that, its key ends in one of `key_ends`.
data Change { drop: List<Char>, key_ends: List<List<Char>>, endings: List<Size> }

// The position of a class, and of one of its endings.
pub data Line { class: Size, ending: Size }

pub data Form { line: Line, spelling: List<Char> }

pub fn Grammar.of(take same: Table, take classes: List<Class>) -> Grammar {
  claim result.same == old same and result.classes == old classes

  changes = classes.map(class => class.changes(same))
  Grammar { same, classes, changes }
}

// What `attach` gives for each of the class's endings that fits.
pub fn Grammar.forms(self, stem: [Char], class: Size) -> List<Form> fails UnsureFit {
  key = @same.key(stem)
  var forms = List<Form>()
  for change in @changes[class] {
    base = change.base(stem, key, @same) else continue
    for ending in change.endings {
      spelling = @classes[class].endings[ending].joined_to(base)
      forms.push(Form { line: Line { class, ending }, spelling })
    }
  }

  forms
}

// A stem that fits none of its class's endings makes no word, and is probably in the wrong class.
pub fn Grammar.is_unused(self, stem: Stem) -> Bool fails UnsureFit {
  key = @same.key(stem.spelling)
  @changes[stem.class].count(change => change.base(stem.spelling, key, @same) is not none) == 0
}

// In the order in which they're first written.
fn Class.changes(self, same: Table) -> List<Change> {
  claim are_changes_of(result, self, same)

  var by_drop = Map<List<Char>, List<Size>>()
  for index, ending in @endings { by_drop.get_or_insert(ending.drop, []).push(index) }

  by_drop.map((drop, endings) => Change { drop, key_ends: same.key_ends(drop), endings })
}

// What's left of the stem, whose key is `key`, or none if the change doesn't fit.
fn Change.base(self, stem: [Char], key: [Char], same: Table) -> List<Char>? fails UnsureFit {
  proved require key == same.key_of(stem), same.are_key_ends(@key_ends, @drop)

  claim if succeeds { is_base(result, stem, @drop, same) }

  if not @key_ends.any(end => key.ends_with(end)) { return none }
  without_tail(stem, @drop, same)
}

// ## What's proved

spec fn are_changes_of(changes: [Change], class: Class, same: Table) -> Bool {
  (every change in changes {
    same.are_key_ends(change.key_ends, change.drop) and every index in change.endings {
      index < class.endings.size and class.endings[index].drop == change.drop
    }
  })
    and every index in 0..class.endings.size {
      any change in changes { change.endings.has(index) }
    }
}
