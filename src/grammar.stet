// Makes all of a stem's forms. Stacks may be of any depth, so nothing here recurses.
part of lexicon

// Far longer than any word. It bounds the depth of recursion when the graph is built.
pub const max_word_chars = 1000

// For one stem of one class, counting each way in which two or more endings make a form.
const max_stacked_forms = 100_000

// A table and its classes, arranged so that an OLD which doesn't fit is quickly ruled out.
pub type Grammar {
  pub readonly same: Table,
  pub readonly classes: List<Class>,
  pub readonly changes: List<List<Change>>,
}
  claim @changes.size == @classes.size
    and every i, class in @classes { are_changes_of(@changes[i], class, @same) }

// The endings of a class that drop the same thing.
pub data Change {
  drop: List<Char>,
  letters: List<Char>,         // All that a spelling of `drop` can have.
  key_ends: List<List<Char>>,  // The key of any word that it fits ends in one of these.
  endings: List<Size>,
}

// The position of a class, and of one of its endings.
pub data Line { class: Size, ending: Size }

// A form, and the last of the lines that made it.
pub data Form { line: Line, spelling: List<Char> }

// Each way in which a stem makes a form, finished or not, those with the fewest endings first. A
// form's parent is the position of the one that it was made from, or none for the stem.
pub type Family { pub readonly forms: List<Form>, parents: List<Size?> }
  claim @parents.size == @forms.size and every at, parent in @parents {
    if parent is some(earlier) { earlier < at }
  }

pub type Runaway = too_long(stem: Text, class: Text) | too_many(stem: Text, class: Text)

Runaway is Shown {
  fn text(self) -> Text {
    match self {
      :too_long(stem, class) => "stem {stem} of class {class} passes on a form of more than "
        + "{max_word_chars.with_commas()} characters"
      :too_many(stem, class) => "stem {stem} of class {class} makes more than "
        + "{max_stacked_forms.with_commas()} forms by two or more endings"
    }
  }
}

// Whether every class that a line names is there.
pub fn are_linked(classes: [Class]) -> Bool {
  classes.all(class => class.endings.all(ending => ending.then.all(next => next < classes.size)))
}

pub fn Grammar.of(take same: Table, take classes: List<Class>) -> Grammar {
  require are_linked(classes)

  claim result.same == old same and result.classes == old classes

  changes = classes.map(class => class.changes(same))
  Grammar { same, classes, changes }
}

pub fn Grammar.ending(self, line: Line) -> read Ending { @classes[line.class].endings[line.ending] }

pub fn Grammar.is_finished(self, form: Form) -> Bool { @ending(form.line).then.is_empty() }

pub fn Grammar.family(self, stem: [Char], class: Size) -> Family fails UnsureFit | Runaway {
  var forms = @forms(stem, [class])
  var parents: List<Size?> = List.filled(forms.size, none)
  unstacked_count = forms.size
  var done: Size = 0
  while done < forms.size {
    if not @is_finished(forms[done]) {
      if forms[done].spelling.size > max_word_chars {
        fail Runaway.too_long(Text.from_chars(stem), @classes[class].name)
      }

      forms.append(@forms(forms[done].spelling, @ending(forms[done].line).then))
      parents.grow_to(forms.size, done)
      if forms.size - unstacked_count > max_stacked_forms {
        fail Runaway.too_many(Text.from_chars(stem), @classes[class].name)
      }
    }

    done += 1
  }

  Family { forms, parents }
}

pub fn Family.is_stacked(self, at: Size) -> Bool { @parents[at] is not none }

// The position of each passed-on form, paired with each class that has an ending to fit it.
pub fn Family.fitted_classes(self) -> Set<(Size, Size)> {
  var fitted = Set<(Size, Size)>()
  for at, form in @forms {
    if @parents[at] is some(parent) { fitted.add((parent, form.line.class)) }
  }

  fitted
}

// The forms that lead from the stem to this one, which comes last.
pub fn Family.run(self, at: Size) -> List<Form> {
  var backward = List<Form>(), next: Size? = at
  while next is some(here) {
    backward.push(@forms[here])
    next = @parents[here]
  }

  backward.reversed()
}

// What `attach` gives for each ending of these classes that fits.
fn Grammar.forms(self, stem: [Char], classes: [Size]) -> List<Form> fails UnsureFit {
  key = @same.key(stem)
  var forms = List<Form>()
  for class in classes {
    for change in @changes[class] {
      base = change.base(stem, key, @same) else continue
      for ending in change.endings {
        line = Line { class, ending }
        forms.push(Form { line, spelling: @ending(line).joined_to(base) })
      }
    }
  }

  forms
}

// A stem that fits none of its class's endings makes no word, and is probably in the wrong class.
pub fn Grammar.is_unused(self, stem: Stem) -> Bool fails UnsureFit {
  key = @same.key(stem.spelling)
  @changes[stem.class].count(change => change.base(stem.spelling, key, @same) is not none) == 0
}

// In the order in which they're first written.
fn Class.changes(self, same: Table) -> List<Change> {
  claim are_changes_of(result, self, same)

  var by_drop = Map<List<Char>, List<Size>>()
  for index, ending in @endings { by_drop.get_or_insert(ending.drop, []).push(index) }

  by_drop.map((drop, endings) => Change {
    drop,
    letters: same.letters_of(drop),
    key_ends: same.key_ends(drop),
    endings,
  })
}

// What's left of the stem, whose key is `key`, or none if the change doesn't fit.
fn Change.base(self, stem: [Char], key: [Char], same: Table) -> List<Char>? fails UnsureFit {
  proved require key == same.key_of(stem), same.are_key_ends(@key_ends, @drop)

  claim if succeeds { is_base(result, stem, @drop, same) }

  if not @key_ends.any(end => key.ends_with(end)) { return none }
  without_tail(stem, @drop, @letters, same)
}

// ## What's proved

spec fn are_changes_of(changes: [Change], class: Class, same: Table) -> Bool {
  (every change in changes {
    same.are_key_ends(change.key_ends, change.drop) and every index in change.endings {
      index < class.endings.size and class.endings[index].drop == change.drop
    }
  })
    and every index in 0..class.endings.size {
      any change in changes { change.endings.has(index) }
    }
}
