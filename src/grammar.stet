// The quick way to make all of a stem's forms, which is the one that `pack` takes. Endings that
// drop the same thing share one search for their base, and most that don't fit need no search. The
// forms are proved to be just those that `Ending.attach` defines, in joining.stet.
//
// Stacks may be of any depth, so nothing here recurses.
part of lexicon

// Far longer than any word. It bounds the depth of recursion when the graph is built.
pub const max_word_chars = 1000

// For one stem of one class, counting each way in which two or more endings make a form.
const max_stacked_forms = 100_000

// A table and its classes, arranged so that an OLD which doesn't fit is quickly ruled out.
pub type Grammar {
  pub readonly same: Table,
  pub readonly classes: List<Class>,
  pub readonly changes: List<List<Change>>,
}
  claim @changes.size == @classes.size
    and every i, class in @classes { are_changes_of(@changes[i], class, @same) }

// The endings of a class that drop the same thing.
pub data Change {
  drop: List<Char>,
  letters: List<Char>,         // All that a spelling of `drop` can have.
  key_ends: List<List<Char>>,  // The key of any word that it fits ends in one of these.
  endings: List<Size>,
}

// The position of a class, and of one of its endings.
pub data Line { class: Size, ending: Size }

// A form, and the last of the lines that made it.
pub data Form { line: Line, spelling: List<Char> }

// Each way in which a stem makes a form, finished or not, those with the fewest endings first. A
// form's parent is the position of the one that it was made from, or none for the stem.
pub type Family { pub readonly forms: List<Form>, parents: List<Size?> }
  claim are_earlier(@parents, @forms.size)

pub type Runaway = too_long(stem: Text, class: Text) | too_many(stem: Text, class: Text)

Runaway is Shown {
  fn text(self) -> Text {
    match self {
      :too_long(stem, class) => "stem {stem} of class {class} passes on a form of more than "
        + "{max_word_chars.with_commas()} characters"
      :too_many(stem, class) => "stem {stem} of class {class} makes more than "
        + "{max_stacked_forms.with_commas()} forms by two or more endings"
    }
  }
}

// Whether every class that a line names is there.
pub fn are_linked(classes: [Class]) -> Bool {
  classes.all(class => class.endings.all(ending => ending.then.all(next => next < classes.size)))
}

pub fn Grammar.of(take same: Table, take classes: List<Class>) -> Grammar {
  require are_linked(classes)

  claim result.same == old same and result.classes == old classes

  changes = classes.map(class => class.changes(same))
  Grammar { same, classes, changes }
}

pub fn Grammar.ending(self, line: Line) -> read Ending { @classes[line.class].endings[line.ending] }

pub fn Grammar.is_finished(self, form: Form) -> Bool { @ending(form.line).then.is_empty() }

pub fn Grammar.family(self, stem: [Char], class: Size) -> Family fails UnsureFit | Runaway {
  claim if succeeds { result.is_of(stem, class, @same, @classes) }
  claim if succeeds {
    misses_no_fit(stem, class, @same, @classes)
      and every form in result.forms { form.misses_no_fit(@same, @classes) }
  }

  var forms = @forms(stem, [class])
  var parents: List<Size?> = List.filled(forms.size, none)
  unstacked_count = forms.size
  var done: Size = 0
  while done < forms.size {
    invariant done <= forms.size and are_earlier(parents, forms.size)
    invariant all_follow(forms, parents, stem, class, @same, @classes)
    invariant has_children(forms, parents, none, stem, [class], @same, @classes)
    invariant every at in 0..done { is_expanded(forms, parents, at, @same, @classes) }
    invariant every at in 0..done { forms[at].misses_no_fit(@same, @classes) }

    if not @is_finished(forms[done]) {
      if forms[done].spelling.size > max_word_chars {
        fail Runaway.too_long(Text.from_chars(stem), @classes[class].name)
      }

      forms.append(@forms(forms[done].spelling, @ending(forms[done].line).then))
      parents.grow_to(forms.size, done)
      if forms.size - unstacked_count > max_stacked_forms {
        fail Runaway.too_many(Text.from_chars(stem), @classes[class].name)
      }
    }

    done += 1
  }

  family = Family { forms, parents }
  proof tree_has_every_run(family, stem, class, @same, @classes)
  family
}

pub fn Family.is_stacked(self, at: Size) -> Bool {
  claim result == (@run_to(at).size > 1)

  @parents[at] is not none
}

// The position of each passed-on form, paired with each class that has an ending to fit it.
pub fn Family.fitted_classes(self) -> Set<(Size, Size)> {
  var fitted = Set<(Size, Size)>()
  for at, form in @forms {
    if @parents[at] is some(parent) { fitted.add((parent, form.line.class)) }
  }

  fitted
}

// The forms that lead from the stem to this one, which comes last.
pub fn Family.run(self, at: Size) -> List<Form> {
  claim at < @forms.size and result == @run_to(at)

  var backward = List<Form>(), next: Size? = at
  while next is some(here) {
    invariant @run_to(at)
      == (if next is some(left) { @run_to(left) } else { [] }) + backward.reversed()

    backward.push(@forms[here])
    next = @parents[here]
  }

  backward.reversed()
}

// What `attach` gives for each ending of these classes that fits.
fn Grammar.forms(self, stem: [Char], classes: [Size]) -> List<Form> fails UnsureFit {
  claim every form: Form {
    if succeeds {
      result.has(form) == form.follows(stem, classes, @same, @classes)
    }
  }

  claim if succeeds {
    every class in classes { misses_no_fit(stem, class, @same, @classes) }
  }

  key = @same.key(stem)
  var forms = List<Form>()
  for class in classes { @add_forms(edit forms, stem, key, class) }

  forms
}

fn Grammar.add_forms(self, edit forms: List<Form>, stem: [Char], key: [Char], class: Size)
    fails UnsureFit {
  proved require key == @same.key_of(stem)

  claim if succeeds { misses_no_fit(stem, class, @same, @classes) }
  claim every form: Form {
    if succeeds {
      forms.has(form)
        == ((old forms).has(form)
          or (form.line.class == class and form.is_made_from(stem, @same, @classes)))
    }
  }

  changes = @changes[class]
  for done, change in changes {
    invariant every form: Form {
      forms.has(form)
        == ((old forms).has(form)
          or (form.line.class == class
            and form.is_made_from(stem, @same, @classes)
            and any i in 0..done { changes[i].endings.has(form.line.ending) }))
    }

    invariant every i in 0..done {
      if @same.can_end_in(stem, changes[i].drop) {
        base_of(stem, changes[i].drop, @same) is not none
      }
    }

    base = change.base(stem, key, @same) else continue
    forms.append(@joined(base, class, change.endings))
  }
}

fn Grammar.joined(self, base: [Char], class: Size, endings: [Size]) -> List<Form> {
  claim every form: Form {
    result.has(form)
      == (form.line.class == class
        and endings.has(form.line.ending)
        and form.line.is_in(@classes)
        and form.spelling == base + @ending(form.line).link + @ending(form.line).suffix)
  }

  endings.map(ending => {
    line = Line { class, ending }
    Form { line, spelling: @ending(line).joined_to(base) }
  })
}

// A stem that fits none of its class's endings makes no word, and is probably in the wrong class.
pub fn Grammar.is_unused(self, stem: Stem) -> Bool fails UnsureFit {
  key = @same.key(stem.spelling)
  @changes[stem.class].count(change => change.base(stem.spelling, key, @same) is not none) == 0
}

// In the order in which they're first written.
fn Class.changes(self, same: Table) -> List<Change> {
  claim are_changes_of(result, self, same)

  var by_drop = Map<List<Char>, List<Size>>()
  for index, ending in @endings {
    invariant every drop, endings in by_drop {
      every i in endings { i < index and @endings[i].drop == drop }
    }

    invariant every i in 0..index {
      by_drop.get(@endings[i].drop) is some(endings) and endings.has(i)
    }

    by_drop.get_or_insert(ending.drop, []).push(index)
  }

  by_drop.map((drop, endings) => Change {
    drop,
    letters: same.letters_of(drop),
    key_ends: same.key_ends(drop),
    endings,
  })
}

// What's left of the stem, whose key is `key`, or none if the change doesn't fit. This is the quick
// way to `base_of`.
fn Change.base(self, stem: [Char], key: [Char], same: Table) -> List<Char>? fails UnsureFit {
  proved require key == same.key_of(stem), @is_for(same)

  claim if succeeds { is_base(result, stem, @drop, same) }

  if not @key_ends.any(end => key.ends_with(end)) { return none }
  without_tail(stem, @drop, @letters, same)
}

// ## What's proved

pub spec fn Grammar.is_of(self, lexicon: Lexicon) -> Bool {
  @same == lexicon.same and @classes == lexicon.classes
}

// The stem isn't refused.
pub spec fn Grammar.has_family(self, stem: [Char], class: Size) -> Bool {
  class < @classes.size and @family(stem, class) returns _
}

// It has each of the stem's runs, and nothing else.
pub spec fn Family.is_of(self, stem: [Char], class: Size, same: Table, classes: [Class]) -> Bool {
  (every at in 0..@forms.size { is_run(@run_to(at), stem, class, same, classes) })
    and every run: List<Form> {
      if is_run(run, stem, class, same, classes) {
        any at in 0..@forms.size { @run_to(at) == run }
      }
    }
}

pub spec fn Family.run_to(self, at: Int) -> [Form] {
  decreases at

  claim if 0 <= at < @forms.size {
    0 < result.size <= at + 1 and result[result.size - 1] == @forms[at]
  }

  if not 0 <= at < @forms.size { return [] }
  parent = @parents[at] else return [@forms[at]]
  @run_to(parent) + [@forms[at]]
}

spec fn is_base(base: List<Char>?, stem: [Char], drop: [Char], same: Table) -> Bool {
  base == base_of(stem, drop, same) and (base is not none) == same.can_end_in(stem, drop)
}

spec fn Change.is_for(self, same: Table) -> Bool {
  same.are_key_ends(@key_ends, @drop)
    and same.spells_with(@drop, @letters)
    and same.letters_of(@drop) returns _
    and same.letters_of(@drop) == @letters
}

spec fn are_changes_of(changes: [Change], class: Class, same: Table) -> Bool {
  (every change in changes {
    change.is_for(same) and every index in change.endings {
      index < class.endings.size and class.endings[index].drop == change.drop
    }
  })
    and every index in 0..class.endings.size {
      any change in changes { change.endings.has(index) }
    }
}
