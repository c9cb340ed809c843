part of lexicon

spec fn are_earlier(parents: [Size?], count: Int) -> Bool {
  parents.size == count and every at, parent in parents {
    if parent is some(earlier) { earlier < at }
  }
}

// Each form follows its parent, or the stem.
spec fn all_follow(
  forms: [Form],
  parents: [Size?],
  stem: [Char],
  class: Size,
  same: Table,
  classes: [Class],
) -> Bool {
  are_earlier(parents, forms.size) and every at, form in forms {
    match parents[at] {
      some(parent) =>
        form.follows(forms[parent].spelling, forms[parent].line.then(classes), same, classes)
      none => form.follows(stem, [class], same, classes)
    }
  }
}

// Each form that follows `before` is there, with this parent.
spec fn has_children(
  forms: [Form],
  parents: [Size?],
  parent: Size?,
  before: [Char],
  allowed: [Size],
  same: Table,
  classes: [Class],
) -> Bool {
  parents.size == forms.size and every form: Form {
    if form.follows(before, allowed, same, classes) {
      any at in 0..forms.size { forms[at] == form and parents[at] == parent }
    }
  }
}

spec fn is_expanded(
  forms: [Form],
  parents: [Size?],
  at: Size,
  same: Table,
  classes: [Class],
) -> Bool {
  at < forms.size
    and has_children(
      forms,
      parents,
      at,
      forms[at].spelling,
      forms[at].line.then(classes),
      same,
      classes,
    )
}

spec fn Family.is_closed(self, stem: [Char], class: Size, same: Table, classes: [Class]) -> Bool {
  has_children(@forms, @parents, none, stem, [class], same, classes)
    and every at in 0..@forms.size { is_expanded(@forms, @parents, at, same, classes) }
}

proof fn tree_has_every_run(
  family: Family,
  stem: [Char],
  class: Size,
  same: Table,
  classes: [Class],
) {
  require all_follow(family.forms, family.parents, stem, class, same, classes)
  require family.is_closed(stem, class, same, classes)

  claim family.is_of(stem, class, same, classes)

  prove every at in 0..family.forms.size {
    is_run(family.run_to(at), stem, class, same, classes)
  } by {
    path_is_a_run(family, at, stem, class, same, classes)
  }

  prove every run: List<Form> {
    if is_run(run, stem, class, same, classes) {
      any at in 0..family.forms.size { family.run_to(at) == run }
    }
  } by {
    run_is_a_path(family, run, stem, class, same, classes)
  }
}

proof fn path_is_a_run(
  family: Family,
  at: Int,
  stem: [Char],
  class: Size,
  same: Table,
  classes: [Class],
) {
  require all_follow(family.forms, family.parents, stem, class, same, classes)
  require 0 <= at < family.forms.size
  decreases at

  claim is_run(family.run_to(at), stem, class, same, classes)

  if family.parents[at] is some(parent) {
    path_is_a_run(family, parent, stem, class, same, classes)
  }
}

proof fn run_is_a_path(
  family: Family,
  run: List<Form>,
  stem: [Char],
  class: Size,
  same: Table,
  classes: [Class],
) {
  require family.is_closed(stem, class, same, classes), is_run(run, stem, class, same, classes)
  decreases run.size

  claim any at in 0..family.forms.size { family.run_to(at) == run }

  if run.size > 1 {
    before = run[..run.size - 1]
    run_is_a_path(family, before, stem, class, same, classes)
    prove every parent in 0..family.forms.size {
      if family.run_to(parent) == before {
        any at in 0..family.forms.size { family.run_to(at) == run }
      }
    } by {
      prove is_expanded(family.forms, family.parents, parent, same, classes)
    }
  }
}
