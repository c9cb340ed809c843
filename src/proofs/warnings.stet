part of warnings

spec fn are_true(found: half_drops.Found, lexicon: Lexicon, grammar: Grammar) -> Bool {
  every place, each in found {
    each.is_at(place, grammar) and lexicon.offers(each.stem, each.class)
  }
}

spec fn has_searched_forms(
  found: half_drops.Found,
  lexicon: Lexicon,
  grammar: Grammar,
  stem: Stem,
) -> Bool {
  every form: List<Char> {
    every class: Size {
      if lexicon.passes_on(stem, form, class) { has_searched(found, grammar, form, class) }
    }
  }
}

proof fn family_passes_on(lexicon: Lexicon, stem: Stem, family: Family) {
  require lexicon.stems.has(stem),
    family.is_of(stem.spelling, stem.class, lexicon.same, lexicon.classes)

  claim every at, form in family.forms {
    every class in form.line.then(lexicon.classes) { lexicon.offers(form.spelling, class) }
  } by {
    prove is_run(family.run_to(at), stem.spelling, stem.class, lexicon.same, lexicon.classes)
  }

  claim every spelling: List<Char> {
    every class: Size {
      if lexicon.passes_on(stem, spelling, class) {
        any form in family.forms {
          form.spelling == spelling and form.line.then(lexicon.classes).has(class)
        }
      }
    }
  }
}

proof fn first_line_passes_on(lexicon: Lexicon, stem: Stem, form: [Char], class: Size) {
  require lexicon.passes_on(stem, form, class)

  claim stem.class < lexicon.classes.size
    and any ending in lexicon.classes[stem.class].endings { not ending.then.is_empty() }
}
