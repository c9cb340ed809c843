// Finds what's probably a slip in a lexicon. It has no say in which words are made.
part proofs/warnings

import ./half_drops { HalfDrop, covers, has_searched }
import ./lexicon { Family, Form, Grammar, Lexicon, Runaway, Stem, UnsureFit, is_run }

// Each list is in the order in which it's printed.
pub data Warnings { unused_stems: List<Stem>, dead_ends: List<DeadEnd>, half_drops: List<HalfDrop> }

// A form of the stem is passed on to this class, and fits none of its endings.
pub data DeadEnd { class: Size, form: List<Char>, stem: List<Char> }

// By the class and the position of the line, and the position of the name after its `then`.
type DeadEnds = Map<(Size, Size, Size), DeadEnd>

pub fn find(lexicon: Lexicon) -> Warnings fails UnsureFit | Runaway {
  claim if succeeds {
    every each in result.half_drops {
      lexicon.offers(each.stem, each.class) and each.is_true(lexicon.same)
    }
  }

  claim every form: List<Char> {
    every class: Size {
      if succeeds and lexicon.offers(form, class) {
        covers(result.half_drops, lexicon, form, class)
      }
    }
  }

  grammar = lexicon.grammar()
  unused_stems = lexicon.stems.filter(stem => grammar.is_unused(stem))

  // A warning keeps the first example that it meets, so every listed stem comes before any form.
  var dead_ends = DeadEnds(), halves = half_drops.Found()
  for done, stem in lexicon.stems {
    invariant are_true(halves, lexicon, grammar)
    invariant every i in 0..done {
      has_searched(halves, grammar, lexicon.stems[i].spelling, lexicon.stems[i].class)
    }

    prove lexicon.offers(stem.spelling, stem.class)
    half_drops.add(edit halves, grammar, stem.spelling, stem.class)
  }

  stacking = stacking_stems(lexicon)
  for done, stem in stacking {
    invariant are_true(halves, lexicon, grammar)
    invariant every listed in lexicon.stems {
      has_searched(halves, grammar, listed.spelling, listed.class)
    }

    invariant every i in 0..done { has_searched_forms(halves, lexicon, grammar, stacking[i]) }

    family = grammar.family(stem.spelling, stem.class)
    add_dead_ends(edit dead_ends, grammar, stem.spelling, family)
    proof family_passes_on(lexicon, stem, family)
    half_drops.add_passed_on(edit halves, grammar, family.forms)
    prove has_searched_forms(halves, lexicon, grammar, stem)
  }

  ordered = in_order(halves)
  prove every form: List<Char> {
    every class: Size {
      if lexicon.offers(form, class) { covers(ordered, lexicon, form, class) }
    }
  } by {
    half_drops.search_covers(halves, ordered, lexicon, grammar, form, class)
  }

  Warnings { unused_stems, dead_ends: in_order(dead_ends), half_drops: ordered }
}

// The stems whose class passes forms on, in the order in which they're written.
fn stacking_stems(lexicon: Lexicon) -> List<Stem> {
  claim every stem in result { lexicon.stems.has(stem) }
  claim every stem in lexicon.stems {
    every form: List<Char> {
      every class: Size {
        if lexicon.passes_on(stem, form, class) { result.has(stem) }
      }
    }
  } by {
    first_line_passes_on(lexicon, stem, form, class)
  }

  stacks = lexicon.classes.map(class => class.endings.any(ending => not ending.then.is_empty()))
  lexicon.stems.filter(stem => stacks[stem.class]).sorted_by(stem => stem.position)
}

fn in_order<K: Key + Ordered + Copy, V: Copy + Equal>(found: Map<K, V>) -> List<V> {
  found.keys().sorted().map(place => found[place])
}

fn add_dead_ends(edit found: DeadEnds, grammar: Grammar, stem: [Char], family: Family) {
  fitted = family.fitted_classes()
  for at, form in family.forms {
    for position, class in grammar.ending(form.line).then {
      place = (form.line.class, form.line.ending, position)
      if fitted.has((at, class)) or found.has(place) { continue }
      found[place] = DeadEnd { class, form: form.spelling, stem }
    }
  }
}
