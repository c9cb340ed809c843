// Finds what's probably a slip in the sources. It has no say in which words are made.
import ./half_drops { HalfDrop }
import ./lexicon { Family, Grammar, Lexicon, Runaway, Stem, UnsureFit }

// Each list is in the order in which it's printed.
pub data Warnings { unused_stems: List<Stem>, dead_ends: List<DeadEnd>, half_drops: List<HalfDrop> }

// A form of the stem is passed on to this class, and fits none of its endings.
pub data DeadEnd { class: Size, form: List<Char>, stem: List<Char> }

// By the class and the position of the line, and the position of the name after its `then`.
type DeadEnds = Map<(Size, Size, Size), DeadEnd>

pub fn find(lexicon: Lexicon) -> Warnings fails UnsureFit | Runaway {
  claim if succeeds {
    every each in result.half_drops { each.is_true(lexicon.same) }
  }

  grammar = lexicon.grammar()
  unused_stems = lexicon.stems.filter(stem => grammar.is_unused(stem))

  // A warning keeps the first example that it meets, so every listed stem comes before any form.
  var dead_ends = DeadEnds(), halves = half_drops.Found()
  for stem in lexicon.stems {
    half_drops.add(edit halves, grammar, stem.spelling, stem.class)
  }

  for stem in stacking_stems(lexicon) {
    family = grammar.family(stem.spelling, stem.class)
    add_dead_ends(edit dead_ends, grammar, stem.spelling, family)
    half_drops.add_passed_on(edit halves, grammar, family.forms)
  }

  Warnings {
    unused_stems,
    dead_ends: dead_ends.keys().sorted().map(place => dead_ends[place]),
    half_drops: halves.keys().sorted().map(place => halves[place]),
  }
}

// The stems whose class passes forms on, in the order in which they're written.
fn stacking_stems(lexicon: Lexicon) -> List<Stem> {
  stacks = lexicon.classes.map(class => class.endings.any(ending => not ending.then.is_empty()))
  lexicon.stems.filter(stem => stacks[stem.class]).sorted_by(stem => stem.position)
}

fn add_dead_ends(edit found: DeadEnds, grammar: Grammar, stem: [Char], family: Family) {
  fitted = family.fitted_classes()
  for at, form in family.forms {
    for position, class in grammar.ending(form.line).then {
      place = (form.line.class, form.line.ending, position)
      if fitted.has((at, class)) or found.has(place) { continue }
      found[place] = DeadEnd { class, form: form.spelling, stem }
    }
  }
}
