// Compares stacking with a plain model, in any table. The model shares only `attach`, which joins
// one ending to one stem, and the table's keys.
import ./compile
import ./dictionary { Dictionary }
import ./equivalence { Table }
import ./lexicon { Class, Ending, Lexicon, Line, Stem, UnsureFit }
import ./generators { Letter, Lines, chars }
import ./warnings

type Part = List<Letter> where it.size <= 2

data DrawnEnding { drop: Letter?, suffix: Part, to_next: Bool, to_last: Bool }
data DrawnClass { endings: List<DrawnEnding>, stem: Part? } where endings.size <= 3
data Drawn { lines: Lines, first: DrawnClass, second: DrawnClass, third: DrawnClass }

// `steps` has the stem, and each line's class and label.
data Way { spelling: List<Char>, steps: Text, then: List<Size>, line: Line? = none }

// Each class gets one more line, and the first one more stem, so that most stacks go deep.
fn Drawn.lexicon(self) -> Lexicon? {
  same = Table.of(generators.groups(@lines)) catch _ { return none }
  onward = DrawnEnding { drop: :a, suffix: [:b, :a], to_next: true, to_last: false }
  last = DrawnClass { endings: [DrawnEnding { ..onward, drop: none, suffix: [] }], stem: none }
  var classes = List<Class>(), stems: List<Stem> = [Stem { spelling: ['c', 'a'], class: 0 }]
  for class, drawn in [@first, @second, @third, last] {
    var endings = List<Ending>()
    for number, ending in drawn.endings + [onward] {
      var then = List<Size>()
      if class < 3 and ending.to_last { then.push(3) }
      if class < 3 and ending.to_next { then.push_unique(class + 1) }
      drop = if ending.drop is some(letter) { chars([letter]) } else { [] }
      endings.push(Ending { drop, link: [], suffix: chars(ending.suffix), label: "{number}", then })
    }

    classes.push(Class { name: "c{class}", endings })
    if drawn.stem is some(end) { stems.push(Stem { spelling: chars([:b] + end), class }) }
  }

  Lexicon { same, classes, stems, words: [] }
}

fn ways_after(way: Way, lexicon: Lexicon) -> List<Way> fails UnsureFit {
  var ways = List<Way>()
  for class in way.then {
    for number, ending in lexicon.classes[class].endings {
      spelling = ending.attach(way.spelling, lexicon.same) else continue
      next = Way {
        spelling,
        steps: "{way.steps} c{class} {ending.label}",
        then: ending.then,
        line: Line { class, ending: number },
      }

      ways += [next] + ways_after(next, lexicon)
    }
  }

  ways
}

fn ways_of(stem: Stem, lexicon: Lexicon) -> List<Way> {
  start = Way { spelling: stem.spelling, steps: Text.from_chars(stem.spelling), then: [stem.class] }
  ways_after(start, lexicon)
}

// What a teacher would write without `then`.
fn unstacked(lexicon: Lexicon, ways: [Way]) -> Lexicon {
  var listed = copy lexicon
  for edit class in listed.classes { class.endings.retain(ending => ending.then.is_empty()) }
  for way in ways {
    for class in way.then { listed.stems.push(Stem { spelling: way.spelling, class }) }
  }

  listed
}

test "stacking accepts what listing the passed-on forms would, and explains each way" (
  drawn: Drawn,
) {
  set_time_limit(120s)
  lexicon = drawn.lexicon() else return
  ways = lexicon.stems.flat_map(stem => ways_of(stem, lexicon)) catch UnsureFit(_) { return }
  (file, listed_file) = (compile.to_file(lexicon), compile.to_file(unstacked(lexicon, ways)))
  (dictionary, listed) = (Dictionary.open(file), Dictionary.open(listed_file))
  by_key = ways.filter(way => way.then.is_empty()).group_by(way => lexicon.same.key(way.spelling))
  for word in Set.of(ways.map(way => way.spelling) + generators.words_up_to(3)) {
    expected = by_key.get(lexicon.same.key(word)) else []
    expect dictionary.accepts(word) == listed.accepts(word)
    expect dictionary.accepts(word) == not expected.is_empty()

    readings = dictionary.readings(word)
    found = readings.map(reading => {
      :made(stem, steps) = reading.origin else panic("no word is listed")
      lines = steps.map(step => " {step.class} {step.label}").join("")
      (Text.from_chars(stem) + lines, reading.spelling)
    })

    expect found.sorted() == expected.map(way => (way.steps, way.spelling)).sorted()
    match dictionary.spelling(word) {
      some(spelling) => expect expected.any(way => way.spelling == spelling)
      none => expect expected.is_empty()
    }
  }
}

// The class and the stem that each "no ending" warning about a form should name.
fn dead_ends(lexicon: Lexicon) -> List<(Size, List<Char>)> {
  var first_stems = Map<(Line?, Size), List<Char>>()
  for stem in lexicon.stems {
    for way in ways_of(stem, lexicon) {
      for class in way.then.filter(each => fits_none(way.spelling, each, lexicon)) {
        if not first_stems.has((way.line, class)) { first_stems[(way.line, class)] = stem.spelling }
      }
    }
  }

  var found = List<(Size, List<Char>)>()
  for class, written in lexicon.classes {
    for number, ending in written.endings {
      for next in ending.then {
        stem = first_stems.get((Line { class, ending: number }, next)) else continue
        found.push((next, stem))
      }
    }
  }

  found
}

fn fits_none(form: [Char], class: Size, lexicon: Lexicon) -> Bool {
  lexicon.classes[class].endings.all(ending => ending.attach(form, lexicon.same) is none)
}

test "passed-on forms get the warnings that they would as stems" (drawn: Drawn) {
  set_time_limit(120s)
  lexicon = drawn.lexicon() else return
  ways = lexicon.stems.flat_map(stem => ways_of(stem, lexicon)) catch UnsureFit(_) { return }
  found = warnings.find(lexicon)
  expect found.dead_ends.map(each => (each.class, each.stem)) == dead_ends(lexicon)
  for each in found.dead_ends {
    expect fits_none(each.form, each.class, lexicon)
    expect ways.any(way => {
      way.spelling == each.form and way.steps.starts_with("{Text.from_chars(each.stem)} ")
    })
  }

  all_stems = unstacked(lexicon, ways).stems
  var listed = Lexicon { ..lexicon, stems: all_stems }
  for edit class in listed.classes {
    for edit ending in class.endings { ending.then.clear() }
  }

  expect found.half_drops.map(each => (each.class, each.drop))
    == warnings.find(listed).half_drops.map(each => (each.class, each.drop))
}
