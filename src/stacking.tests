// Compares stacking with a plain model, in any table. The model shares only `attach`, which joins
// one ending to one stem, and the table's keys.
import ./compile
import ./dictionary { Dictionary }
import ./equivalence { Table }
import ./lexicon { Class, Ending, Lexicon, Stem, UnsureFit }
import ./samples { Letter, Lines, chars }

type Part = List<Letter> where it.size <= 2

data DrawnEnding { drop: Letter?, suffix: Part, to_next: Bool, to_last: Bool }
data DrawnClass { endings: List<DrawnEnding>, stem: Part? } where endings.size <= 3
data Drawn { lines: Lines, first: DrawnClass, second: DrawnClass, third: DrawnClass }

// `steps` has the stem, and each line's class and label.
data Way { spelling: List<Char>, steps: Text, then: List<Size> }

// Each class gets one more line, and the first one more stem, so that most stacks go deep.
fn Drawn.lexicon(self) -> Lexicon? {
  same = Table.of(samples.groups(@lines)) catch _ { return none }
  onward = DrawnEnding { drop: :a, suffix: [:b, :a], to_next: true, to_last: false }
  last = DrawnClass { endings: [DrawnEnding { ..onward, drop: none, suffix: [] }], stem: none }
  var classes = List<Class>(), stems: List<Stem> = [Stem { spelling: ['c', 'a'], class: 0 }]
  for class, drawn in [@first, @second, @third, last] {
    var endings = List<Ending>()
    for number, ending in drawn.endings + [onward] {
      var then = List<Size>()
      if class < 3 and ending.to_last { then.push(3) }
      if class < 3 and ending.to_next { then.push_unique(class + 1) }
      drop = if ending.drop is some(letter) { chars([letter]) } else { [] }
      endings.push(Ending { drop, link: [], suffix: chars(ending.suffix), label: "{number}", then })
    }

    classes.push(Class { name: "c{class}", endings })
    if drawn.stem is some(end) { stems.push(Stem { spelling: chars([:b] + end), class }) }
  }

  Lexicon { same, classes, stems, words: [] }
}

fn ways_after(way: Way, lexicon: Lexicon) -> List<Way> fails UnsureFit {
  var ways = List<Way>()
  for class in way.then {
    for ending in lexicon.classes[class].endings {
      spelling = ending.attach(way.spelling, lexicon.same) else continue
      next = Way { spelling, steps: "{way.steps} c{class} {ending.label}", then: ending.then }
      ways += [next] + ways_after(next, lexicon)
    }
  }

  ways
}

fn ways_of(stem: Stem, lexicon: Lexicon) -> List<Way> {
  start = Way { spelling: stem.spelling, steps: Text.from_chars(stem.spelling), then: [stem.class] }
  ways_after(start, lexicon)
}

// What a teacher would write without `then`.
fn unstacked(lexicon: Lexicon, ways: [Way]) -> Lexicon {
  var listed = copy lexicon
  for edit class in listed.classes { class.endings.retain(ending => ending.then.is_empty()) }
  for way in ways {
    for class in way.then { listed.stems.push(Stem { spelling: way.spelling, class }) }
  }

  listed
}

test "stacking accepts what listing the passed-on forms would, and explains each way" (
  drawn: Drawn,
) {
  set_time_limit(120s)
  lexicon = drawn.lexicon() else return
  ways = lexicon.stems.flat_map(stem => ways_of(stem, lexicon)) catch UnsureFit(_) { return }
  (file, listed_file) = (compile.to_file(lexicon), compile.to_file(unstacked(lexicon, ways)))
  (dictionary, listed) = (Dictionary.open(file), Dictionary.open(listed_file))
  by_key = ways.filter(way => way.then.is_empty()).group_by(way => lexicon.same.key(way.spelling))
  for word in Set.of(ways.map(way => way.spelling) + samples.words_up_to(3)) {
    expected = by_key.get(lexicon.same.key(word)) else []
    expect dictionary.accepts(word) == listed.accepts(word)
    expect dictionary.accepts(word) == not expected.is_empty()

    readings = dictionary.readings(word)
    found = readings.map(reading => {
      :made(stem, steps) = reading.origin else panic("no word is listed")
      lines = steps.map(step => " {step.class} {step.label}").join("")
      (Text.from_chars(stem) + lines, reading.spelling)
    })

    expect found.sorted() == expected.map(way => (way.steps, way.spelling)).sorted()
    expect dictionary.spelling(word) == readings.first()?.spelling
  }
}
