// Explains a word. Its notes say only where it came from, so its forms are made again from there.
part of dictionary

// A reason why a word is accepted. `spelling` is the word as the teacher's files give it.
pub data Reading { spelling: List<Char>, origin: Origin }

pub type Origin = listed | made(stem: List<Char>, steps: List<Step>)

// A line of a class, without its `then`: lines that differ only in that make a word in the same
// way.
pub data Step { class: Text, drop: List<Char>, link: List<Char>, suffix: List<Char>, label: Text }

fn Step.of(class: Str, ending: Ending) -> Step {
  Step { class, drop: ending.drop, link: ending.link, suffix: ending.suffix, label: ending.label }
}

// Every way in which the word is listed or made, each once.
pub fn Dictionary.readings(self, word: [Char]) -> List<Reading> fails Damaged {
  claim if succeeds { result.all_distinct(reading => reading) }

  // `explain` and `check` agree, whatever is in the file.
  claim if succeeds { @accepts(word) == not result.is_empty() }
  claim every lexicon: Lexicon {
    if @holds(lexicon) {
      succeeds and every reading: Reading {
        result.has(reading) == reading.is_true(lexicon, @same.key_of(word))
      }
    }
  }

  key = @same.key(word)
  notes = @notes(key, note => note.is_of_word())
  var readings = List<Reading>()
  for done, note in notes {
    invariant readings.is_empty() == (done == 0)
    invariant every lexicon: Lexicon {
      every reading: Reading {
        if @holds(lexicon) {
          readings.has(reading)
            == any i in 0..done { reading.is_supported_by(notes[i], lexicon, key) }
        }
      }
    }

    readings.append(@note_readings(key, note))
  }

  prove every lexicon: Lexicon {
    every reading: Reading {
      if @holds(lexicon) { readings.has(reading) == reading.is_true(lexicon, key) }
    }
  } by {
    notes_cover_readings(lexicon, key, reading)
  }

  without_repeats(readings)  // A class may have the same ending twice.
}

fn without_repeats(readings: [Reading]) -> List<Reading> {
  claim result.all_distinct(reading => reading), result.is_empty() == readings.is_empty()
  claim every reading: Reading { result.has(reading) == readings.has(reading) }

  Set.of(readings).keys()
}

fn Dictionary.note_spelling(self, key: [Char], note: Note) -> List<Char>? fails Damaged {
  claim every lexicon: Lexicon {
    if @holds(lexicon) and note.is_true(lexicon, key) and note.is_of_word() {
      succeeds and result is some(found) and lexicon.has_word(found) and @same.key_of(found) == key
    }
  }

  :stacked(class, stem_key, is_key) = note else {
    readings = @note_readings(key, note)
    prove every lexicon: Lexicon {
      if @holds(lexicon) and note.is_true(lexicon, key) and readings.size > 0 {
        lexicon.has_word(readings[0].spelling)
      }
    } by {
      supported_is_true(lexicon, note, key, readings[0])
      true_reading_is_a_word(lexicon, key, readings[0])
    }

    return readings.first()?.spelling
  }

  if is_key { key } else { @stacked_spelling(key, stem_key, class) }
}

fn Dictionary.note_readings(self, key: [Char], note: Note) -> List<Reading> fails Damaged {
  claim if succeeds { result.is_empty() != note.is_of_word() }
  claim every lexicon: Lexicon {
    if @holds(lexicon) and note.is_true(lexicon, key) {
      succeeds and every reading: Reading {
        result.has(reading) == reading.is_supported_by(note, lexicon, key)
      }
    }
  }

  match note {
    :listed(spelling) => [Reading { spelling, origin: :listed }]
    :form(class, ending, stem_key) => {
      readings = @form_readings(key, stem_key, class, ending)
      if readings.is_empty() { fail Damaged {} }
      readings
    }
    :stacked(class, stem_key, _) => {
      readings = @stacked_readings(key, stem_key, class)
      if readings.is_empty() { fail Damaged {} }
      readings
    }
    :stem(_, _) => []
  }
}

// Makes the form again, from each spelling that the teacher gave for its stem.
fn Dictionary.form_readings(
  self,
  key: [Char],
  stem_key: [Char],
  class_index: Size,
  ending_index: Size,
) -> List<Reading> fails Damaged {
  spec note = Note.form(class_index, ending_index, stem_key)
  claim every lexicon: Lexicon {
    if @holds(lexicon) and note.is_true(lexicon, key) {
      succeeds and not result.is_empty() and every reading: Reading {
        result.has(reading) == reading.is_supported_by(note, lexicon, key)
      }
    }
  }

  class = @grammar.classes.get(class_index) else fail Damaged {}
  ending = class.endings.get(ending_index) else fail Damaged {}
  stems = @stems(stem_key, class_index)
  var readings = List<Reading>()
  for done, stem in stems {
    invariant every reading: Reading {
      readings.has(reading)
        == (@same.key_of(reading.spelling) == key
          and any i in 0..done { reading.is_made(stems[i], class.name, ending, @same) })
    }

    invariant every i in 0..done {
      if ending.form_of(stems[i], @same) is some(form) and @same.key_of(form) == key {
        not readings.is_empty()
      }
    }

    // `pack` refuses an unsure fit, so only damage can lead to one here.
    made = ending.attach(stem, @same) catch UnsureFit(_) { none }

    // Two spellings of one stem make different forms if the change cuts into where they differ.
    if made is some(spelling) and @same.key(spelling) == key {
      readings.push(Reading { spelling, origin: :made(stem, [Step.of(class.name, ending)]) })
    }
  }

  prove every lexicon: Lexicon {
    if @holds(lexicon) and note.is_true(lexicon, key) {
      not readings.is_empty() and every reading: Reading {
        readings.has(reading) == reading.is_supported_by(note, lexicon, key)
      }
    }
  } by {
    prove @same == lexicon.same and @grammar.classes == lexicon.classes
    prove every stem in lexicon.stems {
      if note.is_of_stem(lexicon, stem, key) { not readings.is_empty() }
    } by {
      prove Note.stem(class_index, stem.spelling).is_true(lexicon, stem_key)
      prove stems.has(stem.spelling)
    }
  }

  readings
}

// Each way in which any of the stem's spellings makes a word with this key.
fn Dictionary.stacked_readings(self, key: [Char], stem_key: [Char], class: Size) -> List<Reading>
    fails Damaged {
  claim every lexicon: Lexicon {
    if @holds(lexicon) {
      succeeds and every reading: Reading {
        result.has(reading) == reading.is_stacked_from(lexicon, stem_key, class, key)
      }
    }
  }

  claim every lexicon: Lexicon {
    if succeeds and @holds(lexicon) and has_maker(lexicon, stem_key, class, key) {
      not result.is_empty()
    }
  }

  stems = @stems(stem_key, class)
  var readings = List<Reading>()
  for done, stem in stems {
    invariant every reading: Reading {
      readings.has(reading) == any i in 0..done {
        reading.is_run_of(stems[i], class, key, @grammar.same, @grammar.classes)
      }
    }

    invariant every i in 0..done {
      if @makes(stems[i], class, key) { not readings.is_empty() }
    }

    (family, words) = @remake(key, stem, class, :all)
    readings.append(words.map(at => Reading.of(stem, family.run(at), @grammar.classes)))
  }

  readings
}

fn Reading.of(stem: [Char], run: [Form], classes: [Class]) -> Reading {
  claim result.tells(stem, run, classes)
  claim every other: Reading {
    if other.tells(stem, run, classes) { other == result }
  }

  steps = run.map(form => {
    class = classes[form.line.class]
    Step.of(class.name, class.endings[form.line.ending])
  })

  Reading { spelling: run[run.size - 1].spelling, origin: :made(stem, steps) }
}

// The spelling of the first of `stacked_readings`, without the work of listing any steps.
fn Dictionary.stacked_spelling(self, key: [Char], stem_key: [Char], class: Size) -> List<Char>
    fails Damaged {
  claim every lexicon: Lexicon {
    if @holds(lexicon) and has_maker(lexicon, stem_key, class, key) {
      succeeds and lexicon.has_word(result) and @same.key_of(result) == key
    }
  }

  stems = @stems(stem_key, class)
  for done, stem in stems {
    invariant every i in 0..done { not @makes(stems[i], class, key) }

    (family, words) = @remake(key, stem, class, :first)
    at = words.first() else continue

    // The run to this form is a run of one of the lexicon's own stems.
    prove every lexicon: Lexicon {
      every own in lexicon.stems {
        if @holds(lexicon) and own.spelling == stem and own.class == class {
          lexicon.has_word(family.forms[at].spelling)
        }
      }
    } by {
      run_ends_in_a_word(lexicon, own, family.run_to(at), family.forms[at].spelling)
    }

    return family.forms[at].spelling
  }

  // Any stem of the lexicon that makes the key was among those tried.
  prove every lexicon: Lexicon {
    every stem in lexicon.stems {
      if @holds(lexicon)
          and stem.class == class
          and lexicon.same.key_of(stem.spelling) == stem_key {
        not lexicon.makes_key(stem, key)
      }
    }
  } by {
    prove stems.has(stem.spelling) and not @makes(stem.spelling, class, key)
  }

  fail Damaged {}
}

type Extent = all | first

// Makes all of the stem's forms again, and gives the positions of the words that have this key.
// `pack` has made them once, so only damage can keep them from being made again.
fn Dictionary.remake(
  self,
  key: [Char],
  stem: [Char],
  class: Size,
  extent: Extent,
) -> (Family, List<Size>) fails Damaged {
  claim if @grammar.has_family(stem, class) { succeeds }
  claim if succeeds and @makes(stem, class, key) { not result.1.is_empty() }
  claim if succeeds {
    every at in result.1 {
      at < result.0.forms.size and @leads_to(result.0.run_to(at), stem, class, key)
    }
  }

  claim every run: List<Form> {
    if succeeds and extent is :all and @leads_to(run, stem, class, key) {
      any at in result.1 { result.0.run_to(at) == run }
    }
  }

  if class >= @grammar.classes.size { fail Damaged {} }
  family = @grammar.family(stem, class) catch _ { fail Damaged {} }
  var words = List<Size>()
  for at, form in family.forms {
    invariant every i in words { i < at and @leads_to(family.run_to(i), stem, class, key) }
    invariant every i in 0..at {
      if @leads_to(family.run_to(i), stem, class, key) { words.has(i) }
    }

    if @grammar.is_finished(form) and @grammar.same.key(form.spelling) == key {
      words.push(at)
      if extent is :first { break }
    }
  }

  (family, words)
}

// ## What's proved

// The reading's spelling has this key, and it's listed, or made as it says from a stem by a
// finished run.
pub spec fn Reading.is_true(self, lexicon: Lexicon, key: [Char]) -> Bool {
  opaque

  lexicon.same.key_of(@spelling) == key and match @origin {
    :listed => lexicon.words.has(@spelling)
    :made(_, _) => any stem in lexicon.stems { @is_from(lexicon, stem, key) }
  }
}

spec fn Reading.is_from(self, lexicon: Lexicon, stem: Stem, key: [Char]) -> Bool {
  @is_run_of(stem.spelling, stem.class, key, lexicon.same, lexicon.classes)
}

spec fn Reading.is_run_of(
  self,
  stem: [Char],
  class: Size,
  key: [Char],
  same: Table,
  classes: [Class],
) -> Bool {
  opaque

  any run: List<Form> {
    is_word_run(run, stem, class, key, same, classes) and @tells(stem, run, classes)
  }
}

// It has the stem, each of the run's lines in order, and the last form.
spec fn Reading.tells(self, stem: [Char], run: [Form], classes: [Class]) -> Bool {
  opaque

  @origin is :made(own_stem, steps)
    and own_stem == stem
    and run.size > 0
    and @spelling == run[run.size - 1].spelling
    and steps.size == run.size
    and every i, form in run {
      form.line.is_in(classes)
        and steps[i].tells(
          classes[form.line.class].name,
          classes[form.line.class].endings[form.line.ending],
        )
    }
}

spec fn Step.tells(self, class: Str, ending: Ending) -> Bool {
  @class == class
    and @drop == ending.drop
    and @link == ending.link
    and @suffix == ending.suffix
    and @label == ending.label
}

spec fn Reading.is_made(self, stem: [Char], class: Str, ending: Ending, same: Table) -> Bool {
  @origin is :made(own_stem, steps)
    and own_stem == stem
    and steps.size == 1
    and steps[0].tells(class, ending)
    and ending.form_of(own_stem, same) is some(form)
    and form == @spelling
}
