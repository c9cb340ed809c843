// Compares the "drops only" warnings with a plain model, in any table.
import server/scenarios { read_file_bytes }
import /src/compile
import /src/equivalence { Table }
import /src/fixtures { lexicon_of }
import /src/generators { Letters, Lines, chars }
import /src/main { pack_text, warned, with_machine }
import /src/source

data DrawnClass { drops: List<Letters>, stems: List<(Letters, Letters)> }
  where drops.size <= 3, stems.size <= 3

// Every short OLD and stem follows the drawn ones, so that most tables give several warnings.
fn DrawnClass.all_drops(self) -> List<List<Char>> { @drops.map(chars) + generators.words_up_to(1) }

fn DrawnClass.all_stems(self) -> List<List<Char>> {
  (@stems.map(((a, b)) => chars(a + b)) + generators.words_up_to(3)).filter(stem => stem.size > 0)
}

fn written(sequence: [Char]) -> Text {
  if sequence.is_empty() { "-" } else { Text.from_chars(sequence) }
}

// The plain model, which tries every way to cut every stem in two.
fn DrawnClass.warning(self, name: Str, drop: [Char], same: Table) -> Text? {
  for stem in @all_stems() {
    base = stem.strip_suffix(drop) else continue
    for cut in 0..base.size {
      if same.key(stem[cut..]) == same.key(drop) and same.key(stem[..cut]) != same.key(base) {
        return "class {name} drops only {written(drop)} from {written(stem)}, "
          + "though {written(stem[cut..])} counts as the same"
      }
    }
  }

  none
}

test "in any table, pack gives just the model's warnings, and the same dictionary" (
  lines: Lines,
  verb: DrawnClass,
  noun: DrawnClass,
) with scenarios {
  set_time_limit(120s)
  classes = [("verb", verb), ("noun", noun)]
  var text = "[same]\n"
  for (a, b) in lines { text += "{written(chars(a))} = {written(chars(b))}\n" }
  for (name, class) in classes {
    text = "[stems {name}]\n{class.all_stems().map(written).join(" ")}\n{text}[class {name}]\n"
    for drop in class.all_drops() { text += "{written(drop)} > - + s\n" }
  }

  // Some tables are too tangled to pack, with or without warnings.
  lexicon = lexicon_of(text) catch source.Mistake { problem: :unsettled, .. } { return }

  unwarned = compile.to_file(lexicon) catch _ { return }

  var expected = List<Text>()
  for (name, class) in classes {
    for drop in class.all_drops() {
      if class.warning(name, drop, lexicon.same) is some(line) { expected.push_unique(line) }
    }
  }

  with_machine(() => {
    expect pack_text(text) == warned(expected)
    expect read_file_bytes("dict") == unwarned
  })
}
