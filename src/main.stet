// The command line. This is the only module that reads or writes anything.
import cli
import io
import system { Stdout }
import ./compile
import ./declared
import ./dictionary { Dictionary }
import ./dictionary_file
import ./equivalence
import ./lexicon { Lexicon }
import ./lines
import ./report
import ./source
import ./suggestions { Finder }
import ./warnings
import ./words

// Packs a Malayalam word list and its ending rules, and checks spellings from the packed file.
// Exits with 1 if a word isn't accepted, and with 2 if the work couldn't be done.
type Command =
  // make a dictionary from source files
  | pack(sources: Sources, PackOptions)
  // list the unknown words in files, or in standard input
  | check(dictionary: cli.File, texts: List<cli.File>, CheckOptions)
  // say why each word is accepted
  | explain(dictionary: cli.File, words: Words)
  // list the words that are one edit from each unknown word
  | suggest(dictionary: cli.File, words: Words)

data PackOptions {
  out: cli.File,  // the dictionary to write
}

data CheckOptions {
  suggest: Bool,       // suggest corrections too
  skip_english: Bool,  // pass over words made only of A to Z and a to z
}

type Sources = List<cli.File> where it.size > 0
type Words = List<Text> where it.size > 0

Command is cli.Cli
PackOptions is cli.Cli { out as "-o --out FILE" }

CheckOptions is cli.Cli {
  suggest as "-s --suggest", skip_english as "-e --skip-english"
}

table Outcome  | exit_code: u8 {
  fine         | 0
  unknown_word | 1
  failed       | 2
}

type Refusal =
  | overwrites_source(name: Text)
  | overwrites_other_file(name: Text)
  | not_utf8(name: Text, line: Int)
  | lost_output

Refusal is Shown {
  fn text(self) -> Text {
    match self {
      :overwrites_source(name) => "the dictionary would replace its source, {name}"
      :overwrites_other_file(name) =>
        "{name} isn't a dictionary, so it wasn't replaced; remove it or choose another name"
      :not_utf8(name, line) => "{name}:{line}: this line isn't UTF-8"
      :lost_output => "some of the output couldn't be written"
    }
  }
}

// Only `pack` changes a file.
claim never uses files except [files.read, pack]

fn main() -> u8 {
  command = cli.read<Command>("spellpack") catch e { return cli.report(e) }
  outcome = run(command) catch e {
    return io.report(Outcome.failed.exit_code, "spellpack: {system.unquoted_line("{e}")}")
  }

  outcome.exit_code
}

fn run(command: Command) -> Outcome {
  // A verdict stands only if all that was printed has been written.
  claim if succeeds { last Stdout.flush returned :done }
  claim after Console.print(_) returned _ {
    if succeeds { Stdout.flush called }
  }

  outcome = match command {
    :pack(sources, options) => pack(sources, options.out.path())
    :check(file, texts, options) =>
      with_dictionary(file, dictionary => check(dictionary, texts, options))
    :explain(file, asked) => with_dictionary(file, dictionary => explain(dictionary, asked))
    :suggest(file, asked) => with_dictionary(file, dictionary => suggest(dictionary, asked))
  }

  if Stdout.flush() is :failed(_) { fail Refusal.lost_output }
  outcome
}

fn pack(sources: [cli.File], out: Path) -> Outcome {
  // All that it writes is the dictionary of what it read, warnings or not, and never over a source.
  claim never uses files except [files.read, io.save]
  claim before io.save(path, saved, _) {
    path == out
      and (any compile.to_file(lexicon) returned packed {
        packed == saved and last source.parse returned read and read.lexicon == lexicon
      })
      and every file in sources {
        any io.is_same_file(a, b) returned is_same { a == file.path() and b == out and not is_same }
      }
  }

  // Nor over any other ordinary file, unless that's empty or begins as a dictionary does.
  claim before io.save(_, _, _) {
    (last io.stat(path) returned found and path == out and found?.kind != :file)
      or every contents: List<u8> {
        if io.holds(out.display(), contents) {
          contents.is_empty() or contents.starts_with(dictionary_file.magic)
        }
      }
  }

  for file in sources {
    if io.is_same_file(file.path(), out) { fail Refusal.overwrites_source(file.text()) }
  }

  ensure_replaceable(out)
  parsed = source.parse(sources.map(file => source.File {
    name: file.text(),
    bytes: io.read(file.path()),
  }))

  print_warnings(parsed)
  bytes = compile.to_file(parsed.lexicon)
  ensure_replaceable(out)  // Again, since packing can take long enough for a file to be put there.
  io.save(out, bytes)
  :fine
}

// A damaged dictionary may be replaced too. What isn't an ordinary file is left to `io.save`, since
// reading a pipe or a device could wait forever.
fn ensure_replaceable(out: Path) {
  if io.stat(out)?.kind != :file { return }
  var start = List.filled(dictionary_file.magic.size, u8(0))
  size = io.open(out).read_at(0, edit start)
  if size > 0 and start[..size] != dictionary_file.magic.bytes {
    fail Refusal.overwrites_other_file(out.display())
  }
}

fn print_warnings(parsed: source.Parsed) {
  found = warnings.find(parsed.lexicon)
  for line in report.warning_lines(parsed.late_thens, found, parsed.lexicon.classes) {
    io.print_error("spellpack: warning: {line}")
  }
}

fn with_dictionary<E>(file: cli.File, use: fn(Dictionary) -> Outcome fails E) -> Outcome {
  bytes = io.read(file.path())
  use(Dictionary.open(bytes))
}

fn check(dictionary: Dictionary, texts: [cli.File], options: CheckOptions) -> Outcome {
  finder: Finder? = if options.suggest { Finder.of(dictionary) } else { none }
  var unknown_count = 0
  if texts.is_empty() {
    unknown_count += check_text(dictionary, finder, "stdin", io.stdin(), options)
  }

  for text in texts {
    unknown_count += check_text(dictionary, finder, text.text(), io.reader(text.path()), options)
  }

  if unknown_count == 0 { :fine } else { :unknown_word }
}

// Prints each unknown word with its place, and returns how many there were.
fn check_text(
  dictionary: Dictionary,
  finder: Finder?,
  name: Str,
  take input: io.Reader,
  options: CheckOptions,
) -> Int {
  var unknown_count = 0, line_number = 0

  // The reader splits only at LF and CR LF.
  input.each_line(piece => lines.each_line(piece, line => {
    line_number += 1
    text = line.utf8() else fail Refusal.not_utf8(name, line_number)
    words.each_word(text, (word, column) => {
      if not is_reported(dictionary, word, options.skip_english) { return }
      unknown_count += 1
      advice = if finder is some(each) { ": {report.advice(each.find(word))}" } else { "" }
      Console.print("{name}:{line_number}:{column}: {Text.from_chars(word)}{advice}")
    })
  }))

  unknown_count
}

fn is_reported(dictionary: Dictionary, word: [Char], skip_english: Bool) -> Bool {
  // This depends on the word only by its key, and the option can only turn it from true to false.
  claim every lexicon: Lexicon {
    if dictionary.holds(lexicon) {
      succeeds
        and result
          == not (lexicon.has_key(dictionary.same.key_of(word))
            or words.is_invisible(dictionary.same.key_of(word))
            or (skip_english and words.is_english(dictionary.same.key_of(word))))
    }
  }

  if dictionary.accepts(word) { return false }

  // The key decides what's passed over, so that spellings that count as the same fare alike.
  key = dictionary.same.key(word)
  not (words.is_invisible(key) or (skip_english and words.is_english(key)))
}

fn explain(dictionary: Dictionary, asked: [Text]) -> Outcome {
  claim if succeeds {
    (result is :fine) == every word in asked { dictionary.accepts(word.char_list()) }
  }

  var outcome = Outcome.fine
  for word in asked {
    readings = dictionary.readings(word.char_list())
    for reading in readings { Console.print("{word}: {report.explanation(word, reading)}") }
    if readings.is_empty() {
      Console.print("{word}: unknown")
      outcome = :unknown_word
    }
  }

  outcome
}

fn suggest(dictionary: Dictionary, asked: [Text]) -> Outcome {
  finder = Finder.of(dictionary)
  var outcome = Outcome.fine
  for word in asked {
    if dictionary.accepts(word.char_list()) {
      Console.print("{word}: accepted")
    } else {
      Console.print("{word}: {report.advice(finder.find(word.char_list()))}")
      outcome = :unknown_word
    }
  }

  outcome
}

// The option adds no word to the report, and hides only words that have an English spelling.
pub proof fn skipping_hides_only_english(dictionary: Dictionary, lexicon: Lexicon, word: [Char]) {
  require dictionary.holds(lexicon)

  claim is_reported(dictionary, word, true) == is_reported(dictionary, word, false)
    or (not is_reported(dictionary, word, true) and any other: List<Char> {
      words.is_english(other) and declared.are_same(dictionary.same.groups, word, other)
    })

  equivalence.key_is_a_spelling(dictionary.same, word)
}

// Spellings that count as the same are reported alike, with the option or without.
pub proof fn spellings_fare_alike(
  dictionary: Dictionary,
  lexicon: Lexicon,
  a: [Char],
  b: [Char],
  skip_english: Bool,
) {
  require dictionary.holds(lexicon) and declared.are_same(dictionary.same.groups, a, b)

  claim is_reported(dictionary, a, skip_english) == is_reported(dictionary, b, skip_english)

  equivalence.keys_are_exact(dictionary.same, a, b)
}
