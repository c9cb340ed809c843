// Reads the text files that teachers write. README.md describes them.
import graph
import unicode
import ./equivalence { Group, Table }
import ./lexicon { Class, Ending, Lexicon, Line, Stem, max_word_chars }
import ./lines
import ./words

pub data File { name: Text, bytes: List<u8> }

// What the files say, and the slips in them that can only be seen while they're read.
pub data Parsed { lexicon: Lexicon, late_thens: List<LateThen> }

pub data Place { file: Text, line: Int }

pub Place is Shown {
  fn text(self) -> Text { "{@file}:{@line}" }
}

// This line's label has "then" and a class's name, which were probably meant to come before it.
pub data LateThen { place: Place, class: Text }

pub data Mistake { place: Place, problem: Problem }

pub type Problem =
  | not_utf8
  | bad_heading
  | bad_group
  | bad_ending
  | bad_then
  | bad_escape
  | not_in_words(Char)
  | too_long
  | repeated_class(Text)
  | unknown_class(Text)
  | follows_itself(Text)
  | unsettled

Mistake is Shown {
  fn text(self) -> Text { "{@place}: {@problem.message()}" }
}

fn Problem.message(self) -> Text {
  match self {
    :not_utf8 => "this line isn't UTF-8"
    :bad_heading => "expected [words], [same], [class NAME] or [stems NAME]"
    :bad_group => "expected two or more sequences with = between them, and - for nothing"
    :bad_ending => "expected + ENDING or OLD > NEW + ENDING, with - for nothing"
    :bad_then => "expected one or more classes after then"
    :bad_escape => `expected {ZWJ}, {ZWNJ} or a code such as {0D4D}`
    :not_in_words(char) => "'{char}' (U+{Int(char).hex(4).upper_ascii()}) can't be part of a word"
    :too_long => "a word can't have more than {max_word_chars} characters"
    :repeated_class(name) => "there is already a class {name}"
    :unknown_class(name) => "there is no class {name}"
    :follows_itself(name) => "class {name} can follow itself"
    :unsettled => "this line makes the [same] sequences overlap without end; simplify or remove it"
  }
}

pub fn parse(files: [File]) -> Parsed fails Mistake {
  claim if succeeds { Table.of(result.lexicon.same.groups) == result.lexicon.same }

  var draft = Draft {}
  for file in files {
    draft.section = :words  // So a plain word list needs no heading.
    var line_number = 0
    lines.each_line(file.bytes.strip_prefix("\u{feff}") else file.bytes, line => {
      line_number += 1
      place = Place { file: file.name, line: line_number }
      draft.add_line(line, place) catch problem { fail Mistake { place, problem } }
    })
  }

  draft.finish()
}

type Section = words | same | class(name: Text) | stems(list: Size)

// The stems under one heading. Their classes may not have been read yet.
data StemList { heading: Place, classes: List<Text>, spellings: List<List<Char>> = [] }

// The classes that a line names after `then`. They may not have been read yet either.
data ThenList { place: Place, line: Line, classes: List<Text> }

data Draft {
  section: Section = :words,
  groups: List<(Group, Place)> = [],
  classes: Map<Text, List<Ending>> = Map(),
  stem_lists: List<StemList> = [],
  then_lists: List<ThenList> = [],
  labels: List<(Text, Place)> = [],
  words: List<List<Char>> = [],
}

fn Draft.add_line(edit self, line: [u8], place: Place) fails Problem {
  (uncommented, _) = (line.utf8() else fail Problem.not_utf8).cut('#')
  text = unicode.trim(uncommented)
  if text.is_empty() { return }
  if text.strip_prefix("[") is some(rest) {
    return @begin_section(rest.strip_suffix("]") else fail Problem.bad_heading, place)
  }

  match @section {
    :words => @words.append(unicode.words(text).map(parse_word))
    :same => @groups.push((parse_group(text), place))
    :class(name) => @add_ending(name, text, place)
    :stems(list) => @stem_lists[list].spellings.append(unicode.words(text).map(parse_word))
  }
}

fn Draft.begin_section(edit self, heading: Str, place: Place) fails Problem {
  parts = unicode.words(heading)
  match parts {
    ["words"] => @section = :words
    ["same"] => @section = :same
    ["class", name] => {
      if @classes.has(name) { fail Problem.repeated_class(name) }
      @classes[name] = []
      @section = :class(name)
    }
    ["stems", _, ..] => {
      @section = :stems(@stem_lists.size)
      @stem_lists.push(StemList { heading: place, classes: parts[1..].map(name => copy name) })
    }
    else => fail Problem.bad_heading
  }
}

fn Draft.add_ending(edit self, name: Str, text: Str, place: Place) fails Problem {
  (ending, classes) = parse_ending(text)
  if not classes.is_empty() {
    class = @classes.position(name) else panic("its heading has been read")
    @then_lists.push(ThenList { place, line: Line { class, ending: @classes[name].size }, classes })
  }

  @labels.push((ending.label, place))
  @classes[name].push(ending)
}

fn Draft.finish(take self) -> Parsed {
  classes = @linked_classes()
  var stems = List<Stem>(), written_count = 0
  for list in @stem_lists {
    for name in list.classes {
      class = @find_class(name, list.heading)
      for at, spelling in list.spellings {
        stems.push(Stem { spelling, class, position: written_count + at })
      }
    }

    written_count += list.spellings.size
  }

  groups = @groups.map(((group, _)) => group)
  same = Table.of(groups) catch _ {
    (_, place) = @groups[equivalence.unsettling_group(groups)]
    fail Mistake { place, problem: :unsettled }
  }

  late_thens = @labels.filter_map(((label, place)) => @late_then(label, place))
  Parsed { lexicon: Lexicon { same, classes, stems, words: @words }, late_thens }
}

fn Draft.late_then(self, label: Str, place: Place) -> LateThen? {
  parts = unicode.words(label)
  for at in 1..parts.size {
    if parts[at - 1] == "then" and @classes.has(parts[at]) {
      return LateThen { place, class: parts[at] }
    }
  }

  none
}

fn Draft.linked_classes(self) -> List<Class> fails Mistake {
  var classes = @classes.map((name, endings) => Class { name, endings })
  for list in @then_lists {
    named = list.classes.map(name => @find_class(name, list.place))
    classes[list.line.class].endings[list.line.ending].then = Set.of(named).keys()
  }

  followers = graph.Graph.of(classes, (edges, class) => {
    for next in class.endings.flat_map(ending => ending.then) { edges.add(next) }
  })

  // A line leads back to its own class just when a class that it names is in the same component.
  component = followers.strongly_connected_components().labels
  for list in @then_lists {
    class = classes[list.line.class]
    named = class.endings[list.line.ending].then
    if named.any(next => component[next] == component[list.line.class]) {
      fail Mistake { place: list.place, problem: :follows_itself(class.name) }
    }
  }

  classes
}

fn Draft.find_class(self, name: Str, place: Place) -> Size fails Mistake {
  @classes.position(name) else fail Mistake { place, problem: :unknown_class(name) }
}

// SEQUENCE = SEQUENCE ...
fn parse_group(text: Str) -> Group fails Problem {
  if not text.has('=') { fail Problem.bad_group }
  text.split('=').map(part => parse_sequence(part) else fail Problem.bad_group)
}

// [OLD > NEW] + ENDING [then CLASS...] [: LABEL]
fn parse_ending(text: Str) -> (Ending, List<Text>) fails Problem {
  (rule, label) = text.cut(':')
  (change, some(rest)) = rule.cut('+') else fail Problem.bad_ending
  (drop, some(link)) =
    (if change.is_empty() { "- > -" } else { change }).cut('>') else fail Problem.bad_ending

  (suffix, classes) = split_at_then(rest)
  ending = Ending {
    drop: parse_sequence(drop) else fail Problem.bad_ending,
    link: parse_sequence(link) else fail Problem.bad_ending,
    suffix: parse_sequence(suffix) else fail Problem.bad_ending,
    label: unicode.trim(label else ""),
  }

  (ending, classes)
}

// Only the second word can be the keyword, so an ending or a class may be called "then".
fn split_at_then(text: Str) -> (Str, List<Text>) fails Problem {
  parts = unicode.words(text)
  match parts {
    [_, "then"] => fail Problem.bad_then
    [suffix, "then", ..] => (suffix, parts[2..].map(name => copy name))
    else => (text, [])
  }
}

// A dash stands for no characters, so that a part that was left blank by mistake is noticed.
fn parse_sequence(text: Str) -> List<Char>? fails Problem {
  match unicode.trim(text) {
    "" => none
    "-" => List<Char>()
    word => parse_word(word)
  }
}

fn parse_word(text: Str) -> List<Char> fails Problem {
  word = unescape(text) else fail Problem.bad_escape
  if word.size > max_word_chars { fail Problem.too_long }
  for char in word {
    if not words.is_word_char(char) { fail Problem.not_in_words(char) }
  }

  word
}

// Characters that can't be seen may be written in braces, by name or by code.
fn unescape(text: Str) -> List<Char>? {
  parts = text.split('{').list()
  var chars = parts[0].char_list()
  for part in parts[1..] {
    (name, rest) = part.cut('}')
    chars.push(try named_char(name))
    chars.append((try rest).char_list())
  }

  chars
}

fn named_char(name: Str) -> Char? {
  match name {
    "ZWJ" => words.zero_width_joiner
    "ZWNJ" => words.zero_width_non_joiner
    else => Char.of(try u32.of(try name.parse_digits(16)))
  }
}
