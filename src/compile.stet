// Turns a lexicon into a dictionary's file.
//
// Every form is spelled out and goes into the graph whole, since equivalent sequences can straddle
// the join between a stem and its ending. The graph then finds for itself that the stems of a class
// end alike. Only one stem's forms are held at a time.
import ./dictionary { Dictionary }
import ./dictionary_file { Header }
import ./equivalence { Table }
import ./graph { Branch, Graph, Node, NoteBytes, branch_has }
import ./habits { Habit }
import ./lexicon { Form, Grammar, Lexicon, Runaway, Stem, UnsureFit }
import ./notes { Note, SavedNote, is_graph_of, is_justified, says }
import ./packed

pub fn to_file(lexicon: Lexicon) -> List<u8> fails UnsureFit | Runaway {
  // The file holds the table's lines, so the table has to be the one that they make.
  proved require Table.of(lexicon.same.groups) == lexicon.same

  claim if succeeds { Dictionary.open(result).holds(lexicon) }
  claim if succeeds {
    every stem in lexicon.stems { lexicon.misses_no_form(stem) }
  }

  claim if succeeds {
    every word: List<Char> {
      Dictionary.open(result).accepts(word) == lexicon.has_key(lexicon.same.key_of(word))
    }
  }

  packer = Packer { lexicon, grammar: lexicon.grammar(), habits: habits.of(lexicon) }
  (graph, root_id) = packer.build_graph()
  (graph_bytes, root) = packed.pack(graph, root_id)
  header = Header {
    groups: lexicon.same.groups,
    classes: lexicon.classes,
    alphabet: lexicon.alphabet(),
    max_word_size: graph.max_word_size(root_id),
    root,
    habits: packer.habits,
  }

  file = dictionary_file.join(header, graph_bytes)
  prove dictionary_file.split(file) == (header, graph_bytes[..])
  prove Table.of(header.groups) == lexicon.same
  prove Dictionary.open(file).same == lexicon.same
  file
}

// A lexicon, and what's worked out from it once for all of its words.
type Packer { lexicon: read Lexicon, grammar: Grammar, habits: List<Habit> }
  claim @grammar.is_of(@lexicon)

fn Packer.build_graph(self) -> (Graph, Size) {
  claim if succeeds {
    every stem in @lexicon.stems {
      @lexicon.misses_no_form(stem) and @grammar.has_family(stem.spelling, stem.class)
    }
  }

  claim if succeeds {
    result.1 < result.0.all().size and is_graph_of(result.0.all(), result.1, @lexicon, @habits)
  }

  var graph = Graph(), branches = List<Branch>()
  for done, word in @lexicon.words {
    invariant every i in 0..done { @has_word(graph.all(), branches[i], @lexicon.words[i]) }

    branches.push(@word_branch(edit graph, word))
  }

  for done, stem in @lexicon.stems {
    invariant branches.size == @lexicon.words.size + done
      and every branch in branches { @adds_nothing(graph.all(), branch) }
    invariant every i, word in @lexicon.words { @has_word(graph.all(), branches[i], word) }

    invariant every i in 0..done {
      @has_forms(graph.all(), branches[@lexicon.words.size + i], @lexicon.stems[i])
    }

    spec before = graph.all()
    branches.push(@stem_branch(edit graph, stem))
    prove every i in 0..done {
      @has_forms(graph.all(), branches[@lexicon.words.size + i], @lexicon.stems[i])
    } by {
      growth_keeps_forms(
        self,
        before,
        graph.all(),
        branches[@lexicon.words.size + i],
        @lexicon.stems[i],
      )
    }
  }

  all = graph.merge_all(branches)
  prove every key: List<Char> {
    every note: Note {
      if note.is_true(@lexicon, key) { @has_note(graph.all(), all, key, note) }
    }
  }

  root = graph.root(all)
  (graph, root)
}

fn Packer.word_branch(self, edit graph: Graph, word: List<Char>) -> Branch {
  proved require any listed in @lexicon.words { listed == word }

  claim (old graph).all().is_prefix_of(graph.all()), @adds_nothing(graph.all(), result)
  claim @has_word(graph.all(), result, word)

  key = @lexicon.same.key(word)
  note = SavedNote.of_listed(word, key).by_habit(key, @lexicon.same, @habits)
  graph.entry(key, note.encode())
}

fn Packer.stem_branch(self, edit graph: Graph, stem: Stem) -> Branch {
  proved require @lexicon.stems.has(stem)

  claim (old graph).all().is_prefix_of(graph.all())
  claim if succeeds {
    @lexicon.misses_no_form(stem) and @grammar.has_family(stem.spelling, stem.class)
  }

  claim if succeeds {
    @adds_nothing(graph.all(), result) and @has_forms(graph.all(), result, stem)
  }

  stem_key = @lexicon.same.key(stem.spelling)
  own_note = SavedNote.of_stem(stem.class, stem.spelling, stem_key)
    .by_habit(stem_key, @lexicon.same, @habits)
  var branches: List<Branch> = [graph.entry(stem_key, own_note.encode())]
  family = @grammar.family(stem.spelling, stem.class)
  for at, form in family.forms {
    invariant (old graph).all().is_prefix_of(graph.all())
    invariant every branch in branches { @adds_nothing(graph.all(), branch) }
    invariant branches.size > 0
      and @has_note(graph.all(), branches[0], stem_key, :stem(stem.class, stem.spelling))
    invariant every i in 0..at {
      if family.forms[i].line.then(@lexicon.classes).is_empty() {
        any branch in branches { @has_run(graph.all(), branch, stem, family.run_to(i)) }
      }
    }

    if not @grammar.is_finished(form) { continue }
    key = @lexicon.same.key(form.spelling)
    note = if family.is_stacked(at) {
      SavedNote.of_stacked(stem.class, stem_key, form.spelling == key, key)
    } else {
      SavedNote.of_form(stem.class, form.line.ending, stem_key, key)
    }

    prove note.means(Note.of_run(@lexicon, stem, family.run_to(at), key), key, @habits)
    proof notes.run_has_a_note(@lexicon, stem, family.run_to(at), key)
    saved = note.encode()
    branches.push(graph.entry(key, saved))
    prove @has_run(graph.all(), branches[branches.size - 1], stem, family.run_to(at))
  }

  prove every key: List<Char> {
    every note: Note {
      if note.is_of_stem(@lexicon, stem, key) {
        any branch in branches { @has_note(graph.all(), branch, key, note) }
      }
    }
  } by {
    notes.note_has_a_run(@lexicon, stem, note, key)
  }

  graph.merge_all(branches)
}

// ## What's proved

spec fn Packer.adds_nothing(self, nodes: [Node], branch: Branch) -> Bool {
  branch.node < nodes.size and every key: List<Char> {
    every encoded: NoteBytes {
      if branch_has(nodes, branch, key, encoded) { is_justified(@lexicon, key, encoded, @habits) }
    }
  }
}

spec fn Packer.has_note(self, nodes: [Node], branch: Branch, key: [Char], note: Note) -> Bool {
  any encoded: NoteBytes {
    branch_has(nodes, branch, key, encoded) and says(encoded, key, note, @habits)
  }
}

spec fn Packer.has_word(self, nodes: [Node], branch: Branch, word: List<Char>) -> Bool {
  @has_note(nodes, branch, @lexicon.same.key_of(word), :listed(word))
}

spec fn Packer.has_run(self, nodes: [Node], branch: Branch, stem: Stem, run: [Form]) -> Bool {
  last = run.last() else return false
  key = @lexicon.same.key_of(last.spelling)
  @has_note(nodes, branch, key, Note.of_run(@lexicon, stem, run, key))
}

// The stem itself, and each of its forms.
spec fn Packer.has_forms(self, nodes: [Node], branch: Branch, stem: Stem) -> Bool {
  every key: List<Char> {
    every note: Note {
      if note.is_of_stem(@lexicon, stem, key) { @has_note(nodes, branch, key, note) }
    }
  }
}

proof fn growth_keeps_forms(
  packer: Packer,
  nodes: [Node],
  grown: [Node],
  branch: Branch,
  stem: Stem,
) {
  require graph.is_sound(nodes), nodes.is_prefix_of(grown), branch.node < nodes.size
  require packer.has_forms(nodes, branch, stem)

  claim packer.has_forms(grown, branch, stem)
}
