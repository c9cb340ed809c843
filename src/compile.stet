// Turns a lexicon into a dictionary's file.
//
// Every form is spelled out and goes into the graph whole, since equivalent sequences can straddle
// the join between a stem and its ending. The graph then finds for itself that the stems of a class
// end alike. Only one stem's forms are held at a time.
import ./dictionary { Dictionary, Fact, Header, Note, is_graph_of, is_justified, says }
import ./equivalence { Table }
import ./graph { Branch, Graph, Node, branch_has }
import ./lexicon { Grammar, Lexicon, Runaway, Stem, UnsureFit }
import ./packed

pub fn to_file(lexicon: Lexicon) -> List<u8> fails UnsureFit | Runaway {
  // The file holds the table's lines, so the table has to be the one that they make.
  proved require Table.of(lexicon.same.groups) == lexicon.same

  claim if succeeds { Dictionary.open(result).holds(lexicon) }
  claim if succeeds {
    every stem in lexicon.stems { lexicon.misses_no_form(stem) }
  }

  claim if succeeds {
    every word: List<Char> {
      Dictionary.open(result).accepts(word) == lexicon.has_key(lexicon.same.key_of(word))
    }
  }

  (graph, root_id) = build_graph(lexicon)
  (graph_bytes, root) = packed.pack(graph, root_id)
  header = Header {
    groups: lexicon.same.groups,
    classes: lexicon.classes,
    alphabet: lexicon.alphabet(),
    max_word_size: graph.max_word_size(root_id),
    root,
  }

  dictionary.file_bytes(header, graph_bytes)
}

fn build_graph(lexicon: Lexicon) -> (Graph, Size) {
  claim if succeeds {
    every stem in lexicon.stems { lexicon.misses_no_form(stem) }
  }

  claim if succeeds {
    result.1 < result.0.all().size and is_graph_of(result.0.all(), result.1, lexicon)
  }

  grammar = lexicon.grammar()
  var graph = Graph(), branches = List<Branch>()
  for done, word in lexicon.words {
    invariant every i in 0..done {
      has_word(graph.all(), branches[i], lexicon, lexicon.words[i])
    }

    branches.push(word_branch(edit graph, lexicon, word))
  }

  for done, stem in lexicon.stems {
    invariant branches.size == lexicon.words.size + done
      and every branch in branches { adds_nothing(graph.all(), branch, lexicon) }
    invariant every i, word in lexicon.words { has_word(graph.all(), branches[i], lexicon, word) }

    invariant every i in 0..done {
      has_forms(graph.all(), branches[lexicon.words.size + i], lexicon, lexicon.stems[i])
    }

    invariant every i in 0..done { lexicon.misses_no_form(lexicon.stems[i]) }

    spec before = graph.all()
    branches.push(stem_branch(edit graph, lexicon, grammar, stem))
    prove every i in 0..done {
      has_forms(graph.all(), branches[lexicon.words.size + i], lexicon, lexicon.stems[i])
    } by {
      growth_keeps_forms(
        before,
        graph.all(),
        branches[lexicon.words.size + i],
        lexicon,
        lexicon.stems[i],
      )
    }
  }

  all = graph.merge_all(branches)
  prove every key: List<Char> {
    every fact: Fact {
      if fact.is_true(lexicon, key) { has_fact(graph.all(), all, key, fact) }
    }
  }

  root = graph.root(all)
  (graph, root)
}

fn word_branch(edit graph: Graph, lexicon: Lexicon, word: [Char]) -> Branch {
  proved require any listed in lexicon.words { listed == word }

  claim (old graph).all().is_prefix_of(graph.all()), adds_nothing(graph.all(), result, lexicon)
  claim has_word(graph.all(), result, lexicon, word)

  key = lexicon.same.key(word)
  note = Note.listed(unless_key(word, key))
  graph.entry(key, note.encode())
}

fn stem_branch(edit graph: Graph, lexicon: Lexicon, grammar: Grammar, stem: Stem) -> Branch {
  proved require lexicon.stems.has(stem)

  claim (old graph).all().is_prefix_of(graph.all())
  claim if succeeds { lexicon.misses_no_form(stem) }
  claim if succeeds {
    adds_nothing(graph.all(), result, lexicon) and has_forms(graph.all(), result, lexicon, stem)
  }

  stem_key = lexicon.same.key(stem.spelling)
  stem_note = Note.stem(stem.class, unless_key(stem.spelling, stem_key))
  var branches: List<Branch> = [graph.entry(stem_key, stem_note.encode())]
  family = grammar.family(stem.spelling, stem.class)
  for at, form in family.forms {
    invariant (old graph).all().is_prefix_of(graph.all())
    invariant every branch in branches { adds_nothing(graph.all(), branch, lexicon) }

    if not grammar.is_finished(form) { continue }
    key = lexicon.same.key(form.spelling)
    shared = key.common_prefix(stem_key).size
    note = if family.is_stacked(at) {
      Note.stacked(stem.class, key.size - shared, copy stem_key[shared..], form.spelling == key)
    } else {
      Note.form(stem.class, form.line.ending, key.size - shared, copy stem_key[shared..])
    }

    prove note.fact(key).is_of_stem(lexicon, stem, key)
    saved = note.encode()
    prove is_justified(lexicon, key, saved)
    branches.push(graph.entry(key, saved))
  }

  graph.merge_all(branches)
}

fn unless_key(spelling: [Char], key: [Char]) -> List<Char>? {
  if spelling == key { none } else { spelling }
}

// ## What's proved

spec fn adds_nothing(nodes: [Node], branch: Branch, lexicon: Lexicon) -> Bool {
  branch.node < nodes.size and every key: List<Char> {
    every note: List<u8> {
      if branch_has(nodes, branch, key, note) { is_justified(lexicon, key, note) }
    }
  }
}

spec fn has_fact(nodes: [Node], branch: Branch, key: [Char], fact: Fact) -> Bool {
  any note: List<u8> {
    branch_has(nodes, branch, key, note) and says(note, key, fact)
  }
}

spec fn has_word(nodes: [Node], branch: Branch, lexicon: Lexicon, word: [Char]) -> Bool {
  has_fact(nodes, branch, lexicon.same.key_of(word), :listed(word))
}

// The stem itself, and each of its forms.
spec fn has_forms(nodes: [Node], branch: Branch, lexicon: Lexicon, stem: Stem) -> Bool {
  every key: List<Char> {
    every fact: Fact {
      if fact.is_of_stem(lexicon, stem, key) { has_fact(nodes, branch, key, fact) }
    }
  }
}

proof fn growth_keeps_forms(
  nodes: [Node],
  grown: [Node],
  branch: Branch,
  lexicon: Lexicon,
  stem: Stem,
) {
  require graph.is_sound(nodes), nodes.is_prefix_of(grown), branch.node < nodes.size
  require has_forms(nodes, branch, lexicon, stem)

  claim has_forms(grown, branch, lexicon, stem)
}
