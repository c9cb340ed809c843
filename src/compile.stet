// Turns a lexicon into a dictionary's file.
//
// Every form is spelled out and goes into the graph whole, since equivalent sequences can straddle
// the join between a stem and its ending. The graph then finds for itself that the stems of a class
// end alike. Only one stem's forms are held at a time.
import ./dictionary { Dictionary, Fact, Header, Note, is_graph_of, is_justified, says }
import ./equivalence { Table }
import ./graph { Branch, Graph, Node, branch_has }
import ./lexicon { Form, Grammar, Lexicon, Runaway, Stem, UnsureFit }
import ./packed

pub fn to_file(lexicon: Lexicon) -> List<u8> fails UnsureFit | Runaway {
  // The file holds the table's lines, so the table has to be the one that they make.
  proved require Table.of(lexicon.same.groups) == lexicon.same

  claim if succeeds { Dictionary.open(result).holds(lexicon) }
  claim if succeeds {
    every stem in lexicon.stems { lexicon.misses_no_form(stem) }
  }

  claim if succeeds {
    every word: List<Char> {
      Dictionary.open(result).accepts(word) == lexicon.has_key(lexicon.same.key_of(word))
    }
  }

  (graph, root_id) = build_graph(lexicon, lexicon.grammar())
  (graph_bytes, root) = packed.pack(graph, root_id)
  header = Header {
    groups: lexicon.same.groups,
    classes: lexicon.classes,
    alphabet: lexicon.alphabet(),
    max_word_size: graph.max_word_size(root_id),
    root,
  }

  dictionary.file_bytes(header, graph_bytes)
}

fn build_graph(lexicon: Lexicon, grammar: Grammar) -> (Graph, Size) {
  proved require grammar.is_of(lexicon)

  claim if succeeds {
    every stem in lexicon.stems {
      lexicon.misses_no_form(stem) and grammar.has_family(stem.spelling, stem.class)
    }
  }

  claim if succeeds {
    result.1 < result.0.all().size and is_graph_of(result.0.all(), result.1, lexicon)
  }

  var graph = Graph(), branches = List<Branch>()
  for done, word in lexicon.words {
    invariant every i in 0..done {
      has_word(graph.all(), branches[i], lexicon, lexicon.words[i])
    }

    branches.push(word_branch(edit graph, lexicon, word))
  }

  for done, stem in lexicon.stems {
    invariant branches.size == lexicon.words.size + done
      and every branch in branches { adds_nothing(graph.all(), branch, lexicon) }
    invariant every i, word in lexicon.words { has_word(graph.all(), branches[i], lexicon, word) }

    invariant every i in 0..done {
      has_forms(graph.all(), branches[lexicon.words.size + i], lexicon, lexicon.stems[i])
    }

    invariant every i in 0..done { lexicon.misses_no_form(lexicon.stems[i]) }
    invariant every i in 0..done {
      grammar.has_family(lexicon.stems[i].spelling, lexicon.stems[i].class)
    }

    spec before = graph.all()
    branches.push(stem_branch(edit graph, lexicon, grammar, stem))
    prove every i in 0..done {
      has_forms(graph.all(), branches[lexicon.words.size + i], lexicon, lexicon.stems[i])
    } by {
      growth_keeps_forms(
        before,
        graph.all(),
        branches[lexicon.words.size + i],
        lexicon,
        lexicon.stems[i],
      )
    }
  }

  all = graph.merge_all(branches)
  prove every key: List<Char> {
    every fact: Fact {
      if fact.is_true(lexicon, key) { has_fact(graph.all(), all, key, fact) }
    }
  }

  root = graph.root(all)
  (graph, root)
}

fn word_branch(edit graph: Graph, lexicon: Lexicon, word: [Char]) -> Branch {
  proved require any listed in lexicon.words { listed == word }

  claim (old graph).all().is_prefix_of(graph.all()), adds_nothing(graph.all(), result, lexicon)
  claim has_word(graph.all(), result, lexicon, word)

  key = lexicon.same.key(word)
  note = Note.listed(unless_key(word, key))
  graph.entry(key, note.encode())
}

fn stem_branch(edit graph: Graph, lexicon: Lexicon, grammar: Grammar, stem: Stem) -> Branch {
  proved require lexicon.stems.has(stem), grammar.is_of(lexicon)

  claim (old graph).all().is_prefix_of(graph.all())
  claim if succeeds {
    lexicon.misses_no_form(stem) and grammar.has_family(stem.spelling, stem.class)
  }

  claim if succeeds {
    adds_nothing(graph.all(), result, lexicon) and has_forms(graph.all(), result, lexicon, stem)
  }

  stem_key = lexicon.same.key(stem.spelling)
  stem_note = Note.stem(stem.class, unless_key(stem.spelling, stem_key))
  var branches: List<Branch> = [graph.entry(stem_key, stem_note.encode())]
  family = grammar.family(stem.spelling, stem.class)
  for at, form in family.forms {
    invariant (old graph).all().is_prefix_of(graph.all())
    invariant every branch in branches { adds_nothing(graph.all(), branch, lexicon) }
    invariant branches.size > 0
      and has_fact(graph.all(), branches[0], stem_key, :stem(stem.class, stem.spelling))
    invariant every i in 0..at {
      if family.forms[i].line.then(lexicon.classes).is_empty() {
        any branch in branches {
          has_run(graph.all(), branch, lexicon, stem, family.run_to(i))
        }
      }
    }

    if not grammar.is_finished(form) { continue }
    key = lexicon.same.key(form.spelling)
    note = form_note(form, key, stem.class, stem_key, family.is_stacked(at))
    prove note.fact(key) == Fact.of_run(lexicon, stem, family.run_to(at), key)
    proof dictionary.run_has_a_fact(lexicon, stem, family.run_to(at), key)
    saved = note.encode()
    prove is_justified(lexicon, key, saved)
    branches.push(graph.entry(key, saved))
    prove has_run(graph.all(), branches[branches.size - 1], lexicon, stem, family.run_to(at))
  }

  prove every key: List<Char> {
    every fact: Fact {
      if fact.is_of_stem(lexicon, stem, key) {
        any branch in branches { has_fact(graph.all(), branch, key, fact) }
      }
    }
  } by {
    dictionary.fact_has_a_run(lexicon, stem, fact, key)
  }

  graph.merge_all(branches)
}

fn form_note(form: Form, key: [Char], class: Size, stem_key: [Char], is_stacked: Bool) -> Note {
  shared = key.common_prefix(stem_key).size
  (cut, rest) = (key.size - shared, stem_key[shared..])
  if is_stacked {
    :stacked(class, cut, rest, form.spelling == key)
  } else {
    :form(class, form.line.ending, cut, rest)
  }
}

fn unless_key(spelling: [Char], key: [Char]) -> List<Char>? {
  if spelling == key { none } else { spelling }
}

// ## What's proved

spec fn adds_nothing(nodes: [Node], branch: Branch, lexicon: Lexicon) -> Bool {
  branch.node < nodes.size and every key: List<Char> {
    every note: List<u8> {
      if branch_has(nodes, branch, key, note) { is_justified(lexicon, key, note) }
    }
  }
}

spec fn has_fact(nodes: [Node], branch: Branch, key: [Char], fact: Fact) -> Bool {
  any note: List<u8> {
    branch_has(nodes, branch, key, note) and says(note, key, fact)
  }
}

spec fn has_word(nodes: [Node], branch: Branch, lexicon: Lexicon, word: [Char]) -> Bool {
  has_fact(nodes, branch, lexicon.same.key_of(word), :listed(word))
}

spec fn has_run(nodes: [Node], branch: Branch, lexicon: Lexicon, stem: Stem, run: [Form]) -> Bool {
  last = run.last() else return false
  key = lexicon.same.key_of(last.spelling)
  has_fact(nodes, branch, key, Fact.of_run(lexicon, stem, run, key))
}

// The stem itself, and each of its forms.
spec fn has_forms(nodes: [Node], branch: Branch, lexicon: Lexicon, stem: Stem) -> Bool {
  every key: List<Char> {
    every fact: Fact {
      if fact.is_of_stem(lexicon, stem, key) { has_fact(nodes, branch, key, fact) }
    }
  }
}

proof fn growth_keeps_forms(
  nodes: [Node],
  grown: [Node],
  branch: Branch,
  lexicon: Lexicon,
  stem: Stem,
) {
  require graph.is_sound(nodes), nodes.is_prefix_of(grown), branch.node < nodes.size
  require has_forms(nodes, branch, lexicon, stem)

  claim has_forms(grown, branch, lexicon, stem)
}
