// Turns a lexicon into a dictionary's file.
//
// Every form is spelled out and goes into the graph whole, since equivalent sequences can straddle
// the join between a stem and its ending. The graph then finds for itself that the stems of a class
// end alike. Only one stem's forms are held at a time.
import ./dictionary { Dictionary, Header, Note, marks_stem, marks_word }
import ./equivalence { Table }
import ./graph { Branch, Graph, Node, branch_has, has }
import ./lexicon { Lexicon, Stem, UnsureFit }
import ./packed

pub fn to_file(lexicon: Lexicon) -> List<u8> fails UnsureFit {
  // The file holds the table's lines, so the table has to be the one that they make.
  proved require Table.of(lexicon.same.groups) == lexicon.same

  claim if succeeds {
    every word: List<Char> {
      Dictionary.open(result).accepts(word) == lexicon.has_key(lexicon.same.key_of(word))
    }
  }

  (graph, root_id) = build_graph(lexicon)
  (graph_bytes, root) = packed.pack(graph, root_id)
  header = Header {
    groups: lexicon.same.groups,
    classes: lexicon.classes,
    alphabet: lexicon.alphabet(),
    max_word_size: lexicon.max_word_size(),
    root,
  }

  dictionary.file_bytes(header, graph_bytes)
}

fn build_graph(lexicon: Lexicon) -> (Graph, Size) {
  claim if succeeds {
    result.1 < result.0.all().size and is_graph_of(result.0.all(), result.1, lexicon)
  }

  var graph = Graph(), branches = List<Branch>()
  for done, word in lexicon.words {
    invariant every i in 0..done {
      has_word(graph.all(), branches[i], lexicon.same.key_of(lexicon.words[i]))
    }

    branches.push(word_branch(edit graph, lexicon, word))
  }

  for done, stem in lexicon.stems {
    invariant branches.size == lexicon.words.size + done
      and every branch in branches { adds_nothing(graph.all(), branch, lexicon) }
    invariant every i, word in lexicon.words {
      has_word(graph.all(), branches[i], lexicon.same.key_of(word))
    }

    invariant every i in 0..done {
      has_forms(graph.all(), branches[lexicon.words.size + i], lexicon, lexicon.stems[i])
    }

    branches.push(stem_branch(edit graph, lexicon, stem))
  }

  all = graph.merge_all(branches)
  prove every key: List<Char> {
    if lexicon.has_key(key) { has_word(graph.all(), all, key) }
  }

  root = graph.root(all)
  (graph, root)
}

fn word_branch(edit graph: Graph, lexicon: Lexicon, word: [Char]) -> Branch {
  proved require any listed in lexicon.words { listed == word }

  claim (old graph).all().is_prefix_of(graph.all()), adds_nothing(graph.all(), result, lexicon)
  claim has_word(graph.all(), result, lexicon.same.key_of(word))

  key = lexicon.same.key(word)
  note = Note.listed(unless_key(word, key))
  graph.entry(key, note.encode())
}

fn stem_branch(edit graph: Graph, lexicon: Lexicon, stem: Stem) -> Branch {
  proved require lexicon.stems.has(stem)

  claim (old graph).all().is_prefix_of(graph.all())
  claim if succeeds {
    adds_nothing(graph.all(), result, lexicon) and has_forms(graph.all(), result, lexicon, stem)
  }

  stem_key = lexicon.same.key(stem.spelling)
  stem_note = Note.stem(stem.class, unless_key(stem.spelling, stem_key))
  var branches: List<Branch> = [graph.entry(stem_key, stem_note.encode())]
  endings = lexicon.classes[stem.class].endings
  for index, ending in endings {
    invariant (old graph).all().is_prefix_of(graph.all())
    invariant every branch in branches { adds_nothing(graph.all(), branch, lexicon) }
    invariant every done in endings[..index] {
      if done.attach(stem.spelling, lexicon.same) returns some(made) {
        any branch in branches { has_word(graph.all(), branch, lexicon.same.key_of(made)) }
      }
    }

    form = ending.attach(stem.spelling, lexicon.same) else continue
    key = lexicon.same.key(form)
    shared = key.common_prefix(stem_key).size
    note = Note.form(stem.class, index, key.size - shared, copy stem_key[shared..])
    branches.push(graph.entry(key, note.encode()))
  }

  graph.merge_all(branches)
}

fn unless_key(spelling: [Char], key: [Char]) -> List<Char>? {
  if spelling == key { none } else { spelling }
}

// ## What's proved

// The graph marks the lexicon's keys as words, and no others.
spec fn is_graph_of(nodes: [Node], root: Int, lexicon: Lexicon) -> Bool {
  every key: List<Char> {
    (every note: List<u8> {
      if has(nodes, root, key, note) { is_justified(lexicon, key, note) }
    })
      and if lexicon.has_key(key) {
        any note: List<u8> { has(nodes, root, key, note) and marks_word(note) }
      }
  }
}

spec fn is_justified(lexicon: Lexicon, key: [Char], note: [u8]) -> Bool {
  marks_stem(note) or (marks_word(note) and lexicon.has_key(key))
}

spec fn adds_nothing(nodes: [Node], branch: Branch, lexicon: Lexicon) -> Bool {
  branch.node < nodes.size and every key: List<Char> {
    every note: List<u8> {
      if branch_has(nodes, branch, key, note) { is_justified(lexicon, key, note) }
    }
  }
}

spec fn has_word(nodes: [Node], branch: Branch, key: [Char]) -> Bool {
  any note: List<u8> { branch_has(nodes, branch, key, note) and marks_word(note) }
}

spec fn has_forms(nodes: [Node], branch: Branch, lexicon: Lexicon, stem: Stem) -> Bool {
  every key: List<Char> {
    if lexicon.makes_key(stem, key) { has_word(nodes, branch, key) }
  }
}
