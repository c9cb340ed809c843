// Turns a lexicon into a dictionary's file.
//
// Every form is spelled out and goes into the graph whole, since equivalent sequences can straddle
// the join between a stem and its ending. The graph then finds for itself that the stems of a class
// end alike. Only one stem's forms are held at a time.
import bytes
import ./dictionary { Header, Note }
import ./graph { Branch, Graph }
import ./lexicon { Lexicon, Stem }
import ./packed

pub fn to_file(lexicon: Lexicon) -> List<u8> {
  var graph = Graph(), branches = List<Branch>()
  for word in lexicon.words { branches.push(word_branch(edit graph, lexicon, word)) }
  for stem in lexicon.stems { branches.push(stem_branch(edit graph, lexicon, stem)) }
  all = graph.merge_all(branches)
  root_id = graph.root(all)

  (graph_bytes, root) = packed.pack(graph, root_id)
  header = Header {
    groups: lexicon.same.groups,
    classes: lexicon.classes,
    alphabet: lexicon.alphabet(),
    max_word_size: lexicon.max_word_size(),
    root,
  }

  dictionary.file_bytes(header, graph_bytes)
}

fn word_branch(edit graph: Graph, lexicon: Lexicon, word: [Char]) -> Branch {
  claim (old graph).all().is_prefix_of(graph.all()), result.node < graph.all().size

  key = lexicon.same.key(word)
  note = Note.listed(unless_key(word, key))
  graph.entry(key, bytes.encode(note))
}

fn stem_branch(edit graph: Graph, lexicon: Lexicon, stem: Stem) -> Branch {
  claim (old graph).all().is_prefix_of(graph.all()), result.node < graph.all().size

  stem_key = lexicon.same.key(stem.spelling)
  stem_note = Note.stem(stem.class, unless_key(stem.spelling, stem_key))
  var branches: List<Branch> = [graph.entry(stem_key, bytes.encode(stem_note))]
  for index, ending in lexicon.classes[stem.class].endings {
    form = ending.attach(stem.spelling, lexicon.same) else continue
    key = lexicon.same.key(form)
    shared = key.common_prefix(stem_key).size
    note = Note.form(stem.class, index, key.size - shared, copy stem_key[shared..])
    branches.push(graph.entry(key, bytes.encode(note)))
  }

  graph.merge_all(branches)
}

fn unless_key(spelling: [Char], key: [Char]) -> List<Char>? {
  if spelling == key { none } else { spelling }
}
