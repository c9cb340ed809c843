import ./generators { Letters, chars }

type Entry = (List<Char>, NoteBytes)

fn build(entries: [Entry]) -> (Graph, Size) {
  var graph = Graph()
  branches = entries.map(((word, note)) => graph.entry(word, note))
  all = graph.merge_all(branches)
  root = graph.root(all)
  (graph, root)
}

fn Graph.entries(self, id: Size) -> List<Entry> {
  var found: List<Entry> = @node(id).notes.map(note => (List<Char>(), note))
  for edge in @node(id).edges {
    for (rest, note) in @entries(edge.target) { found.push(([edge.letter] + rest, note)) }
  }

  found
}

fn Graph.reachable(self, id: Size) -> Set<Size> {
  var found = Set.of([id])
  for edge in @node(id).edges { found.add_all(@reachable(edge.target)) }
  found
}

fn node_count(entries: [(Str, u8)]) -> Int {
  (graph, root) = build(entries.map(((word, note)) => (word.char_list(), List.filled(1, note))))
  graph.reachable(root).size
}

test "beginnings and endings are shared" {
  expect node_count([("tap", 0), ("taps", 0), ("top", 0), ("tops", 0)]) == 5
}

test "endings with different notes aren't" { expect node_count([("tap", 0), ("top", 1)]) == 6 }

test "a graph has just its entries, in the fewest nodes" (drawn: List<(Letters, Bool)>) {
  entries = drawn.map(((letters, note)) => (chars(letters), List.filled(1, u8(Int(note)))))
  (graph, root) = build(entries)
  expect graph.entries(root) == Set.of(entries).keys().sorted()
  expect graph.max_word_size(root) == (entries.map(((word, _)) => word.size).max() else 0)

  nodes = graph.reachable(root)
  expect Set.of(nodes.map(id => graph.entries(id).sorted())).size == nodes.size
}
