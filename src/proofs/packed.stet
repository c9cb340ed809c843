part of packed

proof fn flips_back(code: u64) { claim ((code ^ 0xd00) ^ 0xd00) == code by bits }

// Names the links that `stores` asks for.
proof fn stored_by(bytes: [u8], at: Int, nodes: [Node], id: Int, links: List<Link>) {
  require 0 <= at <= bytes.size, 0 <= id < nodes.size, are_sound(nodes[id].edges, id)
  require links.size == nodes[id].edges.size
  require node_bytes(nodes[id].notes, links).is_prefix_of(bytes[at..])
  require every i, edge in nodes[id].edges {
    links[i].letter == edge.letter and stores(bytes, at - links[i].distance, nodes, edge.target)
  }

  claim stores(bytes, at, nodes, id)
}

proof fn appending_keeps_nodes(bytes: [u8], longer: [u8], at: Int, nodes: [Node], id: Int) {
  require bytes.is_prefix_of(longer), stores(bytes, at, nodes, id)
  decreases id

  claim stores(longer, at, nodes, id)

  prove every earlier in 0..id {
    every offset in 0..=bytes.size {
      if stores(bytes, offset, nodes, earlier) { stores(longer, offset, nodes, earlier) }
    }
  } by {
    appending_keeps_nodes(bytes, longer, offset, nodes, earlier)
  }
}
