part of packed

proof fn appending_keeps_nodes(bytes: [u8], longer: [u8], at: Int, nodes: [Node], id: Int) {
  require bytes.is_prefix_of(longer), stores(bytes, at, nodes, id)
  decreases id

  claim stores(longer, at, nodes, id)

  prove every earlier in 0..id {
    every offset in 0..=bytes.size {
      if stores(bytes, offset, nodes, earlier) { stores(longer, offset, nodes, earlier) }
    }
  } by {
    appending_keeps_nodes(bytes, longer, offset, nodes, earlier)
  }
}
