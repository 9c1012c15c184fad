// The round trip, for trees that one writer saved and another added.

part of proved

// The saved trees read back between the earlier and the later ones, at the top level or in the
// `parent` group. They're accepted exactly when they would have been if they were written there.
pub fn saved_trees_read_back(
  earlier: [Node],
  saved: [Node],
  later: [Node],
  parent: Tag?,
  limit: Length,
) -> Bool {
  spec all = earlier + saved + later

  claim succeeds == (all_fit(all, limit) and (parent is none or encoding(all).size <= limit))
  claim if succeeds { result }

  proof trees_join(earlier, saved, limit)
  proof trees_join(earlier + saved, later, limit)
  proof fit_the_format(saved, limit)
  proof fit_the_format(all, limit)
  bytes = write_trees(saved)
  proof encoding_is_intact(saved, [])
  proof encoding_is_within(saved, limit)

  var writer = Writer(limit)
  if parent is some(tag) { writer.open_group(tag) }
  write_all(edit writer, earlier)
  writer.add_saved(bytes)
  write_all(edit writer, later)
  if parent is not none { writer.close() }
  joined_bytes = writer.finish()

  nodes = earlier + saved + later
  tag = parent else return holds(Cursor(joined_bytes), nodes)
  holds(Cursor(joined_bytes), [:group(tag, nodes)])
}

proof fn trees_join(first: [Node], second: [Node], limit: Int) {
  claim encoding(first + second) == encoding(first) + encoding(second)
  claim all_fit(first + second, limit) == (all_fit(first, limit) and all_fit(second, limit))

  if first.size > 0 { trees_join(first[1..], second, limit) }
}

proof fn encoding_is_within(nodes: [Node], limit: Int) {
  require all_fit(nodes, max_length)
  claim is_within(encoding(nodes), limit) == all_fit(nodes, limit)

  if nodes.size > 0 {
    spec later = encoding(nodes[1..])
    encoding_is_within(nodes[1..], limit)
    match nodes[0] {
      :leaf(tag, value) => header_reads_back(tag, false, value, later)
      :in_pieces(tag, pieces) => header_reads_back(tag, false, joined(pieces), later)
      :group(tag, children) => encoding_is_within(children, limit)
    }
  }
}
