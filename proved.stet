// The round trip, for every tree of items. This file is only here for its proofs. It has no "pub
// module" line, so the package's users can't import it.
import ./knitpack { Cursor, Length, Tag, Writer, header, max_length }

pub type Node =
  | leaf(Tag, List<u8>)
  | in_pieces(Tag, List<List<u8>>)  // This is a leaf whose value is appended a piece at a time.
  | group(Tag, List<Node>)

// Trees whose items all fit the limit are accepted, and read back the same. Any others are refused.
pub fn reads_back(nodes: [Node], limit: Length) -> Bool {
  claim fails == (not all_fit(nodes, limit))
  claim if succeeds { result }

  var writer = Writer(limit)
  write_all(edit writer, nodes)
  bytes = writer.finish()
  proof fit_the_format(nodes, limit)
  holds(Cursor(bytes), nodes)
}

fn write_all(edit writer: Writer, nodes: [Node]) {
  claim writer.limit() == (old writer).limit()
  claim if not (old writer).is_sound() { not writer.is_sound() }
  claim if (old writer).takes_items() { writer.is_sound() == all_fit(nodes, writer.limit()) }
  claim if (old writer).takes_items() and writer.is_sound() {
    writer.written() == (old writer).written() + encoding(nodes)
      and writer.has_same_open_items(old writer)
  }

  if nodes.is_empty() { return }
  match nodes[0] {
    :leaf(tag, value) => writer.put(tag, value)
    :in_pieces(tag, pieces) => write_in_pieces(edit writer, tag, pieces)
    :group(tag, children) => {
      writer.open_group(tag)
      write_all(edit writer, children)
      writer.close()
    }
  }

  write_all(edit writer, nodes[1..])
}

fn write_in_pieces(edit writer: Writer, tag: Tag, pieces: [List<u8>]) {
  spec value = joined(pieces)

  claim writer.limit() == (old writer).limit()
  claim writer.is_sound() == ((old writer).takes_items() and value.size <= writer.limit())
  claim if writer.is_sound() {
    writer.written() == (old writer).written() + header(tag, false, value.size) + value
      and writer.has_same_open_items(old writer)
  }

  writer.open_leaf(tag)
  spec opened = writer
  for done, piece in pieces {
    invariant writer.has_same_open_items(opened) and writer.limit() == opened.limit()
    invariant writer.is_sound() == opened.is_sound()
    invariant if writer.is_sound() {
      writer.written() == opened.written() + joined(pieces[..done])
    }

    writer.append(piece)
  }

  writer.close()
}

// Whether the cursor reads exactly these trees, and then ends.
fn holds(start: Cursor, nodes: [Node]) -> Bool {
  claim if all_fit(nodes, max_length) and start.rest == encoding(nodes) { succeeds and result }

  var cursor = start
  item = cursor.next() else return nodes.is_empty()
  if nodes.is_empty() { return false }
  is_same = match nodes[0] {
    :leaf(tag, value) => not item.is_group and item.tag == tag and item.value == value
    :in_pieces(tag, pieces) =>
      not item.is_group and item.tag == tag and item.value == pieces.flat_map(piece => piece)
    :group(tag, children) => item.is_group and item.tag == tag and holds(item.enter(), children)
  }

  is_same and holds(cursor, nodes[1..])
}

spec fn joined(pieces: [List<u8>]) -> [u8] { pieces.flat_map(piece => piece) }

spec fn encoding(nodes: [Node]) -> [u8] {
  if nodes.size == 0 { return [] }
  match nodes[0] {
    :leaf(tag, value) => header(tag, false, value.size) + value + encoding(nodes[1..])
    :in_pieces(tag, pieces) =>
      header(tag, false, joined(pieces).size) + joined(pieces) + encoding(nodes[1..])
    :group(tag, children) =>
      header(tag, true, encoding(children).size) + encoding(children) + encoding(nodes[1..])
  }
}

spec fn all_fit(nodes: [Node], limit: Int) -> Bool {
  if nodes.size == 0 { return true }
  fits = match nodes[0] {
    :leaf(_, value) => value.size <= limit
    :in_pieces(_, pieces) => joined(pieces).size <= limit
    :group(_, children) => encoding(children).size <= limit and all_fit(children, limit)
  }

  fits and all_fit(nodes[1..], limit)
}

proof fn fit_the_format(nodes: [Node], limit: Length) {
  claim if all_fit(nodes, limit) { all_fit(nodes, max_length) }
}
