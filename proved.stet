// The round trip, for every tree of items. This file is only here for its proofs. It has no "pub
// module" line, so the package's users can't import it.
import ./knitpack { Cursor, Tag, Writer, header, header_size, max_length }

pub type Node = leaf(Tag, List<u8>) | group(Tag, List<Node>)

// Trees whose items all fit their length fields are accepted, and read back the same. Any others
// are refused.
pub fn reads_back(nodes: [Node]) -> Bool {
  claim fails == (not all_fit(nodes))
  claim if succeeds { result }

  var writer = Writer()
  write_all(edit writer, nodes)
  bytes = writer.finish()
  holds(Cursor(bytes), nodes)
}

fn write_all(edit writer: Writer, nodes: [Node]) {
  claim writer.limit() == (old writer).limit()
  claim if not (old writer).is_sound() { not writer.is_sound() }
  claim if (old writer).takes_items() and writer.limit() == max_length {
    writer.is_sound() == all_fit(nodes)
  }

  claim if (old writer).takes_items() and writer.is_sound() {
    writer.written() == (old writer).written() + encoding(nodes)
      and writer.has_same_open_items(old writer)
  }

  if nodes.is_empty() { return }
  match nodes[0] {
    :leaf(tag, value) => writer.put(tag, value)
    :group(tag, children) => {
      writer.open_group(tag)
      write_all(edit writer, children)
      writer.close()
    }
  }

  write_all(edit writer, nodes[1..])
}

// Whether the cursor reads exactly these trees, and then ends.
fn holds(start: Cursor, nodes: [Node]) -> Bool {
  claim if all_fit(nodes) and start.rest == encoding(nodes) { succeeds and result }

  var cursor = start
  item = cursor.next() else return nodes.is_empty()
  if nodes.is_empty() { return false }
  is_same = match nodes[0] {
    :leaf(tag, value) => not item.is_group and item.tag == tag and item.value == value
    :group(tag, children) => item.is_group and item.tag == tag and holds(item.enter(), children)
  }

  is_same and holds(cursor, nodes[1..])
}

spec fn encoding(nodes: [Node]) -> [u8] {
  if nodes.size == 0 { return [] }
  match nodes[0] {
    :leaf(tag, value) => header(tag, false, value.size) + value + encoding(nodes[1..])
    :group(tag, children) =>
      header(tag, true, encoding(children).size) + encoding(children) + encoding(nodes[1..])
  }
}

spec fn all_fit(nodes: [Node]) -> Bool {
  if nodes.size == 0 { return true }
  match nodes[0] {
    :leaf(_, value) => value.size <= max_length and all_fit(nodes[1..])
    :group(_, children) =>
      encoding(children).size <= max_length and all_fit(children) and all_fit(nodes[1..])
  }
}
