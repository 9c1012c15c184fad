// Laws that take several calls, such as the round trip for every tree of items. This file is only
// here for its proofs. It has no "pub module" line, so the package's users can't import it.
import ./garment {
  GarmentView, Garments, Instruction, Instructions, Kind, Panel, PanelView, Panels, PatternError,
  garment_value, has_stepped, instruction_bytes, instruction_is_found, instructions_bytes,
  instructions_differ, instructions_in, is_familiar, name_bytes, named_group_is_found, panels_bytes,
  skip_unfamiliar,
}
import ./knitting {
  NeedlesPerSide, Row, accepted_rows_overlap, first_needle_of, last_needle_of, of_kind,
  stitches_below,
}
import ./knitpack {
  Cursor, Length, ReadError, Tag, Writer, adding_keeps_intact, after_first, closing_keeps_intact,
  fault_among, fault_at, first_value, header, header_reads_back, is_intact, is_within, item_bytes,
  item_count, max_length, max_offset, starts_with_item, stated_tag, states_group,
}
import ./orders { WrapperTag, are_garments, garments_in, is_good_order }

part laws/calls, laws/saved, laws/garments, laws/errors, laws/unfamiliar, laws/rows, laws/orders

pub type Node =
  | leaf(Tag, List<u8>)
  | in_pieces(Tag, List<List<u8>>)  // This is a leaf whose value is appended a piece at a time.
  | group(Tag, List<Node>)

// Trees whose items all fit the limit are accepted, and read back the same. Any others are refused.
pub fn reads_back(nodes: [Node], limit: Length) -> Bool {
  claim fails == (not all_fit(nodes, limit))
  claim if succeeds { result }

  var writer = Writer(limit)
  write_all(edit writer, nodes)
  bytes = writer.finish()
  proof fit_the_format(nodes, limit)
  holds(Cursor(bytes), nodes)
}

// After `validate` accepts some bytes, no cursor on them fails at any depth, and the cursors find
// as many items as it counted. If it refuses them, some cursor would have failed.
pub fn validate_agrees_with_cursors(bytes: [u8]) -> Bool {
  claim result

  counted: Int? = knitpack.validate(bytes) catch _ { none }
  walked: Int? = walk(Cursor(bytes)) catch _ { none }
  counted == walked
}

// `validate` accepts every tree that the writer gives, and counts its nodes.
pub fn count_written(nodes: [Node]) -> Size {
  claim if all_fit(nodes, max_length) { succeeds and result == node_count(nodes) }

  bytes = write_trees(nodes)
  proof encoding_is_intact(nodes, [])
  knitpack.validate(bytes)
}

// `validate` refuses a buffer that ends partway through an item, whatever was written before it.
pub fn cut_trees_are_refused(before: [Node], last: Node, lost: Size) -> Bool {
  claim result

  (start, item) = (write_trees(before), write_trees([last])) catch _ { return true }
  if lost == 0 or lost >= item.size { return true }
  cut = item[..item.size - lost]
  proof encoding_is_intact(before, cut)
  _ = knitpack.validate(start + cut) catch _ { return true }
  false
}

// A law calls this to claim something partway through.
fn must_hold(fact: ProofOnly<Bool>) {
  proved require fact
}

fn write_trees(nodes: [Node]) -> List<u8> {
  claim succeeds == all_fit(nodes, max_length)
  claim if succeeds { result == encoding(nodes) }

  var writer = Writer()
  write_all(edit writer, nodes)
  writer.finish()
}

fn walk(start: Cursor) -> Int {
  claim succeeds == is_intact(start.rest)
  claim if succeeds { result == item_count(start.rest) }
  claim terminates
  decreases start.rest.size

  var cursor = start
  item = cursor.next() else return 0

  // allow(deep-input): this is only proved, and is never run on a user's bytes.
  inside = if item.is_group { walk(item.enter()) } else { 0 }
  1 + inside + walk(cursor)
}

fn write_all(edit writer: Writer, nodes: [Node]) {
  claim writer.limit() == (old writer).limit()
  claim if not (old writer).is_sound() { not writer.is_sound() }
  claim if (old writer).takes_items() { writer.is_sound() == all_fit(nodes, writer.limit()) }
  claim if (old writer).takes_items() and writer.is_sound() {
    writer.written() == (old writer).written() + encoding(nodes)
      and writer.has_same_open_items(old writer)
  }

  if nodes.is_empty() { return }
  match nodes[0] {
    :leaf(tag, value) => writer.put(tag, value)
    :in_pieces(tag, pieces) => write_in_pieces(edit writer, tag, pieces)
    :group(tag, children) => {
      writer.open_group(tag)
      write_all(edit writer, children)
      writer.close()
    }
  }

  write_all(edit writer, nodes[1..])
}

fn write_in_pieces(edit writer: Writer, tag: Tag, pieces: [List<u8>]) {
  spec value = joined(pieces)

  claim writer.limit() == (old writer).limit()
  claim writer.is_sound() == ((old writer).takes_items() and value.size <= writer.limit())
  claim if writer.is_sound() {
    writer.written() == (old writer).written() + header(tag, false, value.size) + value
      and writer.has_same_open_items(old writer)
  }

  writer.open_leaf(tag)
  spec opened = writer
  for done, piece in pieces {
    invariant writer.is_sound() == opened.is_sound()
    invariant if writer.is_sound() {
      writer.written() == opened.written() + joined(pieces[..done])
    }

    writer.append(piece)
  }

  writer.close()
}

// Whether the cursor reads exactly these trees, and then ends.
fn holds(start: Cursor, nodes: [Node]) -> Bool {
  claim if all_fit(nodes, max_length) and start.rest == encoding(nodes) { succeeds and result }

  var cursor = start
  item = cursor.next() else return nodes.is_empty()
  if nodes.is_empty() { return false }
  is_same = match nodes[0] {
    :leaf(tag, value) => not item.is_group and item.tag == tag and item.value == value
    :in_pieces(tag, pieces) =>
      not item.is_group and item.tag == tag and item.value == pieces.flat_map(piece => piece)
    :group(tag, children) => item.is_group and item.tag == tag and holds(item.enter(), children)
  }

  is_same and holds(cursor, nodes[1..])
}

spec fn joined(pieces: [List<u8>]) -> [u8] { pieces.flat_map(piece => piece) }

spec fn encoding(nodes: [Node]) -> [u8] {
  if nodes.size == 0 { return [] }
  match nodes[0] {
    :leaf(tag, value) => header(tag, false, value.size) + value + encoding(nodes[1..])
    :in_pieces(tag, pieces) =>
      header(tag, false, joined(pieces).size) + joined(pieces) + encoding(nodes[1..])
    :group(tag, children) =>
      header(tag, true, encoding(children).size) + encoding(children) + encoding(nodes[1..])
  }
}

spec fn all_fit(nodes: [Node], limit: Int) -> Bool {
  if nodes.size == 0 { return true }
  fits = match nodes[0] {
    :leaf(_, value) => value.size <= limit
    :in_pieces(_, pieces) => joined(pieces).size <= limit
    :group(_, children) => encoding(children).size <= limit and all_fit(children, limit)
  }

  fits and all_fit(nodes[1..], limit)
}

spec fn node_count(nodes: [Node]) -> Int {
  if nodes.size == 0 { return 0 }
  inside = if nodes[0] is :group(_, children) { node_count(children) } else { 0 }
  1 + inside + node_count(nodes[1..])
}

proof fn fit_the_format(nodes: [Node], limit: Length) {
  claim if all_fit(nodes, limit) { all_fit(nodes, max_length) }
}

proof fn encoding_is_intact(nodes: [Node], rest: [u8]) {
  require all_fit(nodes, max_length)
  claim is_intact(encoding(nodes) + rest) == is_intact(rest)
  claim item_count(encoding(nodes) + rest) == node_count(nodes) + item_count(rest)

  if nodes.size > 0 {
    spec later = encoding(nodes[1..]) + rest
    encoding_is_intact(nodes[1..], rest)
    match nodes[0] {
      :leaf(tag, value) => header_reads_back(tag, false, value, later)
      :in_pieces(tag, pieces) => header_reads_back(tag, false, joined(pieces), later)
      :group(tag, children) => {
        encoding_is_intact(children, [])
        header_reads_back(tag, true, encoding(children), later)
      }
    }
  }
}
