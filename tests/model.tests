// Compares the package with a plain version of the format, which builds trees and copies freely.
import knitpack { Cursor, Length, ReadError, Tag, TooLong, WriteError, Writer }

type Node = leaf(Tag, List<u8>) | group(Tag, List<Node>)

fn plain_item(word: Int, value: List<u8>) -> List<u8> {
  var bytes: List<u8> = [u8(word % 256), u8(word / 256)]
  for place in 0..4 { bytes.push(u8(value.size / 256.pow(place) % 256)) }
  bytes + value
}

fn plain_encode(nodes: [Node]) -> List<u8> {
  nodes.flat_map(node => match node {
    :leaf(tag, value) => plain_item(tag, value)
    :group(tag, children) => plain_item(tag + 32_768, plain_encode(children))
  })
}

fn plain_decode(bytes: [u8]) -> List<Node>? {
  var nodes = List<Node>(), at = 0
  while at < bytes.size {
    header = try bytes.slice(at, at + 6)
    word = Int(header[0]) + 256 * Int(header[1])
    var length = 0
    for byte in reverse header[2..] { length = length * 256 + byte }
    value = try bytes.slice(at + 6, at + 6 + length)
    if word < 32_768 {
      nodes.push(:leaf(word, copy value))
    } else {
      nodes.push(:group(word - 32_768, try plain_decode(value)))
    }

    at += 6 + length
  }

  nodes
}

// Returns the error that `validate` should give. A parent's items are all checked before any of
// them is entered.
fn plain_fault(bytes: [u8], start: Size, end: Size) -> ReadError? {
  var groups = List<(Size, Size)>(), at = start
  while at < end {
    if end - at < 6 { return :cut_off(at) }
    next = at + 6 + Int(bytes.load_le32(at + 2))
    if next > end { return :overrun(at) }
    if bytes[at + 1] >= 128 { groups.push((at + 6, next)) }
    at = next
  }

  for (from, to) in groups {
    if plain_fault(bytes, from, to) is some(fault) { return fault }
  }

  none
}

fn count_nodes(nodes: [Node]) -> Int {
  nodes.sum(node => if node is :group(_, children) { 1 + count_nodes(children) } else { 1 })
}

fn write_nodes(edit writer: Writer, nodes: [Node]) {
  for node in nodes {
    match node {
      :leaf(tag, value) => writer.put(tag, value)
      :group(tag, children) => {
        writer.open_group(tag)
        write_nodes(edit writer, children)
        writer.close()
      }
    }
  }
}

// Reads with the real cursors, and checks that each value is where its item says in the buffer.
fn read_nodes(buffer: [u8], cursor: Cursor) -> List<Node> {
  var nodes = List<Node>()
  for item in copy cursor {
    expect item.value == buffer[item.offset + 6..item.offset + 6 + item.value.size]
    if item.is_group {
      nodes.push(:group(item.tag, read_nodes(buffer, item.enter())))
    } else {
      nodes.push(:leaf(item.tag, copy item.value))
    }
  }

  nodes
}

fn expect_same_reading(bytes: [u8]) {
  if plain_decode(bytes) is some(nodes) {
    expect read_nodes(bytes, Cursor(bytes)) == nodes
    expect knitpack.validate(bytes) == count_nodes(nodes)
  } else {
    expect read_nodes(bytes, Cursor(bytes)) fails :cut_off(_) | :overrun(_)
    expect knitpack.validate(bytes) fails :cut_off(_) | :overrun(_)
    _ = knitpack.validate(bytes) catch ReadError(fault) {
      expect plain_fault(bytes, 0, bytes.size) == fault
      return
    }
  }
}

test "a tree reads back with the same values and nesting" (nodes: List<Node>) {
  var writer = Writer()
  write_nodes(edit writer, nodes)
  bytes = writer.finish()
  expect bytes == plain_encode(nodes)
  expect read_nodes(bytes, Cursor(bytes)) == nodes
}

test "any bytes are read as the plain version reads them" (bytes: List<u8>) {
  expect_same_reading(bytes)
}

test "a damaged tree is read as the plain version reads it" (
  nodes: List<Node>,
  changes: List<(u16, u8)>,
) {
  var bytes = plain_encode(nodes)
  if bytes.is_empty() { return }
  for (place, byte) in changes {
    bytes[Int(place) % bytes.size] = byte
    expect_same_reading(bytes)
  }
}

test "every change of one byte in a small tree is read as the plain version reads it" {
  inner: Node = :group(2, [:leaf(3, [0; 6]), :group(4, [])])
  original = plain_encode([:group(1, [inner, :leaf(5, [1])]), :leaf(6, [])])
  for place in 0..original.size {
    for byte in 0..256 {
      var bytes = copy original
      bytes[place] = u8(byte)
      expect_same_reading(bytes)
    }
  }
}

// `validate` changes its method at some depth, which these trees are meant to pass.
test "a deep tree is read as the plain version reads it, whichever length is wrong" {
  var nodes = List<Node>()
  for _ in 0..24 {
    nodes = [:group(1, nodes), :leaf(2, [7])]
    original = plain_encode(nodes)
    expect_same_reading(original)
    for place in 2..original.size / 2 by 6 {
      var bytes = copy original
      bytes[place] +%= 1
      expect_same_reading(bytes)
    }
  }
}

test "an item that's cut anywhere is an error" (node: Node) {
  bytes = plain_encode([node])
  for size in 1..bytes.size {
    expect Cursor(bytes[..size]).first() fails :cut_off(0) | :overrun(0)
  }
}

type Step =
  | put(Tag, List<u8>)
  | open_group(Tag)
  | open_leaf(Tag)
  | append(List<u8>)
  | close
  | add_saved(List<u8>)

// Measures every item at every depth, and fails at the first that's too long.
fn plain_measure(nodes: [Node], limit: Length) fails WriteError {
  for node in nodes {
    (tag, length) = match node {
      :leaf(tag, value) => (tag, value.size)
      :group(tag, children) => (tag, plain_encode(children).size)
    }

    if length > limit { fail :too_long(TooLong { tag, length, limit }) }
    if node is :group(_, children) { plain_measure(children, limit) }
  }
}

// Returns the saved items, read and written again.
fn plain_saved(saved: [u8], limit: Length) -> List<u8> fails WriteError {
  if plain_fault(saved, 0, saved.size) is some(fault) { fail :damaged(fault) }
  nodes = plain_decode(saved) else panic("bytes with no fault should decode")
  plain_measure(nodes, limit)
  plain_encode(nodes)
}

// The plain writer keeps each open item's value apart, and wraps it in a header when it closes.
type Frame { word: Int, value: List<u8> }

// Returns the bytes that these calls should give, or fails with the first mistake among them.
fn plain_write(steps: [Step], limit: Length) -> List<u8> fails WriteError {
  var frames: List<Frame> = [Frame { word: 32_768, value: [] }]
  for step in steps {
    is_in_leaf = frames[frames.size - 1].word < 32_768
    match step {
      :put(tag, _) | :open_group(tag) | :open_leaf(tag) if is_in_leaf => fail :item_in_leaf(tag)
      :add_saved(_) if is_in_leaf => fail :saved_in_leaf
      :append(_) if not is_in_leaf => fail :no_open_leaf
      :close if frames.size == 1 => fail :nothing_to_close
      :put(tag, value) => frames.push(Frame { word: tag, value })
      :open_group(tag) => frames.push(Frame { word: tag + 32_768, value: [] })
      :open_leaf(tag) => frames.push(Frame { word: tag, value: [] })
      :append(more) => frames[frames.size - 1].value.extend(more)
      :close => {}
      :add_saved(saved) => frames[frames.size - 1].value.extend(plain_saved(saved, limit))
    }

    if step is :put(_, _) | :close {
      done = frames.remove(frames.size - 1)
      length = done.value.size
      if length > limit {
        fail :too_long(TooLong { tag: done.word % 32_768, length, limit })
      }

      frames[frames.size - 1].value.extend(plain_item(done.word, done.value))
    }
  }

  if frames.size > 1 { fail :still_open(frames[frames.size - 1].word % 32_768) }
  frames[0].value
}

fn expect_same_writing(steps: [Step], limit: u8) {
  var writer = Writer(limit)
  for step in steps {
    match step {
      :put(tag, value) => writer.put(tag, value)
      :open_group(tag) => writer.open_group(tag)
      :open_leaf(tag) => writer.open_leaf(tag)
      :append(more) => writer.append(more)
      :close => writer.close()
      :add_saved(saved) => writer.add_saved(saved)
    }
  }

  bytes = plain_write(steps, limit) catch WriteError(error) {
    _ = writer.finish() catch WriteError(found) {
      expect found == error
      return
    }

    panic("the writer should have refused")
  }

  expect writer.finish() == bytes
}

test "any calls are accepted or refused as by the plain writer" (steps: List<Step>, limit: u8) {
  for size in 0..=steps.size { expect_same_writing(steps[..size], limit) }
}

// Generated calls are seldom balanced, so this tries every short series.
test "every series of up to six calls is treated as by the plain writer" {
  choices: List<Step> = [:put(1, [9]), :open_group(2), :open_leaf(3), :append([8, 7]), :close]
  limit: u8 = each(0, 2, 7, 13, 255)
  for size in 0..=6 {
    for number in 0..5.pow(size) {
      expect_same_writing(List.filled_by(size, i => choices[number / 5.pow(i) % 5]), limit)
    }
  }
}

test "every series of up to five calls that add saved bytes is treated as by the plain writer" {
  saved = plain_encode([:group(4, [:leaf(5, [6])]), :leaf(7, [])])
  choices: List<Step> = [
    :put(1, [9]),
    :open_group(2),
    :open_leaf(3),
    :close,
    :add_saved(saved),
    :add_saved([]),
    :add_saved(copy saved[..12]),
  ]

  limit: u8 = each(6, 7, 19, 255)
  for size in 0..=5 {
    for number in 0..7.pow(size) {
      expect_same_writing(List.filled_by(size, i => choices[number / 7.pow(i) % 7]), limit)
    }
  }
}

// Generated bytes are seldom whole items, so this starts from a tree.
test "a saved tree is added as by the plain writer, whole or damaged" (
  nodes: List<Node>,
  changes: List<(u16, u8)>,
  limit: u8,
) {
  var saved = plain_encode(nodes)
  expect_same_adding(saved, limit)
  if saved.is_empty() { return }
  for (place, byte) in changes {
    saved[Int(place) % saved.size] = byte
    expect_same_adding(saved, limit)
  }
}

fn expect_same_adding(saved: [u8], limit: u8) {
  add: Step = :add_saved(copy saved)
  expect_same_writing([add, :put(1, []), add], limit)
  expect_same_writing([:open_group(2), :put(1, []), add, :close, add], limit)
}
