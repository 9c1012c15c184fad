import ./tests/helpers/items { nest }

// A group with tag 1 that holds the leaf 2, "hi", and then an empty leaf with the tag 0x1234.
const sample: List<u8> = [
  1, 0x80, 8, 0, 0, 0,
  2, 0, 2, 0, 0, 0, 'h', 'i',
  0x34, 0x12, 0, 0, 0, 0,
]

test "a cursor reads bytes that were worked out by hand" {
  var top = Cursor(sample)
  group = try top.next()
  expect group.tag == 1 and group.is_group and group.offset == 0

  var inside = group.enter()
  leaf = try inside.next()
  expect leaf.tag == 2 and not leaf.is_group and leaf.value == "hi".bytes and leaf.offset == 6
  expect inside.next() is none

  last = try top.next()
  expect last.tag == 0x1234 and last.value.is_empty() and last.offset == 14
  expect top.next() is none
  expect top.next() is none
}

test "an empty buffer has no items" { expect Cursor([]).count() == 0 }

test "a group is skipped without a look inside it" {
  expect Cursor([1, 0x80, 1, 0, 0, 0, 0xff, 2, 0, 0, 0, 0, 0]).map(item => item.tag) == [1, 2]
}

test "a leaf can't be entered, even if its value looks like an item" {
  leaf = try Cursor([1, 0, 6, 0, 0, 0, 2, 0, 0, 0, 0, 0]).first()
  expect leaf.enter() fails :not_a_group(0)
}

test "an item that's cut anywhere is an error" {
  for size in 1..6 { expect Cursor(sample[..size]).count() fails :cut_off(0) }
  for size in 6..14 { expect Cursor(sample[..size]).count() fails :overrun(0) }
  for size in 15..20 { expect Cursor(sample[..size]).count() fails :cut_off(14) }
}

test "a child can't run into its parent's sibling" {
  var bytes = copy sample
  bytes[8] = 3
  group = try Cursor(bytes).first()
  expect group.enter().count() fails :overrun(6)

  bytes[8] = 1
  expect (try Cursor(bytes).first()).enter().count() fails :cut_off(13)
}

test "the largest length overruns, and the error repeats" {
  var cursor = Cursor([0xff; 7])
  expect cursor.next() fails :overrun(0)
  expect cursor.next() fails :overrun(0)
}

test "the writer gives the bytes that were worked out by hand, and can be used again" {
  var writer = Writer()
  writer.open_group(1)
  writer.put(2, "hi")
  writer.close()
  writer.put(0x1234, [])
  expect writer.finish() == sample
  expect writer.finish().is_empty()

  writer.open_group(1)
  writer.open_leaf(2)
  writer.append("h")
  writer.append("i")
  writer.close()
  writer.close()
  writer.open_leaf(0x1234)
  writer.close()
  expect writer.finish() == sample
}

test "a length is filled in across its bytes" {
  var writer = Writer()
  writer.open_group(0x7fff)
  writer.put(0, List.filled(0x01_0203, u8(9)))
  writer.close()
  expect writer.finish()[..12] == [0xff, 0xff, 9, 2, 1, 0, 0, 0, 3, 2, 1, 0]
}

test "the writer refuses to finish until every item is closed" {
  var writer = Writer()
  writer.open_group(1)
  writer.open_leaf(2)
  writer.append("hi")
  expect writer.finish() fails :still_open(2)
  writer.close()
  expect writer.finish() fails :still_open(1)
  writer.close()
  expect writer.finish() == sample[..14]
}

test "an item may reach the limit, but not pass it" {
  value = List.filled(each(10, 11), u8(0))
  var writer = Writer(length_limit: 10)
  match each(0..3) {
    0 => writer.put(7, value)
    1 => {
      writer.open_leaf(7)
      writer.append(value)
      writer.close()
    }
    else => {
      // The child fits either way, but its header counts toward the group's length.
      writer.open_group(7)
      writer.put(8, value[header_size..])
      writer.close()
    }
  }

  writer.put(9, [])
  if value.size == 10 {
    expect writer.finish().size == 22
  } else {
    for _ in 0..2 {
      expect writer.finish() fails :too_long(TooLong { tag: 7, length: 11, limit: 10 })
    }
  }
}

test "a writer keeps its limit after it finishes" {
  var writer = Writer(length_limit: 10)
  writer.put(7, [0; 10])
  expect writer.finish().size == 16

  writer.put(7, [0; 11])
  expect writer.finish() fails :too_long(TooLong { tag: 7, length: 11, limit: 10 })
}

test "calls in the wrong order are refused, and the first mistake is the one reported" {
  var closer = Writer()
  closer.close()
  closer.append("x")
  expect closer.finish() fails :nothing_to_close

  var appender = Writer()
  appender.open_group(1)
  appender.append("x")
  appender.close()
  expect appender.finish() fails :no_open_leaf

  var nester = Writer()
  nester.open_leaf(1)
  if each(false, true) { nester.put(2, []) } else { nester.open_group(2) }
  nester.close()
  expect nester.finish() fails :item_in_leaf(2)
}

test "validate counts the items at every depth" {
  expect validate([]) == 0
  expect validate(sample) == 3
}

test "validate finds a child that overruns its parent but not the buffer" {
  var bytes = copy sample
  bytes[8] = 8  // The leaf now seems to end just where the buffer does.
  expect Cursor(bytes).count() == 2
  expect validate(bytes) fails :overrun(6)
}

test "validate checks a parent's items before it enters any" {
  bytes: List<u8> = [0x01, 0x80, 0x01, 0, 0, 0, 0x09, 0x09]
  expect validate(bytes) fails :cut_off(7)
  expect validate(bytes[..7]) fails :cut_off(6)
}

test "nesting can be far deeper than a call stack" { expect validate(nest(200_000)) == 200_000 }

test "each error's message says what went wrong, and where" {
  expect "{ReadError.cut_off(7)}" == "the header of the item at byte 7 is cut off"
  expect "{ReadError.overrun(7)}" == "the item at byte 7 is longer than the room that's left for it"
  expect "{ReadError.not_a_group(7)}" == "the item at byte 7 isn't a group"

  too_long = WriteError.too_long(TooLong { tag: 7, length: 11, limit: 10 })
  expect "{too_long}" == "an item with tag 7 has 11 bytes, but length_limit is 10"
  expect "{WriteError.still_open(7)}" == "an item with tag 7 is still open"
  expect "{WriteError.nothing_to_close}" == "close was called with no item open"
  expect "{WriteError.no_open_leaf}" == "bytes were appended with no leaf open"
  expect "{WriteError.item_in_leaf(7)}" == "an item with tag 7 was written inside a leaf"
  expect "{WriteError.saved_in_leaf}" == "saved items were added inside a leaf"
  expect "{WriteError.damaged(:cut_off(7))}"
    == "saved bytes are damaged: the header of the item at byte 7 is cut off"
}
