// A group with tag 1 that holds the leaf 2, "hi", and then an empty leaf with the tag 0x1234.
const sample: List<u8> = [
  1, 0x80, 8, 0, 0, 0,
  2, 0, 2, 0, 0, 0, 'h', 'i',
  0x34, 0x12, 0, 0, 0, 0,
]

test "a cursor reads bytes that were worked out by hand" {
  var top = Cursor(sample)
  group = try top.next()
  expect group.tag == 1 and group.is_group and group.offset == 0

  var inside = group.enter()
  leaf = try inside.next()
  expect leaf.tag == 2 and not leaf.is_group and leaf.value == "hi".bytes and leaf.offset == 6
  expect inside.next() is none

  last = try top.next()
  expect last.tag == 0x1234 and last.value.is_empty() and last.offset == 14
  expect top.next() is none
  expect top.next() is none
}

test "an empty buffer has no items" { expect Cursor([]).count() == 0 }

test "a group is skipped without a look inside it" {
  expect Cursor([1, 0x80, 1, 0, 0, 0, 0xff, 2, 0, 0, 0, 0, 0]).map(item => item.tag) == [1, 2]
}

test "a leaf can't be entered, even if its value looks like an item" {
  leaf = try Cursor([1, 0, 6, 0, 0, 0, 2, 0, 0, 0, 0, 0]).first()
  expect leaf.enter() fails :not_a_group(0)
}

test "an item that's cut anywhere is an error" {
  for size in 1..6 { expect Cursor(sample[..size]).count() fails :cut_off(0) }
  for size in 6..14 { expect Cursor(sample[..size]).count() fails :overrun(0) }
  for size in 15..20 { expect Cursor(sample[..size]).count() fails :cut_off(14) }
}

test "a child can't run into its parent's sibling" {
  var bytes = copy sample
  bytes[8] = 3
  group = try Cursor(bytes).first()
  expect group.enter().count() fails :overrun(6)

  bytes[8] = 1
  expect (try Cursor(bytes).first()).enter().count() fails :cut_off(13)
}

test "the largest length overruns, and the error repeats" {
  var cursor = Cursor([0xff; 7])
  expect cursor.next() fails :overrun(0)
  expect cursor.next() fails :overrun(0)
}
