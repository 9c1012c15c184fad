// Why no calls can get a wrong length out of the writer, for laws/calls.stet.

part of knitpack

internal spec fn Writer.depth(self) -> Int {
  @open_groups.size + if @leaf is none { 0 } else { 1 }
}

// Whether what's written is intact, apart from the lengths of the items that are still open.
internal spec fn Writer.is_intact_so_far(self) -> Bool {
  leaf = @leaf else return is_intact_inside(@written(), @open_groups)
  has_open_header(@written(), leaf, false)
    and is_intact_inside(@written()[..leaf.offset], @open_groups)
}

spec fn is_intact_inside(bytes: [u8], open_groups: [OpenItem]) -> Bool {
  decreases open_groups.size

  group = open_groups.last() else return is_intact(bytes)
  has_open_header(bytes, group, true)
    and is_intact(bytes[group.offset + header_size..])
    and is_intact_inside(bytes[..group.offset], open_groups[..open_groups.size - 1])
}

spec fn has_open_header(bytes: [u8], item: OpenItem, is_group: Bool) -> Bool {
  item.offset + header_size <= bytes.size
    and bytes[item.offset..item.offset + 2] == header(item.tag, is_group, 0)[..2]
}

internal proof fn putting_keeps_intact(before: Writer, after: Writer, tag: Tag, value: [u8]) {
  require after.has_put(before, tag, false, value)
  claim if after.is_sound() and before.is_intact_so_far() { after.is_intact_so_far() }

  if after.is_sound() {
    item_keeps_intact(before.written(), before.open_groups, tag, false, value)
  }
}

internal proof fn opening_keeps_intact(before: Writer, after: Writer, tag: Tag, is_group: Bool) {
  require has_opened(before, after, tag, is_group)
  claim if after.is_sound() and before.is_intact_so_far() { after.is_intact_so_far() }

  prove if after.is_sound() { after.written()[..before.size] == before.written() }
}

internal proof fn appending_keeps_intact(before: Writer, after: Writer, more: [u8]) {
  require after.has_same_open_items(before)
  require if after.is_sound() {
    before.leaf is not none and after.written() == before.written() + more
  }

  claim if after.is_sound() and before.is_intact_so_far() { after.is_intact_so_far() }

  prove if after.is_sound() and before.leaf is some(leaf) {
    after.written()[..leaf.offset] == before.written()[..leaf.offset]
  }
}

internal proof fn closing_keeps_intact(before: Writer, after: Writer) {
  require has_closed(before, after)
  claim if after.is_sound() and before.is_intact_so_far() { after.is_intact_so_far() }

  if after.is_sound() and before.is_intact_so_far() and before.innermost() is some(item) {
    spec earlier = before.written()[..item.offset]
    spec value = before.written()[item.offset + header_size..]
    spec is_group = before.leaf is none
    prove before.written()[..item.offset + 2] == earlier + header(item.tag, is_group, 0)[..2]
    prove after.written() == earlier + item_bytes(item.tag, is_group, value)
    prove is_intact_inside(earlier, after.open_groups)
    item_keeps_intact(earlier, after.open_groups, item.tag, is_group, value)
  }
}

proof fn item_keeps_intact(
  bytes: [u8],
  open_groups: [OpenItem],
  tag: Tag,
  is_group: Bool,
  value: [u8],
) {
  require value.size <= max_length, not is_group or is_intact(value)

  spec item = item_bytes(tag, is_group, value)
  claim if is_intact_inside(bytes, open_groups) { is_intact_inside(bytes + item, open_groups) }

  header_reads_back(tag, is_group, value, [])
  prove is_intact(item)
  if open_groups.last() is some(group) {
    if has_open_header(bytes, group, true) {
      spec start = group.offset + header_size
      prove (bytes + item)[..group.offset] == bytes[..group.offset]
      prove (bytes + item)[start..] == bytes[start..] + item
      joining_keeps_intact(bytes[start..], item)
    }
  } else {
    joining_keeps_intact(bytes, item)
  }
}

proof fn joining_keeps_intact(first: [u8], second: [u8]) {
  claim if is_intact(first) and is_intact(second) { is_intact(first + second) }

  if starts_with_item(first) {
    prove first_value(first + second) == first_value(first)
    prove after_first(first + second) == after_first(first) + second
    joining_keeps_intact(after_first(first), second)
  }
}
