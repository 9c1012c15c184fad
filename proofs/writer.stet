// Why no calls can get a wrong length out of the writer, for laws/calls.stet.

part of knitpack

internal spec fn Writer.depth(self) -> Int {
  @open_groups.size + if @leaf is none { 0 } else { 1 }
}

// Whether what's written is intact, apart from the lengths of the items that are still open.
internal spec fn Writer.is_intact_so_far(self) -> Bool {
  leaf = @leaf else return is_intact_inside(@written(), @open_groups)
  has_open_header(@written(), leaf, false)
    and is_intact_inside(@written()[..leaf.offset], @open_groups)
}

spec fn is_intact_inside(bytes: [u8], open_groups: [OpenItem]) -> Bool {
  decreases open_groups.size

  group = open_groups.last() else return is_intact(bytes)
  has_open_header(bytes, group, true)
    and is_intact(bytes[group.offset + header_size..])
    and is_intact_inside(bytes[..group.offset], open_groups[..open_groups.size - 1])
}

spec fn has_open_header(bytes: [u8], item: OpenItem, is_group: Bool) -> Bool {
  item.offset + header_size <= bytes.size
    and bytes[item.offset..item.offset + 2] == header(item.tag, is_group, 0)[..2]
}

internal proof fn closing_keeps_intact(before: Writer, after: Writer) {
  require has_closed(before, after)
  claim if after.is_sound() and before.is_intact_so_far() { after.is_intact_so_far() }

  if after.is_sound() and before.is_intact_so_far() and before.innermost() is some(item) {
    // The closed item is now a whole one, at the end of its parent.
    spec earlier = before.written()[..item.offset]
    spec value = before.written()[item.offset + header_size..]
    spec is_group = before.leaf is none
    item_keeps_intact(earlier, after.open_groups, item.tag, is_group, value)
  }
}

proof fn item_keeps_intact(
  bytes: [u8],
  open_groups: [OpenItem],
  tag: Tag,
  is_group: Bool,
  value: [u8],
) {
  require value.size <= max_length, not is_group or is_intact(value)

  spec item = item_bytes(tag, is_group, value)
  claim if is_intact_inside(bytes, open_groups) { is_intact_inside(bytes + item, open_groups) }

  items_keep_intact(bytes, open_groups, item)
}

internal proof fn adding_keeps_intact(before: Writer, after: Writer, saved: [u8]) {
  claim if before.takes_items()
      and before.is_intact_so_far()
      and is_intact(saved)
      and after.written() == before.written() + saved
      and after.has_same_open_items(before) {
    after.is_intact_so_far()
  }

  items_keep_intact(before.written(), before.open_groups, saved)
}

proof fn items_keep_intact(bytes: [u8], open_groups: [OpenItem], items: [u8]) {
  claim if is_intact(items) and is_intact_inside(bytes, open_groups) {
    is_intact_inside(bytes + items, open_groups)
  }

  if open_groups.last() is some(group) and has_open_header(bytes, group, true) {
    joining_keeps_intact(bytes[group.offset + header_size..], items)
  }
}

proof fn joining_keeps_intact(first: [u8], second: [u8]) {
  claim if is_intact(first) and is_intact(second) { is_intact(first + second) }

  if starts_with_item(first) { joining_keeps_intact(after_first(first), second) }
}

// This is why `add_saved` needn't measure the items inside a group.
proof fn short_bytes_are_within(bytes: [u8], limit: Int) {
  claim if bytes.size <= limit { is_within(bytes, limit) }

  if starts_with_item(bytes) {
    short_bytes_are_within(first_value(bytes), limit)
    short_bytes_are_within(after_first(bytes), limit)
  }
}
