// What the format means, for the claims to compare the code with. None of this is compiled, and it
// calls none of the code that it judges.

part of knitpack

spec fn length_field(n: Int) -> [u8] {
  [u8.wrap(n), u8.wrap(n / 0x100), u8.wrap(n / 0x1_0000), u8.wrap(n / 0x100_0000)]
}

internal spec fn header(tag: Tag, is_group: Bool, length: Int) -> [u8] {
  [u8(tag % 256), u8(tag / 256 + if is_group { 128 } else { 0 })] + length_field(length)
}

internal spec fn item_bytes(tag: Tag, is_group: Bool, value: [u8]) -> [u8] {
  header(tag, is_group, value.size) + value
}

// These describe the header that the bytes start with.

internal spec fn stated_tag(bytes: [u8]) -> Int {
  require bytes.size >= header_size

  Int(bytes[0]) + 256 * (Int(bytes[1]) % 128)
}

internal spec fn states_group(bytes: [u8]) -> Bool {
  require bytes.size >= header_size

  bytes[1] >= 128
}

internal spec fn stated_length(bytes: [u8]) -> Int {
  require bytes.size >= header_size

  Int(bytes[2]) + 0x100 * Int(bytes[3]) + 0x1_0000 * Int(bytes[4]) + 0x100_0000 * Int(bytes[5])
}

internal spec fn starts_with_item(bytes: [u8]) -> Bool {
  bytes.size >= header_size and stated_length(bytes) <= bytes.size - header_size
}

internal spec fn first_value(bytes: [u8]) -> [u8] {
  require starts_with_item(bytes)

  bytes[header_size..header_size + stated_length(bytes)]
}

internal spec fn after_first(bytes: [u8]) -> [u8] {
  require starts_with_item(bytes)

  bytes[header_size + stated_length(bytes)..]
}

internal proof fn header_reads_back(tag: Tag, is_group: Bool, value: [u8], rest: [u8]) {
  require value.size <= max_length

  spec bytes = item_bytes(tag, is_group, value) + rest
  claim starts_with_item(bytes) and stated_tag(bytes) == tag and states_group(bytes) == is_group
  claim first_value(bytes) == value and after_first(bytes) == rest
}

// Whether the bytes are a series of whole items, and so is the value of each group, at any depth.
internal spec fn is_intact(bytes: [u8]) -> Bool {
  if not starts_with_item(bytes) { return bytes.size == 0 }
  (not states_group(bytes) or is_intact(first_value(bytes))) and is_intact(after_first(bytes))
}

// Whether no item's value is longer than the limit, at any depth.
internal spec fn is_within(bytes: [u8], limit: Int) -> Bool {
  if not starts_with_item(bytes) { return true }
  stated_length(bytes) <= limit
    and (not states_group(bytes) or is_within(first_value(bytes), limit))
    and is_within(after_first(bytes), limit)
}

internal spec fn item_count(bytes: [u8]) -> Int {
  if not starts_with_item(bytes) { return 0 }
  inside = if states_group(bytes) { item_count(first_value(bytes)) } else { 0 }
  1 + inside + item_count(after_first(bytes))
}

// In the rest of these, `offset` is where the bytes start in the whole buffer.

// The error for a parent's last bytes, if they don't start with a whole item.
internal spec fn fault_at(bytes: [u8], offset: Size) -> ReadError {
  if bytes.size < header_size { :cut_off(offset) } else { :overrun(offset) }
}

// The error that `validate` gives. A parent's items are all checked before any of them is entered.
spec fn first_fault(bytes: [u8], offset: Size) -> ReadError? {
  require offset + bytes.size <= max_offset

  fault_among(bytes, offset) else fault_inside(bytes, offset)
}

internal spec fn fault_among(bytes: [u8], offset: Size) -> ReadError? {
  require offset + bytes.size <= max_offset

  if bytes.size == 0 { return none }
  if not starts_with_item(bytes) { return fault_at(bytes, offset) }
  fault_among(after_first(bytes), offset + header_size + stated_length(bytes))
}

spec fn fault_inside(bytes: [u8], offset: Size) -> ReadError? {
  require offset + bytes.size <= max_offset

  if not starts_with_item(bytes) { return none }
  (value, start) = (first_value(bytes), offset + header_size)
  later = fault_inside(after_first(bytes), start + value.size)
  if not states_group(bytes) { return later }
  fault_among(value, start) else fault_inside(value, start) else later
}
