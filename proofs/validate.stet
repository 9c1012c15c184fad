// Why each of `validate`'s two methods gives the answer that format.stet calls for.

part of knitpack

proof fn intact_means_no_fault(bytes: [u8], offset: Size) {
  require offset + bytes.size <= max_offset
  claim is_intact(bytes) == (first_fault(bytes, offset) is none)

  if starts_with_item(bytes) {
    intact_means_no_fault(first_value(bytes), offset + header_size)
    intact_means_no_fault(after_first(bytes), offset + header_size + stated_length(bytes))
  }
}

// The one-pass method.

// The number of items in `at..end` and in what's left of each enclosing parent, if all are intact.
spec fn count_left(buffer: [u8], at: Int, end: Int, outer_ends: [Size]) -> Int? {
  decreases outer_ends.size

  if not (0 <= at <= end <= buffer.size and is_intact(buffer[at..end])) { return none }
  here = item_count(buffer[at..end])
  outer_end = outer_ends.last() else return here
  here + try count_left(buffer, end, outer_end, outer_ends[..outer_ends.size - 1])
}

spec fn is_on_course(buffer: [u8], count: Int, at: Int, end: Int, outer_ends: [Size]) -> Bool {
  if count_left(buffer, at, end, outer_ends) is some(left) {
    is_intact(buffer) and count + left == item_count(buffer)
  } else {
    true
  }
}

// The method that has no stack. A flat walk goes from each header to the next one in the buffer,
// and ignores where parents end.

spec fn flat_next(buffer: [u8], at: Int) -> Int {
  require 0 <= at <= buffer.size, starts_with_item(buffer[at..])

  at + header_size + if states_group(buffer[at..]) { 0 } else { stated_length(buffer[at..]) }
}

spec fn flat_count(buffer: [u8], at: Int) -> Int {
  require 0 <= at <= buffer.size
  decreases buffer.size - at

  if starts_with_item(buffer[at..]) { 1 + flat_count(buffer, flat_next(buffer, at)) } else { 0 }
}

spec fn flat_fault(buffer: [u8], at: Size) -> ReadError? {
  require at <= buffer.size <= max_offset
  decreases buffer.size - at

  rest = buffer[at..]
  if rest.size == 0 { return none }
  if not starts_with_item(rest) { return fault_at(rest, at) }
  later = flat_fault(buffer, flat_next(buffer, at))
  if states_group(rest) {
    fault_among(first_value(rest), at + header_size) else later
  } else {
    later
  }
}

// If some items fill `start..end` exactly, a flat walk visits them and all that they hold, and then
// goes on from `end`.
proof fn flat_walk_covers(buffer: [u8], start: Size, end: Size) {
  require start <= end <= buffer.size <= max_offset, fault_among(buffer[start..end], start) is none
  decreases end - start

  spec items = buffer[start..end]
  claim flat_fault(buffer, start) == (fault_inside(items, start) else flat_fault(buffer, end))
  claim if fault_inside(items, start) is none {
    flat_count(buffer, start) == item_count(items) + flat_count(buffer, end)
  }

  if start < end {
    spec next = start + header_size + stated_length(items)
    flat_walk_covers(buffer, next, end)
    if fault_among(first_value(items), start + header_size) is none {
      flat_walk_covers(buffer, start + header_size, next)
    }
  }
}
