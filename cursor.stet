// Reads items in place, from bytes that needn't be trusted.

part of knitpack

// A position among the items of one parent, which is a group or the whole buffer. It holds only
// the parent's unread bytes, so it has no way to reach any others. Copy it to keep your place.
pub type Cursor {
  pub readonly rest: [u8],
  pub readonly offset: Size,  // This is where `rest` starts in the whole buffer.
} where offset + rest.size <= max_offset

pub type Item {
  pub readonly tag: Tag,
  pub readonly is_group: Bool,
  pub readonly value: [u8],   // This is a slice of the buffer, and not a copy.
  pub readonly offset: Size,  // This is where the item's header starts in the whole buffer.
} where offset + header_size + value.size <= max_offset

// Each case has the offset in the whole buffer of the item at fault.
pub type ReadError = cut_off(Size) | overrun(Size) | not_a_group(Size)

ReadError is Shown {
  fn text(self) -> Text {
    match self {
      :cut_off(offset) => "the header of the item at byte {offset} is cut off"
      :overrun(offset) => "the item at byte {offset} is longer than the room that's left for it"
      :not_a_group(offset) => "the item at byte {offset} isn't a group"
    }
  }
}

// Returns a cursor on a buffer's top-level items.
pub fn Cursor.new(buffer: [u8]) -> Cursor {
  claim result.rest == buffer and result.offset == 0
  claim never allocates

  Cursor { rest: buffer, offset: 0 }
}

pub Cursor is Iterator {
  // Returns the next item and moves past all of it, or returns none at the parent's end. So to skip
  // an item, ignore it.
  fn next(edit self) -> Item? fails ReadError {
    spec before = old @rest

    claim fails == (before.size > 0 and not starts_with_item(before))
    claim if fails error {
      error == fault_at(before, old @offset) and identical(self, old self)
    }

    claim if succeeds { (result is none) == (before.size == 0) }
    claim if succeeds and result is none { identical(self, old self) }

    // The item is the one that the header describes.
    claim if succeeds and result is some(item) {
      item.tag == stated_tag(before)
        and item.is_group == states_group(before)
        and item.value.size == stated_length(before)
        and item.offset == old @offset
    }

    // The header, the value and what's left are the parent's own bytes, each used once.
    claim if succeeds and result is some(item) {
      before == before[..header_size] + item.value + @rest
        and @offset == old @offset + header_size + item.value.size
    }

    // This shows that a caller's loop ends.
    claim if succeeds { result is none or @rest.size < old @rest.size }
    claim terminates
    claim never allocates

    if @rest.size < header_size {
      if @rest.is_empty() { return none }
      fail :cut_off(@offset)
    }

    prefetch_ahead(@rest)
    end = header_size + Int(@rest.load_le32(2))
    if end > @rest.size { fail :overrun(@offset) }

    word = Int(@rest.load_le16(0))
    item = Item {
      tag: word % group_bit,
      is_group: word >= group_bit,
      value: @rest[header_size..end],
      offset: @offset,
    }

    self = Cursor { rest: @rest[end..], offset: @offset + end }
    item
  }
}

// Returns a cursor on the items in a group. The cursor that found the group doesn't move.
pub fn Item.enter(self) -> Cursor fails ReadError {
  claim fails == (not @is_group)
  claim if fails error { error == :not_a_group(@offset) }
  claim if succeeds {
    result.rest == @value and result.offset == @offset + header_size
  }

  claim never allocates

  if not @is_group { fail :not_a_group(@offset) }
  Cursor { rest: @value, offset: @offset + header_size }
}

// Checks every item at every depth, and returns how many there are. A cursor only finds damage when
// it gets there, so call this first if you mustn't act on part of a damaged buffer. It takes linear
// time and a small, fixed amount of stack, however deep the nesting is.
pub fn validate(buffer: [u8]) -> Size fails ReadError {
  claim succeeds == is_intact(buffer)
  claim if succeeds { result == item_count(buffer) }
  claim if fails error { first_fault(buffer, 0) == error }
  claim never allocates
  claim terminates

  proof intact_means_no_fault(buffer, 0)
  count_if_shallow(buffer) else count_at_any_depth(buffer)
}

// Reads each header once, in order. Returns none if the buffer is damaged, or if its groups are
// nested more than `shallow_depth` deep.
fn count_if_shallow(buffer: [u8]) -> Size? {
  claim if result is some(count) { is_intact(buffer) and count == item_count(buffer) }

  var outer_ends: [Size; shallow_depth] = [0; shallow_depth], depth = 0
  var count: Size = 0, at: Size = 0, end: Size = buffer.size
  loop {
    invariant end <= buffer.size and at <= buffer.size
    invariant every level in 0..shallow_depth { outer_ends[level] <= buffer.size }
    invariant is_on_course(buffer, count, at, end, outer_ends[..depth])
    decreases buffer.size - at + depth

    while at + header_size <= end {
      invariant is_on_course(buffer, count, at, end, outer_ends[..depth])

      prefetch_ahead(buffer[at..])
      is_group = buffer.load_le16(at) >= group_bit
      next = at + header_size + Int(buffer.load_le32(at + 2))
      if next > end { return none }
      count += 1
      if is_group {
        if depth == shallow_depth { return none }
        outer_ends[depth] = end
        (depth, at, end) = (depth + 1, at + header_size, next)
      } else {
        at = next
      }
    }

    if at != end { return none }
    if depth == 0 { return count }
    depth -= 1
    end = outer_ends[depth]
  }
}

// Reads each header twice, and so needs no stack. This is what decides which error is given.
fn count_at_any_depth(buffer: [u8]) -> Size fails ReadError {
  claim succeeds == (first_fault(buffer, 0) is none)
  claim if succeeds { result == item_count(buffer) }
  claim if fails error { first_fault(buffer, 0) == error }

  // Each item is checked with its siblings before the loop reaches it. That shows that they fill
  // their parent exactly, so the next header always follows directly, and the loop needn't remember
  // where any parent ends.
  check_siblings(Cursor(buffer))
  proof flat_walk_covers(buffer, 0, buffer.size)
  var count: Size = 0, cursor = Cursor(buffer)
  while cursor.next() is some(item) {
    invariant cursor.offset <= buffer.size and cursor.rest == buffer[cursor.offset..]
    invariant flat_fault(buffer, cursor.offset) == first_fault(buffer, 0)
    invariant if first_fault(buffer, 0) is none {
      count + flat_count(buffer, cursor.offset) == item_count(buffer)
    }

    count += 1
    if item.is_group {
      check_siblings(item.enter())
      start = item.offset + header_size
      cursor = Cursor { rest: buffer[start..], offset: start }
    }
  }

  count
}

// Fails unless the rest of the cursor's parent is a series of whole items.
fn check_siblings(cursor: Cursor) fails ReadError {
  claim succeeds == (fault_among(cursor.rest, cursor.offset) is none)
  claim if fails error { fault_among(cursor.rest, cursor.offset) == error }

  for _ in copy cursor {
    invariant fault_among(_rest.rest, _rest.offset) == fault_among(cursor.rest, cursor.offset)
  }
}

// A header's place isn't known until the one before it has been read, so without this hint a walk
// waits for memory every few items. It reads nothing, and may point past the end of the bytes.
inline fn prefetch_ahead(bytes: [u8]) {
  bytes.prefetch(prefetch_distance)
  bytes.prefetch(prefetch_distance + 2 * cache_line)
}
