// Writes items in one pass, and fills in each one's length when it closes.

part of knitpack

// Only `finish` can fail. The other methods remember the first thing that went wrong, so bytes that
// are missing an item or have a wrong length can't get out, even if a caller checks nothing else.
pub type Writer {
  buffer: List<u8>,  // This has the `size` bytes that are written, and then some spare ones.
  size: Size,
  open_groups: List<OpenItem>,  // The innermost is last.
  leaf: OpenItem?,              // This is the open leaf, inside which nothing else can open.
  length_limit: Length,
  problem: WriteError?,
}
  claim @size <= @buffer.size
  claim every item in @open_groups { item.offset + header_size <= @size }
  claim every item in @open_groups { @open_groups[0].offset <= item.offset }
  claim if @leaf is some(item) { item.offset + header_size <= @size }

  // Nothing makes the writer forget a problem.
  claim every method {
    if old @problem is not none { @problem == old @problem }
  }
  claim every method { @length_limit == old @length_limit }

type OpenItem { tag: Tag, offset: Size }

// With spare bytes, a leaf needs one test for room, and its header and fields can be stored as two
// whole words, which may run past its end.
const head_room = header_size + 8
const min_spare = 64
const max_spare = 2048

internal type FieldsSize = Int where 0 <= it <= 8

pub data TooLong { tag: Tag, length: Size, limit: Length }

pub type WriteError =
  | still_open(Tag)
  | too_long(TooLong)
  | nothing_to_close
  | no_open_leaf        // `append` was called outside a leaf.
  | item_in_leaf(Tag)   // This has the tag of the item that was put inside a leaf.
  | saved_in_leaf       // `add_saved` was called inside a leaf.
  | damaged(ReadError)  // Its offset counts from the start of the bytes given to `add_saved`.

WriteError is Shown {
  fn text(self) -> Text {
    match self {
      :still_open(tag) => "an item with tag {tag} is still open"
      :too_long(item) =>
        "an item with tag {item.tag} has {item.length} bytes, but length_limit is {item.limit}"
      :nothing_to_close => "close was called with no item open"
      :no_open_leaf => "bytes were appended with no leaf open"
      :item_in_leaf(tag) => "an item with tag {tag} was written inside a leaf"
      :saved_in_leaf => "saved items were added inside a leaf"
      :damaged(fault) => "saved bytes are damaged: {fault}"
    }
  }
}

// Pass a `length_limit` if the receiver can't take items as long as the format allows.
pub fn Writer.new(length_limit: Length = max_length) -> Writer {
  claim result.size == 0 and result.open_groups.size == 0 and result.leaf is none
  claim result.problem is none and result.length_limit == length_limit

  Writer { buffer: [], size: 0, open_groups: [], leaf: none, length_limit, problem: none }
}

// Writes a whole leaf.
pub fn Writer.put(edit self, tag: Tag, value: [u8]) {
  claim (@problem is none) == ((old self).takes_items() and value.size <= @length_limit)
  claim if @problem is none {
    @written() == (old self).written() + header(tag, false, value.size) + value
  }

  claim @has_same_open_items(old self)

  @put_with_fields(tag, 0, 0, value)
}

// Writes a leaf whose value is the low `fields_size` bytes of `fields`, and then `tail`.
internal inline fn Writer.put_with_fields(
  edit self,
  tag: Tag,
  fields: u64,
  fields_size: FieldsSize,
  tail: [u8],
) {
  claim @has_put(old self, tag, false, bytes_of(fields)[..fields_size] + tail)

  at = @size
  length = fields_size + tail.size
  end = at + head_room + tail.size
  if end <= @buffer.size and length <= @length_limit and @leaf is none {
    @buffer.prefetch(at + prefetch_distance)
    store_head(edit @buffer[at..], tag, length, fields)
    start = at + header_size + fields_size
    copy_bytes(edit @buffer[start..start + tail.size], tail)
    @size = start + tail.size
  } else {
    @grow_and_put(tag, fields, fields_size, tail)
  }
}

// This is the rest of `put_with_fields`, for a leaf that's refused or needs more spare bytes.
fn Writer.grow_and_put(edit self, tag: Tag, fields: u64, fields_size: FieldsSize, tail: [u8]) {
  length = fields_size + tail.size
  if @leaf is not none { return @refuse(:item_in_leaf(tag)) }
  if length > @length_limit {
    return @refuse(:too_long(TooLong { tag, length, limit: @length_limit }))
  }

  @buffer.grow_to(@size + head_room, 0)
  store_head(edit @buffer[@size..], tag, length, fields)
  @size += header_size + fields_size
  @add(tail)
  @make_room()
}

// Adds the items in `saved`, such as a finished buffer or a group's value, byte for byte where the
// next item would go. Damaged bytes are refused, since an item that's cut off would swallow what's
// written after it. But a cut between two items can't be seen, so save a panel with its header.
pub fn Writer.add_saved(edit self, saved: [u8]) {
  claim (@problem is none)
    == ((old self).takes_items() and is_intact(saved) and is_within(saved, @length_limit))
  claim if @problem is none { @written() == (old self).written() + saved }
  claim @has_same_open_items(old self)
  claim terminates

  @check_saved(saved) catch problem { return @refuse(problem) }
  @add(saved)
}

// Fails with a reason if the writer couldn't finish after adding these bytes, even once its open
// items were closed.
internal fn Writer.check_can_finish_with(self, saved: [u8]) fails WriteError {
  claim succeeds == @can_finish_with(saved)

  if @problem is some(problem) { fail problem }
  @check_saved(saved)

  // The outermost group is the longest.
  group = @open_groups.first() else return
  length = @size + saved.size - group.offset - header_size
  if length > @length_limit {
    fail :too_long(TooLong { tag: group.tag, length, limit: @length_limit })
  }
}

// Fails with the reason that `add_saved` would refuse these bytes.
inline fn Writer.check_saved(self, saved: [u8]) fails WriteError {
  if @leaf is not none { fail :saved_in_leaf }
  _ = validate(saved) catch fault { fail :damaged(fault) }
  check_lengths(saved, @length_limit)
}

// Fails at the first item that's over the limit. A group is longer than anything in it, so only the
// top level has to be measured.
fn check_lengths(saved: [u8], limit: Length) fails WriteError {
  proved require is_intact(saved)
  claim succeeds == is_within(saved, limit)

  var cursor = Cursor(saved)
  while (cursor.next() catch _ { never }) is some(item) {
    invariant is_intact(cursor.rest) and is_within(cursor.rest, limit) == is_within(saved, limit)

    proof short_bytes_are_within(item.value, limit)
    if item.value.size > limit {
      fail :too_long(TooLong { tag: item.tag, length: item.value.size, limit })
    }
  }
}

// Opens a group, which holds the items that are written until its `close`.
pub fn Writer.open_group(edit self, tag: Tag) {
  claim has_opened(old self, self, tag, true)

  if @leaf is not none { return @refuse(:item_in_leaf(tag)) }
  item = OpenItem { tag, offset: @size }
  @add_open_header(tag, true)
  @open_groups.push(item)
}

// Opens a leaf, whose value is what's appended until its `close`.
pub fn Writer.open_leaf(edit self, tag: Tag) {
  claim has_opened(old self, self, tag, false)

  if @leaf is not none { return @refuse(:item_in_leaf(tag)) }
  item = OpenItem { tag, offset: @size }
  @add_open_header(tag, false)
  @leaf = item
}

// Adds to the value of the open leaf.
pub fn Writer.append(edit self, more: [u8]) {
  claim (@problem is none) == (old @problem is none and old @leaf is not none)
  claim if @problem is none { @written() == (old self).written() + more }
  claim @has_same_open_items(old self)

  if @leaf is none { return @refuse(:no_open_leaf) }
  @add(more)
}

// Closes the innermost open item, and fills in its length.
pub fn Writer.close(edit self) {
  claim has_closed(old self, self)

  item = (@leaf.take() else @open_groups.pop()) else return @refuse(:nothing_to_close)
  length = @size - item.offset - header_size
  if length > @length_limit {
    return @refuse(:too_long(TooLong { tag: item.tag, length, limit: @length_limit }))
  }

  @buffer.store_le32(item.offset + 2, u32(length))
}

// Hands over the bytes, and leaves the writer empty. A refusal changes nothing, so after
// `:still_open` you can close the item and try again. Any other refusal is final.
pub fn Writer.finish(edit self) -> List<u8> fails WriteError {
  claim fails == (old @problem is not none or old @leaf is not none or old @open_groups.size > 0)
  claim if succeeds {
    result == (old self).written() and @size == 0 and @takes_items() and @open_groups.size == 0
  } else {
    identical(self, old self)
  }

  // It names the first thing that went wrong, or else the innermost open item.
  claim if fails error {
    if @problem is some(problem) {
      error == problem
    } else {
      @innermost() is some(item) and error == :still_open(item.tag)
    }
  }

  if @problem is some(problem) { fail problem }
  if @innermost() is some(item) { fail :still_open(item.tag) }
  @buffer.truncate(replace(edit @size, 0))
  @buffer.take()
}

fn Writer.innermost(self) -> OpenItem? { @leaf else @open_groups.last() }

fn Writer.refuse(edit self, problem: WriteError) {
  if @problem is none { @problem = problem }
}

// Adds a header whose length is 0 for now.
inline fn Writer.add_open_header(edit self, tag: Tag, is_group: Bool) {
  @make_room()
  @buffer.store_le64(@size, u64(if is_group { tag + group_bit } else { tag }))
  @size += header_size
}

// Leaves room for a header. A buffer that's still small gets few spare bytes.
inline fn Writer.make_room(edit self) {
  if @size + head_room > @buffer.size {
    @buffer.grow_to(@size + @size.clamp(min_spare, max_spare), 0)
  }
}

inline fn Writer.add(edit self, more: [u8]) {
  end = @size + more.size
  if end <= @buffer.size {
    @buffer[@size..end].copy_from(more)
  } else {
    @buffer.truncate(@size)
    @buffer.extend(more)
  }

  @size = end
}

inline fn store_head(edit to: [u8], tag: Tag, length: Length, fields: u64) {
  require to.size >= head_room

  to.store_le64(0, u64(tag) | u64(length) << 16)
  to.store_le64(header_size, fields)
}

// Copies names and notes in words that overlap. `copy_from` takes several branches on the size,
// which the processor can't predict.
inline fn copy_bytes(edit to: [u8], from: [u8]) {
  require to.size == from.size

  size = from.size
  if 8 <= size < 32 {
    step = (size & 16) / 2  // This is 8 if four words are needed, and 0 if two will do.
    to.store_le64(0, from.load_le64(0))
    to.store_le64(step, from.load_le64(step))
    to.store_le64(size - 8 - step, from.load_le64(size - 8 - step))
    to.store_le64(size - 8, from.load_le64(size - 8))
  } else {
    to.copy_from(from)
  }
}

// The rest of this file is only for the claims.

internal spec fn bytes_of(word: u64) -> [u8] {
  [
    u8.wrap(word),
    u8.wrap(word >> 8),
    u8.wrap(word >> 16),
    u8.wrap(word >> 24),
    u8.wrap(word >> 32),
    u8.wrap(word >> 40),
    u8.wrap(word >> 48),
    u8.wrap(word >> 56),
  ]
}

internal spec fn Writer.written(self) -> [u8] { @buffer[..@size] }

internal spec fn Writer.limit(self) -> Int { @length_limit }

// Whether nothing has gone wrong so far.
internal spec fn Writer.is_sound(self) -> Bool { @problem is none }

internal spec fn Writer.has_same_open_items(self, other: Writer) -> Bool {
  @open_groups == other.open_groups and @leaf == other.leaf
}

internal spec fn Writer.takes_items(self) -> Bool { @problem is none and @leaf is none }

// Whether `add_saved` would accept these bytes, and each open group could then be closed.
internal spec fn Writer.can_finish_with(self, saved: [u8]) -> Bool {
  @takes_items()
    and is_intact(saved)
    and is_within(saved, @length_limit)
    and every group in @open_groups {
      @size + saved.size - group.offset - header_size <= @length_limit
    }
}

// Whether just this item has been added since `before`, or else it was rightly refused.
internal spec fn Writer.has_put(
  self,
  before: Writer,
  tag: Tag,
  is_group: Bool,
  value: [u8],
) -> Bool {
  @limit() == before.limit()
    and @is_sound() == (before.takes_items() and value.size <= @limit())
    and if @is_sound() {
      @written() == before.written() + item_bytes(tag, is_group, value)
        and @has_same_open_items(before)
    }
}

// Whether these items have been added since a group was `opened`. If one was refused, then the
// group would have been too.
internal spec fn Writer.is_filling(self, opened: Writer, items: [u8]) -> Bool {
  @limit() == opened.limit()
    and if @is_sound() {
      opened.takes_items()
        and @written() == opened.written() + items
        and @has_same_open_items(opened)
    } else {
      not opened.takes_items() or items.size > @limit()
    }
}

spec fn has_opened(before: Writer, after: Writer, tag: Tag, is_group: Bool) -> Bool {
  if not before.takes_items() { return after.problem is not none }
  item = OpenItem { tag, offset: before.size }
  after.problem is none
    and after.written() == before.written() + header(tag, is_group, 0)
    and if is_group {
      after.open_groups == before.open_groups + [item] and after.leaf is none
    } else {
      after.open_groups == before.open_groups and after.leaf == item
    }
}

spec fn has_closed(before: Writer, after: Writer) -> Bool {
  innermost = before.innermost() else return after.problem is not none
  value = before.written()[innermost.offset + header_size..]
  (after.problem is none) == (before.problem is none and value.size <= after.length_limit)
    and after.leaf is none
    and before.open_groups
      == if before.leaf is none { after.open_groups + [innermost] } else { after.open_groups }
    and if after.problem is none {
      after.written() == before.written()[..innermost.offset + 2] + length_field(value.size) + value
    }
}
