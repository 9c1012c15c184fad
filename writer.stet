// Writes items in one pass, and fills in each one's length when it closes.

part of knitpack

// Only `finish` can fail. The other methods remember the first thing that went wrong, so bytes that
// are missing an item or have a wrong length can't get out, even if a caller checks nothing else.
pub type Writer {
  bytes: List<u8>,
  open_items: List<OpenItem>,  // The innermost is last.
  length_limit: Length,
  problem: WriteError?,
}
  claim every item in @open_items { item.offset + header_size <= @bytes.size }

  // Nothing makes the writer forget a problem.
  claim every method {
    if old @problem is not none { @problem == old @problem }
  }
  claim every method { @length_limit == old @length_limit }

type OpenItem { tag: Tag, is_group: Bool, offset: Size }

pub data TooLong { tag: Tag, length: Size, limit: Length }

pub type WriteError =
  | still_open(Tag)
  | too_long(TooLong)
  | nothing_to_close
  | no_open_leaf       // `append` was called outside a leaf.
  | item_in_leaf(Tag)  // This has the tag of the item that was put inside a leaf.

WriteError is Shown {
  fn text(self) -> Text {
    match self {
      :still_open(tag) => "an item with tag {tag} is still open"
      :too_long(item) =>
        "an item with tag {item.tag} has {item.length} bytes, but length_limit is {item.limit}"
      :nothing_to_close => "close was called with no item open"
      :no_open_leaf => "bytes were appended with no leaf open"
      :item_in_leaf(tag) => "an item with tag {tag} was written inside a leaf"
    }
  }
}

// Pass a `length_limit` if the receiver can't take items as long as the format allows.
pub fn Writer.new(length_limit: Length = max_length) -> Writer {
  claim result.bytes.size == 0 and result.open_items.size == 0
  claim result.problem is none and result.length_limit == length_limit

  Writer { bytes: [], open_items: [], length_limit, problem: none }
}

// Writes a whole leaf.
pub fn Writer.put(edit self, tag: Tag, value: [u8]) {
  claim (@problem is none) == ((old self).takes_items() and value.size <= @length_limit)
  claim if @problem is none {
    @bytes == old @bytes + header(tag, false, value.size) + value
  }

  claim @open_items == old @open_items

  if @is_in_leaf() { return @refuse(:item_in_leaf(tag)) }
  if value.size > @length_limit {
    return @refuse(:too_long(TooLong { tag, length: value.size, limit: @length_limit }))
  }

  put_header(edit @bytes, tag, false, value.size)
  @bytes.extend(value)
}

// Opens a group, which holds the items that are written until its `close`.
pub fn Writer.open_group(edit self, tag: Tag) {
  claim has_opened(old self, self, tag, true)

  @open(tag, true)
}

// Opens a leaf, whose value is what's appended until its `close`.
pub fn Writer.open_leaf(edit self, tag: Tag) {
  claim has_opened(old self, self, tag, false)

  @open(tag, false)
}

// Adds to the value of the open leaf.
pub fn Writer.append(edit self, more: [u8]) {
  claim (@problem is none) == (old @problem is none and (old self).is_in_leaf())
  claim if @problem is none { @bytes == old @bytes + more }
  claim @open_items == old @open_items

  if not @is_in_leaf() { return @refuse(:no_open_leaf) }
  @bytes.extend(more)
}

// Closes the innermost open item, and fills in its length.
pub fn Writer.close(edit self) {
  spec before = old self

  claim if before.open_items.last() is some(innermost) {
    spec start = innermost.offset + header_size
    spec value = before.bytes[start..]
    (@problem is none) == (before.problem is none and value.size <= @length_limit)
      and before.open_items == @open_items + [innermost]
      and if @problem is none {
        @bytes == before.bytes[..innermost.offset + 2] + length_field(value.size) + value
      }
  } else {
    @problem is not none
  }

  item = @open_items.pop() else return @refuse(:nothing_to_close)
  length = @bytes.size - item.offset - header_size
  if length > @length_limit {
    return @refuse(:too_long(TooLong { tag: item.tag, length, limit: @length_limit }))
  }

  @bytes.store_le32(item.offset + 2, u32(length))
}

// Hands over the bytes, and leaves the writer empty. A refusal changes nothing, so after
// `:still_open` you can close the item and try again. Any other refusal is final.
pub fn Writer.finish(edit self) -> List<u8> fails WriteError {
  claim fails == (old @problem is not none or old @open_items.size > 0)
  claim if succeeds { result == old @bytes and @bytes.size == 0 } else { identical(self, old self) }

  if @problem is some(problem) { fail problem }
  if @open_items.last() is some(item) { fail :still_open(item.tag) }
  @bytes.take()
}

fn Writer.open(edit self, tag: Tag, is_group: Bool) {
  claim has_opened(old self, self, tag, is_group)

  if @is_in_leaf() { return @refuse(:item_in_leaf(tag)) }
  item = OpenItem { tag, is_group, offset: @bytes.size }
  put_header(edit @bytes, tag, is_group, 0)
  @open_items.push(item)
}

fn Writer.is_in_leaf(self) -> Bool { @open_items.last() is some(item) and not item.is_group }

fn Writer.refuse(edit self, problem: WriteError) {
  if @problem is none { @problem = problem }
}

fn put_header(edit bytes: List<u8>, tag: Tag, is_group: Bool, length: Length) {
  claim bytes == old bytes + header(tag, is_group, length)

  bytes.put_le16(u16(if is_group { tag + group_bit } else { tag }))
  bytes.put_le32(u32(length))
}

// The rest of this file is only for the claims.

spec fn length_field(n: Int) -> [u8] {
  [u8.wrap(n), u8.wrap(n / 0x100), u8.wrap(n / 0x1_0000), u8.wrap(n / 0x100_0000)]
}

internal spec fn header(tag: Tag, is_group: Bool, length: Int) -> [u8] {
  [u8(tag % 256), u8(tag / 256 + if is_group { 128 } else { 0 })] + length_field(length)
}

internal spec fn Writer.written(self) -> [u8] { @bytes }

internal spec fn Writer.limit(self) -> Int { @length_limit }

// Whether nothing has gone wrong so far.
internal spec fn Writer.is_sound(self) -> Bool { @problem is none }

internal spec fn Writer.has_same_open_items(self, other: Writer) -> Bool {
  @open_items == other.open_items
}

internal spec fn Writer.takes_items(self) -> Bool { @problem is none and not @is_in_leaf() }

spec fn has_opened(before: Writer, after: Writer, tag: Tag, is_group: Bool) -> Bool {
  if not before.takes_items() { return after.problem is not none }
  after.problem is none
    and after.bytes == before.bytes + header(tag, is_group, 0)
    and after.open_items
      == before.open_items + [OpenItem { tag, is_group, offset: before.bytes.size }]
}
