// Reads garments, panels and instructions, with a loop for each. It allocates nothing, and every
// text and chart is a slice of the buffer.

part of garment

// A garment and a panel that were read. Their contents are decoded as you loop over them.
pub type GarmentView { pub readonly name: Str, contents: Cursor }
pub type PanelView { pub readonly name: Str, contents: Cursor }

// A call of `next` that fails has passed the item at fault, or the garment or panel that it's in,
// so you can go on. But if one of the loop's own items is cut off or overruns, the loop stays
// there, and gives that ReadError on every later call.
pub type Garments { cursor: Cursor }
pub type Panels { cursor: Cursor }
pub type Instructions { cursor: Cursor }

// Each case has the offset in the whole buffer of the item at fault.
pub type PatternError = malformed(Size) | misplaced(Size) | unnamed(Size)

PatternError is Shown {
  fn text(self) -> Text {
    match self {
      :malformed(offset) => "the item at byte {offset} doesn't hold what its tag calls for"
      :misplaced(offset) => "the item at byte {offset} doesn't belong where it is"
      :unnamed(offset) => "the garment or panel at byte {offset} doesn't begin with a name"
    }
  }
}

// Returns the garments in a buffer, to loop over.
pub fn read(buffer: [u8]) -> Garments {
  claim result.cursor.rest == buffer and result.cursor.offset == 0
  claim never allocates

  Garments { cursor: Cursor(buffer) }
}

pub fn GarmentView.panels(self) -> Panels {
  claim identical(result.cursor, @contents)
  claim never allocates

  Panels { cursor: @contents }
}

pub fn PanelView.instructions(self) -> Instructions {
  claim identical(result.cursor, @contents)
  claim never allocates

  Instructions { cursor: @contents }
}

pub Garments is Iterator {
  fn next(edit self) -> GarmentView? fails ReadError | PatternError {
    claim has_stepped(old @cursor, @cursor)
    claim if finds_named_group(old @cursor, 1) fails error { fails error } else { succeeds }
    claim if succeeds { is_next_group(old @cursor, result?.name, result?.contents) }
    claim if succeeds { result is none or @cursor.rest.size < old @cursor.rest.size }
    claim never allocates
    claim terminates

    (name, contents) = try next_named_group(edit @cursor, :garment)
    GarmentView { name, contents }
  }
}

pub Panels is Iterator {
  fn next(edit self) -> PanelView? fails ReadError | PatternError {
    claim has_stepped(old @cursor, @cursor)
    claim if finds_named_group(old @cursor, 2) fails error { fails error } else { succeeds }
    claim if succeeds { is_next_group(old @cursor, result?.name, result?.contents) }
    claim if succeeds { result is none or @cursor.rest.size < old @cursor.rest.size }
    claim never allocates
    claim terminates

    (name, contents) = try next_named_group(edit @cursor, :panel)
    PanelView { name, contents }
  }
}

pub Instructions is Iterator {
  fn next(edit self) -> Instruction? fails ReadError | PatternError {
    spec here = skip_unfamiliar(old @cursor.rest)
    spec offset = familiar_offset(old @cursor)

    claim has_stepped(old @cursor, @cursor)
    claim if finds_instruction(here, offset) fails error { fails error } else { succeeds }
    claim if succeeds {
      if result is some(instruction) {
        is_instruction_at(here, instruction)
      } else {
        here.size == 0
      }
    }

    // So a loop gives the instructions that remain, and then ends or gives the first error.
    claim if succeeds { @is_after(old self, result) } by {
      if succeeds { next_takes_the_first(old self, self, result) }
    }

    claim if succeeds { result is none or @cursor.rest.size < old @cursor.rest.size }
    claim never allocates
    claim terminates

    // Each kind returns by itself, so that it can jump straight to its arm of the caller's `match`.
    while @cursor.next() is some(item) {
      invariant skip_unfamiliar(@cursor.rest) == here and familiar_offset(@cursor) == offset

      if is_leaf(item, :yarn_change) { return read_yarn_change(item) }
      if is_leaf(item, :shaping) { return read_shaping(item) }
      if is_leaf(item, :chart) { return read_chart(item) }
      if kind_of(item) is not none { fail PatternError.misplaced(item.offset) }
    }

    none
  }
}

inline fn is_leaf(item: Item, kind: Kind) -> Bool { not item.is_group and item.tag == kind.tag }

// Returns none if the item's tag isn't one of ours.
inline fn kind_of(item: Item) -> Kind? fails PatternError {
  kind = try Kind.all.first_where(kind => kind.tag == item.tag)
  if item.is_group != kind.is_group { fail PatternError.malformed(item.offset) }
  kind
}

// Skips to the next item whose tag is one of ours. Callers refuse one that's in the wrong place,
// since skipping it would silently leave out a piece of the garment.
fn next_familiar(edit cursor: Cursor) -> (Kind, Item)? fails ReadError | PatternError {
  spec here = skip_unfamiliar(old cursor.rest)
  spec offset = familiar_offset(old cursor)

  claim has_stepped(old cursor, cursor)
  claim if finds_item(here, offset) fails error { fails error } else { succeeds }
  claim if succeeds {
    if result is some((kind, item)) {
      starts_with_item(here)
        and kind.tag == stated_tag(here)
        and item.is_group == states_group(here)
        and item.value == first_value(here)
        and item.offset == offset
    } else {
      here.size == 0
    }
  }

  claim if succeeds { result is none or cursor.rest.size < old cursor.rest.size }

  while cursor.next() is some(item) {
    invariant skip_unfamiliar(cursor.rest) == here and familiar_offset(cursor) == offset

    if kind_of(item) is some(kind) { return (kind, item) }
  }

  none
}

// Returns the next garment's or panel's name, and a cursor on the items that follow the name.
fn next_named_group(edit cursor: Cursor, expected: Kind) -> (Str, Cursor)?
    fails ReadError | PatternError {
  claim if succeeds { result is none or cursor.rest.size < old cursor.rest.size }

  (kind, group) = try next_familiar(edit cursor)
  read_named_group(kind, group, expected)
}

// Reads an item that's where a garment belongs. Returns none if it's unfamiliar.
internal fn garment_from(item: Item) -> GarmentView? fails ReadError | PatternError {
  claim succeeds
    == (not is_familiar(item.tag) or (item.tag == 1 and item.is_group and is_named(item.value)))
  claim if succeeds {
    if result is some(view) {
      item.tag == 1 and view.is_of(item.value)
    } else {
      not is_familiar(item.tag)
    }
  }

  (name, contents) = read_named_group(try kind_of(item), item, :garment)
  GarmentView { name, contents }
}

inline fn read_named_group(kind: Kind, group: Item, expected: Kind) -> (Str, Cursor)
    fails ReadError | PatternError {
  if kind != expected { fail PatternError.misplaced(group.offset) }

  var inside = group.enter()
  some((:name, item)) = next_familiar(edit inside) else fail PatternError.unnamed(group.offset)
  name = item.value.utf8() else fail PatternError.malformed(item.offset)
  (name, inside)
}

inline fn read_chart(item: Item) -> Instruction fails PatternError {
  value = item.value
  if value.size < 4 { fail PatternError.malformed(item.offset) }
  :chart(Chart(value.load_le16(0), value.load_le16(2), value[4..]) catch ChartError(_) {
    fail PatternError.malformed(item.offset)
  })
}

inline fn read_yarn_change(item: Item) -> Instruction fails PatternError {
  yarn = text_from(item, 3)
  :yarn_change(YarnChange { row: item.value.load_le16(0), carrier: item.value[2], yarn })
}

inline fn read_shaping(item: Item) -> Instruction fails PatternError {
  note = text_from(item, 6)
  :shaping(Shaping {
    row: item.value.load_le16(0),
    left: i16.wrap(item.value.load_le16(2)),
    right: i16.wrap(item.value.load_le16(4)),
    note,
  })
}

// Returns the text that follows a leaf's other fields.
inline fn text_from(item: Item, start: Size) -> Str fails PatternError {
  if item.value.size < start { fail PatternError.malformed(item.offset) }
  item.value[start..].utf8() else fail PatternError.malformed(item.offset)
}
