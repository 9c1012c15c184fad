// The knitting machine's items. The fields of a leaf follow one another with no padding.
//
//   1  garment      group  a name, then panels. Garments are a buffer's top-level items
//   2  panel        group  a name, then charts, yarn changes and shapings in any order
//   3  name         leaf   text
//   4  chart        leaf   first row u16, width u16, then a symbol for each stitch, row by row
//   5  yarn change  leaf   row u16, carrier u8, then the yarn's name
//   6  shaping      leaf   row u16, left i16, right i16, then a note
//
// Text is UTF-8, and runs to the end of its leaf. An item with any other tag may be anywhere, and
// is skipped. Reading allocates nothing, and every text and chart is a slice of the buffer.

pub module

import masks
import ./knitpack {
  Cursor, Item, ReadError, Tag, Writer, after_first, cache_line, fault_at, first_value,
  header_reads_back, header_size, max_length, item_bytes, prefetch_distance, starts_with_item,
  stated_length, stated_tag, states_group,
}

part garment_format, proofs/garment

must not panic

pub table Kind | tag: Tag | is_group: Bool {
  garment      | 1        | true
  panel        | 2        | true
  name         | 3        | false
  chart        | 4        | false
  yarn_change  | 5        | false
  shaping      | 6        | false
}

pub table Stitch | symbol: u8 {
  knit           | '.'
  purl           | '-'
  slip           | 'v'
  yarn_over      | 'o'
  right_decrease | '/'
  left_decrease  | '\\'
}

const stitch_symbols = ascii_set_where(c => Stitch.all.any(stitch => stitch.symbol == c))

// `Chart.new` refuses a byte that isn't a stitch's symbol, so the entries for those are never used.
const stitch_by_symbol = index_stitches()

fn index_stitches() -> [Stitch; 256] {
  var stitches = [Stitch.knit; 256]
  for stitch in Stitch.all { stitches[stitch.symbol] = stitch }
  stitches
}

// A grid of stitches that's repeated across and up its panel, from `first_row` on.
pub type Chart { pub readonly first_row: u16, pub readonly width: u16, pub readonly symbols: [u8] }
  where width > 0
  claim are_symbols(@symbols)
  claim are_whole_rows(@width, @symbols)

pub data YarnChange { row: u16, carrier: u8, yarn: Str }

// `left` and `right` are the stitches that each edge gains, or loses if they're negative.
pub data Shaping { row: u16, left: i16, right: i16, note: Str }

pub type Instruction = chart(Chart) | yarn_change(YarnChange) | shaping(Shaping)

// A panel to write.
pub data Panel { name: Str, instructions: List<Instruction> }

// A garment and a panel that were read. Their contents are decoded as you loop over them.
pub type GarmentView { pub readonly name: Str, contents: Cursor }
pub type PanelView { pub readonly name: Str, contents: Cursor }

// A call of `next` that fails has passed the item at fault, or the garment or panel that it's in,
// so you can go on. But if one of the loop's own items is cut off or overruns, the loop stays
// there, and gives that ReadError on every later call.
pub type Garments { cursor: Cursor }
pub type Panels { cursor: Cursor }
pub type Instructions { cursor: Cursor }

pub type ChartError = not_rectangular | unknown_stitch(Size)  // This has the symbol's index.

ChartError is Shown {
  fn text(self) -> Text {
    match self {
      :not_rectangular => "a chart needs one or more whole rows of stitches"
      :unknown_stitch(index) => "symbol {index} of the chart isn't a stitch"
    }
  }
}

// Each case has the offset in the whole buffer of the item at fault.
pub type PatternError = malformed(Size) | misplaced(Size) | unnamed(Size)

PatternError is Shown {
  fn text(self) -> Text {
    match self {
      :malformed(offset) => "the item at byte {offset} doesn't hold what its tag calls for"
      :misplaced(offset) => "the item at byte {offset} doesn't belong where it is"
      :unnamed(offset) => "the garment or panel at byte {offset} doesn't begin with a name"
    }
  }
}

// A stitch that isn't known is refused and not skipped, since the machine can't leave one out.
pub fn Chart.new(first_row: u16, width: u16, symbols: [u8]) -> Chart fails ChartError {
  claim succeeds == (are_whole_rows(width, symbols) and are_symbols(symbols))
  claim if succeeds {
    result.first_row == first_row and result.width == width and result.symbols == symbols
  }

  // The shape is judged first, and then the first unknown stitch is named.
  claim (fails :not_rectangular) == (not are_whole_rows(width, symbols))
  claim if fails :unknown_stitch(index) {
    index < symbols.size and not is_symbol(symbols[index]) and are_symbols(symbols[..index])
  }

  claim never allocates
  claim terminates

  if width == 0 or symbols.is_empty() or symbols.size % width != 0 { fail :not_rectangular }
  if not are_stitches(symbols) { fail :unknown_stitch(symbols.skip(0, stitch_symbols)) }
  Chart { first_row, width, symbols }
}

// Tests 256 bytes at a time, with no branch among them, so most charts take one pass. A block that
// would run past the end is moved back, and tests some bytes again.
simd fn are_stitches(symbols: [u8]) -> Bool {
  claim result == are_symbols(symbols)

  if symbols.size < 32 { return symbols.skip(0, stitch_symbols) == symbols.size }

  var is_good = [u8(255); 32], at: Size = 0
  while at < symbols.size {
    // A cursor prefetches only once for each item, which is too little for a long one.
    for line in 0..4 {
      symbols.prefetch(at + prefetch_distance + cache_line * (line + 1))
    }

    for block in 0..8 {
      invariant is_all_good(is_good) == are_symbols(symbols[..min(at + 32 * block, symbols.size)])

      start = min(at + 32 * block, symbols.size - 32)
      test_block(edit is_good, symbols[start..start + 32])
    }

    at = min(at + 256, symbols.size)
  }

  masks.bitmask_x32(k => is_good[k] >= 128) == 0xffff_ffff
}

// Clears the lane of each byte that isn't a stitch.
inline fn test_block(edit is_good: [u8; 32], block: [u8]) {
  require block.size == 32
  claim is_all_good(is_good) == (is_all_good(old is_good) and are_symbols(block))

  for k in 0..32 {
    is_good[k] &= if is_stitch(block[k]) { 255 } else { 0 }
  }
}

// A table of 16 bytes is read by one vector instruction. The symbols all differ in their low four
// bits, apart from a yarn over's.
inline fn is_stitch(byte: u8) -> Bool {
  claim result == is_symbol(byte)

  (byte == symbol_by_low_bits[byte & 15]) | (byte == Stitch.yarn_over.symbol)
}

const symbol_by_low_bits = index_symbols()

fn index_symbols() -> [u8; 16] {
  var symbols = [Stitch.knit.symbol; 16]
  for stitch in Stitch.all {
    if stitch != :yarn_over { symbols[stitch.symbol & 15] = stitch.symbol }
  }

  symbols
}

spec fn is_symbol(byte: u8) -> Bool { Stitch.all.any(stitch => stitch.symbol == byte) }

spec fn are_symbols(bytes: [u8]) -> Bool {
  every byte in bytes { is_symbol(byte) }
}

spec fn are_whole_rows(width: Int, symbols: [u8]) -> Bool {
  width > 0 and symbols.size >= width and symbols.size % width == 0
}

spec fn is_all_good(lanes: [u8; 32]) -> Bool {
  every lane in lanes { lane >= 128 }
}

pub fn Chart.height(self) -> Size {
  // There's a row to knit, and no stitch is left over.
  claim result >= 1 and result * @width == @symbols.size

  @symbols.size / @width
}

// Returns none outside the chart. Both numbers count from 0.
pub inline fn Chart.stitch(self, row: Int, column: Int) -> Stitch? {
  claim (result is not none) == (0 <= row < @symbols.size / @width and 0 <= column < @width)
  claim if result is some(stitch) { stitch.symbol == @symbols[row * @width + column] }
  claim never panics
  claim never allocates

  // With the tests apart, the compiler drops the ones that a caller's loops have already made.
  if column >= @width { return none }
  if row >= @height() { return none }
  if row < 0 { return none }
  if column < 0 { return none }
  stitch_by_symbol[@symbols[row * @width + column]]
}

pub fn write(edit writer: Writer, name: Str, panels: [Panel]) {
  claim writer.has_put(old writer, 1, true, garment_value(name, panels))

  writer.open_group(Kind.garment.tag)
  spec opened = writer
  writer.put(Kind.name.tag, name)
  for done, panel in panels {
    invariant writer.is_filling(opened, garment_value(name, panels[..done]))

    write_panel(edit writer, panel)
  }

  writer.close()
}

inline fn write_panel(edit writer: Writer, panel: Panel) {
  claim writer.has_put(old writer, 2, true, panel_value(panel.name, panel.instructions))

  writer.open_group(Kind.panel.tag)
  spec opened = writer
  writer.put(Kind.name.tag, panel.name)
  for index, instruction in panel.instructions {
    invariant writer.is_filling(opened, panel_value(panel.name, panel.instructions[..index]))

    panel.instructions.prefetch(index + 64)
    write_instruction(edit writer, instruction)
  }

  writer.close()
}

// Writes one instruction. Use it in a panel that you opened yourself, as to add items of your own.
pub inline fn write_instruction(edit writer: Writer, instruction: Instruction) {
  claim writer.has_put(
    old writer,
    instruction_tag(instruction),
    false,
    instruction_value(instruction),
  )

  match instruction {
    :yarn_change(change) => {
      fields = u64(change.row) | u64(change.carrier) << 16
      writer.put_with_fields(Kind.yarn_change.tag, fields, 3, change.yarn)
    }
    :shaping(shaping) => {
      sides = u64(u16.wrap(shaping.left)) | u64(u16.wrap(shaping.right)) << 16
      writer.put_with_fields(Kind.shaping.tag, u64(shaping.row) | sides << 16, 6, shaping.note)
    }
    :chart(chart) => {
      fields = u64(chart.first_row) | u64(chart.width) << 16
      writer.put_with_fields(Kind.chart.tag, fields, 4, chart.symbols)
    }
  }
}

// Returns the garments in a buffer, to loop over.
pub fn read(buffer: [u8]) -> Garments {
  claim result.cursor.rest == buffer and result.cursor.offset == 0
  claim never allocates

  Garments { cursor: Cursor(buffer) }
}

pub fn GarmentView.panels(self) -> Panels {
  claim identical(result.cursor, @contents)
  claim never allocates

  Panels { cursor: @contents }
}

pub fn PanelView.instructions(self) -> Instructions {
  claim identical(result.cursor, @contents)
  claim never allocates

  Instructions { cursor: @contents }
}

pub Garments is Iterator {
  fn next(edit self) -> GarmentView? fails ReadError | PatternError {
    spec here = skip_unfamiliar(old @cursor.rest)
    spec offset = familiar_offset(old @cursor)

    claim has_stepped(old @cursor, @cursor)
    claim if finds_named_group(here, offset, 1) fails error { fails error } else { succeeds }
    claim if succeeds {
      if result is some(view) {
        is_named_group_at(here, offset, view.name, view.contents)
      } else {
        here.size == 0
      }
    }

    claim if succeeds { result is none or @cursor.rest.size < old @cursor.rest.size }
    claim never allocates
    claim terminates

    (name, contents) = try next_named_group(edit @cursor, :garment)
    GarmentView { name, contents }
  }
}

pub Panels is Iterator {
  fn next(edit self) -> PanelView? fails ReadError | PatternError {
    spec here = skip_unfamiliar(old @cursor.rest)
    spec offset = familiar_offset(old @cursor)

    claim has_stepped(old @cursor, @cursor)
    claim if finds_named_group(here, offset, 2) fails error { fails error } else { succeeds }
    claim if succeeds {
      if result is some(view) {
        is_named_group_at(here, offset, view.name, view.contents)
      } else {
        here.size == 0
      }
    }

    claim if succeeds { result is none or @cursor.rest.size < old @cursor.rest.size }
    claim never allocates
    claim terminates

    (name, contents) = try next_named_group(edit @cursor, :panel)
    PanelView { name, contents }
  }
}

pub Instructions is Iterator {
  fn next(edit self) -> Instruction? fails ReadError | PatternError {
    spec here = skip_unfamiliar(old @cursor.rest)
    spec offset = familiar_offset(old @cursor)

    claim has_stepped(old @cursor, @cursor)
    claim if finds_instruction(here, offset) fails error { fails error } else { succeeds }
    claim if succeeds {
      if result is some(instruction) {
        is_instruction_at(here, instruction)
      } else {
        here.size == 0
      }
    }

    // So a loop gives the instructions that remain, and then ends or gives the first error.
    claim if succeeds { @is_after(old self, result) } by {
      if succeeds { next_takes_the_first(old self, self, result) }
    }

    claim if succeeds { result is none or @cursor.rest.size < old @cursor.rest.size }
    claim never allocates
    claim terminates

    // Each kind returns by itself, so that it can jump straight to its arm of the caller's `match`.
    while @cursor.next() is some(item) {
      invariant skip_unfamiliar(@cursor.rest) == here and familiar_offset(@cursor) == offset

      if is_leaf(item, :yarn_change) { return read_yarn_change(item) }
      if is_leaf(item, :shaping) { return read_shaping(item) }
      if is_leaf(item, :chart) { return read_chart(item) }
      if kind_of(item) is not none { fail PatternError.misplaced(item.offset) }
    }

    none
  }
}

inline fn is_leaf(item: Item, kind: Kind) -> Bool { not item.is_group and item.tag == kind.tag }

// Returns none if the item's tag isn't one of ours.
inline fn kind_of(item: Item) -> Kind? fails PatternError {
  kind = try Kind.all.first_where(kind => kind.tag == item.tag)
  if item.is_group != kind.is_group { fail PatternError.malformed(item.offset) }
  kind
}

// Skips to the next item whose tag is one of ours. Callers refuse one that's in the wrong place,
// since skipping it would silently leave out a piece of the garment.
fn next_familiar(edit cursor: Cursor) -> (Kind, Item)? fails ReadError | PatternError {
  spec here = skip_unfamiliar(old cursor.rest)
  spec offset = familiar_offset(old cursor)

  claim has_stepped(old cursor, cursor)
  claim if finds_item(here, offset) fails error { fails error } else { succeeds }
  claim if succeeds {
    if result is some((kind, item)) {
      starts_with_item(here)
        and kind.tag == stated_tag(here)
        and item.is_group == states_group(here)
        and item.value == first_value(here)
        and item.offset == offset
    } else {
      here.size == 0
    }
  }

  claim if succeeds { result is none or cursor.rest.size < old cursor.rest.size }

  while cursor.next() is some(item) {
    invariant skip_unfamiliar(cursor.rest) == here and familiar_offset(cursor) == offset

    if kind_of(item) is some(kind) { return (kind, item) }
  }

  none
}

// Returns the next garment's or panel's name, and a cursor on the items that follow the name.
fn next_named_group(edit cursor: Cursor, expected: Kind) -> (Str, Cursor)?
    fails ReadError | PatternError {
  claim if succeeds { result is none or cursor.rest.size < old cursor.rest.size }

  (kind, group) = try next_familiar(edit cursor)
  read_named_group(kind, group, expected)
}

// Reads an item that's where a garment belongs. Returns none if it's unfamiliar.
internal fn garment_from(item: Item) -> GarmentView? fails ReadError | PatternError {
  claim succeeds
    == (not is_familiar(item.tag) or (item.tag == 1 and item.is_group and is_named(item.value)))
  claim if succeeds {
    if result is some(view) {
      item.tag == 1 and view.is_of(item.value)
    } else {
      not is_familiar(item.tag)
    }
  }

  (name, contents) = read_named_group(try kind_of(item), item, :garment)
  GarmentView { name, contents }
}

inline fn read_named_group(kind: Kind, group: Item, expected: Kind) -> (Str, Cursor)
    fails ReadError | PatternError {
  if kind != expected { fail PatternError.misplaced(group.offset) }

  var inside = group.enter()
  some((:name, item)) = next_familiar(edit inside) else fail PatternError.unnamed(group.offset)
  name = item.value.utf8() else fail PatternError.malformed(item.offset)
  (name, inside)
}

inline fn read_chart(item: Item) -> Instruction fails PatternError {
  value = item.value
  if value.size < 4 { fail PatternError.malformed(item.offset) }
  :chart(Chart(value.load_le16(0), value.load_le16(2), value[4..]) catch ChartError(_) {
    fail PatternError.malformed(item.offset)
  })
}

inline fn read_yarn_change(item: Item) -> Instruction fails PatternError {
  yarn = text_from(item, 3)
  :yarn_change(YarnChange { row: item.value.load_le16(0), carrier: item.value[2], yarn })
}

inline fn read_shaping(item: Item) -> Instruction fails PatternError {
  note = text_from(item, 6)
  :shaping(Shaping {
    row: item.value.load_le16(0),
    left: i16.wrap(item.value.load_le16(2)),
    right: i16.wrap(item.value.load_le16(4)),
    note,
  })
}

// Returns the text that follows a leaf's other fields.
inline fn text_from(item: Item, start: Size) -> Str fails PatternError {
  if item.value.size < start { fail PatternError.malformed(item.offset) }
  item.value[start..].utf8() else fail PatternError.malformed(item.offset)
}
