// The knitting machine's items. The fields of a leaf follow one another with no padding.
//
//   4  chart        leaf   first row u16, width u16, then a symbol for each stitch, row by row
//   5  yarn change  leaf   row u16, carrier u8, then the yarn's name
//   6  shaping      leaf   row u16, left i16, right i16, then a note
//
// Text is UTF-8, and runs to the end of its leaf.

pub module

import ./knitpack { Item, Tag, Writer }

must not panic

pub table Kind | tag: Tag {
  chart        | 4
  yarn_change  | 5
  shaping      | 6
}

pub table Stitch | symbol: u8 {
  knit           | '.'
  purl           | '-'
  slip           | 'v'
  yarn_over      | 'o'
  right_decrease | '/'
  left_decrease  | '\\'
}

const stitch_symbols = ascii_set_where(c => Stitch.all.any(stitch => stitch.symbol == c))

// A grid of stitches that's repeated across and up its panel, from `first_row` on.
pub type Chart { pub readonly first_row: u16, pub readonly width: u16, pub readonly symbols: [u8] }
  where width > 0

pub data YarnChange { row: u16, carrier: u8, yarn: Str }

// `left` and `right` are the stitches that each edge gains, or loses if they're negative.
pub data Shaping { row: u16, left: i16, right: i16, note: Str }

pub type Instruction = chart(Chart) | yarn_change(YarnChange) | shaping(Shaping)

pub type ChartError = not_rectangular | unknown_stitch(Size)  // This has the symbol's index.

ChartError is Shown {
  fn text(self) -> Text {
    match self {
      :not_rectangular => "a chart needs one or more whole rows of stitches"
      :unknown_stitch(index) => "symbol {index} of the chart isn't a stitch"
    }
  }
}

// Each case has the offset in the whole buffer of the item at fault.
pub type PatternError = malformed(Size)

PatternError is Shown {
  fn text(self) -> Text {
    match self {
      :malformed(offset) => "the item at byte {offset} doesn't hold what its tag calls for"
    }
  }
}

// A stitch that isn't known is refused and not skipped, since the machine can't leave one out.
pub fn Chart.new(first_row: u16, width: u16, symbols: [u8]) -> Chart fails ChartError {
  if width == 0 or symbols.is_empty() or symbols.size % width != 0 { fail :not_rectangular }
  end = symbols.skip(0, stitch_symbols)
  if end < symbols.size { fail :unknown_stitch(end) }
  Chart { first_row, width, symbols }
}

pub fn Chart.height(self) -> Size { @symbols.size / @width }

// Returns none outside the chart. Both numbers count from 0.
pub fn Chart.stitch(self, row: Int, column: Int) -> Stitch? {
  if not (0 <= row < @height() and 0 <= column < @width) { return none }
  symbol = @symbols[row * @width + column]
  Stitch.all.first_where(stitch => stitch.symbol == symbol)
}

pub fn write_instruction(edit writer: Writer, instruction: Instruction) {
  match instruction {
    :chart(chart) => {
      writer.open_leaf(Kind.chart.tag)
      writer.append(chart.first_row.le_bytes())
      writer.append(chart.width.le_bytes())
      writer.append(chart.symbols)
    }
    :yarn_change(change) => {
      writer.open_leaf(Kind.yarn_change.tag)
      writer.append(change.row.le_bytes())
      writer.append([change.carrier])
      writer.append(change.yarn)
    }
    :shaping(shaping) => {
      writer.open_leaf(Kind.shaping.tag)
      writer.append(shaping.row.le_bytes())
      writer.append(u16.wrap(shaping.left).le_bytes())
      writer.append(u16.wrap(shaping.right).le_bytes())
      writer.append(shaping.note)
    }
  }

  writer.close()
}

fn read_instruction(kind: Kind, item: Item) -> Instruction fails PatternError {
  instruction: Instruction? = match kind {
    :chart => read_chart(item.value)
    :yarn_change => read_yarn_change(item.value)
    :shaping => read_shaping(item.value)
  }

  instruction else fail :malformed(item.offset)
}

fn read_chart(value: [u8]) -> Instruction? {
  if value.size < 4 { return none }
  :chart(Chart(value.load_le16(0), value.load_le16(2), value[4..]) catch ChartError(_) {
    return none
  })
}

fn read_yarn_change(value: [u8]) -> Instruction? {
  if value.size < 3 { return none }
  :yarn_change(YarnChange {
    row: value.load_le16(0),
    carrier: value[2],
    yarn: try value[3..].utf8(),
  })
}

fn read_shaping(value: [u8]) -> Instruction? {
  if value.size < 6 { return none }
  :shaping(Shaping {
    row: value.load_le16(0),
    left: i16.wrap(value.load_le16(2)),
    right: i16.wrap(value.load_le16(4)),
    note: try value[6..].utf8(),
  })
}
