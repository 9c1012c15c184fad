// Compares the garment layer with a plain version, which handles one field or stitch at a time.
import knitpack { Cursor, Item, Tag, WriteError, Writer }
import knitpack/garment {
  Chart, ChartError, Instruction, PatternError, Shaping, Stitch, YarnChange,
}
import ./helpers/panels { first_panel, swatch_bytes_by }

fn plain_stitch(symbol: u8) -> Stitch? { Stitch.all.first_where(stitch => stitch.symbol == symbol) }

fn expect_same_chart(width: u16, symbols: [u8]) {
  unknown = symbols.find_where(symbol => plain_stitch(symbol) is none)
  chart = Chart(0, width, symbols) catch ChartError(error) {
    expect error == :unknown_stitch(try unknown)
    return
  }

  expect unknown is none
  for index, symbol in symbols {
    expect chart.stitch(index / width, index % width) == plain_stitch(symbol)
  }
}

fn some_symbols(size: Size) -> List<u8> {
  List.filled_by(size, index => Stitch.all[index % Stitch.all.size].symbol)
}

test "a chart takes just the bytes that are stitches" {
  var symbols = some_symbols(each(1, 12, 40))
  for byte in 0..256 {
    symbols[symbols.size / 2] = u8(byte)
    expect_same_chart(1, symbols)
  }
}

test "an unknown stitch is found wherever it is, in a chart of any size" {
  size = each(1, 7, 31, 32, 33, 64, 255, 256, 257, 288, 512, 513, 600)
  var symbols = some_symbols(size)
  expect_same_chart(u16(size), symbols)
  for place in 0..size {
    symbol = replace(edit symbols[place], '?')
    expect Chart(0, 1, symbols) fails :unknown_stitch(place)
    symbols[place] = symbol
  }
}

test "a chart of any shape gives the plain version's stitches" (width: u8, height: u8) {
  columns = 1 + width % 40
  expect_same_chart(columns, some_symbols(Int(columns) * (1 + height % 40)))
}

// Returns none for an item that's skipped.
fn plain_read(item: Item) -> Instruction? {
  if not (1 <= item.tag <= 6) { return none }
  if item.is_group != (item.tag <= 2) { fail PatternError.malformed(item.offset) }
  if item.tag <= 3 { fail PatternError.misplaced(item.offset) }
  some(plain_fields(item.tag, item.value) else fail PatternError.malformed(item.offset))
}

fn plain_fields(tag: Tag, value: [u8]) -> Instruction? {
  row = try value.le16(0)
  match tag {
    4 => :chart(Chart(row, try value.le16(2), value[4..]) catch ChartError(_) { return none })
    5 => :yarn_change(YarnChange { row, carrier: try value.get(2), yarn: try value[3..].utf8() })
    else => {
      (left, right) = (i16.wrap(try value.le16(2)), i16.wrap(try value.le16(4)))
      :shaping(Shaping { row, left, right, note: try value[6..].utf8() })
    }
  }
}

// Reads a panel that has these items. It goes on after each refusal, as a caller may.
fn expect_same_reading(items: [(Tag, Bool, List<u8>)]) {
  bytes = swatch_bytes_by((edit writer) => {
    for (tag, is_group, value) in items {
      if is_group { writer.open_group(tag) }
      writer.put(tag, value)
      if is_group { writer.close() }
    }
  })

  group = Cursor(bytes).first()?.enter().last() else panic("the panel is missing")
  var instructions = first_panel(bytes).instructions(), cursor = group.enter()
  _ = cursor.next()  // This is the panel's name.
  for item in copy cursor {
    plain = plain_read(item) catch PatternError(error) {
      _ = instructions.next() catch PatternError(found) {
        expect found == error
        continue
      }

      panic("the item at byte {item.offset} should be refused")
    }

    if plain is some(instruction) { expect instructions.next() == instruction }
  }

  expect instructions.next() is none
}

test "any items are read as the plain version reads them" (items: List<(u8, Bool, List<u8>)>) {
  expect_same_reading(items.map(((tag, is_group, value)) => (Tag(tag % 8), is_group, value)))
}

test "each tag is read as the plain version reads it, with a value of any length" {
  tag: Tag = each(0..8)
  ending: List<u8> = each([], [0xc3, 0xa9], [0xc3])
  start: List<u8> = [0xf0, 0x80, 1, 0]
  for size in 0..42 {
    value = concat([start.first_items(size), some_symbols(max(size - 4, 0)), ending])
    expect_same_reading([(tag, false, value), (tag, true, value), (tag + 256, false, value)])
  }
}

fn plain_write(edit writer: Writer, instruction: Instruction) {
  match instruction {
    :chart(chart) => {
      writer.open_leaf(4)
      writer.append(chart.first_row.le_bytes())
      writer.append(chart.width.le_bytes())
      writer.append(chart.symbols)
    }
    :yarn_change(change) => {
      writer.open_leaf(5)
      writer.append(change.row.le_bytes())
      writer.append([change.carrier])
      writer.append(change.yarn)
    }
    :shaping(shaping) => {
      writer.open_leaf(6)
      writer.append(shaping.row.le_bytes())
      writer.append(u16.wrap(shaping.left).le_bytes())
      writer.append(u16.wrap(shaping.right).le_bytes())
      writer.append(shaping.note)
    }
  }

  writer.close()
}

// Both writers should give the same bytes, or the same error.
fn expect_same_writing(instructions: [Instruction], limit: u16, is_in_leaf: Bool = false) {
  var writer = Writer(limit), plain = Writer(limit)
  writer.put(9, [])
  plain.put(9, [])
  if is_in_leaf {
    writer.open_leaf(9)
    plain.open_leaf(9)
  }

  for instruction in instructions {
    garment.write_instruction(edit writer, instruction)
    plain_write(edit plain, instruction)
  }

  bytes = plain.finish() catch WriteError(error) {
    _ = writer.finish() catch WriteError(found) {
      expect found == error
      return
    }

    panic("the writer should have refused")
  }

  expect writer.finish() == bytes
}

test "instructions of every length are written or refused as by the plain version" {
  letters = "abcdefghijklmnopqrstuvwxyzABCDEFGHIJKLMNOPQRSTUVWXYZ"
  symbols = some_symbols(5000)
  var all = List<Instruction>()
  for size in 0..letters.size {
    text = letters[..size]
    all.push(:yarn_change(YarnChange { row: 0xfedc, carrier: 0xba, yarn: text }))
    all.push(:shaping(Shaping { row: 0xfedc, left: -2, right: -300, note: text }))
    all.push(:chart(Chart(0xfedc, 1, symbols[..1 + size])))
    all.push(:chart(Chart(0xfedc, u16(1 + size), symbols[..(1 + size) * (1 + size)])))
  }

  expect_same_writing(all, 0xffff)
  for instruction in all {
    expect_same_writing([instruction], 20)
    expect_same_writing([instruction], 0xffff, is_in_leaf: true)
  }
}

test "any instructions are written or refused as by the plain version" (
  fields: List<(u16, i16, i16, Text)>,
  limit: u16,
) {
  instructions = fields.map(((row, left, right, text)) => if row % 2 == 0 {
    Instruction.yarn_change(YarnChange { row, carrier: u8.wrap(left), yarn: text })
  } else {
    Instruction.shaping(Shaping { row, left, right, note: text })
  })

  expect_same_writing(instructions, limit)
}
