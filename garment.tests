fn instruction_leaf(instruction: Instruction) -> List<u8> {
  var writer = Writer()
  write_instruction(edit writer, instruction)
  writer.finish()
}

fn expect_layout(instruction: Instruction, bytes: [u8]) {
  expect instruction_leaf(instruction) == bytes
  expect Instructions { cursor: Cursor(bytes) }.list() == [instruction]
}

test "each instruction has the layout that was worked out by hand" {
  expect_layout(:chart(Chart(258, 2, ".-o/")), [4, 0, 8, 0, 0, 0, 2, 1, 2, 0, '.', '-', 'o', '/'])
  expect_layout(:yarn_change(YarnChange { row: 3, carrier: 9, yarn: "é" }), [
    5, 0, 5, 0, 0, 0, 3, 0, 9, 0xc3, 0xa9,
  ])
  expect_layout(:shaping(Shaping { row: 7, left: -2, right: 256, note: "V" }), [
    6, 0, 7, 0, 0, 0, 7, 0, 0xfe, 0xff, 0, 1, 'V',
  ])
}

test "a chart gives its stitches by row and column" {
  chart = Chart(0, 3, `.-vo/\`)
  expect chart.height() == 2
  for index, stitch in Stitch.all { expect chart.stitch(index / 3, index % 3) == stitch }
  for (row, column) in [(-1, 0), (0, -1), (2, 0), (0, 3), (Int.max_value(), 1)] {
    expect chart.stitch(row, column) is none
  }
}

// The claims and the other tests take the symbols from `Stitch`, so this ties it to the format.
test "each symbol is the stitch that the README says" {
  chart = Chart(0, 6, `.-vo/\`)
  expect List.filled_by(6, column => chart.stitch(0, column))
    == [:knit, :purl, :slip, :yarn_over, :right_decrease, :left_decrease]
  expect Stitch.all.size == 6
}

test "a chart has whole rows of known stitches" {
  expect Chart(0, 0, "..") fails :not_rectangular
  expect Chart(0, 2, "") fails :not_rectangular
  expect Chart(0, 2, "...") fails :not_rectangular
  expect Chart(0, 2, "..?.") fails :unknown_stitch(2)
  expect Chart(0, 2, ['.', '.' + 128]) fails :unknown_stitch(1)
}

test "a value that doesn't fit its tag is refused" {
  cases: List<(Kind, List<u8>)> = [
    (:chart, [0, 0, 1]),
    (:chart, [0, 0, 0, 0, '.']),
    (:chart, [0, 0, 1, 0, '?']),
    (:yarn_change, [0, 0]),
    (:yarn_change, [0, 0, 1, 0xff]),
    (:shaping, [0, 0, 0, 0, 0]),
    (:shaping, [0, 0, 0, 0, 0, 0, 0xc3]),
  ]

  for (kind, value) in cases {
    var writer = Writer()
    writer.put(kind.tag, value)
    bytes = writer.finish()
    expect Instructions { cursor: Cursor(bytes) }.first() fails PatternError.malformed(0)
  }
}

// Reads everything, and returns each garment's name and panels.
fn read_all(bytes: [u8]) -> List<(Str, List<Panel>)> {
  read(bytes).map(
    garment => (
      garment.name,
      garment.panels()
        .map(panel => Panel { name: panel.name, instructions: panel.instructions().list() }),
    )
  )
}

// An instruction that owns its data, so that it can be generated. A chart is one row or one column.
type OwnedInstruction = chart(u16, Bool) | yarn_change(u16, u8, Text) | shaping(u16, i16, i16, Text)

test "garments read back as they were written" (
  name: Text,
  owned_panels: List<(Text, List<OwnedInstruction>)>,
  stitches: List<Stitch>,
) {
  symbols = [Stitch.knit.symbol] + stitches.map(stitch => stitch.symbol)
  panels = owned_panels.map(((panel_name, instructions)) => Panel {
    name: panel_name,
    instructions: instructions.map(owned => match owned {
      :chart(row, is_wide) =>
        Instruction.chart(Chart(row, if is_wide { u16(symbols.size) } else { 1 }, symbols))
      :yarn_change(row, carrier, yarn) => Instruction.yarn_change(YarnChange { row, carrier, yarn })
      :shaping(row, left, right, note) => Instruction.shaping(Shaping { row, left, right, note })
    }),
  })

  var writer = Writer()
  write(edit writer, name, panels)
  write(edit writer, "", [])
  bytes = writer.finish()
  expect read_all(bytes) == [(name[..], panels), ("", [])]
}

const cuff: Shaping = Shaping { row: 4, left: 1, right: 1, note: "cuff" }

// Writes a garment with one panel, and calls `insert` with the number of each gap between items.
fn mitten_with(insert: fn(edit Writer, Int)) -> List<u8> {
  var writer = Writer()
  insert(edit writer, 0)
  writer.open_group(Kind.garment.tag)
  insert(edit writer, 1)
  writer.put(Kind.name.tag, "mitten")
  insert(edit writer, 2)
  writer.open_group(Kind.panel.tag)
  insert(edit writer, 3)
  writer.put(Kind.name.tag, "palm")
  insert(edit writer, 4)
  write_instruction(edit writer, :shaping(cuff))
  insert(edit writer, 5)
  writer.close()
  insert(edit writer, 6)
  writer.close()
  insert(edit writer, 7)
  writer.finish()
}

test "unfamiliar items are skipped wherever they are, with all that they hold" {
  bytes = mitten_with((edit writer, _) => {
    writer.put(0, [0xff; 3])
    writer.open_group(0x101)
    writer.put(Kind.name.tag, "decoy")
    writer.close()
  })

  expect read_all(bytes) == [("mitten", [Panel { name: "palm", instructions: [:shaping(cuff)] }])]
}

test "an instruction that's outside a panel, or before a name, is refused" {
  (place, error) = each(
    (0, PatternError.misplaced(0)),
    (1, PatternError.unnamed(0)),
    (2, PatternError.misplaced(18)),
    (3, PatternError.unnamed(18)),
    (6, PatternError.misplaced(50)),
    (7, PatternError.misplaced(50)),
  )

  bytes = mitten_with((edit writer, gap) => {
    if gap == place { write_instruction(edit writer, :shaping(cuff)) }
  })

  _ = read_all(bytes) catch PatternError(found) {
    expect found == error
    return
  }

  expect false
}

test "a second name is refused" {
  bytes = mitten_with((edit writer, gap) => {
    if gap == 4 { writer.put(Kind.name.tag, "back") }
  })

  expect read_all(bytes) fails PatternError.misplaced(34)
}

test "a garment is a group that begins with a name in UTF-8" {
  expect read_all([1, 0, 0, 0, 0, 0]) fails PatternError.malformed(0)
  expect read_all([1, 0x80, 0, 0, 0, 0]) fails PatternError.unnamed(0)
  expect read_all([1, 0x80, 6, 0, 0, 0, 3, 0x80, 0, 0, 0, 0]) fails PatternError.malformed(6)
  expect read_all([1, 0x80, 7, 0, 0, 0, 3, 0, 1, 0, 0, 0, 0xff]) fails PatternError.malformed(6)
}

test "a garment that's cut anywhere is an error" {
  bytes = mitten_with((edit _, _) => {})
  for size in 1..bytes.size {
    expect read_all(bytes[..size]) fails ReadError.cut_off(0) | ReadError.overrun(0)
  }
}

// This is why a day's buffer needs `orders.read`.
test "read skips a group of your own with its garments, and a cursor notices any cut in it" {
  var writer = Writer()
  writer.open_group(100)
  for name in ["hat", "scarf"] { write(edit writer, name, []) }
  writer.close()
  bytes = writer.finish()

  expect read_all(bytes) == []
  skipped = try Cursor(bytes).first()
  expect read_all(skipped.value) == [("hat", []), ("scarf", [])]

  expect Cursor(bytes[..0]).first() is none
  for size in 1..bytes.size {
    expect Cursor(bytes[..size]).first() fails :cut_off(0) | :overrun(0)
  }
}

test "a stray byte at any depth is an error, with its offset in the whole buffer" {
  // Each is the last byte of its parent, and comes straight after the name if there is one.
  expect read_all([9]) fails ReadError.cut_off(0)
  expect read_all([1, 0x80, 7, 0, 0, 0, 3, 0, 0, 0, 0, 0, 9]) fails ReadError.cut_off(12)
  expect read_all([
    1, 0x80, 19, 0, 0, 0, 3, 0, 0, 0, 0, 0,
    2, 0x80, 7, 0, 0, 0, 3, 0, 0, 0, 0, 0, 9,
  ]) fails ReadError.cut_off(24)
}

// Asks a loop `times` times, going on after each error, and describes each answer.
fn answers(times: Size, ask: fn() -> Str? fails ReadError | PatternError) -> List<Text> {
  List.filled_by(times, _ => Text(ask() else "end") catch error {
    match error {
      ReadError(:cut_off(at)) => "cut off {at}"
      ReadError(:overrun(at)) => "overrun {at}"
      ReadError(:not_a_group(at)) => "not a group {at}"
      PatternError(:malformed(at)) => "malformed {at}"
      PatternError(:misplaced(at)) => "misplaced {at}"
      PatternError(:unnamed(at)) => "unnamed {at}"
    }
  })
}

fn instruction_answers(times: Size, bytes: [u8]) -> List<Text> {
  var rest = Instructions { cursor: Cursor(bytes) }
  answers(times, () => if try rest.next() is :shaping(shaping) { shaping.note } else { "other" })
}

// The tag is a garment's or a panel's.
fn group_answers(tag: u8, times: Size, bytes: [u8]) -> List<Text> {
  var garments = read(bytes), panels = Panels { cursor: Cursor(bytes) }
  answers(times, () => if tag == 1 { garments.next()?.name } else { panels.next()?.name })
}

test "the loop over instructions goes on after a refused item" {
  (bad, error): (List<u8>, Text) = each(
    ([5, 0, 2, 0, 0, 0, 7, 0], "malformed 0"),  // A yarn change of only two bytes.
    ([5, 0x80, 0, 0, 0, 0], "malformed 0"),
    ([3, 0, 0, 0, 0, 0], "misplaced 0"),
  )

  expect instruction_answers(4, bad + instruction_leaf(:shaping(cuff)))
    == [error, "cuff", "end", "end"]
}

test "the loop over instructions stays at damage, even after an unfamiliar item" {
  good = instruction_leaf(:shaping(cuff))
  start = good + [9, 0, 0, 0, 0, 0]
  expect instruction_answers(3, start + [6, 0]) == ["cuff", "cut off 22", "cut off 22"]
  expect instruction_answers(3, start + [9, 0, 17, 0, 0, 0] + good)
    == ["cuff", "overrun 22", "overrun 22"]
}

test "a garment or panel that's refused, or damaged before its name, is passed whole" {
  tag: u8 = each(1, 2)
  (bad, error): (List<u8>, Text) = each(
    ([tag, 0, 0, 0, 0, 0], "malformed 0"),
    ([3 - tag, 0x80, 0, 0, 0, 0], "misplaced 0"),
    ([tag, 0x80, 6, 0, 0, 0, 9, 0, 0, 0, 0, 0], "unnamed 0"),
    ([tag, 0x80, 7, 0, 0, 0, 3, 0, 1, 0, 0, 0, 0xff], "malformed 6"),
    ([tag, 0x80, 1, 0, 0, 0, 3], "cut off 6"),
    ([tag, 0x80, 6, 0, 0, 0, 3, 0, 1, 0, 0, 0], "overrun 6"),
  )

  good: List<u8> = [tag, 0x80, 7, 0, 0, 0, 3, 0, 1, 0, 0, 0, 'a']
  expect group_answers(tag, 4, bad + good) == [error, "a", "end", "end"]
}

test "the loops over garments and panels stay at damage among their own items" {
  tag: u8 = each(1, 2)

  // The last byte is damage too, but it's after the name, so it's for the inner loop to find.
  good: List<u8> = [tag, 0x80, 8, 0, 0, 0, 3, 0, 1, 0, 0, 0, 'a', 0xff]
  expect group_answers(tag, 3, good + good[..5]) == ["a", "cut off 14", "cut off 14"]
  expect group_answers(tag, 3, good + good[..13]) == ["a", "overrun 14", "overrun 14"]
}

test "each error's message says what went wrong, and where" {
  expect "{ChartError.not_rectangular}" == "a chart needs one or more whole rows of stitches"
  expect "{ChartError.unknown_stitch(7)}" == "symbol 7 of the chart isn't a stitch"
  expect "{PatternError.malformed(7)}" == "the item at byte 7 doesn't hold what its tag calls for"
  expect "{PatternError.misplaced(7)}" == "the item at byte 7 doesn't belong where it is"
  expect "{PatternError.unnamed(7)}" == "the garment or panel at byte 7 doesn't begin with a name"
}
