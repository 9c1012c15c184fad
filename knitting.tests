import ./tests/helpers/panels {
  chart, first_panel, purl_swatch, shape, slanted_swatch, swatch_bytes, swatch_bytes_with, yarn,
}

// Returns the row count, the stitch total, and the leftmost and rightmost needles.
fn measure(instructions: [Instruction], bed: NeedlesPerSide = 100) -> (Int, Int, Int, Int) {
  bytes = swatch_bytes(instructions)
  found = plan(first_panel(bytes), bed)
  (found.row_count, found.stitch_count, found.leftmost_needle, found.rightmost_needle)
}

// Puts red yarn and four stitches on row 0 first.
fn cast_on_and(instructions: [Instruction]) -> List<Instruction> {
  [yarn(0), shape(0, 2, 2)] + instructions
}

test "a panel is measured before its first row" {
  expect measure(slanted_swatch()) == (5, 25, -2, 3)

  bytes = swatch_bytes(slanted_swatch())
  expect plan(first_panel(bytes), 100).cast_off().list()
    == [Shaping { row: 5, left: -1, right: -4, note: "cast off" }]
}

test "a panel may use the last needle on each side, and no more" {
  expect measure(slanted_swatch(), 4) == (5, 25, -2, 3)
  expect measure(slanted_swatch(), 3) fails KnitError.off_the_bed(3)
  expect measure([yarn(0), shape(0, 3, 3), shape(1, -3, -3)], 3) == (1, 6, -3, 2)
  expect measure([yarn(0), shape(0, 4, 3), shape(1, -4, -3)], 3) fails KnitError.off_the_bed(0)
}

test "a row's shapings are added together before anything is checked" {
  expect measure(cast_on_and([shape(1, -2, -2), shape(1, 1, 1), shape(2, -1, -1)])) == (2, 6, -2, 1)

  far = List.filled(70_000, shape(1, 32_767, -32_767))
  back = List.filled(70_000, shape(1, -32_767, 32_767))
  expect measure(cast_on_and(far + back + [shape(2, -2, -2)])) == (2, 8, -2, 1)
  expect measure(cast_on_and(far)) fails KnitError.off_the_bed(1)
}

test "the cast-off isn't knitted, so it may be off the bed" {
  expect measure(cast_on_and([shape(1, 500, -504)])) == (1, 4, -2, 1)
}

test "the needles that are used needn't include the center" {
  expect measure([yarn(0), shape(0, -5, 7), shape(1, 0, -2)]) == (1, 2, 5, 6)
  expect measure([yarn(0), shape(0, 7, -5), shape(1, 0, -2)]) == (1, 2, -7, -6)
}

// The claims take the largest bed from the code, so this ties it to README.md.
expect [0, 1, 32_767, 32_768].filter(n => NeedlesPerSide.of(n) is not none) == [1, 32_767]

test "the widest panel is measured" {
  widest = [yarn(0), shape(0, 32_767, 32_767), shape(65_535, -32_767, -32_767)]
  expect measure(widest, 32_767) == (65_535, 4_294_770_690, -32_767, 32_766)
}

test "a tall panel that changes is measured, or refused at the right row" {
  uncut = cast_on_and([shape(30_000, 1, 0)])
  tall = uncut + [shape(65_535, -3, -2)]
  expect measure(tall) == (65_535, 297_675, -3, 1)
  expect measure(tall, 2) fails KnitError.off_the_bed(30_000)
  expect measure(uncut) fails KnitError.never_cast_off
}

test "row 0 needs stitches, and then yarn, and then room" {
  expect measure([]) fails KnitError.nothing_cast_on(0)
  expect measure([yarn(0), shape(0, 2, -3)]) fails KnitError.nothing_cast_on(0)
  expect measure([yarn(0), shape(1, 2, 2)]) fails KnitError.nothing_cast_on(0)
  expect measure([shape(0, 2, 2)]) fails KnitError.no_yarn(0)
  expect measure([shape(0, 200, 2), yarn(1)]) fails KnitError.no_yarn(0)
}

test "a later row needs stitches, and then room, and then a needle of the row before" {
  expect measure(cast_on_and([shape(7, -3, -2)])) fails KnitError.negative_width(7)
  expect measure(cast_on_and([shape(7, -300, 200)])) fails KnitError.negative_width(7)
  expect measure(cast_on_and([shape(7, -300, 300)])) fails KnitError.off_the_bed(7)
  expect measure(cast_on_and([shape(7, -4, 4), shape(9, 2, -6)])) fails KnitError.no_shared_needle(
    7
  )
  expect measure(cast_on_and([shape(7, 4, -4), shape(9, -6, 2)])) fails KnitError.no_shared_needle(
    7
  )
  expect measure(cast_on_and([shape(7, -3, 3), shape(9, 1, -5)])) == (9, 36, -2, 4)
}

test "an instruction that would never be knitted is refused, at the lowest such row" {
  ended = cast_on_and([shape(7, -2, -2)])
  expect measure(ended + [chart(7)]) fails KnitError.never_knitted(7)
  expect measure(ended + [yarn(7)]) fails KnitError.never_knitted(7)
  expect measure(ended + [shape(8, -1, -1)]) fails KnitError.never_knitted(8)
  expect measure(ended + [chart(20), yarn(9), shape(12, 1, 1)]) fails KnitError.never_knitted(9)
  expect measure(ended + [chart(6), yarn(6)]) == (7, 28, -2, 1)
}

test "a missing cast-off comes last" {
  expect measure(cast_on_and([])) fails KnitError.never_cast_off
  expect measure(cast_on_and([shape(65_535, 1, 1), chart(65_535)])) fails KnitError.never_cast_off
  expect measure(cast_on_and([shape(65_535, 1, 99)])) fails KnitError.off_the_bed(65_535)
}

test "each kind has to be in row order" {
  pair = each([chart(4), chart(3)], [yarn(4), yarn(3)], [shape(4, 0, 0), shape(3, 0, 0)])
  expect measure(pair) fails KnitError.out_of_order(3)
}

test "the kinds may be mixed in any way, and a row may have several shapings" {
  mixed = [chart(4), yarn(0), shape(0, 2, 2), shape(0, 1, 1), yarn(4), shape(5, -3, -3)]
  expect measure(mixed) == (5, 30, -3, 2)
}

test "a row has at most one chart and one yarn change" {
  expect measure(cast_on_and([shape(7, -2, -2), chart(4), chart(4)])) fails KnitError.second_chart(
    4
  )
  expect measure([chart(4), yarn(4), chart(4)]) fails KnitError.second_chart(4)
  expect measure([yarn(0), chart(0), yarn(0)]) fails KnitError.second_yarn_change(0)
}

test "of two faults in the order, the first that was written is given" {
  expect measure([chart(9), chart(9), yarn(2), yarn(1)]) fails KnitError.second_chart(9)
  expect measure([chart(4), chart(5), chart(4)]) fails KnitError.out_of_order(4)
}

test "an error in reading comes before an earlier fault in the order" {
  bytes = swatch_bytes_with([yarn(1), yarn(0)], (edit writer, index) => {
    if index == 1 { writer.put(Kind.name.tag, "again") }
  })

  expect plan(first_panel(bytes), 100) fails PatternError.misplaced(60)
}

// Gives a line for each row, with the columns of `slanted_rows`.
fn describe(panel: PanelView) -> List<Text> {
  plan(panel, 100).rows().map(row => {
    var stitches = ""
    for needle in row.first_needle..=row.last_needle {
      stitches.push_char(Char(row.stitch(needle)?.symbol else '?'))
    }

    notes = row.shapings().map(shaping => shaping.note)
    needles = "{row.first_needle} to {row.last_needle}"
    "{row.number} | {needles} | {row.carrier}, {row.yarn} | {stitches} | {notes.join(", ")}"
  })
}

fn rows_of(instructions: [Instruction]) -> List<Text> {
  bytes = swatch_bytes(instructions)
  describe(first_panel(bytes))
}

const slanted_rows: List<Text> = [
  "0 | -2 to 2 | 1, red | ..... | cast on",
  "1 | -2 to 2 | 1, red | /.o/. | ",
  "2 | -2 to 2 | 1, red | -v--v | ",
  "3 | -1 to 3 | 2, blue | .o/.o | slant",
  "4 | -1 to 3 | 2, blue | v--v- | ",
]

expect rows_of(slanted_swatch()) == slanted_rows

test "a row has no stitch on a needle outside it" {
  bytes = swatch_bytes(slanted_swatch())
  row = try plan(first_panel(bytes), 100).rows().get(3)
  for needle in [-2, 4, Int.min_value(), Int.max_value()] { expect row.stitch(needle) is none }
}

test "the rows are the same however the kinds are mixed, and with unfamiliar items among them" {
  swatch = slanted_swatch()
  bytes = swatch_bytes_with([1, 3, 5, 2, 0, 4].map(index => swatch[index]), (edit writer, _) => {
    writer.open_group(100)
    garment.write_instruction(edit writer, shape(1, 9, 9, "decoy"))
    writer.close()
  })

  found = plan(first_panel(bytes), 100)
  expect (found.row_count, found.stitch_count, found.leftmost_needle, found.rightmost_needle)
    == (5, 25, -2, 3)
  expect found.cast_off().map(shaping => shaping.note) == ["cast off"]
  expect describe(first_panel(bytes)) == slanted_rows
  expect measure([3, 1, 5, 2, 0, 4].map(index => swatch[index])) fails KnitError.out_of_order(0)
}

test "a row gives its shapings in the order that they were written" {
  expect rows_of(cast_on_and([shape(1, -2, -2, "a"), shape(1, 1, 1, "b"), shape(2, -1, -1)]))
    == ["0 | -2 to 1 | 1, red | .... | ", "1 | -1 to 0 | 1, red | .. | a, b"]
}

test "a chart starts from its first row and repeats up, until the next one" {
  expect rows_of(cast_on_and([chart(0, 1, "-v"), chart(3, 2, "o/.-"), shape(4, -2, -2)])) == [
    "0 | -2 to 1 | 1, red | ---- | ",
    "1 | -2 to 1 | 1, red | vvvv | ",
    "2 | -2 to 1 | 1, red | ---- | ",
    "3 | -2 to 1 | 1, red | o/o/ | ",
  ]
}

test "the rows stay ended, and can be asked for again" {
  bytes = swatch_bytes([yarn(0), shape(0, 3, 3), shape(1, -3, -3)])
  found = plan(first_panel(bytes), 3)
  for _ in 0..2 {
    var rows = found.rows()
    row = try rows.next()
    expect (row.number, row.first_needle, row.last_needle) == (0, -3, 2)
    expect rows.next() is none and rows.next() is none
  }
}

test "a copy of the rows keeps its place" {
  bytes = swatch_bytes(purl_swatch())
  var original = plan(first_panel(bytes), 100).rows()
  expect original.next()?.number == 0

  var copied = copy original
  for number in [1, 2] { expect original.next()?.number == number }
  expect original.next() is none

  for number in [1, 2] {
    row = try copied.next()
    expect row.number == number and row.yarn == "red" and row.stitch(0) == Stitch.purl
  }

  expect copied.next() is none
}

test "damage comes first, and doesn't stop the next panel's rows" {
  bed: NeedlesPerSide = each(100, 3)
  var writer = knitpack.Writer()
  writer.open_group(Kind.garment.tag)
  writer.put(Kind.name.tag, "pair")
  for is_damaged in [true, false] {
    writer.open_group(Kind.panel.tag)
    writer.put(Kind.name.tag, "swatch")
    for instruction in slanted_swatch() { garment.write_instruction(edit writer, instruction) }
    if is_damaged { writer.put(Kind.shaping.tag, [0, 0, 0]) }
    writer.close()
  }

  writer.close()
  bytes = writer.finish()

  panels = (try garment.read(bytes).first()).panels().list()
  expect panels[0].instructions().list() fails PatternError.malformed(131)
  expect plan(panels[0], bed) fails PatternError.malformed(131)
  expect describe(panels[1]) == slanted_rows
}

test "an instruction that's cut off gives the reader's error" {
  bytes: List<u8> = [
    1, 0x80, 19, 0, 0, 0, 3, 0, 0, 0, 0, 0,
    2, 0x80, 7, 0, 0, 0, 3, 0, 0, 0, 0, 0, 6,
  ]

  expect plan(first_panel(bytes), 100) fails ReadError.cut_off(24)
}

test "each error's message says what went wrong, and where" {
  expect "{KnitError.out_of_order(7)}"
    == "an instruction for row 7 follows one of its kind for a later row"
  expect "{KnitError.second_chart(7)}" == "row 7 has a second chart"
  expect "{KnitError.second_yarn_change(7)}" == "row 7 has a second yarn change"
  expect "{KnitError.nothing_cast_on(0)}" == "nothing is cast on in row 0"
  expect "{KnitError.no_yarn(0)}" == "row 0 has no yarn"
  expect "{KnitError.negative_width(7)}" == "row 7 has fewer than no stitches"
  expect "{KnitError.off_the_bed(7)}" == "row 7 reaches off the bed"
  expect "{KnitError.no_shared_needle(7)}" == "row 7 shares no needle with the row before"
  expect "{KnitError.never_knitted(7)}" == "an instruction on row 7 would never be knitted"
  expect "{KnitError.never_cast_off}" == "the panel is never cast off"
}
