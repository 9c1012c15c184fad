import ./tests/panels { chart, first_panel, shape, slanted_swatch, written, written_with, yarn }

// Returns the row count, the stitch total, and the leftmost and rightmost needles.
fn measure(instructions: [Instruction], bed: NeedlesPerSide = 100) -> (Int, Int, Int, Int) {
  bytes = written(instructions)
  found = plan(first_panel(bytes), bed)
  (found.row_count, found.stitch_count, found.leftmost_needle, found.rightmost_needle)
}

// Puts red yarn and four stitches on row 0 first.
fn cast_on_and(instructions: [Instruction]) -> List<Instruction> {
  [yarn(0), shape(0, 2, 2)] + instructions
}

test "a panel is measured before its first row" {
  expect measure(slanted_swatch()) == (5, 25, -2, 3)

  bytes = written(slanted_swatch())
  expect plan(first_panel(bytes), 100).cast_off().list()
    == [Shaping { row: 5, left: -1, right: -4, note: "cast off" }]
}

test "a panel may use the last needle on each side, and no more" {
  expect measure(slanted_swatch(), 4) == (5, 25, -2, 3)
  expect measure(slanted_swatch(), 3) fails KnitError.off_the_bed(3)
  expect measure([yarn(0), shape(0, 3, 3), shape(1, -3, -3)], 3) == (1, 6, -3, 2)
  expect measure([yarn(0), shape(0, 4, 3), shape(1, -4, -3)], 3) fails KnitError.off_the_bed(0)
}

test "a row's shapings are added together before anything is checked" {
  expect measure(cast_on_and([shape(1, -2, -2), shape(1, 1, 1), shape(2, -1, -1)])) == (2, 6, -2, 1)

  far = List.filled(70_000, shape(1, 32_767, -32_767))
  back = List.filled(70_000, shape(1, -32_767, 32_767))
  expect measure(cast_on_and(far + back + [shape(2, -2, -2)])) == (2, 8, -2, 1)
  expect measure(cast_on_and(far)) fails KnitError.off_the_bed(1)
}

test "the cast-off isn't knitted, so it may be off the bed" {
  expect measure(cast_on_and([shape(1, 500, -504)])) == (1, 4, -2, 1)
}

test "the needles that are used needn't include the center" {
  expect measure([yarn(0), shape(0, -5, 7), shape(1, 0, -2)]) == (1, 2, 5, 6)
  expect measure([yarn(0), shape(0, 7, -5), shape(1, 0, -2)]) == (1, 2, -7, -6)
}

test "the widest panel is measured" {
  widest = [yarn(0), shape(0, 32_767, 32_767), shape(65_535, -32_767, -32_767)]
  expect measure(widest, 32_767) == (65_535, 4_294_770_690, -32_767, 32_766)
}

test "row 0 needs stitches, and then yarn, and then room" {
  expect measure([]) fails KnitError.nothing_cast_on(0)
  expect measure([yarn(0), shape(0, 2, -3)]) fails KnitError.nothing_cast_on(0)
  expect measure([yarn(0), shape(1, 2, 2)]) fails KnitError.nothing_cast_on(0)
  expect measure([shape(0, 2, 2)]) fails KnitError.no_yarn(0)
  expect measure([shape(0, 200, 2), yarn(1)]) fails KnitError.no_yarn(0)
}

test "a later row needs stitches, and then room, and then a needle of the row before" {
  expect measure(cast_on_and([shape(7, -3, -2)])) fails KnitError.negative_width(7)
  expect measure(cast_on_and([shape(7, -300, 200)])) fails KnitError.negative_width(7)
  expect measure(cast_on_and([shape(7, -300, 300)])) fails KnitError.off_the_bed(7)
  expect measure(cast_on_and([shape(7, -4, 4), shape(9, 2, -6)])) fails KnitError.no_shared_needle(
    7
  )
  expect measure(cast_on_and([shape(7, 4, -4), shape(9, -6, 2)])) fails KnitError.no_shared_needle(
    7
  )
  expect measure(cast_on_and([shape(7, -3, 3), shape(9, 1, -5)])) == (9, 36, -2, 4)
}

test "an instruction that would never be knitted is refused, at the lowest such row" {
  ended = cast_on_and([shape(7, -2, -2)])
  expect measure(ended + [chart(7)]) fails KnitError.never_knitted(7)
  expect measure(ended + [yarn(7)]) fails KnitError.never_knitted(7)
  expect measure(ended + [shape(8, -1, -1)]) fails KnitError.never_knitted(8)
  expect measure(ended + [chart(20), yarn(9), shape(12, 1, 1)]) fails KnitError.never_knitted(9)
  expect measure(ended + [chart(6), yarn(6)]) == (7, 28, -2, 1)
}

test "a missing cast-off comes last" {
  expect measure(cast_on_and([])) fails KnitError.never_cast_off
  expect measure(cast_on_and([shape(65_535, 1, 1), chart(65_535)])) fails KnitError.never_cast_off
  expect measure(cast_on_and([shape(65_535, 1, 99)])) fails KnitError.off_the_bed(65_535)
}

test "each kind has to be in row order" {
  pair = each([chart(4), chart(3)], [yarn(4), yarn(3)], [shape(4, 0, 0), shape(3, 0, 0)])
  expect measure(pair) fails KnitError.out_of_order(3)
}

test "the kinds may be mixed in any way, and a row may have several shapings" {
  mixed = [chart(4), yarn(0), shape(0, 2, 2), shape(0, 1, 1), yarn(4), shape(5, -3, -3)]
  expect measure(mixed) == (5, 30, -3, 2)
}

test "a row has at most one chart and one yarn change" {
  expect measure(cast_on_and([shape(7, -2, -2), chart(4), chart(4)])) fails KnitError.second_chart(
    4
  )
  expect measure([chart(4), yarn(4), chart(4)]) fails KnitError.second_chart(4)
  expect measure([yarn(0), chart(0), yarn(0)]) fails KnitError.second_yarn_change(0)
}

test "of two faults in the order, the first that was written is given" {
  expect measure([chart(9), chart(9), yarn(2), yarn(1)]) fails KnitError.second_chart(9)
  expect measure([chart(4), chart(5), chart(4)]) fails KnitError.out_of_order(4)
}

test "an error in reading comes before an earlier fault in the order" {
  bytes = written_with([yarn(1), yarn(0)], (edit writer, index) => {
    if index == 1 { writer.put(Kind.name.tag, "again") }
  })

  expect plan(first_panel(bytes), 100) fails PatternError.misplaced(60)
}

test "each error's message says what went wrong, and where" {
  expect "{KnitError.out_of_order(7)}"
    == "an instruction for row 7 follows one of its kind for a later row"
  expect "{KnitError.second_chart(7)}" == "row 7 has a second chart"
  expect "{KnitError.second_yarn_change(7)}" == "row 7 has a second yarn change"
  expect "{KnitError.nothing_cast_on(0)}" == "nothing is cast on in row 0"
  expect "{KnitError.no_yarn(0)}" == "row 0 has no yarn"
  expect "{KnitError.negative_width(7)}" == "row 7 has fewer than no stitches"
  expect "{KnitError.off_the_bed(7)}" == "row 7 reaches off the bed"
  expect "{KnitError.no_shared_needle(7)}" == "row 7 shares no needle with the row before"
  expect "{KnitError.never_knitted(7)}" == "an instruction on row 7 would never be knitted"
  expect "{KnitError.never_cast_off}" == "the panel is never cast off"
}
