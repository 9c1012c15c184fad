import ./knitpack { Cursor }

fn written(instruction: Instruction) -> List<u8> {
  var writer = Writer()
  write_instruction(edit writer, instruction)
  writer.finish()
}

fn expect_layout(instruction: Instruction, kind: Kind, bytes: [u8]) {
  expect written(instruction) == bytes
  expect read_instruction(kind, Cursor(bytes).first() else panic("no item")) == instruction
}

test "each instruction has the layout that was worked out by hand" {
  expect_layout(:chart(Chart(258, 2, ".-o/")), :chart, [
    4, 0, 8, 0, 0, 0, 2, 1, 2, 0, '.', '-', 'o', '/',
  ])
  expect_layout(:yarn_change(YarnChange { row: 3, carrier: 9, yarn: "é" }), :yarn_change, [
    5, 0, 5, 0, 0, 0, 3, 0, 9, 0xc3, 0xa9,
  ])
  expect_layout(:shaping(Shaping { row: 7, left: -2, right: 256, note: "V" }), :shaping, [
    6, 0, 7, 0, 0, 0, 7, 0, 0xfe, 0xff, 0, 1, 'V',
  ])
}

test "a chart gives its stitches by row and column" {
  chart = Chart(0, 3, `.-vo/\`)
  expect chart.height() == 2
  for index, stitch in Stitch.all { expect chart.stitch(index / 3, index % 3) == stitch }
  for (row, column) in [(-1, 0), (0, -1), (2, 0), (0, 3), (Int.max_value(), 1)] {
    expect chart.stitch(row, column) is none
  }
}

test "a chart has whole rows of known stitches" {
  expect Chart(0, 0, "..") fails :not_rectangular
  expect Chart(0, 2, "") fails :not_rectangular
  expect Chart(0, 2, "...") fails :not_rectangular
  expect Chart(0, 2, "..?.") fails :unknown_stitch(2)
  expect Chart(0, 2, ['.', '.' + 128]) fails :unknown_stitch(1)
}

test "a value that doesn't fit its tag is refused" {
  cases: List<(Kind, List<u8>)> = [
    (:chart, [0, 0, 1]),
    (:chart, [0, 0, 0, 0, '.']),
    (:chart, [0, 0, 1, 0, '?']),
    (:yarn_change, [0, 0]),
    (:yarn_change, [0, 0, 1, 0xff]),
    (:shaping, [0, 0, 0, 0, 0]),
    (:shaping, [0, 0, 0, 0, 0, 0, 0xc3]),
  ]

  for (kind, value) in cases {
    var writer = Writer()
    writer.put(kind.tag, value)
    bytes = writer.finish()
    expect read_instruction(kind, try Cursor(bytes).first()) fails :malformed(0)
  }
}
