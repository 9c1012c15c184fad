import ./tests/panels { chart, first_panel, shape, written, written_with, yarn }

fn check(instructions: [Instruction]) {
  bytes = written(instructions)
  check_order(first_panel(bytes).instructions())
}

test "the kinds may be mixed in any way, and a row may have several shapings" {
  expect check([
    chart(9),
    yarn(0),
    shape(0, 2, 2),
    shape(0, 1, 1),
    yarn(9),
    shape(5, 0, 0),
  ]) succeeds
}

test "each kind has to be in row order" {
  pair = each([chart(4), chart(3)], [yarn(4), yarn(3)], [shape(4, 0, 0), shape(3, 0, 0)])
  expect check(pair) fails KnitError.out_of_order(3)
}

test "a row has at most one chart and one yarn change" {
  expect check([chart(4), yarn(4), chart(4)]) fails KnitError.second_chart(4)
  expect check([yarn(0), chart(0), yarn(0)]) fails KnitError.second_yarn_change(0)
}

test "of two faults in the order, the first that was written is given" {
  expect check([chart(9), chart(9), yarn(2), yarn(1)]) fails KnitError.second_chart(9)
  expect check([chart(4), chart(5), chart(4)]) fails KnitError.out_of_order(4)
}

test "an error in reading comes before an earlier fault in the order" {
  bytes = written_with([yarn(1), yarn(0)], (edit writer, index) => {
    if index == 1 { writer.put(Kind.name.tag, "again") }
  })

  expect check_order(first_panel(bytes).instructions()) fails PatternError.misplaced(60)
}

test "each error's message says what went wrong, and where" {
  expect "{KnitError.out_of_order(7)}"
    == "an instruction for row 7 follows one of its kind for a later row"
  expect "{KnitError.second_chart(7)}" == "row 7 has a second chart"
  expect "{KnitError.second_yarn_change(7)}" == "row 7 has a second yarn change"
}
