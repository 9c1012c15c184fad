// What a panel's instructions mean, for the claims to compare the code with. None of this is
// compiled, and it calls none of the code that it judges. `all` is a panel's instructions, as
// they were written.

part of knitting

spec fn stated_row(instruction: Instruction) -> Size {
  match instruction {
    :chart(chart) => chart.first_row
    :yarn_change(change) => change.row
    :shaping(shaping) => shaping.row
  }
}

spec fn of_kind(all: [Instruction], kind: Kind) -> [Instruction] {
  all.filter(instruction => instruction_tag(instruction) == kind.tag)
}

// The refusal for the first instruction that's out of place among those of its kind.
spec fn first_misordered(all: [Instruction]) -> KnitError? {
  last = all.last() else return none
  earlier = all[..all.size - 1]
  if first_misordered(earlier) is some(error) { return error }

  row = stated_row(last)
  match last {
    :chart(_) if row < last_row(earlier, :chart) => :out_of_order(row)
    :chart(_) if row == last_row(earlier, :chart) => :second_chart(row)
    :yarn_change(_) if row < last_row(earlier, :yarn_change) => :out_of_order(row)
    :yarn_change(_) if row == last_row(earlier, :yarn_change) => :second_yarn_change(row)
    :shaping(_) if row < last_row(earlier, :shaping) => :out_of_order(row)
    else => none
  }
}

spec fn last_row(all: [Instruction], kind: Kind) -> Int {
  if of_kind(all, kind).last() is some(last) { stated_row(last) } else { -1 }
}
