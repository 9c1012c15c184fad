// What a panel's instructions mean, for the claims to compare the code with. None of this is
// compiled, and it calls none of the code that it judges. `all` is a panel's instructions, as
// they were written.

part of knitting

spec fn stated_row(instruction: Instruction) -> Size {
  match instruction {
    :chart(chart) => chart.first_row
    :yarn_change(change) => change.row
    :shaping(shaping) => shaping.row
  }
}

internal spec fn of_kind(all: [Instruction], kind: Kind) -> [Instruction] {
  all.filter(instruction => instruction_tag(instruction) == kind.tag)
}

// The refusal for the first instruction that's out of place among those of its kind.
spec fn first_misordered(all: [Instruction]) -> KnitError? {
  last = all.last() else return none
  earlier = all[..all.size - 1]
  if first_misordered(earlier) is some(error) { return error }

  row = stated_row(last)
  match last {
    :chart(_) if row < last_row(earlier, :chart) => :out_of_order(row)
    :chart(_) if row == last_row(earlier, :chart) => :second_chart(row)
    :yarn_change(_) if row < last_row(earlier, :yarn_change) => :out_of_order(row)
    :yarn_change(_) if row == last_row(earlier, :yarn_change) => :second_yarn_change(row)
    :shaping(_) if row < last_row(earlier, :shaping) => :out_of_order(row)
    else => none
  }
}

spec fn last_row(all: [Instruction], kind: Kind) -> Int {
  if of_kind(all, kind).last() is some(last) { stated_row(last) } else { -1 }
}

spec fn on_row(all: [Instruction], kind: Kind, row: Int) -> [Instruction] {
  of_kind(all, kind).filter(instruction => stated_row(instruction) == row)
}

spec fn up_to_row(all: [Instruction], kind: Kind, row: Int) -> [Instruction] {
  of_kind(all, kind).filter(instruction => stated_row(instruction) <= row)
}

spec fn left_gain(shapings: [Instruction]) -> Int {
  shapings.sum(instruction => if instruction is :shaping(shaping) { Int(shaping.left) } else { 0 })
}

spec fn right_gain(shapings: [Instruction]) -> Int {
  shapings.sum(instruction => if instruction is :shaping(shaping) { Int(shaping.right) } else { 0 })
}

internal spec fn first_needle_of(all: [Instruction], row: Int) -> Int {
  -left_gain(up_to_row(all, :shaping, row))
}

internal spec fn last_needle_of(all: [Instruction], row: Int) -> Int {
  right_gain(up_to_row(all, :shaping, row)) - 1
}

spec fn width_of(all: [Instruction], row: Int) -> Int {
  last_needle_of(all, row) - first_needle_of(all, row) + 1
}

internal spec fn stitches_below(all: [Instruction], limit: Int) -> Int {
  if limit <= 0 { 0 } else { stitches_below(all, limit - 1) + width_of(all, limit - 1) }
}

spec fn is_cast_off_below(all: [Instruction], limit: Int) -> Bool {
  any row in 1..limit { width_of(all, row) == 0 }
}

// Why a panel whose instructions can all be read is refused, or none if it's accepted.
spec fn refusal(all: [Instruction], needles_per_side: Int) -> KnitError? {
  if first_misordered(all) is some(error) { return error }
  if lowest_fault(all, needles_per_side, 65_536) is some(error) { return error }
  if is_cast_off_below(all, 65_536) { none } else { :never_cast_off }
}

// The fault on the lowest row that's below `limit`.
spec fn lowest_fault(all: [Instruction], needles_per_side: Int, limit: Size) -> KnitError? {
  opaque

  if limit == 0 { return none }
  lowest_fault(all, needles_per_side, limit - 1) else fault_on(all, needles_per_side, limit - 1)
}

spec fn fault_on(all: [Instruction], needles_per_side: Int, row: Size) -> KnitError? {
  if is_cast_off_below(all, row) {
    return if all.any(instruction => stated_row(instruction) == row) {
      :never_knitted(row)
    } else {
      none
    }
  }

  (first, last) = (first_needle_of(all, row), last_needle_of(all, row))
  if row == 0 and width_of(all, 0) <= 0 { return :nothing_cast_on(0) }
  if row == 0 and on_row(all, :yarn_change, 0).size == 0 { return :no_yarn(0) }
  if width_of(all, row) < 0 { return :negative_width(row) }
  if width_of(all, row) == 0 {
    is_wasted =
      all.any(instruction => stated_row(instruction) == row and instruction is not :shaping(_))
    return if is_wasted { :never_knitted(row) } else { none }
  }

  if first < -needles_per_side or last > needles_per_side - 1 { return :off_the_bed(row) }
  if row > 0
      and max(first, first_needle_of(all, row - 1)) > min(last, last_needle_of(all, row - 1)) {
    return :no_shared_needle(row)
  }

  none
}

// Whether each row below `limit` has stitches, and none outside these two needles.
spec fn stays_within(all: [Instruction], limit: Int, leftmost: Int, rightmost: Int) -> Bool {
  every row in 0..limit {
    leftmost <= first_needle_of(all, row) <= last_needle_of(all, row) <= rightmost
  }
}

// The chart or yarn change that holds on a row.
spec fn in_force(all: [Instruction], kind: Kind, row: Int) -> Instruction? {
  up_to_row(all, kind, row).last()
}

// The symbol for a needle that's inside the row.
spec fn symbol_at(all: [Instruction], row: Int, needle: Int) -> u8? {
  some(:chart(chart)) = in_force(all, :chart, row) else return '.'
  symbol_in(chart, row, needle)
}

spec fn symbol_in(chart: Chart, row: Int, needle: Int) -> u8? {
  height = chart.symbols.size / chart.width
  if height == 0 { return none }
  line = (row - chart.first_row).floor_mod(height)
  chart.symbols.get(line * chart.width + needle.floor_mod(chart.width))
}

// Whether all that a caller can ask of the row is what the instructions say for its number.
internal spec fn Row.follows(self, all: [Instruction]) -> Bool {
  @first_needle == first_needle_of(all, @number)
    and @last_needle == last_needle_of(all, @number)
    and (in_force(all, :yarn_change, @number) is some(:yarn_change(change))
      and @carrier == change.carrier
      and @yarn == change.yarn)
    and @shapings().remaining() == on_row(all, :shaping, @number)
    and every needle: Int {
      if @stitch(needle) is some(stitch) {
        @first_needle <= needle <= @last_needle and symbol_at(all, @number, needle) == stitch.symbol
      } else {
        not (@first_needle <= needle <= @last_needle)
      }
    }
}
