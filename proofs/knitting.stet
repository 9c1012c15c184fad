// Why a track that only moves forward meets each instruction on its own row.

part of knitting

// Whether the rows never go down, and only shapings share one.
spec fn is_in_order(instructions: [Instruction]) -> Bool {
  every i in 0..instructions.size {
    every j in i + 1..instructions.size {
      stated_row(instructions[i]) < stated_row(instructions[j])
        or (stated_row(instructions[i]) == stated_row(instructions[j])
          and instructions[j] is :shaping(_))
    }
  }
}

proof fn each_kind_is_in_order(all: [Instruction], kind: Kind) {
  require first_misordered(all) is none
  claim is_in_order(of_kind(all, kind))

  if all.last() is some(last) {
    earlier = all[..all.size - 1]
    each_kind_is_in_order(earlier, kind)
  }
}

spec fn after_row(all: [Instruction], kind: Kind, row: Int) -> [Instruction] {
  of_kind(all, kind).filter(instruction => stated_row(instruction) > row)
}

// How many of the instructions at the front are on this row.
spec fn run_length(instructions: [Instruction], row: Int) -> Int {
  claim 0 <= result <= instructions.size

  first = instructions.first() else return 0
  if stated_row(first) == row { 1 + run_length(instructions[1..], row) } else { 0 }
}

proof fn ordered_rows_split(xs: [Instruction], row: Int) {
  require is_in_order(xs)

  spec on = xs.filter(instruction => stated_row(instruction) == row)
  claim xs.filter(instruction => stated_row(instruction) > row - 1)
    == on + xs.filter(instruction => stated_row(instruction) > row)
  claim xs.filter(instruction => stated_row(instruction) <= row)
    == xs.filter(instruction => stated_row(instruction) <= row - 1) + on

  if xs.size > 0 { ordered_rows_split(xs[1..], row) }
}

proof fn run_is_whole(run: [Instruction], later: [Instruction], row: Int) {
  require every instruction in run { stated_row(instruction) == row }
  require every instruction in later { stated_row(instruction) > row }
  claim run_length(run + later, row) == run.size

  if run.size > 0 { run_is_whole(run[1..], later, row) }
}

// What's left of a kind after one row begins with all that it has on the next.
proof fn row_comes_next(all: [Instruction], kind: Kind, row: Int) {
  require first_misordered(all) is none
  claim after_row(all, kind, row - 1) == on_row(all, kind, row) + after_row(all, kind, row)
  claim up_to_row(all, kind, row) == up_to_row(all, kind, row - 1) + on_row(all, kind, row)
  claim run_length(after_row(all, kind, row - 1), row) == on_row(all, kind, row).size

  each_kind_is_in_order(all, kind)
  ordered_rows_split(of_kind(all, kind), row)
  run_is_whole(on_row(all, kind, row), after_row(all, kind, row), row)
}

// Whether the track has passed all of its kind up to this row, and nothing else.
spec fn Track.is_past(self, all: [Instruction], kind: Kind, row: Int) -> Bool {
  @kind == kind and @remaining() == after_row(all, kind, row)
}

spec fn Span.is_row(self, all: [Instruction], row: Int) -> Bool {
  @start == first_needle_of(all, row) and @end == last_needle_of(all, row) + 1
}

spec fn Needles.is_row(self, all: [Instruction], row: Int) -> Bool {
  @first == first_needle_of(all, row) and @last == last_needle_of(all, row)
}

proof fn nothing_is_before_row_0(all: [Instruction], kind: Kind) {
  claim after_row(all, kind, -1) == of_kind(all, kind) and up_to_row(all, kind, -1) == []
}

proof fn first_fault_stays(all: [Instruction], bed: Int, row: Size, limit: Size) {
  require row < limit, lowest_fault(all, bed, row) is none
  claim if fault_on(all, bed, row) is some(error) { lowest_fault(all, bed, limit) == error }

  if row < limit - 1 { first_fault_stays(all, bed, row, limit - 1) }
}

proof fn good_rows_add_no_fault(all: [Instruction], bed: Int, from: Size, limit: Size) {
  require from <= limit, lowest_fault(all, bed, from) is none
  require every row in from..limit { fault_on(all, bed, row) is none }
  claim lowest_fault(all, bed, limit) is none

  if from < limit { good_rows_add_no_fault(all, bed, from, limit - 1) }
}

// Whether no shaping is on a row between these two.
spec fn is_unshaped_between(all: [Instruction], row: Int, limit: Int) -> Bool {
  every shaping in of_kind(all, :shaping) { not (row < stated_row(shaping) < limit) }
}

proof fn no_shaping_comes_sooner(all: [Instruction], row: Size, next_row: Size) {
  require first_misordered(all) is none, row < 65_536
  require next_row
    == if after_row(all, :shaping, row).first() is some(next) { stated_row(next) } else { 65_536 }
  claim row < next_row and is_unshaped_between(all, row, next_row)

  each_kind_is_in_order(all, :shaping)
}

proof fn needles_stay(all: [Instruction], row: Int, later: Int) {
  require row <= later, is_unshaped_between(all, row, later + 1)
  claim up_to_row(all, :shaping, later) == up_to_row(all, :shaping, row)
  claim after_row(all, :shaping, later) == after_row(all, :shaping, row)
}

// Whether the rows below this one are all knitted, with no fault.
spec fn is_reached(all: [Instruction], bed: Int, row: Size) -> Bool {
  lowest_fault(all, bed, row) is none and not is_cast_off_below(all, row)
}

spec fn is_knitted(all: [Instruction], bed: Int, row: Size) -> Bool {
  row < 65_536
    and is_reached(all, bed, row)
    and fault_on(all, bed, row) is none
    and width_of(all, row) > 0
}

spec fn is_cast_off(all: [Instruction], bed: Int, row: Size) -> Bool {
  1 <= row < 65_536 and is_reached(all, bed, row) and width_of(all, row) == 0
}

// Whether each row from this one up to `limit` is the same, and adds no shaping.
spec fn is_repeated(all: [Instruction], row: Int, limit: Int) -> Bool {
  stitches_below(all, limit) == stitches_below(all, row) + width_of(all, row) * (limit - row)
    and after_row(all, :shaping, limit - 1) == after_row(all, :shaping, row)
    and every later in row..limit {
      first_needle_of(all, later) == first_needle_of(all, row)
        and last_needle_of(all, later) == last_needle_of(all, row)
    }
}

// A good row is repeated until the next shaping, so `plan` needn't visit the rows between.
proof fn unshaped_rows_are_alike(all: [Instruction], bed: Int, row: Size, limit: Size) {
  require row < limit, is_unshaped_between(all, row, limit), is_knitted(all, bed, row)
  claim is_reached(all, bed, limit)
  claim is_repeated(all, row, limit)

  if row < limit - 1 {
    unshaped_rows_are_alike(all, bed, row, limit - 1)
    needles_stay(all, row, limit - 1)
  }
}

// Row 0's needles are in the totals even before that row is counted.
spec fn Totals.are_right(self, all: [Instruction], bed: Int) -> Bool {
  @stitch_count == stitches_below(all, @row_count)
    and @stitch_count <= @row_count * max_width
    and stays_within(all, @row_count, @outermost.first, @outermost.last)
    and -bed <= @outermost.first
    and @outermost.last < bed
    and (any row in 0..max(@row_count, 1) { first_needle_of(all, row) == @outermost.first })
    and (any row in 0..max(@row_count, 1) { last_needle_of(all, row) == @outermost.last })
}

// A knitted row is repeated with no fault until the next shaping, or to the end if there's none.
proof fn next_shaping_is_reached(all: [Instruction], bed: Int, row: Size) {
  require first_misordered(all) is none, is_knitted(all, bed, row)

  spec until = if after_row(all, :shaping, row).first() is some(next) {
    stated_row(next)
  } else {
    65_536
  }

  claim row < until and is_reached(all, bed, until)
  claim is_repeated(all, row, until)

  no_shaping_comes_sooner(all, row, until)
  unshaped_rows_are_alike(all, bed, row, until)
}

spec fn is_unknitted(instruction: Instruction, cast_off: Int) -> Bool {
  stated_row(instruction) > cast_off
    or (stated_row(instruction) == cast_off and instruction is not :shaping(_))
}

// Whether `lowest` is the lowest row with an instruction that the cast-off leaves unknitted.
spec fn is_lowest_unknitted(all: [Instruction], cast_off: Int, lowest: Size?) -> Bool {
  if lowest is some(row) {
    (any instruction in all {
      is_unknitted(instruction, cast_off) and stated_row(instruction) == row
    })
      and every instruction in all {
        if is_unknitted(instruction, cast_off) { row <= stated_row(instruction) }
      }
  } else {
    every instruction in all { not is_unknitted(instruction, cast_off) }
  }
}

// From the cast-off on, the only fault is an instruction that would never be knitted.
proof fn ends_at_cast_off(all: [Instruction], bed: Int, cast_off: Size, lowest: Size?) {
  require 1 <= cast_off < 65_536, width_of(all, cast_off) == 0, not is_cast_off_below(all, cast_off)
  require lowest_fault(all, bed, cast_off) is none, is_lowest_unknitted(all, cast_off, lowest)
  claim lowest_fault(all, bed, 65_536)
    == if lowest is some(row) { some(KnitError.never_knitted(row)) } else { none }

  good_rows_add_no_fault(all, bed, cast_off, lowest else 65_536)
  if lowest is some(row) { first_fault_stays(all, bed, row, 65_536) }
}

// Whether this is the chart that holds on the row.
spec fn is_chart_on(chart: Chart?, all: [Instruction], row: Int) -> Bool {
  if chart is some(held) {
    in_force(all, :chart, row) == Instruction.chart(held) and held.first_row <= row
  } else {
    in_force(all, :chart, row) is none
  }
}

proof fn a_row_has_at_most_one(all: [Instruction], kind: Kind, row: Int) {
  require first_misordered(all) is none, kind != :shaping
  claim on_row(all, kind, row).size <= 1

  each_kind_is_in_order(all, kind)
  ordered_row_has_one(of_kind(all, kind), row)
}

proof fn ordered_row_has_one(xs: [Instruction], row: Int) {
  require is_in_order(xs), every instruction in xs { instruction is not :shaping(_) }
  claim xs.filter(instruction => stated_row(instruction) == row).size <= 1

  if xs.size > 0 { ordered_row_has_one(xs[1..], row) }
}

proof fn no_row_has_a_fault(all: [Instruction], bed: Int, row: Size, limit: Size) {
  require row < limit, lowest_fault(all, bed, limit) is none
  claim fault_on(all, bed, row) is none

  if row < limit - 1 { no_row_has_a_fault(all, bed, row, limit - 1) }
}

internal proof fn accepted_rows_overlap(all: [Instruction], bed: Int, row_count: Size, row: Size) {
  require refusal(all, bed) is none,
    stays_within(all, row_count, -bed, bed - 1),
    0 < row < row_count <= 65_535
  claim max(first_needle_of(all, row), first_needle_of(all, row - 1))
    <= min(last_needle_of(all, row), last_needle_of(all, row - 1))

  no_row_has_a_fault(all, bed, row, 65_536)
}
