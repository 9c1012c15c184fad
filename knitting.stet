// Turns a panel's instructions into the rows that a machine knits.

pub module

import ./garment {
  Chart, Instruction, Instructions, Kind, PanelView, PatternError, Shaping, Stitch, instruction_tag,
}
import ./knitpack { ReadError }

part shaped_rows, rows, track, knitting_rules, proofs/knitting

must not panic

const row_limit = 0x1_0000  // An instruction's row is a u16.

// This is the most that a shaping, whose gains are i16s, can add to one edge.
const max_needles_per_side = 32_767
const max_width = 2 * max_needles_per_side

// A bed with N needles on each side of its center has the needles -N to N-1, from left to right.
pub type NeedlesPerSide = Int where 1 <= it <= max_needles_per_side

// A panel that can be knitted from its first row to its last. The cast-off isn't one of its rows.
pub type Plan {
  pub readonly row_count: Size,
  pub readonly stitch_count: Size,
  pub readonly leftmost_needle: Int,
  pub readonly rightmost_needle: Int,
  casting_off: Shapings,
  instructions: Instructions,
}
  claim @instructions.is_readable() and first_misordered(@all()) is none
  claim -max_needles_per_side <= @leftmost_needle and @rightmost_needle < max_needles_per_side
  claim stays_within(@all(), @row_count, @leftmost_needle, @rightmost_needle)
  claim on_row(@all(), :yarn_change, 0).size > 0

spec fn Plan.all(self) -> [Instruction] { @instructions.remaining() }

// Each case but the last has the row at fault.
pub type KnitError =
  | out_of_order(Size)
  | second_chart(Size)
  | second_yarn_change(Size)
  | nothing_cast_on(Size)
  | no_yarn(Size)
  | negative_width(Size)
  | off_the_bed(Size)
  | no_shared_needle(Size)
  | never_knitted(Size)
  | never_cast_off

KnitError is Shown {
  fn text(self) -> Text {
    match self {
      :out_of_order(row) => "an instruction for row {row} follows one of its kind for a later row"
      :second_chart(row) => "row {row} has a second chart"
      :second_yarn_change(row) => "row {row} has a second yarn change"
      :nothing_cast_on(row) => "nothing is cast on in row {row}"
      :no_yarn(row) => "row {row} has no yarn"
      :negative_width(row) => "row {row} has fewer than no stitches"
      :off_the_bed(row) => "row {row} reaches off the bed"
      :no_shared_needle(row) => "row {row} shares no needle with the row before"
      :never_knitted(row) => "an instruction on row {row} would never be knitted"
      :never_cast_off => "the panel is never cast off"
    }
  }
}

// Checks the whole panel against the bed, so that none of its rows can fail later. Each step's
// refusals come before the next one's.
pub fn plan(panel: PanelView, needles_per_side: NeedlesPerSide) -> Plan
    fails ReadError | PatternError | KnitError {
  spec reader = panel.instructions()
  spec all = reader.remaining()

  claim succeeds == (reader.is_readable() and refusal(all, needles_per_side) is none)
  claim if fails ReadError(error) { reader.reaches_end() fails ReadError(error) }
  claim if fails PatternError(error) { reader.reaches_end() fails PatternError(error) }
  claim if fails KnitError(error) {
    reader.is_readable() and refusal(all, needles_per_side) == error
  }

  // The rows are this panel's, up to its cast-off.
  claim if succeeds {
    result.all() == all
      and 1 <= result.row_count <= 65_535
      and width_of(all, result.row_count) == 0
      and result.stitch_count == stitches_below(all, result.row_count)
      and result.casting_off.remaining() == on_row(all, :shaping, result.row_count)
  }

  // The outermost needles are on the bed, and some row uses each.
  claim if succeeds {
    -needles_per_side <= result.leftmost_needle
      and result.rightmost_needle < needles_per_side
      and (any row in 0..result.row_count { first_needle_of(all, row) == result.leftmost_needle })
      and (any row in 0..result.row_count { last_needle_of(all, row) == result.rightmost_needle })
  }

  claim never allocates
  claim terminates

  instructions = panel.instructions()
  earliest_cast_off = check_order(instructions)

  var shapings = Track(instructions, :shaping)
  first_row = cast_on(instructions, edit shapings, needles_per_side)
  (totals, casting_off) =
    walk_to_cast_off(first_row, edit shapings, needles_per_side, proof_only(all))

  is_too_early = totals.row_count < earliest_cast_off
  unknitted = if is_too_early { lowest_unknitted_row(instructions, totals.row_count) } else { none }
  proof ends_at_cast_off(all, needles_per_side, totals.row_count, unknitted)
  if unknitted is some(row) { fail KnitError.never_knitted(row) }

  Plan {
    row_count: totals.row_count,
    stitch_count: totals.stitch_count,
    leftmost_needle: totals.outermost.first,
    rightmost_needle: totals.outermost.last,
    casting_off,
    instructions,
  }
}

// Returns the shapings of the row that ends the panel, to loop over.
pub fn Plan.cast_off(self) -> Shapings {
  claim identical(result, @casting_off)
  claim never allocates

  @casting_off
}

// Fails unless every instruction can be read, and each kind is in row order. Returns the lowest row
// on which a cast-off would leave no instruction unknitted.
fn check_order(instructions: Instructions) -> Int fails ReadError | PatternError | KnitError {
  spec all = instructions.remaining()

  claim succeeds == (instructions.is_readable() and first_misordered(all) is none)
  claim if fails ReadError(error) { instructions.reaches_end() fails ReadError(error) }
  claim if fails PatternError(error) { instructions.reaches_end() fails PatternError(error) }
  claim if fails KnitError(error) {
    instructions.is_readable() and first_misordered(all) == error
  }

  claim if succeeds {
    every instruction in all { not is_unknitted(instruction, result) }
  }

  var chart_row = -1, yarn_row = -1, shaping_row = -1

  // A fault is kept until the end, since an error in reading comes first wherever it is.
  var fault: KnitError? = none
  spec var done: [Instruction] = []
  for instruction in copy instructions {
    invariant if instructions.reaches_end() fails error {
      _rest.reaches_end() fails error
    } else {
      _rest.is_readable()
    }

    invariant all == done + _rest.remaining() and fault == first_misordered(done)
    invariant chart_row == last_row(done, :chart) and yarn_row == last_row(done, :yarn_change)
    invariant shaping_row == last_row(done, :shaping)
    invariant if fault is none {
      every earlier in done {
        not is_unknitted(earlier, max(max(chart_row, yarn_row) + 1, shaping_row))
      }
    }

    spec done += [instruction]
    row = row_of(instruction)
    previous = match instruction {
      :chart(_) => replace(edit chart_row, row)
      :yarn_change(_) => replace(edit yarn_row, row)
      :shaping(_) => replace(edit shaping_row, row)
    }

    if fault is none { fault = order_fault(instruction, previous) }
  }

  if fault is some(error) { fail error }
  max(max(chart_row, yarn_row) + 1, shaping_row)
}

// `previous` is the row of the previous instruction of this kind, or -1 if there's none.
fn order_fault(instruction: Instruction, previous: Int) -> KnitError? {
  row = row_of(instruction)
  if row < previous { return :out_of_order(row) }
  if row > previous { return none }
  match instruction {
    :chart(_) => :second_chart(row)
    :yarn_change(_) => :second_yarn_change(row)
    :shaping(_) => none
  }
}

// Returns the lowest row that has an instruction which the cast-off leaves unknitted.
fn lowest_unknitted_row(instructions: Instructions, cast_off: Size) -> Size? {
  proved require instructions.is_readable()
  claim is_lowest_unknitted(instructions.remaining(), cast_off, result)

  var rest = instructions, lowest: Size? = none
  spec var done: [Instruction] = []
  while next_checked(edit rest) is some(instruction) {
    invariant rest.is_readable() and instructions.remaining() == done + rest.remaining()
    invariant is_lowest_unknitted(done, cast_off, lowest)
    decreases rest.remaining().size

    spec done += [instruction]
    row = row_of(instruction)
    if row > cast_off or (row == cast_off and instruction is not :shaping(_)) {
      lowest = min(row, lowest else row)
    }
  }

  lowest
}
