// Turns a panel's instructions into the rows that a machine knits.

pub module

import ./garment {
  Chart, Instruction, Instructions, Kind, PanelView, PatternError, Shaping, Stitch, instruction_tag,
}
import ./knitpack { ReadError }

part rows, track, knitting_rules, proofs/knitting

must not panic

const row_limit = 0x1_0000  // An instruction's row is a u16.

// A bed with N needles on each side of its center has the needles -N to N-1, from left to right.
pub type NeedlesPerSide = Int where 1 <= it <= 32_767

// A panel that can be knitted from its first row to its last. The cast-off isn't one of its rows.
pub type Plan {
  pub readonly row_count: Size,
  pub readonly stitch_count: Size,
  pub readonly leftmost_needle: Int,
  pub readonly rightmost_needle: Int,
  casting_off: Shapings,
  instructions: Instructions,
}
  claim @instructions.is_readable() and first_misordered(@all()) is none
  claim -32_767 <= @leftmost_needle and @rightmost_needle < 32_767
  claim stays_within(@all(), @row_count, @leftmost_needle, @rightmost_needle)
  claim on_row(@all(), :yarn_change, 0).size > 0

spec fn Plan.all(self) -> [Instruction] { @instructions.remaining() }

// Each case but the last has the row at fault.
pub type KnitError =
  | out_of_order(Size)
  | second_chart(Size)
  | second_yarn_change(Size)
  | nothing_cast_on(Size)
  | no_yarn(Size)
  | negative_width(Size)
  | off_the_bed(Size)
  | no_shared_needle(Size)
  | never_knitted(Size)
  | never_cast_off

KnitError is Shown {
  fn text(self) -> Text {
    match self {
      :out_of_order(row) => "an instruction for row {row} follows one of its kind for a later row"
      :second_chart(row) => "row {row} has a second chart"
      :second_yarn_change(row) => "row {row} has a second yarn change"
      :nothing_cast_on(row) => "nothing is cast on in row {row}"
      :no_yarn(row) => "row {row} has no yarn"
      :negative_width(row) => "row {row} has fewer than no stitches"
      :off_the_bed(row) => "row {row} reaches off the bed"
      :no_shared_needle(row) => "row {row} shares no needle with the row before"
      :never_knitted(row) => "an instruction on row {row} would never be knitted"
      :never_cast_off => "the panel is never cast off"
    }
  }
}

// The needles from `start` up to but not including `end`. Until a row has been checked, its
// shapings may add up to far more than any bed holds.
data Span { start: i128 = 0, end: i128 = 0 }

// Checks the whole panel against the bed, so that none of its rows can fail later.
pub fn plan(panel: PanelView, needles_per_side: NeedlesPerSide) -> Plan
    fails ReadError | PatternError | KnitError {
  spec reader = panel.instructions()
  spec all = reader.remaining()

  claim succeeds == (reader.is_readable() and refusal(all, needles_per_side) is none)
  claim if fails ReadError(error) { reader.reaches_end() fails ReadError(error) }
  claim if fails PatternError(error) { reader.reaches_end() fails PatternError(error) }
  claim if fails KnitError(error) {
    reader.is_readable() and refusal(all, needles_per_side) == error
  }

  // The rows are this panel's, up to its cast-off.
  claim if succeeds {
    result.all() == all
      and 1 <= result.row_count <= 65_535
      and width_of(all, result.row_count) == 0
      and result.stitch_count == stitches_below(all, result.row_count)
      and result.casting_off.remaining() == on_row(all, :shaping, result.row_count)
  }

  // The outermost needles are on the bed, and some row uses each.
  claim if succeeds {
    -needles_per_side <= result.leftmost_needle
      and result.rightmost_needle < needles_per_side
      and (any row in 0..result.row_count { first_needle_of(all, row) == result.leftmost_needle })
      and (any row in 0..result.row_count { last_needle_of(all, row) == result.rightmost_needle })
  }

  claim never allocates
  claim terminates

  instructions = panel.instructions()
  check_order(instructions)

  has_yarn = Track(instructions, :yarn_change).is_at(0)
  var shapings = Track(instructions, :shaping), span = Span {}
  var stitch_count: Size = 0, leftmost_needle = Int.max_value(), rightmost_needle = Int.min_value()
  proof nothing_is_before_row_0(all, :shaping)
  proof row_comes_next(all, :yarn_change, 0)
  prove has_yarn == (on_row(all, :yarn_change, 0).size > 0)

  // Only row 0 and the rows that have shapings are visited.
  var row: Size = 0
  loop {
    invariant row < row_limit and (row == 0 or shapings.is_at(row))
    invariant shapings.is_past(all, :shaping, row - 1) and span.is_row(all, row - 1)
    invariant lowest_fault(all, needles_per_side, row) is none and not is_cast_off_below(all, row)
    invariant stitch_count == stitches_below(all, row) and stitch_count <= row * 65_534
    invariant stays_within(all, row, leftmost_needle, rightmost_needle)
    invariant if row == 0 {
      leftmost_needle == Int.max_value() and rightmost_needle == Int.min_value()
    } else {
      has_yarn
        and span.start < span.end
        and (any below in 0..row { first_needle_of(all, below) == leftmost_needle })
        and (any below in 0..row { last_needle_of(all, below) == rightmost_needle })
    }

    // Each pass after the first uses up a shaping, so the row numbers don't set how many there are.
    decreases shapings.remaining().size + if row == 0 { 1 } else { 0 }

    proof row_comes_next(all, :shaping, row)
    proof first_fault_stays(all, needles_per_side, row, row_limit)
    (before, casting_off) = (span, Shapings { track: shapings, row })
    span.shape(edit shapings, row)
    prove shapings.is_past(all, :shaping, row) and span.is_row(all, row)

    if row == 0 and span.end <= span.start { fail KnitError.nothing_cast_on(row) }
    if row == 0 and not has_yarn { fail KnitError.no_yarn(row) }
    if span.end < span.start { fail KnitError.negative_width(row) }
    if span.end == span.start {
      unknitted = lowest_unknitted_row(instructions, row)
      proof ends_at_cast_off(all, needles_per_side, row, unknitted)
      if unknitted is some(later) { fail KnitError.never_knitted(later) }
      return Plan {
        row_count: row,
        stitch_count,
        leftmost_needle,
        rightmost_needle,
        casting_off,
        instructions,
      }
    }

    if not span.is_on_bed(needles_per_side) { fail KnitError.off_the_bed(row) }
    if row > 0 and not span.overlaps(before) { fail KnitError.no_shared_needle(row) }

    // Each row is like this one until the next shaping, and so has no fault of its own.
    spec alike_until = if shapings.upcoming is some(next) { stated_row(next) } else { row_limit }
    proof no_shaping_comes_sooner(all, row, alike_until)
    proof unshaped_rows_are_alike(all, needles_per_side, row, alike_until)
    some(:shaping(next)) = shapings.upcoming else fail KnitError.never_cast_off

    stitch_count += Size(span.end - span.start) * (next.row - row)
    leftmost_needle = min(leftmost_needle, Int(span.start))
    rightmost_needle = max(rightmost_needle, Int(span.end - 1))
    row = next.row
  }
}

// Returns the shapings of the row that ends the panel, to loop over.
pub fn Plan.cast_off(self) -> Shapings {
  claim identical(result, @casting_off)
  claim never allocates

  @casting_off
}

// Moves the edges by the row's shapings, and moves the track past them.
fn Span.shape(edit self, edit shapings: Track, row: Size) {
  proved require shapings.kind == :shaping
  proved require -32_767 <= @start <= @end <= 32_767

  spec before = (old shapings).remaining()
  spec run = before[..run_length(before, row)]
  claim @start == old @start - left_gain(run) and @end == old @end + right_gain(run)
  claim shapings.kind == :shaping and shapings.remaining() == before[run.size..]

  spec var done: [Instruction] = []
  while shapings.next_on(row) is some(:shaping(shaping)) {
    invariant shapings.kind == :shaping and before == done + shapings.remaining()
    invariant run.size == done.size + run_length(shapings.remaining(), row)
    invariant @start == old @start - left_gain(done) and @end == old @end + right_gain(done)

    // This is why the sums can't overflow, however many shapings the row has.
    invariant max(@start.abs(), @end.abs()) <= 32_768 * (done.size + 1)
    decreases shapings.remaining().size

    spec done += [Instruction.shaping(shaping)]
    @start -= shaping.left
    @end += shaping.right
  }
}

fn Span.is_on_bed(self, needles_per_side: NeedlesPerSide) -> Bool {
  -needles_per_side <= @start and @end <= needles_per_side
}

fn Span.overlaps(self, other: Span) -> Bool { @start < other.end and other.start < @end }

// Fails unless every instruction can be read, and each kind is in row order.
fn check_order(instructions: Instructions) fails ReadError | PatternError | KnitError {
  spec all = instructions.remaining()

  claim succeeds == (instructions.is_readable() and first_misordered(all) is none)
  claim if fails ReadError(error) { instructions.reaches_end() fails ReadError(error) }
  claim if fails PatternError(error) { instructions.reaches_end() fails PatternError(error) }
  claim if fails KnitError(error) {
    instructions.is_readable() and first_misordered(all) == error
  }

  var chart_row = -1, yarn_row = -1, shaping_row = -1

  // A fault is kept until the end, since an error in reading comes first wherever it is.
  var fault: KnitError? = none
  spec var done: [Instruction] = []
  for instruction in copy instructions {
    invariant if instructions.reaches_end() fails error {
      _rest.reaches_end() fails error
    } else {
      _rest.is_readable()
    }

    invariant all == done + _rest.remaining() and fault == first_misordered(done)
    invariant chart_row == last_row(done, :chart) and yarn_row == last_row(done, :yarn_change)
    invariant shaping_row == last_row(done, :shaping)

    spec done += [instruction]
    row = row_of(instruction)
    previous = match instruction {
      :chart(_) => replace(edit chart_row, row)
      :yarn_change(_) => replace(edit yarn_row, row)
      :shaping(_) => replace(edit shaping_row, row)
    }

    if fault is none { fault = order_fault(instruction, previous) }
  }

  if fault is some(error) { fail error }
}

// `previous` is the row of the previous instruction of this kind, or -1 if there's none.
fn order_fault(instruction: Instruction, previous: Int) -> KnitError? {
  row = row_of(instruction)
  if row < previous { return :out_of_order(row) }
  if row > previous { return none }
  match instruction {
    :chart(_) => :second_chart(row)
    :yarn_change(_) => :second_yarn_change(row)
    :shaping(_) => none
  }
}

// Returns the lowest row that has an instruction which the cast-off leaves unknitted.
fn lowest_unknitted_row(instructions: Instructions, cast_off: Size) -> Size? {
  proved require instructions.is_readable()
  claim is_lowest_unknitted(instructions.remaining(), cast_off, result)

  var rest = instructions, lowest: Size? = none
  spec var done: [Instruction] = []
  while next_checked(edit rest) is some(instruction) {
    invariant rest.is_readable() and instructions.remaining() == done + rest.remaining()
    invariant is_lowest_unknitted(done, cast_off, lowest)
    decreases rest.remaining().size

    spec done += [instruction]
    row = row_of(instruction)
    if row > cast_off or (row == cast_off and instruction is not :shaping(_)) {
      lowest = min(row, lowest else row)
    }
  }

  lowest
}
