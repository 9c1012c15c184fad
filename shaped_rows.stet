// Judges and measures a panel's rows for `plan`, from the cast-on to the cast-off.

part of knitting

// The needles from `start` up to but not including `end`. Until a row has been checked, its
// shapings may add up to far more than any bed holds.
data Span { start: i128 = 0, end: i128 = 0 }

type Needle = Int where -max_needles_per_side <= it < max_needles_per_side

// The ends of a row that has stitches and is on the bed.
data Needles { first: Needle, last: Needle } where first <= last

// The measures of the rows below `row_count`.
data Totals { row_count: u16 = 0, stitch_count: Size = 0, outermost: Needles }

// Returns row 0's needles, and moves the track past its shapings.
fn cast_on(
  instructions: Instructions,
  edit shapings: Track,
  needles_per_side: NeedlesPerSide,
) -> Needles fails KnitError {
  spec all = instructions.remaining()

  proved require instructions.is_readable() and first_misordered(all) is none
  proved require shapings.kind == :shaping and shapings.remaining() == of_kind(all, :shaping)
  claim if fails error { refusal(all, needles_per_side) == error }
  claim if succeeds {
    is_knitted(all, needles_per_side, 0)
      and result.is_row(all, 0)
      and shapings.is_past(all, :shaping, 0)
  }

  proof nothing_is_before_row_0(all, :shaping)
  proof row_comes_next(all, :shaping, 0)
  proof row_comes_next(all, :yarn_change, 0)
  proof first_fault_stays(all, needles_per_side, 0, row_limit)

  var span = Span {}
  span.shape(edit shapings, 0)
  has_yarn = Track(instructions, :yarn_change).is_at(0)
  prove span.is_row(all, 0) and has_yarn == (on_row(all, :yarn_change, 0).size > 0)

  if span.end <= span.start { fail :nothing_cast_on(0) }
  if not has_yarn { fail :no_yarn(0) }
  span.on_bed(needles_per_side) else fail :off_the_bed(0)
}

// Returns the totals of the knitted rows, and the cast-off's shapings. A row with no shaping is
// like the one before, and so has no fault of its own. Only the others are visited.
fn walk_to_cast_off(
  first_row: Needles,
  edit shapings: Track,
  needles_per_side: NeedlesPerSide,
  all: ProofOnly<List<Instruction>>,
) -> (Totals, Shapings) fails KnitError {
  proved require first_misordered(all) is none and is_knitted(all, needles_per_side, 0)
  proved require first_row.is_row(all, 0) and shapings.is_past(all, :shaping, 0)
  claim if fails error { refusal(all, needles_per_side) == error }
  claim if succeeds and result is (totals, casting_off) {
    totals.are_right(all, needles_per_side)
      and is_cast_off(all, needles_per_side, totals.row_count)
      and casting_off.remaining() == on_row(all, :shaping, totals.row_count)
  }

  // Row 0 is always knitted, so the outermost needles start as its own.
  var needles = first_row, totals = Totals { outermost: first_row }
  loop {
    invariant totals.are_right(all, needles_per_side)
    invariant is_knitted(all, needles_per_side, totals.row_count)
    invariant needles.is_row(all, totals.row_count)
      and shapings.is_past(all, :shaping, totals.row_count)

    // Each pass uses up a shaping, so the row numbers don't set how many there are.
    decreases shapings.remaining().size

    proof next_shaping_is_reached(all, needles_per_side, totals.row_count)
    some(:shaping(next)) = shapings.upcoming else fail :never_cast_off
    row = next.row
    totals.add_rows(needles, row)

    shaped_by = Shapings { track: shapings, row }
    var span = Span { start: needles.first, end: needles.last + 1 }
    span.shape(edit shapings, row)
    proof row_comes_next(all, :shaping, row)
    proof first_fault_stays(all, needles_per_side, row, row_limit)
    prove shapings.is_past(all, :shaping, row) and span.is_row(all, row)

    if span.end == span.start { return (totals, shaped_by) }
    needles = check_later_row(row, span, needles, needles_per_side)
  }
}

// Returns the needles of a row that's neither row 0 nor the cast-off.
fn check_later_row(
  row: Size,
  span: Span,
  before: Needles,
  needles_per_side: NeedlesPerSide,
) -> Needles fails KnitError {
  require span.end != span.start

  if span.end < span.start { fail :negative_width(row) }
  needles = span.on_bed(needles_per_side) else fail :off_the_bed(row)
  if not needles.overlap(before) { fail :no_shared_needle(row) }
  needles
}

// Counts the rows up to but not including `until`, which are all on these needles.
fn Totals.add_rows(edit self, needles: Needles, until: u16) {
  proved require @row_count < until and @stitch_count <= @row_count * max_width

  @stitch_count += (needles.last - needles.first + 1) * (until - @row_count)
  @outermost = Needles {
    first: min(@outermost.first, needles.first),
    last: max(@outermost.last, needles.last),
  }

  @row_count = until
}

// Moves the edges by the row's shapings, and moves the track past them.
fn Span.shape(edit self, edit shapings: Track, row: Size) {
  proved require shapings.kind == :shaping
  proved require -max_needles_per_side <= @start <= @end <= max_needles_per_side

  spec before = (old shapings).remaining()
  spec run = before[..run_length(before, row)]
  claim @start == old @start - left_gain(run) and @end == old @end + right_gain(run)
  claim shapings.kind == :shaping and shapings.remaining() == before[run.size..]

  spec var done: [Instruction] = []
  while shapings.next_on(row) is some(:shaping(shaping)) {
    invariant shapings.kind == :shaping and before == done + shapings.remaining()
    invariant run.size == done.size + run_length(shapings.remaining(), row)
    invariant @start == old @start - left_gain(done) and @end == old @end + right_gain(done)

    // This is why the sums can't overflow, however many shapings the row has.
    invariant max(@start.abs(), @end.abs()) <= (max_needles_per_side + 1) * (done.size + 1)
    decreases shapings.remaining().size

    spec done += [Instruction.shaping(shaping)]
    @start -= shaping.left
    @end += shaping.right
  }
}

// Returns none if the span reaches off the bed.
fn Span.on_bed(self, needles_per_side: NeedlesPerSide) -> Needles? {
  require @start < @end

  if @start < -needles_per_side or @end > needles_per_side { return none }
  Needles { first: Int(@start), last: Int(@end - 1) }
}

fn Needles.overlap(self, other: Needles) -> Bool { @first <= other.last and other.first <= @last }
