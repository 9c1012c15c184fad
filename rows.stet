// Gives the rows of a panel that `plan` has accepted. Nothing here can fail.

part of knitting

// One pass of the carriage. It has a stitch on each needle from the first to the last.
pub type Row {
  pub readonly number: Size,
  pub readonly first_needle: Int,
  pub readonly last_needle: Int,
  pub readonly carrier: u8,
  pub readonly yarn: Str,
  chart: Chart?,
  shaped_by: Shapings,
}
  claim if @chart is some(chart) { chart.first_row <= @number }

pub type Rows {
  number: Size = 0,  // This is the next row's.
  count: Size,

  // These are as the row before left them.
  span: Span = Span {},
  carrier: u8 = 0,
  yarn: Str = "",
  chart: Chart? = none,

  shapings: Track,
  yarn_changes: Track,
  charts: Track,
  all: ProofOnly<List<Instruction>>,
}
  claim first_misordered(@all) is none and @number <= @count
  claim stays_within(@all, @count, -max_needles_per_side, max_needles_per_side - 1)
  claim @shapings.is_past(@all, :shaping, @number - 1) and @span.is_row(@all, @number - 1)
  claim @charts.is_past(@all, :chart, @number - 1) and is_chart_on(@chart, @all, @number - 1)
  claim @yarn_changes.is_past(@all, :yarn_change, @number - 1)
  claim if @number == 0 {
    on_row(@all, :yarn_change, 0).size > 0
  } else {
    in_force(@all, :yarn_change, @number - 1) is some(:yarn_change(change))
      and @carrier == change.carrier
      and @yarn == change.yarn
  }

// Whether these are the plan's rows, from this number on.
internal spec fn Rows.are_from(self, plan: Plan, number: Int) -> Bool {
  @all == plan.all() and @count == plan.row_count and @number == number
}

// Returns the rows from row 0 on, to loop over.
pub fn Plan.rows(self) -> Rows {
  claim result.are_from(self, 0)
  claim never allocates
  claim terminates

  proof nothing_is_before_row_0(@all(), :chart)
  Rows {
    count: @row_count,
    shapings: Track(@instructions, :shaping),
    yarn_changes: Track(@instructions, :yarn_change),
    charts: Track(@instructions, :chart),
    all: proof_only(@all()),
  }
}

pub Rows is Iterator {
  fn next(edit self) -> Row? {
    claim @all == old @all and @count == old @count
    claim (result is none) == (old @number == @count)
    claim if result is some(row) {
      row.number == old @number and @number == old @number + 1 and row.follows(@all)
    } else {
      @number == old @number
    }

    claim never allocates
    claim terminates

    number = @number
    if number >= @count { return none }

    proof row_comes_next(@all, :shaping, number)
    proof row_comes_next(@all, :chart, number)
    proof row_comes_next(@all, :yarn_change, number)
    proof a_row_has_at_most_one(@all, :chart, number)
    proof a_row_has_at_most_one(@all, :yarn_change, number)
    shaped_by = Shapings { track: @shapings, row: number }
    @span.shape(edit @shapings, number)
    if @charts.next_on(number) is some(:chart(chart)) { @chart = chart }
    if @yarn_changes.next_on(number) is some(:yarn_change(change)) {
      (@carrier, @yarn) = (change.carrier, change.yarn)
    }

    prove shaped_by.remaining() == on_row(@all, :shaping, number)
    prove @shapings.is_past(@all, :shaping, number) and @span.is_row(@all, number)
    prove @charts.is_past(@all, :chart, number)
    prove is_chart_on(@chart, @all, number)
    prove @yarn_changes.is_past(@all, :yarn_change, number)
    @number += 1
    Row {
      number,
      first_needle: Int(@span.start),
      last_needle: Int(@span.end - 1),
      carrier: @carrier,
      yarn: @yarn,
      chart: @chart,
      shaped_by,
    }
  }
}

// Returns the shapings that took effect just before this row, to loop over.
pub fn Row.shapings(self) -> Shapings {
  claim never allocates

  @shaped_by
}

// Returns none for a needle that's outside the row.
pub inline fn Row.stitch(self, needle: Int) -> Stitch? {
  claim (result is not none) == (@first_needle <= needle <= @last_needle)
  claim if result is some(stitch) {
    if @chart is some(chart) {
      symbol_in(chart, @number, needle) == stitch.symbol
    } else {
      stitch == :knit
    }
  }

  claim never allocates

  if not (@first_needle <= needle <= @last_needle) { return none }
  chart = @chart else return :knit
  chart.stitch((@number - chart.first_row) % chart.height(), needle.floor_mod(chart.width))
}
