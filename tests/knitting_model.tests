// Compares the rows and refusals with a plain version, which looks at every instruction for each
// row.
import random { Rng }
import knitpack/garment { Chart, Instruction, Shaping, Stitch, YarnChange }
import knitpack/knitting { KnitError, NeedlesPerSide }
import ./helpers/panels { chart, first_panel, shape, swatch_bytes_with, yarn }

const last_row = 12  // No panel here has an instruction above this row.

fn kind_and_row(instruction: Instruction) -> (Str, Size) {
  match instruction {
    :chart(found) => ("chart", found.first_row)
    :yarn_change(change) => ("yarn", change.row)
    :shaping(shaping) => ("shaping", shaping.row)
  }
}

fn shapings_in(all: [Instruction]) -> List<Shaping> {
  all.filter_map(instruction => if instruction is :shaping(shaping) { shaping } else { none })
}

fn plain_yarn(all: [Instruction], row: Int) -> YarnChange? {
  var latest: YarnChange? = none
  for instruction in all {
    if instruction is :yarn_change(change) and change.row <= row { latest = change }
  }

  latest
}

// Returns the first and the last needle.
fn plain_needles(all: [Instruction], row: Int) -> (Int, Int) {
  so_far = shapings_in(all).filter(shaping => shaping.row <= row)
  (-so_far.sum(shaping => Int(shaping.left)), so_far.sum(shaping => Int(shaping.right)) - 1)
}

fn plain_stitch(all: [Instruction], row: Int, needle: Int) -> Stitch? {
  (first, last) = plain_needles(all, row)
  if needle < first or needle > last { return none }

  var latest: Chart? = none
  for instruction in all {
    if instruction is :chart(found) and found.first_row <= row { latest = found }
  }

  found = latest else return :knit
  lines = found.symbols.chunks(found.width).list()
  symbol = lines[(row - found.first_row) % lines.size][(needle + 100 * found.width) % found.width]
  Stitch.all.first_where(stitch => stitch.symbol == symbol)
}

// Returns the cast-off's row.
fn plain_check(all: [Instruction], bed: Int) -> Size fails KnitError {
  places = all.map(kind_and_row)
  for index, (kind, row) in places {
    previous = places[..index].last_where(place => place.0 == kind) else continue
    if row < previous.1 { fail :out_of_order(row) }
    if row == previous.1 and kind == "chart" { fail :second_chart(row) }
    if row == previous.1 and kind == "yarn" { fail :second_yarn_change(row) }
  }

  var cast_off: Size? = none
  for row in 0..=last_row {
    if cast_off is not none {
      if places.any(place => place.1 == row) { fail :never_knitted(row) }
      continue
    }

    (first, last) = plain_needles(all, row)
    if row == 0 and last < first { fail :nothing_cast_on(0) }
    if row == 0 and plain_yarn(all, 0) is none { fail :no_yarn(0) }
    if last - first + 1 < 0 { fail :negative_width(row) }
    if last < first {
      if places.has(("chart", row)) or places.has(("yarn", row)) { fail :never_knitted(row) }
      cast_off = row
      continue
    }

    if first < -bed or last > bed - 1 { fail :off_the_bed(row) }
    (first_before, last_before) = plain_needles(all, row - 1)
    if row > 0 and max(first, first_before) > min(last, last_before) { fail :no_shared_needle(row) }
  }

  cast_off else fail :never_cast_off
}

fn expect_same_rows(all: [Instruction], bed: NeedlesPerSide) {
  bytes = swatch_bytes_with(all, (edit writer, index) => {
    if index % 3 == 0 { writer.put(7, [0; 6]) }
  })

  row_count = plain_check(all, bed) catch KnitError(error) {
    _ = knitting.plan(first_panel(bytes), bed) catch KnitError(found) {
      expect found == error
      return
    }

    panic("the panel should be refused, as {error}")
  }

  plan = knitting.plan(first_panel(bytes), bed)
  rows = plan.rows().list()
  expect plan.row_count == row_count and rows.size == row_count
  expect plan.stitch_count == rows.sum(row => row.last_needle - row.first_needle + 1)
  expect rows.map(row => row.first_needle).min() == plan.leftmost_needle
  expect rows.map(row => row.last_needle).max() == plan.rightmost_needle
  expect plan.cast_off().list() == shapings_in(all).filter(shaping => shaping.row == row_count)

  for number, row in rows {
    expect row.number == number
    expect (row.first_needle, row.last_needle) == plain_needles(all, number)
    expect plain_yarn(all, number).map(change => (change.carrier, change.yarn))
      == (row.carrier, row.yarn)
    expect row.shapings().list() == shapings_in(all).filter(shaping => shaping.row == number)
    for needle in -bed - 1..=bed {
      expect row.stitch(needle) == plain_stitch(all, number, needle)
    }
  }
}

// Makes a panel that's in order and is cast off, though it may not fit or hold together.
fn likely_panel(edit rng: Rng) -> List<Instruction> {
  names = ["a", "b", "c", "d"]
  symbols = `.-vo/\o.\-/v`
  cast_off = u16(rng.between(1, last_row - 1))
  var left = rng.between(-1, 4), right = rng.between(1, 4)
  var kinds: List<List<Instruction>> = [[shape(0, i16(left), i16(right))], [yarn(0)], []]
  for row in 0..cast_off {
    name = names[rng.below(4)]
    while rng.below(3) == 0 {
      gains = (rng.between(-2, 2), rng.between(-2, 2))
      kinds[0].push(shape(row, i16(gains.0), i16(gains.1), name))
      (left, right) = (left + gains.0, right + gains.1)
    }

    if row > 0 and rng.below(3) == 0 { kinds[1].push(yarn(row, u8(rng.below(9)), name)) }
    if rng.below(4) == 0 {
      width = rng.between(1, 4)
      kinds[2].push(chart(row, u16(width), symbols.last_bytes(width * rng.between(1, 3))))
    }
  }

  kinds[0].push(shape(cast_off, i16(1 - left), i16(-1 - right), "cast off"))

  var all = List<Instruction>()
  while kinds.any(kind => not kind.is_empty()) {
    edit kind = kinds[rng.below(3)]
    if not kind.is_empty() { all.push(kind.remove(0)) }
  }

  all
}

test "a likely panel, or one with a slip, gives the plain version's rows or refusal" (seed: u32) {
  var rng = random.new(seed)
  for _ in 0..20 {
    var all = likely_panel(edit rng)
    (at, row) = (rng.below(all.size), u16(rng.between(0, last_row)))
    match rng.below(10) {
      0 => _ = all.remove(at)
      1 => all.swap(at, rng.below(all.size))
      2 => all.insert(at, chart(row))
      3 => all.push(yarn(row))
      4 => all.push(shape(row, -1, 0))
      else => {}
    }

    expect_same_rows(all, rng.between(2, 8))
  }
}

test "every three instructions after a cast-on give the plain version's rows or refusal" {
  var choices = List<Instruction>()
  for row in [u16(0), 1, 2] {
    choices.extend([chart(row, 2, "-v"), yarn(row, 2, "blue")])
    choices.extend([shape(row, -1, -1), shape(row, -2, 2), shape(row, 2, -1), shape(row, -1, -2)])
  }

  first = choices[each(0..18)]
  for second in choices {
    for third in choices {
      expect_same_rows([yarn(0), shape(0, 1, 1), first, second, third], 3)
    }
  }
}
