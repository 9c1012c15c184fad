// Gets the rows of the longest and the widest panels, and prints how long that took.
import knitpack { Writer }
import knitpack/garment { ChartError, PanelView, Stitch }
import knitpack/knitting { NeedlesPerSide }
import /tests/helpers/panels { chart, first_panel, shape, swatch_bytes_by, yarn }
import /tests/helpers/timing { in_time }

const row_count = 65_535
const unfamiliar_items = 3_000_000

// Writes one row's share of the unfamiliar items.
fn pad(edit writer: Writer, row: Int) {
  for _ in unfamiliar_items * row / row_count..unfamiliar_items * (row + 1) / row_count {
    writer.put(1000, [])
  }
}

data Totals { rows: Int = 0, stitches: Int = 0, shapings: Int = 0, purls: Int = 0 }

// Looks up the stitches on the needles -100 to 99.
fn add_up(panel: PanelView, needles_per_side: NeedlesPerSide) -> Totals {
  plan = knitting.plan(panel, needles_per_side)
  var totals = Totals { shapings: plan.cast_off().count() }
  for row in plan.rows() {
    totals.rows += 1
    totals.stitches += row.last_needle - row.first_needle + 1
    totals.shapings += row.shapings().count()
    for needle in -100..100 {
      if row.stitch(needle) == Stitch.purl { totals.purls += 1 }
    }
  }

  if (plan.row_count, plan.stitch_count) != (totals.rows, totals.stitches) {
    panic("the plan's totals should be those of its rows")
  }

  totals
}

// The panel is as wide as the bed, and `fill` writes what's between its cast-on and its cast-off.
fn check_rows(
  name: Str,
  needles_per_side: NeedlesPerSide,
  expected: Totals,
  fill: fn(edit Writer) fails ChartError,
) {
  gain = i16(needles_per_side)
  bytes = swatch_bytes_by((edit writer) => {
    garment.write_instruction(edit writer, shape(0, gain, gain))
    fill(edit writer)
    garment.write_instruction(edit writer, shape(row_count, -gain, -gain))
  })

  totals = in_time(name, () => add_up(first_panel(bytes), needles_per_side))
  if totals != expected { panic("the totals are {totals}, and should be {expected}") }
}

fn main() {
  ribbed = Totals { rows: row_count, stitches: 13_107_000, shapings: 2, purls: 6_553_500 }
  check_rows("the longest panel", 100, ribbed, (edit writer) => {
    for row in 0..row_count {
      garment.write_instruction(edit writer, yarn(u16(row)))
      garment.write_instruction(edit writer, chart(u16(row), 2, ".-"))
      pad(edit writer, row)
    }
  })

  // A reader that searched again for each row would pass the other kinds every time.
  check_rows(
    "one kind after another",
    100,
    Totals { ..ribbed, shapings: 2 + row_count },
    (edit writer) => {
      for row in 0..row_count {
        garment.write_instruction(edit writer, chart(u16(row), 2, ".-"))
      }

      for row in 0..row_count { pad(edit writer, row) }
      for row in 0..row_count { garment.write_instruction(edit writer, yarn(u16(row))) }
      for row in 0..row_count {
        garment.write_instruction(edit writer, shape(u16(row), 0, 0))
      }
    },
  )

  plain = Totals { rows: row_count, stitches: 4_294_770_690, shapings: 2 }
  check_rows("the widest panel, with no chart to find", 32_767, plain, (edit writer) => {
    garment.write_instruction(edit writer, yarn(0))
    for row in 0..row_count { pad(edit writer, row) }
  })
}
