// Plans many panels that have few items and many rows, and prints how long that took.
import knitpack { Writer }
import random { Rng }
import knitpack/garment { Chart, Instruction, Panel, Shaping, YarnChange }
import knitpack/knitting { KnitError }

const garment_count = 20_000

fn time_tall_panels() {
  panels: List<Panel> = [
    Panel {
      name: "",
      instructions: [
        :yarn_change(YarnChange { row: 0, carrier: 1, yarn: "" }),
        :shaping(Shaping { row: 0, left: 2, right: 2, note: "" }),
        :shaping(Shaping { row: 65_535, left: -2, right: -2, note: "" }),
      ],
    },
  ]

  var writer = Writer()
  for _ in 0..garment_count { garment.write(edit writer, "", panels) }
  bytes = writer.finish()

  start = Clock.monotonic()
  var planned = 0
  for each_garment in garment.read(bytes) {
    for panel in each_garment.panels() {
      plan = knitting.plan(panel, 100)
      measures = (plan.row_count, plan.stitch_count, plan.leftmost_needle, plan.rightmost_needle)
      if measures != (65_535, 262_140, -2, 1) { panic("a plan's measures are {measures}") }
      planned += 1
    }
  }

  elapsed = Clock.monotonic() - start
  Console.print("{planned} tall panels: {elapsed}")
  if planned != garment_count { panic("each garment should have one panel") }
  if elapsed > 500ms { panic("planning should take well under a second") }
}

// Makes a panel whose instructions are on multiples of `spacing`. About half are refused, for a
// fault at any height.
fn any_panel(edit rng: Rng, spacing: Int) -> Panel {
  var all: List<Instruction> = [
    :yarn_change(YarnChange { row: 0, carrier: 1, yarn: "red" }),
    :shaping(Shaping { row: 0, left: 4, right: 4, note: "" }),
  ]

  for step in 1..=15 {
    row = u16(step * spacing)
    if step == 13 and rng.below(10) > 0 {
      all.push(:shaping(Shaping { row, left: -4, right: -4, note: "cast off" }))
      if rng.below(4) > 0 { break }
    }

    match rng.below(100) {
      0 => all.push(:shaping(Shaping { row, left: -9, right: 0, note: "too narrow" }))
      1 => all.push(:shaping(Shaping { row, left: 200, right: 0, note: "too wide" }))
      2 => all.push(:shaping(Shaping { row, left: -9, right: 9, note: "too far" }))
      3..=29 => all.push(:shaping(Shaping { row, left: -1, right: 1, note: "slant" }))
      30..=49 => all.push(:chart(Chart(row, 1, "-")))
      50..=69 => all.push(:yarn_change(YarnChange { row, carrier: 2, yarn: "blue" }))
      else => {}
    }
  }

  Panel { name: "", instructions: all }
}

// Returns how many panels were accepted, and how long planning took. Only their rows depend on
// `spacing`.
fn time_drawn_panels(spacing: Int) -> (Int, Duration) {
  var rng = random.new(1), writer = Writer()
  garment.write(edit writer, "", List.filled_by(garment_count, _ => any_panel(edit rng, spacing)))
  bytes = writer.finish()

  start = Clock.monotonic()
  var accepted = 0
  for each_garment in garment.read(bytes) {
    for panel in each_garment.panels() {
      _ = knitting.plan(panel, 100) catch KnitError(_) { continue }
      accepted += 1
    }
  }

  elapsed = Clock.monotonic() - start
  Console.print("drawn panels of up to {15 * spacing} rows, {accepted} accepted: {elapsed}")
  (accepted, elapsed)
}

fn main() {
  time_tall_panels()

  (short_accepted, short_time) = time_drawn_panels(1)
  (tall_accepted, tall_time) = time_drawn_panels(65_535 / 15)
  if tall_accepted != short_accepted { panic("spreading the rows should change no refusal") }

  // The margin is for a busy machine. Work for each row would take seconds.
  if tall_time > short_time * 3 + 250ms { panic("a panel's rows shouldn't add to its time") }
}
