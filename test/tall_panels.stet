// Plans many panels that have few items and many rows, and prints how long that took.
import knitpack { Writer }
import random { Rng }
import knitpack/garment { Instruction, Panel }
import knitpack/knitting { KnitError }
import /tests/helpers/panels { chart, shape, yarn }
import /tests/helpers/timing { in_time, timed }

const garment_count = 20_000

fn check_tall_panels() {
  tall = [Panel { name: "", instructions: [yarn(0, 1, ""), shape(0, 2, 2), shape(65_535, -2, -2)] }]
  var writer = Writer()
  for _ in 0..garment_count { garment.write(edit writer, "", tall) }
  bytes = writer.finish()

  var planned = 0
  in_time("{garment_count} tall panels", 500ms, () => {
    for each_garment in garment.read(bytes) {
      for panel in each_garment.panels() {
        plan = knitting.plan(panel, 100)
        measures = (plan.row_count, plan.stitch_count, plan.leftmost_needle, plan.rightmost_needle)
        if measures != (65_535, 262_140, -2, 1) { panic("a plan's measures are {measures}") }
        planned += 1
      }
    }
  })

  if planned != garment_count { panic("each garment should have one panel") }
}

// Makes a panel whose instructions are on multiples of `spacing`. About half are refused, for a
// fault at any height.
fn any_panel(edit rng: Rng, spacing: Int) -> Panel {
  var all: List<Instruction> = [yarn(0), shape(0, 4, 4)]
  for step in 1..=15 {
    row = u16(step * spacing)
    if step == 13 and rng.below(10) > 0 {
      all.push(shape(row, -4, -4, "cast off"))
      if rng.below(4) > 0 { break }
    }

    match rng.below(100) {
      0 => all.push(shape(row, -9, 0, "too narrow"))
      1 => all.push(shape(row, 200, 0, "too wide"))
      2 => all.push(shape(row, -9, 9, "too far"))
      3..=29 => all.push(shape(row, -1, 1, "slant"))
      30..=49 => all.push(chart(row))
      50..=69 => all.push(yarn(row, 2, "blue"))
      else => {}
    }
  }

  Panel { name: "", instructions: all }
}

// Returns how many panels were accepted, and how long planning took. Only their rows depend on
// `spacing`.
fn time_drawn_panels(spacing: Int) -> (Int, Duration) {
  var rng = random.new(1), writer = Writer()
  garment.write(edit writer, "", List.filled_by(garment_count, _ => any_panel(edit rng, spacing)))
  bytes = writer.finish()

  timed("drawn panels of up to {15 * spacing} rows", () => count_accepted(bytes))
}

fn count_accepted(bytes: [u8]) -> Int {
  var accepted = 0
  for each_garment in garment.read(bytes) {
    for panel in each_garment.panels() {
      _ = knitting.plan(panel, 100) catch KnitError(_) { continue }
      accepted += 1
    }
  }

  accepted
}

fn main() {
  check_tall_panels()

  (short_accepted, short_time) = time_drawn_panels(1)
  (tall_accepted, tall_time) = time_drawn_panels(65_535 / 15)
  if tall_accepted != short_accepted { panic("spreading the rows should change no refusal") }

  // The margin is for a busy machine. Work for each row would take seconds.
  if tall_time > short_time * 3 + 250ms { panic("a panel's rows shouldn't add to its time") }
}
