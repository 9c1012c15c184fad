// Writes a pattern for a doll's vest, and prints each panel's instructions and the rows that a
// machine would knit from them. Then it shows what happens when the bed is too small, and when the
// last byte is lost.
import knitpack { Writer }
import knitpack/garment { Chart, Instruction, Panel, Shaping, YarnChange }
import knitpack/knitting { KnitError, Plan }

const needles_per_side = 10

fn vest_pattern() -> List<u8> {
  navy: Instruction = :yarn_change(YarnChange { row: 0, carrier: 1, yarn: "navy wool" })
  cast_on: Instruction = :shaping(Shaping { row: 0, left: 9, right: 9, note: "cast on" })
  rib: Instruction = :chart(Chart(0, 4, "..--"))
  armholes: Instruction = :shaping(Shaping { row: 6, left: -2, right: -2, note: "armholes" })
  cast_off: Instruction = :shaping(Shaping { row: 8, left: -7, right: -7, note: "cast off" })
  cream: Instruction = :yarn_change(YarnChange { row: 2, carrier: 2, yarn: "cream wool" })
  lace_rows = concat([`../o.o\..`, `./o...o\.`, `/o.....o\`, `.........`])
  lace: Instruction = :chart(Chart(2, 9, lace_rows))

  var writer = Writer()
  garment.write(edit writer, "Harbor vest", [
    Panel { name: "back", instructions: [navy, cast_on, rib, armholes, cast_off] },
    Panel { name: "front", instructions: [navy, cast_on, rib, cream, lace, armholes, cast_off] },
  ])

  // This is an item of our own, which readers that don't know it will skip.
  writer.put(1000, "made for Ada")
  writer.finish()
}

fn print_instruction(instruction: Instruction) {
  match instruction {
    :yarn_change(change) =>
      Console.print("    row {change.row}: {change.yarn} on carrier {change.carrier}")
    :shaping(shaping) => Console.print(
      "    row {shaping.row}: {shaping.note}, left {shaping.left}, right {shaping.right}"
    )
    :chart(chart) => {
      Console.print("    row {chart.first_row}: repeat this chart")

      // A chart is knitted from the bottom up.
      for row in reverse 0..chart.height() {
        symbols = chart.symbols[row * chart.width..(row + 1) * chart.width]
        Console.print("        {symbols.utf8_lossy()}")
      }
    }
  }
}

fn print_rows(plan: Plan) {
  needles = "{plan.leftmost_needle} to {plan.rightmost_needle}"
  Console.print("    {plan.row_count} rows and {plan.stitch_count} stitches, on needles {needles}")
  for row in plan.rows() {
    var line = "      {row.number} "
    for needle in plan.leftmost_needle..=plan.rightmost_needle {
      line.push_char(Char(row.stitch(needle)?.symbol else ' '))
    }

    line.add(" {row.yarn} on carrier {row.carrier}")
    for shaping in row.shapings() { line.add(", {shaping.note}") }
    Console.print(line)
  }

  for shaping in plan.cast_off() { Console.print("      {shaping.note}") }
}

fn main() {
  bytes = vest_pattern()
  Console.print("{knitpack.validate(bytes)} items in {bytes.size} bytes")
  for each_garment in garment.read(bytes) {
    Console.print(each_garment.name)
    for panel in each_garment.panels() {
      Console.print("  {panel.name}")
      for instruction in panel.instructions() { print_instruction(instruction) }
      print_rows(knitting.plan(panel, needles_per_side))
      _ = knitting.plan(panel, 8) catch KnitError(e) {
        Console.print("    With 8 needles on each side: {e}")
      }
    }
  }

  _ = knitpack.validate(bytes[..bytes.size - 1]) catch e {
    Console.print("Without its last byte: {e}")
  }
}
