// Writes a pattern for a vest, prints what a knitting machine would read from it, and then shows
// what happens when the last byte is lost.
import knitpack { Writer }
import knitpack/garment { Chart, Instruction, Panel, Shaping, YarnChange }

fn vest_pattern() -> List<u8> {
  navy: Instruction = :yarn_change(YarnChange { row: 0, carrier: 1, yarn: "navy wool" })
  rib: Instruction = :chart(Chart(0, 4, "..--"))
  armholes: Instruction = :shaping(Shaping { row: 90, left: -6, right: -6, note: "armholes" })
  cream: Instruction = :yarn_change(YarnChange { row: 16, carrier: 2, yarn: "cream wool" })
  lace_rows = concat([`../o.o\..`, `./o...o\.`, `/o.....o\`, `.........`])
  lace: Instruction = :chart(Chart(16, 9, lace_rows))

  var writer = Writer()
  garment.write(edit writer, "Harbor vest", [
    Panel { name: "back", instructions: [navy, rib, armholes] },
    Panel { name: "front", instructions: [navy, rib, cream, lace, armholes] },
  ])

  // This is an item of our own, which readers that don't know it will skip.
  writer.put(1000, "made for Ada")
  writer.finish()
}

fn print_instruction(instruction: Instruction) {
  match instruction {
    :yarn_change(change) =>
      Console.print("    row {change.row}: {change.yarn} on carrier {change.carrier}")
    :shaping(shaping) => Console.print(
      "    row {shaping.row}: {shaping.note}, left {shaping.left}, right {shaping.right}"
    )
    :chart(chart) => {
      Console.print("    row {chart.first_row}: repeat this chart")

      // A chart is knitted from the bottom up.
      for row in reverse 0..chart.height() {
        symbols = chart.symbols[row * chart.width..(row + 1) * chart.width]
        Console.print("        {symbols.utf8_lossy()}")
      }
    }
  }
}

fn main() {
  bytes = vest_pattern()
  Console.print("{knitpack.validate(bytes)} items in {bytes.size} bytes")
  for each_garment in garment.read(bytes) {
    Console.print(each_garment.name)
    for panel in each_garment.panels() {
      Console.print("  {panel.name}")
      for instruction in panel.instructions() { print_instruction(instruction) }
    }
  }

  _ = knitpack.validate(bytes[..bytes.size - 1]) catch e {
    Console.print("Without its last byte: {e}")
  }
}
