// Writes five million items, reads them back in each way, and prints how long that took.
import knitpack { Cursor, Writer }
import knitpack/garment { Chart, Instruction, Panel, Shaping, YarnChange }

const garments = 5000
const panels_per_garment = 10
const rounds_per_panel = 33  // Each round is a yarn change, a chart and a shaping.
const items = garments * (2 + panels_per_garment * (2 + 3 * rounds_per_panel))

fn write_wardrobe() -> List<u8> {
  var instructions = List<Instruction>()
  for round in 0..rounds_per_panel {
    row = u16(round)
    instructions.push(:yarn_change(YarnChange { row, carrier: 1, yarn: "navy wool" }))
    instructions.push(:chart(Chart(row, 4, "..----..")))
    instructions.push(:shaping(Shaping { row, left: -1, right: 1, note: "slope" }))
  }

  panels = List.filled(panels_per_garment, Panel { name: "sleeve", instructions })
  var writer = Writer()
  for _ in 0..garments { garment.write(edit writer, "sweater", panels) }
  writer.finish()
}

// Nests every item inside the last, so that `validate` has to use its second method.
fn write_nest() -> List<u8> {
  var writer = Writer()
  for _ in 0..items { writer.open_group(9) }
  for _ in 0..items { writer.close() }
  writer.finish()
}

// Returns the offset of the item that's cut short when the last byte is lost.
fn find_cut(bytes: [u8]) -> Int {
  _ = knitpack.validate(bytes[..bytes.size - 1]) catch :overrun(offset) { return offset }
  panic("a cut buffer was accepted")
}

fn count_items(cursor: Cursor) -> Int {
  max_depth 3  // The levels are garments, panels and instructions.

  var count = 0
  for item in copy cursor {
    count += if item.is_group { 1 + count_items(item.enter()) } else { 1 }
  }

  count
}

fn sum_rows(bytes: [u8]) -> Int {
  var sum = 0
  for each_garment in garment.read(bytes) {
    for panel in each_garment.panels() {
      for instruction in panel.instructions() {
        sum += match instruction {
          :chart(chart) => Int(chart.first_row)
          :yarn_change(change) => Int(change.row)
          :shaping(shaping) => Int(shaping.row)
        }
      }
    }
  }

  sum
}

fn time_reading<E>(name: Str, expected: Int, read: fn() -> Int fails E) fails E {
  start = Clock.monotonic()
  answer = read()
  elapsed = Clock.monotonic() - start
  Console.print("{name}: {elapsed}")
  if answer != expected { panic("the answer is {answer}, and should be {expected}") }
  if elapsed > 5s { panic("a few million items should take seconds at most") }
}

fn main() {
  start = Clock.monotonic()
  bytes = write_wardrobe()
  Console.print("write {items} items in {bytes.size} bytes: {Clock.monotonic() - start}")

  rows_per_panel = 3 * rounds_per_panel * (rounds_per_panel - 1) / 2
  time_reading("walk", items, () => count_items(Cursor(bytes)))
  time_reading("validate", items, () => knitpack.validate(bytes))
  time_reading("decode", garments * panels_per_garment * rows_per_panel, () => sum_rows(bytes))
  time_reading("refuse a cut", bytes.size - bytes.size / garments, () => find_cut(bytes))

  nest = write_nest()
  time_reading("validate a nest", items, () => knitpack.validate(nest))
}
