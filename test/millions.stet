// Writes five million items, reads them back in each way, and prints how long that took.
import knitpack { Cursor, Writer }
import knitpack/garment { Instruction, Panel }
import /tests/helpers/items { nest }
import /tests/helpers/panels { chart, shape, yarn }
import /tests/helpers/timing { in_time, timed }

const garments = 5000
const panels_per_garment = 10
const rounds_per_panel = 33  // Each round is a yarn change, a chart and a shaping.
const item_count = garments * (2 + panels_per_garment * (2 + 3 * rounds_per_panel))

fn write_wardrobe() -> List<u8> {
  var instructions = List<Instruction>()
  for round in 0..rounds_per_panel {
    row = u16(round)
    instructions.push(yarn(row, 1, "navy wool"))
    instructions.push(chart(row, 4, "..----.."))
    instructions.push(shape(row, -1, 1, "slope"))
  }

  panels = List.filled(panels_per_garment, Panel { name: "sleeve", instructions })
  var writer = Writer()
  for _ in 0..garments { garment.write(edit writer, "sweater", panels) }
  writer.finish()
}

// Returns the offset of the item that's cut short when the last byte is lost.
fn find_cut(bytes: [u8]) -> Int {
  _ = knitpack.validate(bytes[..bytes.size - 1]) catch :overrun(offset) { return offset }
  panic("a cut buffer was accepted")
}

fn count_items(cursor: Cursor) -> Int {
  max_depth 3  // The levels are garments, panels and instructions.

  var count = 0
  for item in copy cursor {
    count += if item.is_group { 1 + count_items(item.enter()) } else { 1 }
  }

  count
}

fn sum_rows(bytes: [u8]) -> Int {
  var sum = 0
  for each_garment in garment.read(bytes) {
    for panel in each_garment.panels() {
      for instruction in panel.instructions() {
        sum += match instruction {
          :chart(chart) => Int(chart.first_row)
          :yarn_change(change) => Int(change.row)
          :shaping(shaping) => Int(shaping.row)
        }
      }
    }
  }

  sum
}

fn check_reading<E>(name: Str, expected: Int, read: fn() -> Int fails E) fails E {
  answer = in_time(name, read)
  if answer != expected { panic("the answer is {answer}, and should be {expected}") }
}

fn main() {
  (bytes, _) = timed("write {item_count} items", () => write_wardrobe())

  rows_per_panel = 3 * rounds_per_panel * (rounds_per_panel - 1) / 2
  check_reading("walk", item_count, () => count_items(Cursor(bytes)))
  check_reading("validate", item_count, () => knitpack.validate(bytes))
  check_reading("decode", garments * panels_per_garment * rows_per_panel, () => sum_rows(bytes))
  check_reading("refuse a cut", bytes.size - bytes.size / garments, () => find_cut(bytes))

  // At this depth, `validate` has to use its second method.
  deep = nest(item_count)
  check_reading("validate a nest", item_count, () => knitpack.validate(deep))
}
