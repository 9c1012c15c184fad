// Checks, joins and reads many orders and very large ones, and prints how long that took.
import knitpack { Writer }
import knitpack/garment { Panel, Shaping, YarnChange }
import knitpack/orders

const million = 1_000_000
const wrapper_tag = 100

// Writes a wrapper that holds `count` garments.
fn write_order(edit writer: Writer, count: Size) {
  panels: List<Panel> = [
    Panel {
      name: "pocket",
      instructions: [
        :yarn_change(YarnChange { row: 0, carrier: 1, yarn: "red" }),
        :shaping(Shaping { row: 0, left: 2, right: 2, note: "" }),
      ],
    },
  ]

  writer.open_group(wrapper_tag)
  for _ in 0..count { garment.write(edit writer, "Cardigan", panels) }
  writer.close()
}

// The day has `times` copies of the order that `fill` writes, and `expected` garments in all.
fn time_day(name: Str, times: Size, expected: Size, fill: fn(edit Writer)) {
  var writer = Writer()
  fill(edit writer)
  order = writer.finish()

  start = Clock.monotonic()
  for _ in 0..times {
    orders.check(writer, order, wrapper_tag)
    writer.add_saved(order)
  }

  day = writer.finish()
  count = orders.read(day, wrapper_tag).count()
  elapsed = Clock.monotonic() - start
  Console.print("{name}: {elapsed}")
  if count != expected {
    panic("the day has {count} garments, and should have {expected}")
  }

  if elapsed > 5s { panic("a day's orders should take seconds at most") }
}

fn main() {
  time_day("a million orders", million, million, (edit writer) => write_order(edit writer, 1))
  time_day("a million garments in one order", 1, million, (edit writer) => {
    write_order(edit writer, million)
  })

  time_day("a million empty wrappers, and groups a million deep", 1, 1, (edit writer) => {
    for _ in 0..million { write_order(edit writer, 0) }
    for _ in 0..million { writer.open_group(9) }
    for _ in 0..million { writer.close() }
    write_order(edit writer, 1)
  })
}
