// Checks, joins and reads many orders and very large ones, and prints how long that took.
import knitpack { Writer }
import knitpack/garment { Panel }
import knitpack/orders
import /tests/helpers/days { my_tag }
import /tests/helpers/items { nest }
import /tests/helpers/panels { shape, yarn }
import /tests/helpers/timing { in_time }

const million = 1_000_000

// Writes a wrapper that holds `count` garments.
fn write_order(edit writer: Writer, count: Size) {
  panels = [Panel { name: "sleeve", instructions: [yarn(0), shape(0, 2, 2)] }]
  writer.open_group(my_tag)
  for _ in 0..count { garment.write(edit writer, "Cardigan", panels) }
  writer.close()
}

// The day has `times` copies of the order that `fill` writes, and `expected` garments in all.
fn check_day(name: Str, times: Size, expected: Size, fill: fn(edit Writer)) {
  var writer = Writer()
  fill(edit writer)
  order = writer.finish()

  count = in_time(name, () => {
    for _ in 0..times {
      orders.check(writer, order, my_tag)
      writer.add_saved(order)
    }

    day = writer.finish()
    orders.read(day, my_tag).count()
  })

  if count != expected {
    panic("the day has {count} garments, and should have {expected}")
  }
}

fn main() {
  check_day("a million orders", million, million, (edit writer) => write_order(edit writer, 1))
  check_day("a million garments in one order", 1, million, (edit writer) => {
    write_order(edit writer, million)
  })

  deep = nest(million)
  check_day("a million empty wrappers, and groups a million deep", 1, 1, (edit writer) => {
    for _ in 0..million { write_order(edit writer, 0) }
    writer.add_saved(deep)
    write_order(edit writer, 1)
  })
}
