// Short ways to write orders and to read a day's buffer in a test.
import knitpack { Length, Writer }
import knitpack/garment
import knitpack/orders
import ./items { group, leaf }

pub const my_tag = 100

// Returns a garment that has no panels and no wrapper.
pub fn plain(name: Str) -> List<u8> {
  var writer = Writer()
  garment.write(edit writer, name, [])
  writer.finish()
}

pub fn garment_with(name: Str, items: [u8]) -> List<u8> { group(1, leaf(3, name) + items) }

pub fn panel(items: [u8]) -> List<u8> { group(2, leaf(3, "p") + items) }

pub fn wrapped(order: [u8]) -> List<u8> { group(my_tag, order) }

// The names of the garments that were given before the end, or before the first error.
pub data Reading { names: List<Text>, has_error: Bool = false }

pub fn read_day(day: [u8]) -> Reading {
  var names = List<Text>(), rest = orders.read(day, my_tag)
  loop {
    next = rest.next() catch _ { return Reading { names, has_error: true } }
    view = next else return Reading { names }
    names.push(view.name)
  }
}

pub fn passes_check(writer: Writer, order: [u8]) -> Bool {
  orders.check(writer, order, my_tag) catch _ { return false }
  true
}

// Returns the day's buffer, and the positions of the orders that were left out.
pub fn join(sent: [List<u8>], limit: Length) -> (List<u8>, List<Int>) {
  var writer = Writer(limit), left_out = List<Int>()
  for position, order in sent {
    if passes_check(writer, order) { writer.add_saved(order) } else { left_out.push(position) }
  }

  (writer.finish(), left_out)
}
