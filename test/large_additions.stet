// Adds long, deep and many saved buffers to a writer, and prints how long that took.
import knitpack { Writer, header_size }
import knitpack/garment { Kind }
import /tests/helpers/items { nest }
import /tests/helpers/panels { pocket }
import /tests/helpers/timing { in_time }

const million = 1_000_000

fn write_leaves(count: Size) -> List<u8> {
  var writer = Writer()
  for number in 0..count { writer.put(9, u32.wrap(number).le_bytes()) }
  writer.finish()
}

// Checks that the finished bytes end with `times` copies of `saved`, after `start` other bytes.
fn check_adding(name: Str, saved: [u8], times: Size, start: Size, fill: fn(edit Writer)) {
  bytes = in_time(name, () => {
    var writer = Writer()
    fill(edit writer)
    writer.finish()
  })

  if bytes.size != start + times * saved.size { panic("the buffer has the wrong size") }
  for at in start..bytes.size by saved.size {
    if not bytes[at..].starts_with(saved) { panic("the bytes at {at} aren't the saved ones") }
  }

  _ = knitpack.validate(bytes)
}

fn main() {
  leaves = write_leaves(5 * million)
  check_adding("five million items", leaves, 1, 0, (edit writer) => writer.add_saved(leaves))

  deep = nest(million)
  check_adding("a million deep", deep, 1, 0, (edit writer) => writer.add_saved(deep))

  saved = pocket()
  check_adding("a million pockets", saved, million, 2 * header_size, (edit writer) => {
    writer.open_group(Kind.garment.tag)
    writer.put(Kind.name.tag, "")
    for _ in 0..million { writer.add_saved(saved) }
    writer.close()
  })

  // A writer that visited its open groups on each call would take hours.
  check_adding("a million pockets, a million deep", saved, million, deep.size, (edit writer) => {
    for _ in 0..million { writer.open_group(9) }
    for _ in 0..million { writer.add_saved(saved) }
    for _ in 0..million { writer.close() }
  })
}
