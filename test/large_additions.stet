// Adds long, deep and many saved buffers to a writer, and prints how long that took.
import knitpack { Writer, header_size }
import knitpack/garment { Kind, Shaping, YarnChange }

const million = 1_000_000

fn write_leaves(count: Size) -> List<u8> {
  var writer = Writer()
  for number in 0..count { writer.put(9, u32.wrap(number).le_bytes()) }
  writer.finish()
}

fn write_nest(depth: Size) -> List<u8> {
  var writer = Writer()
  for _ in 0..depth { writer.open_group(9) }
  for _ in 0..depth { writer.close() }
  writer.finish()
}

fn write_pocket() -> List<u8> {
  var writer = Writer()
  writer.open_group(Kind.panel.tag)
  writer.put(Kind.name.tag, "pocket")
  garment.write_instruction(edit writer, :yarn_change(YarnChange {
    row: 0,
    carrier: 1,
    yarn: "red",
  }))

  garment.write_instruction(edit writer, :shaping(Shaping { row: 0, left: 2, right: 2, note: "" }))
  writer.open_group(900)
  writer.put(901, "finish by hand")
  writer.close()
  garment.write_instruction(edit writer, :shaping(Shaping {
    row: 3,
    left: -2,
    right: -2,
    note: "",
  }))

  writer.close()
  writer.finish()
}

// Checks that the finished bytes end with `times` copies of `saved`, after `start` other bytes.
fn time_adding(name: Str, saved: [u8], times: Size, start: Size, fill: fn(edit Writer)) {
  began = Clock.monotonic()
  var writer = Writer()
  fill(edit writer)
  bytes = writer.finish()
  elapsed = Clock.monotonic() - began
  Console.print("{name}: {elapsed}")
  if bytes.size != start + times * saved.size { panic("the buffer has the wrong size") }
  for at in start..bytes.size by saved.size {
    if not bytes[at..].starts_with(saved) { panic("the bytes at {at} aren't the saved ones") }
  }

  _ = knitpack.validate(bytes)
  if elapsed > 5s { panic("adding should take seconds at most") }
}

fn main() {
  leaves = write_leaves(5 * million)
  time_adding("five million items", leaves, 1, 0, (edit writer) => writer.add_saved(leaves))

  nest = write_nest(million)
  time_adding("a million deep", nest, 1, 0, (edit writer) => writer.add_saved(nest))

  pocket = write_pocket()
  time_adding("a million pockets", pocket, million, 2 * header_size, (edit writer) => {
    writer.open_group(Kind.garment.tag)
    writer.put(Kind.name.tag, "")
    for _ in 0..million { writer.add_saved(pocket) }
    writer.close()
  })

  // A writer that visited its open groups on each call would take hours.
  time_adding("a million pockets, a million deep", pocket, million, nest.size, (edit writer) => {
    for _ in 0..million { writer.open_group(9) }
    for _ in 0..million { writer.add_saved(pocket) }
    for _ in 0..million { writer.close() }
  })
}
