// Times inputs that are unlike the wardrobe, to show that tuning for that doesn't slow them down.
//
//   stet build bench/unusual.stet -o tmp/unusual && tmp/unusual
import knitpack { Cursor, Writer }
import knitpack/garment { Chart, Panel, YarnChange }
import /tests/helpers/items { nest }

fn time<E>(name: Str, rounds: Int, work: fn() -> Int fails E) fails E {
  start = Clock.monotonic()
  var sum = 0
  for _ in 0..rounds { sum += work() }
  Console.print("{name}: {sum}")
  Log.line("{name} takes {Clock.monotonic() - start}")
}

fn write_garment(panels: [Panel]) -> List<u8> {
  var writer = Writer()
  garment.write(edit writer, "hat", panels)
  writer.finish()
}

fn count_instructions(bytes: [u8]) -> Int {
  var count = 0
  for each_garment in garment.read(bytes) {
    for panel in each_garment.panels() { count += panel.instructions().count() }
  }

  count
}

fn write_leaves(count: Int, value: [u8]) -> List<u8> {
  var writer = Writer()
  for _ in 0..count { writer.put(9, value) }
  writer.finish()
}

fn write_in_pieces(count: Int, pieces: Int) -> List<u8> {
  var writer = Writer()
  for _ in 0..count {
    writer.open_leaf(9)
    for piece in 0..pieces { writer.append(u16.wrap(piece).le_bytes()) }
    writer.close()
  }

  writer.finish()
}

fn main() {
  yarn = YarnChange { row: 0, carrier: 1, yarn: "red" }
  panels = [Panel { name: "brim", instructions: [:yarn_change(yarn), :chart(Chart(0, 2, ".-"))] }]
  tiny = write_garment(panels)
  time("write a tiny garment", 1_000_000, () => write_garment(panels).size)
  time("validate a tiny garment", 1_000_000, () => knitpack.validate(tiny))
  time("decode a tiny garment", 1_000_000, () => count_instructions(tiny))

  for size in [0, 2, 40, 2000, 1_000_000] {
    value = List.filled(size, u8(7))
    count = 2_000_000 / (size + knitpack.header_size)
    time("write leaves of {size} bytes", 50, () => write_leaves(count, value).size)
    leaves = write_leaves(count, value)
    time("walk leaves of {size} bytes", 50, () => Cursor(leaves).count())
  }

  time("write short leaves in pieces", 50, () => write_in_pieces(100_000, 4).size)
  time("write a long leaf in pieces", 50, () => write_in_pieces(1, 500_000).size)

  nested = nest(200_000)
  time("write deep groups", 50, () => nest(200_000).size)
  time("validate deep groups", 50, () => knitpack.validate(nested))

  cut = write_leaves(200_000, "leaf")
  time("validate a cut buffer", 50, () => knitpack.validate(cut[..cut.size - 1]) catch _ { 0 })

  symbols = List.filled(1 << 20, u8('.'))
  time("check a huge chart", 500, () => Chart(0, 1024, symbols).height())
}
