// Times a wardrobe of many garments, as an ordinary caller would handle it. Each round writes it,
// validates it, walks it with cursors, and decodes it with every stitch looked up.
//
//   stet build bench/wardrobe.stet -o tmp/wardrobe && tmp/wardrobe [GARMENTS [ROUNDS]]
//
// The answers go to standard output and the times to standard error, for `stet profile` to compare.
import knitpack { Cursor, Writer }
import random { Rng }
import knitpack/garment { Chart, Instruction, Kind, Panel, Shaping, Stitch, YarnChange }

// An annotated garment has items of the caller's own among its instructions.
data Garment { name: Str, panels: List<Panel>, is_annotated: Bool }

// Returns 5 to 30 bytes of text. One in twenty isn't ASCII.
fn any_text(edit rng: Rng) -> Text {
  size = rng.between(5, 30)
  var text: Text = if rng.below(20) == 0 { rng.choice(["é", "毛", "🧶"]) else "" } else { "" }
  while text.size < size { text.push_char(Char(u8('a' + rng.below(26)))) }
  text
}

fn any_instruction(edit rng: Rng, texts: [Text], symbols: [u8]) -> Instruction {
  row = u16(rng.below(1000))
  text = texts[rng.below(texts.size)][..]
  match rng.below(20) {
    0 | 1 => {
      width = rng.between(4, 24)
      size = width * rng.between(2, 24)
      start = rng.below(symbols.size - size)
      :chart(Chart(row, u16(width), symbols[start..start + size]))
    }
    2..=10 => :yarn_change(YarnChange { row, carrier: u8(rng.below(8)), yarn: text })
    else => {
      left = i16(rng.between(-4, 4))
      :shaping(Shaping { row, left, right: i16(rng.between(-4, 4)), note: text })
    }
  }
}

fn any_garment(edit rng: Rng, texts: [Text], symbols: [u8]) -> Garment {
  var panels = List<Panel>()
  for _ in 0..rng.between(3, 7) {
    count = rng.between(80, 120)
    instructions = List.filled_by(count, _ => any_instruction(edit rng, texts, symbols))
    panels.push(Panel { name: texts[rng.below(texts.size)], instructions })
  }

  Garment { name: texts[rng.below(texts.size)], panels, is_annotated: rng.below(4) == 0 }
}

fn write_annotated(edit writer: Writer, each_garment: Garment) {
  writer.open_group(Kind.garment.tag)
  writer.put(Kind.name.tag, each_garment.name)
  for panel in each_garment.panels {
    writer.open_group(Kind.panel.tag)
    writer.put(Kind.name.tag, panel.name)
    for index, instruction in panel.instructions {
      garment.write_instruction(edit writer, instruction)
      if index == 30 { writer.put(1000, each_garment.name) }
      if index == 70 {
        writer.open_group(1001)
        writer.put(1002, panel.name)
        writer.put(1003, "checked")
        writer.close()
      }
    }

    writer.close()
  }

  writer.close()
}

fn write_wardrobe(garments: [Garment]) -> List<u8> {
  var writer = Writer()
  for each_garment in garments {
    if each_garment.is_annotated {
      write_annotated(edit writer, each_garment)
    } else {
      garment.write(edit writer, each_garment.name, each_garment.panels)
    }
  }

  writer.finish()
}

fn walk(cursor: Cursor) -> Int {
  max_depth 4  // The levels are garments, panels, instructions and annotations.

  var sum = 0
  for item in copy cursor {
    sum += item.tag + if item.is_group { walk(item.enter()) } else { item.value.size }
  }

  sum
}

fn sum_stitches(chart: Chart) -> Int {
  var sum = 0
  for row in 0..chart.height() {
    for column in 0..chart.width {
      if chart.stitch(row, column) is some(stitch) { sum += Int(stitch) }
    }
  }

  sum
}

fn decode(bytes: [u8]) -> Int {
  var sum = 0
  for each_garment in garment.read(bytes) {
    sum += each_garment.name.size
    for panel in each_garment.panels() {
      sum += panel.name.size
      for instruction in panel.instructions() {
        sum += match instruction {
          :chart(chart) => chart.first_row + sum_stitches(chart)
          :yarn_change(change) => change.yarn.size + change.row + change.carrier
          :shaping(shaping) => shaping.note.size + shaping.row + shaping.left + shaping.right
        }
      }
    }
  }

  sum
}

fn argument(index: Int, usual: Int) -> Int {
  args = Env.args()
  if index >= args.size { return usual }
  args[index].to_int() else panic("the arguments are counts of garments and rounds")
}

fn main() {
  garment_count = argument(0, 10_000)
  rounds = argument(1, 10)

  var rng = random.new(1)
  texts = List.filled_by(4096, _ => any_text(edit rng))
  symbols = List.filled_by(1 << 16, _ => Stitch.all[rng.below(Stitch.all.size)].symbol)
  garments = List.filled_by(garment_count, _ => any_garment(edit rng, texts, symbols))

  var times = [0s; 4], answers = [0; 4]
  for _ in 0..rounds {
    var start = Clock.monotonic()
    bytes = write_wardrobe(garments)
    for phase in 0..4 {
      answers[phase] += match phase {
        0 => bytes.size
        1 => knitpack.validate(bytes)
        2 => walk(Cursor(bytes))
        else => decode(bytes)
      }

      end = Clock.monotonic()
      times[phase] += end - start
      start = end
    }
  }

  for phase, name in ["write", "validate", "walk", "decode"] {
    Console.print("{name}: {answers[phase] / rounds}")
    Log.line("{name} takes {times[phase] / rounds} a round")
  }
}
