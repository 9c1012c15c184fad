// Short ways to write a panel in a test.
import knitpack { Writer }
import knitpack/garment { Chart, Instruction, Kind, PanelView, Shaping, YarnChange }

pub fn shape(row: u16, left: i16, right: i16, note: Str = "") -> Instruction {
  :shaping(Shaping { row, left, right, note })
}

pub fn yarn(row: u16, carrier: u8 = 1, name: Str = "red") -> Instruction {
  :yarn_change(YarnChange { row, carrier, yarn: name })
}

pub fn chart(row: u16, width: u16 = 1, symbols: Str = "-") -> Instruction {
  :chart(Chart(row, width, symbols))
}

pub fn slanted_swatch() -> List<Instruction> {
  [
    yarn(0),
    shape(0, 2, 3, "cast on"),
    chart(1, 3, "o/.--v"),
    shape(3, -1, 1, "slant"),
    yarn(3, 2, "blue"),
    shape(5, -1, -4, "cast off"),
  ]
}

pub fn purl_swatch() -> List<Instruction> {
  [yarn(0, 1, "red"), shape(0, 2, 2), shape(3, -2, -2), chart(0, 1, "-")]
}

// Returns a saved panel whose last item is a chart, of 11 bytes.
pub fn purl_panel() -> List<u8> {
  var writer = Writer()
  writer.open_group(Kind.panel.tag)
  writer.put(Kind.name.tag, "p")
  for instruction in purl_swatch() { garment.write_instruction(edit writer, instruction) }
  writer.close()
  writer.finish()
}

// Returns a saved panel that has an unfamiliar group among its instructions.
pub fn pocket() -> List<u8> {
  var writer = Writer()
  writer.open_group(Kind.panel.tag)
  writer.put(Kind.name.tag, "pocket")
  garment.write_instruction(edit writer, yarn(0, 1, "red"))
  garment.write_instruction(edit writer, shape(0, 2, 2))
  writer.open_group(900)
  writer.put(901, "finish by hand")
  writer.close()
  garment.write_instruction(edit writer, shape(3, -2, -2))
  writer.close()
  writer.finish()
}

// Returns a garment whose one panel has these instructions.
pub fn swatch_bytes(instructions: [Instruction]) -> List<u8> {
  swatch_bytes_with(instructions, (edit _, _) => {})
}

// Does the same, and calls `insert` after each instruction with its index.
pub fn swatch_bytes_with(instructions: [Instruction], insert: fn(edit Writer, Int)) -> List<u8> {
  swatch_bytes_by((edit writer) => {
    for index, instruction in instructions {
      garment.write_instruction(edit writer, instruction)
      insert(edit writer, index)
    }
  })
}

// Returns a garment with one panel, in which `fill` writes all that follows the name.
pub fn swatch_bytes_by<E>(fill: fn(edit Writer) fails E) -> List<u8> {
  var writer = Writer()
  for kind in [Kind.garment, Kind.panel] {
    writer.open_group(kind.tag)
    writer.put(Kind.name.tag, "swatch")
  }

  fill(edit writer)
  writer.close()
  writer.close()
  writer.finish()
}

pub data MissingPanel {}

pub fn first_panel(bytes: [u8]) -> PanelView {
  garment.read(bytes).first()?.panels().first() else fail MissingPanel {}
}
