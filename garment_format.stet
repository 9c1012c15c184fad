// What the knitting machine's items mean, for the claims to compare the code with. None of this is
// compiled. The tags and fields are written out again, so that a slip in the code isn't shared.

part of garment

spec fn two_bytes(n: u16) -> [u8] { [u8(n % 256), u8(n / 256)] }

spec fn two_signed_bytes(n: i16) -> [u8] {
  two_bytes(u16(if n < 0 { Int(n) + 0x1_0000 } else { Int(n) }))
}

internal spec fn instruction_tag(instruction: Instruction) -> Tag {
  match instruction {
    :chart(_) => 4
    :yarn_change(_) => 5
    :shaping(_) => 6
  }
}

internal spec fn instruction_value(instruction: Instruction) -> [u8] {
  match instruction {
    :chart(chart) => two_bytes(chart.first_row) + two_bytes(chart.width) + chart.symbols
    :yarn_change(change) => two_bytes(change.row) + [change.carrier] + change.yarn.bytes
    :shaping(shaping) => two_bytes(shaping.row)
      + two_signed_bytes(shaping.left)
      + two_signed_bytes(shaping.right)
      + shaping.note.bytes
  }
}

internal spec fn instruction_bytes(instruction: Instruction) -> [u8] {
  item_bytes(instruction_tag(instruction), false, instruction_value(instruction))
}

internal spec fn name_bytes(name: Str) -> [u8] { item_bytes(3, false, name.bytes) }

internal spec fn instructions_bytes(instructions: [Instruction]) -> [u8] {
  instructions.flat_map(instruction => instruction_bytes(instruction))
}

internal spec fn panel_value(name: Str, instructions: [Instruction]) -> [u8] {
  name_bytes(name) + instructions_bytes(instructions)
}

internal spec fn panels_bytes(panels: [Panel]) -> [u8] {
  panels.flat_map(panel => item_bytes(2, true, panel_value(panel.name, panel.instructions)))
}

internal spec fn garment_value(name: Str, panels: [Panel]) -> [u8] {
  name_bytes(name) + panels_bytes(panels)
}
