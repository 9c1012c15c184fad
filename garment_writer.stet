// Writes garments, panels and instructions as items.

part of garment

// How far ahead to prefetch a panel's list. This many instructions take about 2 KB, which is of the
// same order as `prefetch_distance`. The number isn't critical, as 8 and 256 measure the same.
const instructions_ahead = 64

pub fn write(edit writer: Writer, name: Str, panels: [Panel]) {
  claim writer.has_put(old writer, 1, true, garment_value(name, panels))

  writer.open_group(Kind.garment.tag)
  spec opened = writer
  writer.put(Kind.name.tag, name)
  for done, panel in panels {
    invariant writer.is_filling(opened, garment_value(name, panels[..done]))

    write_panel(edit writer, panel)
  }

  writer.close()
}

inline fn write_panel(edit writer: Writer, panel: Panel) {
  claim writer.has_put(old writer, 2, true, panel_value(panel.name, panel.instructions))

  writer.open_group(Kind.panel.tag)
  spec opened = writer
  writer.put(Kind.name.tag, panel.name)
  for index, instruction in panel.instructions {
    invariant writer.is_filling(opened, panel_value(panel.name, panel.instructions[..index]))

    panel.instructions.prefetch(index + instructions_ahead)
    write_instruction(edit writer, instruction)
  }

  writer.close()
}

// Writes one instruction. Use it in a panel that you opened yourself, as to add items of your own.
pub inline fn write_instruction(edit writer: Writer, instruction: Instruction) {
  claim writer.has_put(
    old writer,
    instruction_tag(instruction),
    false,
    instruction_value(instruction),
  )

  match instruction {
    :yarn_change(change) => {
      fields = u64(change.row) | u64(change.carrier) << 16
      writer.put_with_fields(Kind.yarn_change.tag, fields, 3, change.yarn)
    }
    :shaping(shaping) => {
      sides = u64(u16.wrap(shaping.left)) | u64(u16.wrap(shaping.right)) << 16
      writer.put_with_fields(Kind.shaping.tag, u64(shaping.row) | sides << 16, 6, shaping.note)
    }
    :chart(chart) => {
      fields = u64(chart.first_row) | u64(chart.width) << 16
      writer.put_with_fields(Kind.chart.tag, fields, 4, chart.symbols)
    }
  }
}
