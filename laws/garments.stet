// The round trip, for any garments.

part of proved

pub data Garment { name: Str, panels: List<Panel> }

// Garments that all fit the limit are accepted, and read back with the same names, panels and
// instructions, in the same order. Any others are refused.
pub fn garments_read_back(garments: [Garment], limit: Length) -> Bool {
  claim succeeds == garments_fit(garments, limit)
  claim if succeeds { result }

  var writer = Writer(limit)
  spec empty = writer
  for done, each_garment in garments {
    invariant writer.limit() == limit and writer.is_sound() == garments_fit(garments[..done], limit)
    invariant if writer.is_sound() {
      writer.written() == garments_bytes(garments[..done]) and writer.has_same_open_items(empty)
    }

    garment.write(edit writer, each_garment.name, each_garment.panels)
  }

  bytes = writer.finish()
  holds_garments(garment.read(bytes), garments)
}

// Each of these three says whether a loop gives exactly these things, and then ends.

fn holds_garments(start: Garments, garments: [Garment]) -> Bool {
  spec is_written =
    garments_fit(garments, max_length) and start.place().rest == garments_bytes(garments)

  claim if is_written { succeeds and result }

  var rest = start
  for at, expected in garments {
    invariant if is_written { rest.place().rest == garments_bytes(garments[at..]) }

    spec later = garments_bytes(garments[at + 1..])
    proof named_group_is_found(rest.place(), 1, expected.name, panels_bytes(expected.panels), later)
    view = rest.next() else return false
    if view.name != expected.name or not holds_panels(view.panels(), expected.panels) {
      return false
    }
  }

  rest.next() is none
}

fn holds_panels(start: Panels, panels: [Panel]) -> Bool {
  spec is_written =
    start.place().rest == panels_bytes(panels) and start.place().rest.size <= max_length

  claim if is_written { succeeds and result }

  var rest = start
  for at, expected in panels {
    invariant if is_written {
      rest.place().rest == panels_bytes(panels[at..]) and rest.place().rest.size <= max_length
    }

    spec later = panels_bytes(panels[at + 1..])
    spec contents = instructions_bytes(expected.instructions)
    prove panels_bytes(panels[at..])
      == item_bytes(2, true, name_bytes(expected.name) + contents) + later
    proof named_group_is_found(rest.place(), 2, expected.name, contents, later)
    view = rest.next() else return false
    if view.name != expected.name { return false }
    if not holds_instructions(view.instructions(), expected.instructions) { return false }
  }

  rest.next() is none
}

fn holds_instructions(start: Instructions, instructions: [Instruction]) -> Bool {
  spec is_written =
    start.place().rest == instructions_bytes(instructions) and start.place().rest.size <= max_length

  claim if is_written { succeeds and result }

  var rest = start
  for at, expected in instructions {
    invariant if is_written {
      rest.place().rest == instructions_bytes(instructions[at..])
        and rest.place().rest.size <= max_length
    }

    spec later = instructions_bytes(instructions[at + 1..])
    prove instructions_bytes(instructions[at..]) == instruction_bytes(expected) + later
    proof instruction_is_found(rest.place(), expected, later)
    if rest.next() != expected { return false }
  }

  rest.next() is none
}

spec fn garments_bytes(garments: [Garment]) -> [u8] {
  garments.flat_map(each => item_bytes(1, true, garment_value(each.name, each.panels)))
}

spec fn garments_fit(garments: [Garment], limit: Int) -> Bool {
  every each in garments { garment_value(each.name, each.panels).size <= limit }
}
