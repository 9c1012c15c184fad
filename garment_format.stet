// What the knitting machine's items mean, for the claims to compare the code with. None of this is
// compiled. The tags and fields are written out again, so that a slip in the code isn't shared.

part of garment

spec fn two_bytes(n: u16) -> [u8] { [u8(n % 256), u8(n / 256)] }

spec fn two_signed_bytes(n: i16) -> [u8] {
  two_bytes(u16(if n < 0 { Int(n) + 0x1_0000 } else { Int(n) }))
}

internal spec fn instruction_tag(instruction: Instruction) -> Tag {
  match instruction {
    :chart(_) => 4
    :yarn_change(_) => 5
    :shaping(_) => 6
  }
}

internal spec fn instruction_value(instruction: Instruction) -> [u8] {
  match instruction {
    :chart(chart) => two_bytes(chart.first_row) + two_bytes(chart.width) + chart.symbols
    :yarn_change(change) => two_bytes(change.row) + [change.carrier] + change.yarn.bytes
    :shaping(shaping) => two_bytes(shaping.row)
      + two_signed_bytes(shaping.left)
      + two_signed_bytes(shaping.right)
      + shaping.note.bytes
  }
}

internal spec fn instruction_bytes(instruction: Instruction) -> [u8] {
  item_bytes(instruction_tag(instruction), false, instruction_value(instruction))
}

internal spec fn name_bytes(name: Str) -> [u8] { item_bytes(3, false, name.bytes) }

internal spec fn instructions_bytes(instructions: [Instruction]) -> [u8] {
  instructions.flat_map(instruction => instruction_bytes(instruction))
}

internal spec fn panel_value(name: Str, instructions: [Instruction]) -> [u8] {
  name_bytes(name) + instructions_bytes(instructions)
}

internal spec fn panels_bytes(panels: [Panel]) -> [u8] {
  panels.flat_map(panel => item_bytes(2, true, panel_value(panel.name, panel.instructions)))
}

internal spec fn garment_value(name: Str, panels: [Panel]) -> [u8] {
  name_bytes(name) + panels_bytes(panels)
}

// The rest is about reading. `here` is what's left of a parent once its unfamiliar items have been
// skipped, and `offset` is where that starts in the whole buffer.

internal spec fn Garments.place(self) -> Cursor { @cursor }
internal spec fn Panels.place(self) -> Cursor { @cursor }
internal spec fn Instructions.place(self) -> Cursor { @cursor }

internal spec fn is_familiar(tag: Int) -> Bool { 1 <= tag <= 6 }

// Stops at a familiar item, at damage or at the end.
internal spec fn skip_unfamiliar(bytes: [u8]) -> [u8] {
  claim result.size <= bytes.size
  claim not starts_with_item(result) or is_familiar(stated_tag(result))

  if not starts_with_item(bytes) or is_familiar(stated_tag(bytes)) { return bytes }
  skip_unfamiliar(after_first(bytes))
}

// Where each loop is after a call, whether it succeeds or fails. It passes exactly one familiar
// item, unless it meets damage or the end first.
internal spec fn has_stepped(before: Cursor, after: Cursor) -> Bool {
  here = skip_unfamiliar(before.rest)
  after.rest == (if starts_with_item(here) { after_first(here) } else { here })
    and after.offset + after.rest.size == before.offset + before.rest.size
}

internal spec fn familiar_offset(cursor: Cursor) -> Size {
  cursor.offset + cursor.rest.size - skip_unfamiliar(cursor.rest).size
}

// What can be read. The loops, `plan` and orders all go by these.

spec fn starts_with_instruction(here: [u8]) -> Bool {
  starts_with_item(here)
    and not states_group(here)
    and has_fields(stated_tag(here), first_value(here))
}

internal spec fn has_fields(tag: Int, value: [u8]) -> Bool {
  match tag {
    4 => value.size >= 4
      and are_whole_rows(Int(value[2]) + 256 * Int(value[3]), value[4..])
      and are_symbols(value[4..])
    5 => value.size >= 3 and is_utf8(value[3..])
    6 => value.size >= 6 and is_utf8(value[6..])
    else => false
  }
}

// The tag is a garment's or a panel's.
internal spec fn starts_with_named_group(here: [u8], tag: Int) -> Bool {
  starts_with_item(here)
    and stated_tag(here) == tag
    and states_group(here)
    and is_named(first_value(here))
}

// Whether a garment's or a panel's value begins with a good name, after any unfamiliar items.
internal spec fn is_named(value: [u8]) -> Bool {
  name = skip_unfamiliar(value)
  starts_with_item(name)
    and stated_tag(name) == 3
    and not states_group(name)
    and is_utf8(first_value(name))
}

internal spec fn after_name(value: [u8]) -> [u8] {
  name = skip_unfamiliar(value)
  if starts_with_item(name) { after_first(name) } else { [] }
}

// Stops at the first familiar item that isn't a good instruction, at damage or at the end.
spec fn skip_instructions(bytes: [u8]) -> [u8] {
  decreases bytes.size
  claim result.size <= bytes.size and not starts_with_instruction(result)

  here = skip_unfamiliar(bytes)
  if starts_with_instruction(here) { skip_instructions(after_first(here)) } else { here }
}

internal spec fn are_instructions(bytes: [u8]) -> Bool { skip_instructions(bytes).size == 0 }

// Whether a loop over these panels, and one over each one's instructions, would give no error.
internal spec fn are_panels(bytes: [u8]) -> Bool {
  decreases bytes.size

  here = skip_unfamiliar(bytes)
  if not starts_with_named_group(here, 2) { return here.size == 0 }
  are_instructions(after_name(first_value(here))) and are_panels(after_first(here))
}

// Which error is given for what can't be read. Each of these three fails with that error, and
// returns false at the parent's end.

spec fn finds_item(here: [u8], offset: Size) -> Bool fails ReadError | PatternError {
  if here.size == 0 { return false }
  if not starts_with_item(here) { fail fault_at(here, offset) }
  if states_group(here) != (stated_tag(here) <= 2) { fail PatternError.malformed(offset) }
  true
}

internal spec fn finds_instruction(here: [u8], offset: Size) -> Bool
    fails ReadError | PatternError {
  if starts_with_instruction(here) { return true }
  if not finds_item(here, offset) { return false }
  if stated_tag(here) <= 3 { fail PatternError.misplaced(offset) }
  fail PatternError.malformed(offset)
}

internal spec fn finds_named_group(cursor: Cursor, tag: Int) -> Bool
    fails ReadError | PatternError {
  (here, offset) = (skip_unfamiliar(cursor.rest), familiar_offset(cursor))
  if starts_with_named_group(here, tag) { return true }
  if not finds_item(here, offset) { return false }
  if stated_tag(here) != tag { fail PatternError.misplaced(offset) }

  name = skip_unfamiliar(first_value(here))
  name_offset = offset + header_size + first_value(here).size - name.size
  if not finds_item(name, name_offset) or stated_tag(name) != 3 {
    fail PatternError.unnamed(offset)
  }

  fail PatternError.malformed(name_offset)
}

// What is given for what can be read.

// Whether the first item would be written as exactly these bytes.
internal spec fn is_instruction_at(here: [u8], instruction: Instruction) -> Bool {
  starts_with_item(here)
    and stated_tag(here) == instruction_tag(instruction)
    and first_value(here) == instruction_value(instruction)
}

// Whether a garment's or a panel's value has this name, and the cursor is on all that follows it.
spec fn has_parts(value: [u8], name: Str, contents: Cursor) -> Bool {
  is_named(value)
    and name.bytes == first_value(skip_unfamiliar(value))
    and contents.rest == after_name(value)
}

internal spec fn GarmentView.is_of(self, value: [u8]) -> Bool { has_parts(value, @name, @contents) }

// Whether these are the parts of the cursor's next garment or panel, or are none at the end.
spec fn is_next_group(cursor: Cursor, found_name: Str?, found_contents: Cursor?) -> Bool {
  here = skip_unfamiliar(cursor.rest)
  (some(name), some(contents)) = (found_name, found_contents) else return here.size == 0
  starts_with_item(here)
    and has_parts(first_value(here), name, contents)
    and contents.offset + contents.rest.size
      == familiar_offset(cursor) + header_size + stated_length(here)
}

// The last few are about all that a loop over instructions has left to give.

// The instructions that come before the parent's end, or before the first error.
internal spec fn Instructions.remaining(self) -> [Instruction] { instructions_in(@cursor.rest) }

internal spec fn Instructions.is_readable(self) -> Bool { are_instructions(@cursor.rest) }

// Fails with the first error that the loop would give.
internal spec fn Instructions.reaches_end(self) -> Bool fails ReadError | PatternError {
  here = skip_instructions(@cursor.rest)
  not finds_instruction(here, @cursor.offset + @cursor.rest.size - here.size)
}

// Whether a call that gave `found` took just the first of what remained, or else was at the end.
spec fn Instructions.is_after(self, before: Instructions, found: Instruction?) -> Bool {
  has_same_ending = if before.reaches_end() fails error {
    @reaches_end() fails error
  } else {
    @is_readable()
  }

  has_same_ending
    and if found is some(instruction) {
      before.remaining() == [instruction] + @remaining()
    } else {
      before.remaining() == [] and @remaining() == [] and before.is_readable()
    }
}

internal spec fn instructions_in(bytes: [u8]) -> [Instruction] {
  decreases bytes.size
  claim result.size * header_size <= bytes.size

  here = skip_unfamiliar(bytes)
  if not starts_with_instruction(here) { return [] }
  [instruction_from(stated_tag(here), first_value(here))] + instructions_in(after_first(here))
}

spec fn instruction_from(tag: Int, value: [u8]) -> Instruction {
  opaque

  require has_fields(tag, value), value.size <= max_length
  claim instruction_tag(result) == tag and instruction_value(result) == value

  row = u16(number_at(value, 0))
  match tag {
    4 => :chart(Chart { first_row: row, width: u16(number_at(value, 2)), symbols: value[4..] })
    5 => :yarn_change(YarnChange { row, carrier: value[2], yarn: value[3..].utf8() else never })
    else => :shaping(Shaping {
      row,
      left: i16.wrap(number_at(value, 2)),
      right: i16.wrap(number_at(value, 4)),
      note: value[6..].utf8() else never,
    })
  }
}

spec fn number_at(value: [u8], at: Size) -> Int {
  require at + 2 <= value.size

  Int(value[at]) + 256 * Int(value[at + 1])
}
