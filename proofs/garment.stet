// Why the reader finds what the writer laid out, for the round trip in laws/garments.stet.

part of garment

internal proof fn instruction_is_found(cursor: Cursor, instruction: Instruction, later: [u8]) {
  spec here = cursor.rest
  claim if here == instruction_bytes(instruction) + later and here.size <= max_length {
    starts_with_item(here)
      and skip_unfamiliar(here) == here
      and after_first(here) == later
      and finds_instruction(here, cursor.offset)
      and every found: Instruction {
        if is_instruction_at(here, found) { found == instruction }
      }
  }

  if here == instruction_bytes(instruction) + later and here.size <= max_length {
    header_reads_back(instruction_tag(instruction), false, instruction_value(instruction), later)
    fields_are_accepted(instruction)
  }
}

internal proof fn named_group_is_found(
  cursor: Cursor,
  tag: Tag,
  name: Str,
  contents: [u8],
  later: [u8],
) {
  require tag is 1 | 2

  spec here = cursor.rest
  spec value = name_bytes(name) + contents
  claim if here == item_bytes(tag, true, value) + later and value.size <= max_length {
    starts_with_item(here)
      and skip_unfamiliar(here) == here
      and after_first(here) == later
      and skip_unfamiliar(first_value(here)) == value
      and starts_with_item(value)
      and first_value(value) == name.bytes
      and after_first(value) == contents
      and finds_named_group(cursor, tag)
  }

  if here == item_bytes(tag, true, value) + later and value.size <= max_length {
    header_reads_back(tag, true, value, later)
  }
}

proof fn fields_are_accepted(instruction: Instruction) {
  claim has_fields(instruction_tag(instruction), instruction_value(instruction))
}

// No two instructions are written the same.
internal proof fn instructions_differ(a: Instruction, b: Instruction) {
  require instruction_tag(a) == instruction_tag(b), instruction_value(a) == instruction_value(b)
  claim a == b
}

// One call of `next` gives the first of the instructions that remain, or the first error.
proof fn next_takes_the_first(before: Instructions, after: Instructions, found: Instruction?) {
  spec here = skip_unfamiliar(before.cursor.rest)

  require has_stepped(before.cursor, after.cursor)
  require finds_instruction(here, familiar_offset(before.cursor)) succeeds
  require if found is some(instruction) {
    is_instruction_at(here, instruction)
  } else {
    here.size == 0
  }

  claim after.is_after(before, found)
}
