// What a driver relies on when it knits a panel's rows, whatever the panel's bytes are.

part of proved

// An accepted panel gives every row that its plan counted, in order, and as its instructions say.
// No row is empty, reaches off the bed or drops the fabric, and the stitches add up to the total.
pub fn accepted_panels_knit(panel: PanelView, needles_per_side: NeedlesPerSide) -> Bool {
  claim if succeeds { result }

  spec all = panel.instructions().remaining()
  plan = knitting.plan(panel, needles_per_side)
  var rows = plan.rows(), stitches = 0
  var first = -needles_per_side, last = needles_per_side - 1
  for number in 0..plan.row_count {
    invariant rows.are_from(plan, number) and stitches == stitches_below(all, number)
    invariant if number == 0 {
      first == -needles_per_side and last == needles_per_side - 1
    } else {
      first == first_needle_of(all, number - 1) and last == last_needle_of(all, number - 1)
    }

    row = rows.next() else return false
    must_hold(proof_only(row.number == number and row.follows(all)))
    proof if number > 0 {
      accepted_rows_overlap(all, needles_per_side, plan.row_count, number)
    }

    if row.first_needle < -needles_per_side or row.last_needle >= needles_per_side { return false }
    if max(row.first_needle, first) > min(row.last_needle, last) { return false }
    stitches += row.last_needle - row.first_needle + 1
    (first, last) = (row.first_needle, row.last_needle)
  }

  rows.next() is none and stitches == plan.stitch_count
}

// A row depends on the order within each kind, and not on how the kinds are mixed.
pub proof fn mixing_changes_no_row(row: Row, all: [Instruction], mixed: [Instruction]) {
  require every kind: Kind { of_kind(all, kind) == of_kind(mixed, kind) }
  claim row.follows(all) == row.follows(mixed)
}

// Rows and refusals go by a panel's instructions, and unfamiliar items don't change those.
pub proof fn padding_changes_no_instruction(plain: [u8], padded: [u8]) {
  require is_padded(plain, padded)
  decreases padded.size
  claim instructions_in(plain) == instructions_in(padded)

  skipping_finds_the_same(plain, padded)
  if starts_with_item(skip_unfamiliar(plain)) {
    padding_changes_no_instruction(
      after_first(skip_unfamiliar(plain)),
      after_first(skip_unfamiliar(padded)),
    )
  }
}
