// Turns a panel's instructions into the rows that a machine knits.

pub module

import ./garment { Instruction, Instructions, Kind, PatternError }
import ./knitpack { ReadError }

must not panic

// Each case has the row at fault.
pub type KnitError = out_of_order(Size) | second_chart(Size) | second_yarn_change(Size)

KnitError is Shown {
  fn text(self) -> Text {
    match self {
      :out_of_order(row) => "an instruction for row {row} follows one of its kind for a later row"
      :second_chart(row) => "row {row} has a second chart"
      :second_yarn_change(row) => "row {row} has a second yarn change"
    }
  }
}

// Fails unless every instruction can be read, and each kind is in row order.
fn check_order(instructions: Instructions) fails ReadError | PatternError | KnitError {
  var chart_row = -1, yarn_row = -1, shaping_row = -1

  // A fault is kept until the end, since an error in reading comes first wherever it is.
  var fault: KnitError? = none
  for instruction in copy instructions {
    row = row_of(instruction)
    previous = match instruction {
      :chart(_) => replace(edit chart_row, row)
      :yarn_change(_) => replace(edit yarn_row, row)
      :shaping(_) => replace(edit shaping_row, row)
    }

    if fault is none { fault = order_fault(instruction, previous) }
  }

  if fault is some(error) { fail error }
}

// `previous` is the row of the previous instruction of this kind, or -1 if there's none.
fn order_fault(instruction: Instruction, previous: Int) -> KnitError? {
  row = row_of(instruction)
  if row < previous { return :out_of_order(row) }
  if row > previous { return none }
  match instruction {
    :chart(_) => :second_chart(row)
    :yarn_change(_) => :second_yarn_change(row)
    :shaping(_) => none
  }
}

fn row_of(instruction: Instruction) -> u16 {
  match instruction {
    :chart(chart) => chart.first_row
    :yarn_change(change) => change.row
    :shaping(shaping) => shaping.row
  }
}
