// Follows one kind of instruction through a panel that has been read once with no error. The kinds
// may be mixed in any way, so each has a track of its own, and a track only moves forward.

part of knitting

// `upcoming` is read ahead, so that a row with nothing of this kind costs no search.
type Track { kind: Kind, upcoming: Instruction?, rest: Instructions }
  claim @rest.is_readable()

// One row's shapings, in the order that they were written.
pub type Shapings { track: Track, row: Size }

fn Track.new(instructions: Instructions, kind: Kind) -> Track {
  proved require instructions.is_readable()

  var rest = instructions
  upcoming = next_of_kind(edit rest, kind)
  Track { kind, upcoming, rest }
}

fn Track.is_at(self, row: Size) -> Bool {
  @upcoming is some(instruction) and row_of(instruction) == row
}

// Returns the upcoming instruction and moves past it, if it's on this row.
fn Track.next_on(edit self, row: Size) -> Instruction? {
  if not @is_at(row) { return none }
  instruction = @upcoming
  self = Track(@rest, @kind)
  instruction
}

pub Shapings is Iterator {
  fn next(edit self) -> Shaping? {
    claim never allocates

    if @track.next_on(@row) is some(:shaping(shaping)) { shaping } else { none }
  }
}

fn next_of_kind(edit rest: Instructions, kind: Kind) -> Instruction? {
  proved require rest.is_readable()
  claim rest.is_readable()

  while next_checked(edit rest) is some(instruction) {
    if kind_of(instruction) == kind { return instruction }
  }

  none
}

// The bytes are borrowed, so they can't have changed since they were read with no error.
fn next_checked(edit rest: Instructions) -> Instruction? {
  proved require rest.is_readable()
  claim rest.is_readable()
  claim if result is some(instruction) {
    (old rest).remaining() == [instruction] + rest.remaining()
  } else {
    (old rest).remaining() == [] and rest.remaining() == []
  }

  rest.next() catch _ { never }
}

fn kind_of(instruction: Instruction) -> Kind {
  match instruction {
    :chart(_) => :chart
    :yarn_change(_) => :yarn_change
    :shaping(_) => :shaping
  }
}

fn row_of(instruction: Instruction) -> u16 {
  match instruction {
    :chart(chart) => chart.first_row
    :yarn_change(change) => change.row
    :shaping(shaping) => shaping.row
  }
}
