// Follows one kind of instruction through a panel that has been read once with no error. The kinds
// may be mixed in any way, so each has a track of its own, and a track only moves forward.

part of knitting

// `upcoming` is read ahead, so that a row with nothing of this kind costs no search.
type Track { kind: Kind, upcoming: Instruction?, rest: Instructions }
  claim @rest.is_readable()
  claim if @upcoming is some(instruction) {
    instruction_tag(instruction) == @kind.tag
  } else {
    @rest.remaining() == []
  }

// One row's shapings, in the order that they were written.
pub type Shapings { track: Track, row: Size }
  claim @track.kind == :shaping

spec fn Track.remaining(self) -> [Instruction] {
  if @upcoming is some(instruction) {
    [instruction] + of_kind(@rest.remaining(), @kind)
  } else {
    []
  }
}

spec fn Shapings.remaining(self) -> [Instruction] {
  @track.remaining()[..run_length(@track.remaining(), @row)]
}

fn Track.new(instructions: Instructions, kind: Kind) -> Track {
  proved require instructions.is_readable()
  claim result.kind == kind and result.remaining() == of_kind(instructions.remaining(), kind)

  var rest = instructions
  upcoming = next_of_kind(edit rest, kind)
  Track { kind, upcoming, rest }
}

fn Track.is_at(self, row: Size) -> Bool {
  @upcoming is some(instruction) and row_of(instruction) == row
}

// Returns the upcoming instruction and moves past it, if it's on this row.
fn Track.next_on(edit self, row: Size) -> Instruction? {
  spec before = (old self).remaining()

  claim @kind == old @kind
  claim if result is some(instruction) {
    before == [instruction] + @remaining()
      and stated_row(instruction) == row
      and instruction_tag(instruction) == @kind.tag
  } else {
    before == @remaining() and run_length(before, row) == 0
  }

  if not @is_at(row) { return none }
  instruction = @upcoming
  @upcoming = next_of_kind(edit @rest, @kind)
  instruction
}

pub Shapings is Iterator {
  fn next(edit self) -> Shaping? {
    claim if result is some(shaping) {
      (old self).remaining() == [Instruction.shaping(shaping)] + @remaining()
    } else {
      (old self).remaining() == [] and @remaining() == []
    }

    claim never allocates
    claim terminates

    if @track.next_on(@row) is some(:shaping(shaping)) { shaping } else { none }
  }
}

fn next_of_kind(edit rest: Instructions, kind: Kind) -> Instruction? {
  proved require rest.is_readable()
  claim rest.is_readable()
  claim if result is some(instruction) {
    of_kind((old rest).remaining(), kind) == [instruction] + of_kind(rest.remaining(), kind)
      and instruction_tag(instruction) == kind.tag
  } else {
    of_kind((old rest).remaining(), kind) == [] and rest.remaining() == []
  }

  while next_checked(edit rest) is some(instruction) {
    invariant of_kind(rest.remaining(), kind) == of_kind((old rest).remaining(), kind)
    decreases rest.remaining().size

    if kind_of(instruction) == kind { return instruction }
  }

  none
}

// The bytes are borrowed, so they can't have changed since they were read with no error.
inline fn next_checked(edit rest: Instructions) -> Instruction? {
  proved require rest.is_readable()
  claim rest.is_readable()
  claim if result is some(instruction) {
    (old rest).remaining() == [instruction] + rest.remaining()
  } else {
    (old rest).remaining() == [] and rest.remaining() == []
  }

  rest.next() catch _ { never }
}

fn kind_of(instruction: Instruction) -> Kind {
  match instruction {
    :chart(_) => :chart
    :yarn_change(_) => :yarn_change
    :shaping(_) => :shaping
  }
}

fn row_of(instruction: Instruction) -> u16 {
  match instruction {
    :chart(chart) => chart.first_row
    :yarn_change(change) => change.row
    :shaping(shaping) => shaping.row
  }
}
