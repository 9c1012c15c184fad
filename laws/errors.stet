// What holds for a caller who goes on after an error, whatever the bytes are.

part of proved

// Any of the three loops, so that each law is stated once.
pub type Loop = garments(Garments) | panels(Panels) | instructions(Instructions)

type Answer =
  | end
  | garment(GarmentView)
  | panel(PanelView)
  | instruction(Instruction)
  | damaged(ReadError)
  | refused(PatternError)

fn Loop.ask(edit self) -> Answer {
  spec here = skip_unfamiliar((old self).place().rest)

  claim has_stepped((old self).place(), @place())
  claim if starts_with_item(here) {
    result is not :end and if result is :damaged(error) { is_behind(error, @place()) }
  } else {
    if here.size == 0 {
      result is :end
    } else {
      result is :damaged(error) and is_stuck(error, @place())
    }
  }

  {
    match edit self {
      :garments(rest) => if rest.next() is some(view) { Answer.garment(view) } else { Answer.end }
      :panels(rest) => if rest.next() is some(view) { Answer.panel(view) } else { Answer.end }
      :instructions(rest) => if rest.next() is some(found) {
        Answer.instruction(found)
      } else {
        Answer.end
      }
    }
  } catch error {
    match error {
      ReadError(damage) => :damaged(damage)
      PatternError(refusal) => :refused(refusal)
    }
  }
}

spec fn Loop.place(self) -> Cursor {
  match self {
    :garments(rest) => rest.place()
    :panels(rest) => rest.place()
    :instructions(rest) => rest.place()
  }
}

// After a PatternError the loop has passed the item at fault, so the error is never given again.
pub fn a_refusal_is_passed(start: Loop) -> ProofOnly<Bool> {
  claim result

  var rest = start
  answer = rest.ask()
  proof_only(
    if answer is :refused(:malformed(at) | :misplaced(at) | :unnamed(at)) {
      start.place().offset <= at < rest.place().offset
    }
  )
}

// After a ReadError the loop is either stuck at the damage, and gives that error on every later
// call, or has passed the garment or panel that the damage is in.
pub fn damage_stops_or_is_passed(start: Loop) -> ProofOnly<Bool> {
  claim result

  var rest = start
  first = rest.ask()
  before = rest
  second = rest.ask()
  proof skipping_keeps_the_fault(start.place().rest, start.place().offset)
  proof_only(
    if first is :damaged(error) {
      if second is :damaged(again) and again == error {
        identical(rest, before) and fault_among(start.place().rest, start.place().offset) == error
      } else {
        start is not :instructions(_)
          and error is :cut_off(at) | :overrun(at)
          and start.place().offset < at < before.place().offset
      }
    }
  )
}

// Goes on after every error until one is given twice in a row, and returns that one. This always
// ends, and it only reaches the parent's end if none of the parent's items is cut off or overruns.
pub fn go_on_until_stuck(start: Loop) -> ReadError? {
  claim result == fault_among(start.place().rest, start.place().offset)
  claim terminates

  var rest = start, last: ReadError? = none
  loop {
    invariant fault_among(rest.place().rest, rest.place().offset)
      == fault_among(start.place().rest, start.place().offset)
    invariant if last is some(error) {
      is_behind(error, rest.place()) or is_stuck(error, rest.place())
    }

    decreases (
      rest.place().rest.size,
      if last is some(error) and is_stuck(error, rest.place()) { 0 } else { 1 },
    )

    proof skipping_keeps_the_fault(rest.place().rest, rest.place().offset)
    match rest.ask() {
      :end => return none
      :damaged(error) if last == error => return error
      :damaged(error) => last = error
      else => last = none
    }
  }
}

spec fn is_behind(error: ReadError, place: Cursor) -> Bool {
  error is :cut_off(at) | :overrun(at) and at < place.offset
}

spec fn is_stuck(error: ReadError, place: Cursor) -> Bool {
  place.rest.size > 0
    and not starts_with_item(place.rest)
    and error == fault_at(place.rest, place.offset)
}

proof fn skipping_keeps_the_fault(bytes: [u8], offset: Size) {
  require offset + bytes.size <= max_offset

  spec here = skip_unfamiliar(bytes)
  claim fault_among(here, offset + bytes.size - here.size) == fault_among(bytes, offset)

  if starts_with_item(bytes) {
    skipping_keeps_the_fault(after_first(bytes), offset + bytes.size - after_first(bytes).size)
  }
}
