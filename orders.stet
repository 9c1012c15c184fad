// Checks orders, and reads a day's buffer, which is orders joined end to end. An order is one
// sender's bytes. Its garments are plain, or are in a wrapper, which is a group with the caller's
// own tag.

pub module

import ./garment {
  GarmentView, Instructions, Panels, PatternError, after_name, are_panels, garment_from,
  is_familiar, starts_with_named_group,
}
import ./knitpack {
  Cursor, Item, ReadError, Tag, WriteError, Writer, after_first, first_value, starts_with_item,
  stated_tag, states_group,
}

part orders_format

must not panic

// The tags 1 to 6 are the knitting machine's.
pub type WrapperTag = Tag where not (1 <= it <= 6)

pub type OrderError = empty | no_garment  // Only `check` gives `no_garment`.

OrderError is Shown {
  fn text(self) -> Text {
    match self {
      :empty => "there are no bytes, so there's no order"
      :no_garment => "the order has no garment"
    }
  }
}

// A loop over a day's garments. After an error it goes on or stays as `Garments` does, and a
// wrapper's items count as its own.
pub type Day {
  wrapper_tag: WrapperTag,
  is_empty: Bool,
  top_level: Cursor,
  wrapped: Cursor,  // This has what's left of the last wrapper that was entered.
}

// Call this just before `writer.add_saved(order)`, and leave the order out if it fails. It fails if
// the writer would then refuse to finish, or if reading the order down to its last instruction
// would give an error or no garment. It doesn't ask whether a panel can be knitted.
pub fn check(writer: Writer, order: [u8], wrapper_tag: WrapperTag)
    fails WriteError | ReadError | PatternError | OrderError {
  claim succeeds == (writer.can_finish_with(order) and is_good_order(order, wrapper_tag))
  claim never allocates
  claim terminates

  writer.check_can_finish_with(order)

  var has_garment = false
  spec all = garments_in(order, wrapper_tag, false)
  spec var done = 0
  for view in read(order, wrapper_tag) {
    invariant 0 <= done <= all.size and _rest.remaining() == all[done..]
    invariant have_good_panels(all[..done]) and has_garment == (done > 0)
    invariant _rest.is_readable() == (order.size > 0 and are_garments(order, wrapper_tag, false))
    decreases _rest.unread()

    check_panels(view.panels())
    has_garment = true
    spec done += 1
  }

  if not has_garment { fail OrderError.no_garment }
}

// Reads the panels down to their last instruction.
internal fn check_panels(panels: Panels) fails ReadError | PatternError {
  claim succeeds == are_panels(panels.place().rest)

  for panel in copy panels { check_instructions(panel.instructions()) }
}

fn check_instructions(instructions: Instructions) fails ReadError | PatternError {
  claim succeeds == instructions.is_readable()

  for _ in copy instructions {}
}

// Returns every garment in a buffer, plain or wrapped, to loop over.
pub fn read(buffer: [u8], wrapper_tag: WrapperTag) -> Day {
  claim result.remaining() == garments_in(buffer, wrapper_tag, false)
  claim result.is_readable() == (buffer.size > 0 and are_garments(buffer, wrapper_tag, false))
  claim never allocates

  Day { wrapper_tag, is_empty: buffer.is_empty(), top_level: Cursor(buffer), wrapped: Cursor([]) }
}

pub Day is Iterator {
  fn next(edit self) -> GarmentView? fails ReadError | PatternError | OrderError {
    spec before = (old self).remaining()

    // A loop fails just if something is wrong, and passes no garment without giving it or failing.
    claim (old self).is_readable() == (succeeds and @is_readable())
    claim if succeeds {
      if result is some(view) {
        before.size > 0 and view.is_of(before[0]) and @remaining() == before[1..]
      } else {
        before.size == 0 and @remaining().size == 0 and @is_readable()
      }
    }

    claim if succeeds { result is none or @unread() < (old self).unread() }
    claim never allocates
    claim terminates

    if @is_empty { fail OrderError.empty }
    loop {
      invariant @remaining() == before and @is_readable() == (old self).is_readable()
      invariant @unread() <= (old self).unread()
      decreases @unread()

      is_wrapped = not @wrapped.rest.is_empty()
      item = try if is_wrapped { @wrapped.next() } else { @top_level.next() }
      if item.tag == @wrapper_tag {
        if not item.is_group { fail PatternError.malformed(item.offset) }
        if is_wrapped { fail PatternError.misplaced(item.offset) }
        @wrapped = item.enter()
      } else if garment_from(item) is some(view) {
        return view
      }
    }
  }
}
