// Unfamiliar items don't change how the rest is read, whatever they hold and whatever the rest is.

part of proved

// Whether `padded` is `plain` with any number of unfamiliar items put in, at any depth, and with
// the lengths of the groups around them grown to match. Neither has to be a good pattern.
spec fn is_padded(plain: [u8], padded: [u8]) -> Bool {
  decreases (padded.size, 1)

  if plain == padded { return true }
  if not starts_with_item(padded) { return false }
  if not is_familiar(stated_tag(padded)) and is_padded(plain, after_first(padded)) { return true }
  start_alike(plain, padded)
}

// Whether both start with the same item, apart from padding, or else are the same damage or the
// end.
spec fn start_alike(plain: [u8], padded: [u8]) -> Bool {
  decreases (padded.size, 0)

  if not starts_with_item(plain) { return plain == padded }
  starts_with_item(padded)
    and stated_tag(plain) == stated_tag(padded)
    and states_group(plain) == states_group(padded)
    and is_padded(after_first(plain), after_first(padded))
    and if states_group(plain) {
      is_padded(first_value(plain), first_value(padded))
    } else {
      first_value(plain) == first_value(padded)
    }
}

// The next two show that `is_padded` leaves out no way of putting an item in.

pub proof fn padding_goes_before_any_item(
  tag: Tag,
  is_group: Bool,
  value: [u8],
  plain: [u8],
  padded: [u8],
) {
  require not (1 <= tag <= 6), value.size <= max_length, is_padded(plain, padded)
  claim is_padded(plain, item_bytes(tag, is_group, value) + padded)
}

pub proof fn padding_goes_inside_or_after_any_item(
  tag: Tag,
  is_group: Bool,
  value: [u8],
  padded_value: [u8],
  plain: [u8],
  padded: [u8],
) {
  require value.size <= padded_value.size <= max_length, is_padded(plain, padded)
  require if is_group { is_padded(value, padded_value) } else { value == padded_value }
  claim is_padded(
    item_bytes(tag, is_group, value) + plain,
    item_bytes(tag, is_group, padded_value) + padded,
  )

  header_reads_back(tag, is_group, value, plain)
}

// However often the loops are asked, and even after errors, both buffers give the same answers at
// every depth. Only the offsets in errors differ.
pub fn unfamiliar_items_change_nothing(plain: [u8], padded: [u8], asks: Size) -> Bool {
  claim if is_padded(plain, padded) { result }

  give_the_same(:garments(garment.read(plain)), :garments(garment.read(padded)), asks)
}

fn give_the_same(plain: Loop, padded: Loop, asks: Size) -> Bool {
  claim if are_alike(plain, padded) { result }
  decreases asks

  if asks == 0 { return true }
  spec (here, there) = (skip_unfamiliar(plain.place().rest), skip_unfamiliar(padded.place().rest))
  proof skipping_finds_the_same(plain.place().rest, padded.place().rest)
  proof if starts_with_item(here) and starts_with_item(there) {
    skipping_finds_the_same(first_value(here), first_value(there))
  }

  var plain_rest = plain, padded_rest = padded

  // allow(deep-input): this is only proved and tested, and is never run on a user's bytes.
  is_same = match (plain_rest.ask(), padded_rest.ask()) {
    (:garment(a), :garment(b)) =>
      a.name == b.name and give_the_same(:panels(a.panels()), :panels(b.panels()), asks - 1)
    (:panel(a), :panel(b)) => a.name == b.name
      and give_the_same(:instructions(a.instructions()), :instructions(b.instructions()), asks - 1)
    (:instruction(a), :instruction(b)) => {
      proof if are_alike(plain, padded) { instructions_differ(a, b) }
      a == b
    }
    (:damaged(:cut_off(_)), :damaged(:cut_off(_))) => true
    (:damaged(:overrun(_)), :damaged(:overrun(_))) => true
    (:refused(:malformed(_)), :refused(:malformed(_))) => true
    (:refused(:misplaced(_)), :refused(:misplaced(_))) => true
    (:refused(:unnamed(_)), :refused(:unnamed(_))) => true
    (:end, :end) => true
    else => false
  }

  is_same and give_the_same(plain_rest, padded_rest, asks - 1)
}

spec fn are_alike(plain: Loop, padded: Loop) -> Bool {
  (plain, padded) is (:garments(_), :garments(_))
      | (:panels(_), :panels(_))
      | (:instructions(_), :instructions(_))
    and is_padded(plain.place().rest, padded.place().rest)
}

proof fn skipping_finds_the_same(plain: [u8], padded: [u8]) {
  decreases padded.size
  claim if is_padded(plain, padded) { start_alike(skip_unfamiliar(plain), skip_unfamiliar(padded)) }

  if starts_with_item(padded) {
    skipping_finds_the_same(plain, after_first(padded))
    if starts_with_item(plain) {
      skipping_finds_the_same(after_first(plain), after_first(padded))
    }
  }
}
