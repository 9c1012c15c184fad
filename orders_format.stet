// What an order or a day's buffer holds, for the claims to compare the code with. None of this is
// compiled. `is_wrapped` says that the bytes are a wrapper's value, or what's left of it.

part of orders

// The values of the garments, in order, plain or wrapped.
internal spec fn garments_in(bytes: [u8], wrapper_tag: Int, is_wrapped: Bool) -> [[u8]] {
  if not starts_with_item(bytes) { return [] }
  later = garments_in(after_first(bytes), wrapper_tag, is_wrapped)
  if stated_tag(bytes) == 1 { return [first_value(bytes)] + later }
  if stated_tag(bytes) == wrapper_tag and states_group(bytes) and not is_wrapped {
    return garments_in(first_value(bytes), wrapper_tag, true) + later
  }

  later
}

// Whether the bytes are whole items, each of which is a named garment, is unfamiliar, or is a
// wrapper that holds only those two.
internal spec fn are_garments(bytes: [u8], wrapper_tag: Int, is_wrapped: Bool) -> Bool {
  if not starts_with_item(bytes) { return bytes.size == 0 }
  is_allowed = if stated_tag(bytes) == wrapper_tag {
    states_group(bytes) and not is_wrapped and are_garments(first_value(bytes), wrapper_tag, true)
  } else {
    not is_familiar(stated_tag(bytes)) or starts_with_named_group(bytes, 1)
  }

  is_allowed and are_garments(after_first(bytes), wrapper_tag, is_wrapped)
}

// The garments that the loop hasn't passed.
internal spec fn Day.remaining(self) -> [[u8]] {
  garments_in(@wrapped.rest, @wrapper_tag, true) + garments_in(@top_level.rest, @wrapper_tag, false)
}

// Whether the loop would reach its end with no error.
internal spec fn Day.is_readable(self) -> Bool {
  not @is_empty
    and are_garments(@wrapped.rest, @wrapper_tag, true)
    and are_garments(@top_level.rest, @wrapper_tag, false)
}

internal spec fn Day.unread(self) -> Int { @wrapped.rest.size + @top_level.rest.size }

// Whether reading the bytes down to their last instruction gives a garment, and no error.
internal spec fn is_good_order(bytes: [u8], wrapper_tag: Int) -> Bool {
  all = garments_in(bytes, wrapper_tag, false)
  are_garments(bytes, wrapper_tag, false) and all.size > 0 and have_good_panels(all)
}

internal spec fn have_good_panels(garments: [[u8]]) -> Bool {
  every value in garments { are_panels(after_name(value)) }
}
