// What a shop relies on when it joins a day's orders, whatever bytes it's sent.

part of proved

// If only the orders that pass the check are added, the buffer finishes. Unless none passed, it
// reads down to its last instruction with no error, and gives all their garments, in order.
pub fn checked_orders_read_back(
  sent: [List<u8>],
  wrapper_tag: WrapperTag,
  limit: Length,
) -> ProofOnly<Bool> {
  claim succeeds and result

  var writer = Writer(limit), has_order = false
  spec empty = writer
  for done, order in sent {
    invariant writer.takes_items() and writer.has_same_open_items(empty) and writer.limit() == limit
    invariant if has_order {
      is_good_order(writer.written(), wrapper_tag)
    } else {
      writer.written() == []
    }

    invariant garments_in(writer.written(), wrapper_tag, false)
      == good_garments(sent[..done], wrapper_tag, limit)

    orders.check(writer, order, wrapper_tag) catch _ { continue }
    proof orders_join(writer.written(), order, wrapper_tag)
    writer.add_saved(order)
    has_order = true
  }

  day = writer.finish()
  spec expected = good_garments(sent, wrapper_tag, limit)
  if not has_order { return proof_only(expected.size == 0) }

  var rest = orders.read(day, wrapper_tag)
  spec var given = 0
  while rest.next() is some(view) {
    invariant rest.remaining() == expected[given..]

    must_hold(proof_only(given < expected.size and view.is_of(expected[given])))
    orders.check_panels(view.panels())
    spec given += 1
  }

  proof_only(given == expected.size)
}

// The garments of each order that's whole, is within the limit and can be read.
spec fn good_garments(sent: [List<u8>], wrapper_tag: Int, limit: Int) -> [[u8]] {
  sent.flat_map(order => {
    is_good = is_intact(order) and is_within(order, limit) and is_good_order(order, wrapper_tag)
    if is_good { garments_in(order, wrapper_tag, false) } else { [] }
  })
}

proof fn orders_join(first: [u8], second: [u8], tag: Int) {
  require are_garments(first, tag, false)
  claim are_garments(first + second, tag, false) == are_garments(second, tag, false)
  claim garments_in(first + second, tag, false)
    == garments_in(first, tag, false) + garments_in(second, tag, false)

  if starts_with_item(first) { orders_join(after_first(first), second, tag) }
}
