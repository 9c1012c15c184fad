// Joins orders into a day's buffer, and reads it.
import knitpack { Length, ReadError, TooLong, WriteError, Writer }
import knitpack/garment { PatternError, Stitch }
import knitpack/knitting { KnitError }
import knitpack/orders { OrderError, WrapperTag }
import ./helpers/days {
  Reading, garment_with, join, my_tag, panel, passes_check, plain, read_day, wrapped,
}
import ./helpers/items { group, leaf }
import ./helpers/panels { purl_panel }

test "every order is read, plain or wrapped, wherever an unfamiliar item is" {
  place: Int? = each(none, 0, 1, 2, 3)
  gaps = List.filled_by(4, gap => if place == gap { leaf(900, "rush") } else { [] })
  day = concat([
    plain("A"),
    gaps[0],
    wrapped(plain("B") + gaps[1] + plain("C")),
    gaps[2],
    wrapped(plain("D")),
    gaps[3],
    plain("E"),
  ])

  expect read_day(day) == Reading { names: ["A", "B", "C", "D", "E"] }
}

test "a cut in a later order is an error, but one between two orders isn't" {
  day = wrapped(plain("A")) + wrapped(plain("B"))
  expect day.size == 38
  expect read_day(day) == Reading { names: ["A", "B"] }
  for size in 20..=37 {
    expect read_day(day[..size]) == Reading { names: ["A"], has_error: true }
  }

  expect read_day(day[..19]) == Reading { names: ["A"] }
}

test "an empty buffer, a leaf with my tag and a wrapper in a wrapper are errors" {
  day: List<u8> = each([], [0x64, 0, 0, 0, 0, 0], wrapped(wrapped(plain("A"))))
  expect read_day(day) == Reading { names: [], has_error: true }
}

test "a wrong item is named by its place in the whole buffer, and the loop goes on after it" {
  inside = concat([wrapped(plain("A")), leaf(my_tag, []), group(1, []), plain("B")])
  day = concat([leaf(my_tag, []), wrapped(inside), plain("C")])
  var rest = orders.read(day, my_tag)
  expect rest.next() fails PatternError.malformed(0)
  expect rest.next() fails PatternError.misplaced(12)
  expect rest.next() fails PatternError.malformed(31)
  expect rest.next() fails PatternError.unnamed(37)
  expect (copy rest).map(view => view.name) == ["B", "C"]
}

test "the loop stays at damage among a wrapper's items, but passes damage inside a garment" {
  day = wrapped(concat([group(1, [3]), plain("A"), plain("B")[..12]])) + plain("C")
  var rest = orders.read(day, my_tag)
  expect rest.next() fails ReadError.cut_off(12)
  expect rest.next()?.name == "A"
  for _ in 0..3 { expect rest.next() fails ReadError.overrun(26) }
}

test "an empty buffer is an error on every call, but an empty wrapper isn't one" {
  var rest = orders.read([], my_tag)
  for _ in 0..3 { expect rest.next() fails OrderError.empty }
  expect read_day(wrapped([])) == Reading { names: [] }
  expect "{OrderError.empty}" == "there are no bytes, so there's no order"
}

test "a wrapper's tag means nothing inside a garment" {
  day = group(1, concat([leaf(my_tag, []), leaf(3, "A"), wrapped(plain("B"))]))
  expect read_day(day) == Reading { names: ["A"] }
  expect (try orders.read(day, my_tag).first()).panels().count() == 0
}

test "any tag but the machine's can be a wrapper's" {
  expect [0, 1, 2, 3, 4, 5, 6, 7].filter(tag => WrapperTag.of(tag) is not none) == [0, 7]

  tag: WrapperTag = each(0, 7, 32_767)
  day = wrapped(plain("A")) + group(tag, plain("B"))
  expect orders.read(day, tag).map(view => view.name) == ["B"]
}

test "zeros after an order are skipped, unless the wrapper's tag is 0" {
  day = plain("A") + [0, 0, 0, 0, 0, 0]
  expect read_day(day) == Reading { names: ["A"] }

  var rest = orders.read(day, 0)
  expect rest.next()?.name == "A"
  expect rest.next() fails PatternError.malformed(13)
}

test "the plain loop over garments still skips a wrapper" {
  day = concat([plain("A"), wrapped(plain("B")), plain("C")])
  expect garment.read(day).map(view => view.name) == ["A", "C"]
}

test "an order may reach the writer's limit, but not pass it" {
  writer = Writer(100)
  expect not passes_check(writer, plain("x".repeat(200)))
  expect passes_check(writer, plain("x".repeat(94)))
  expect not passes_check(writer, plain("x".repeat(95)))
  expect passes_check(writer, wrapped(plain("x".repeat(88))))
  expect not passes_check(writer, wrapped(plain("x".repeat(89))))
}

test "the check says why the writer would refuse, and leaves it as it was" {
  var writer = Writer(100)
  writer.add_saved(plain("A"))
  expect orders.check(writer, plain("x".repeat(200)), my_tag) fails WriteError.too_long(TooLong {
    tag: 1,
    length: 206,
    limit: 100,
  })

  expect orders.check(writer, plain("B") + group(900, [0]), my_tag) fails WriteError.damaged(
    :cut_off(19)
  )
  expect writer.finish() == plain("A")

  writer.open_leaf(9)
  expect orders.check(writer, plain("B"), my_tag) fails WriteError.saved_in_leaf
  writer.put(8, [])
  expect orders.check(writer, plain("B"), my_tag) fails WriteError.item_in_leaf(8)
}

test "an order is refused if it would take an open group over the limit" {
  var writer = Writer(26)
  writer.open_group(my_tag)
  writer.add_saved(plain("A"))
  expect passes_check(writer, plain("B"))
  expect orders.check(writer, plain("BB"), my_tag) fails WriteError.too_long(TooLong {
    tag: my_tag,
    length: 27,
    limit: 26,
  })
}

test "the outermost open group is the one that's named" {
  limit: Length = each(25, 31, 32)
  var writer = Writer(limit)
  writer.open_group(200)
  writer.open_group(201)
  writer.add_saved(plain("A"))
  if limit == 32 {
    expect passes_check(writer, plain("B"))
  } else {
    too_long = TooLong { tag: 200, length: 32, limit }
    expect orders.check(writer, plain("B"), my_tag) fails WriteError.too_long(too_long)
  }
}

const nameless: List<u8> = [0x01, 0x80, 0, 0, 0, 0]

test "an order that can't be read to its end, or has no garment, is refused" {
  bad_chart: List<u8> = [0x04, 0, 0x05, 0, 0, 0, 0, 0, 0x01, 0, 0x78]
  order = each(nameless, panel([]), garment_with("A", panel(bad_chart)), group(900, plain("A")), [])
  expect not passes_check(Writer(), order)
  expect not passes_check(Writer(), wrapped(order))
}

test "the check gives the reader's first error, with its place in the order" {
  var writer = Writer(100)
  writer.add_saved(plain("A"))
  expect orders.check(writer, [], my_tag) fails OrderError.empty
  expect orders.check(writer, wrapped([]), my_tag) fails OrderError.no_garment
  expect orders.check(writer, plain("B") + nameless, my_tag) fails PatternError.unnamed(13)

  spoiled = garment_with("B", panel(leaf(4, [])))
  expect orders.check(writer, wrapped(spoiled + nameless), my_tag) fails PatternError.malformed(32)
  expect orders.check(writer, nameless + [0], my_tag) fails WriteError.damaged(:cut_off(6))
  expect "{OrderError.no_garment}" == "the order has no garment"
}

test "the check doesn't ask whether a panel can be knitted" {
  order = garment_with("A", panel([]))
  expect passes_check(Writer(), order) and passes_check(Writer(), wrapped(order))
}

test "a day's bad orders are left out, and the rest are read" {
  sent: List<List<u8>> = [
    plain("A"),
    copy wrapped(plain("B"))[..18],
    plain("x".repeat(200)),
    nameless,
    wrapped(plain("C")),
    plain("D"),
  ]

  (day, left_out) = join(sent, 100)
  expect read_day(day) == Reading { names: ["A", "C", "D"] }
  expect left_out == [1, 2, 3] and day.size == 45
}

test "a joined order gives its stitches, after one whose panel can't be knitted" {
  sent = [garment_with("A", panel([])), wrapped(garment_with("B", purl_panel()))]
  (day, left_out) = join(sent, knitpack.max_length)
  expect left_out == [] and read_day(day) == Reading { names: ["A", "B"] }

  panels = orders.read(day, my_tag).list().flat_map(view => view.panels().list())
  expect panels.size == 2
  expect knitting.plan(panels[0], 100) fails KnitError.nothing_cast_on(0)

  rows = knitting.plan(panels[1], 100).rows().list()
  expect rows.map(row => row.number) == [0, 1, 2]
  for row in rows {
    expect (row.first_needle, row.last_needle) == (-2, 1)
    for needle in -2..=1 { expect row.stitch(needle) == Stitch.purl }
  }
}
