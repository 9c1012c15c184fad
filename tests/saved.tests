// Adds saved items to a writer.
import knitpack { Cursor, TooLong, Writer, header_size }
import knitpack/garment { Kind, Panel, PatternError, Stitch }
import knitpack/knitting
import ./helpers/days { plain }
import ./helpers/panels { first_panel, pocket, purl_panel, purl_swatch }

// A group with tag 100 that holds the leaves 7 "", 101 "hi" and 8 "x".
const three_leaves: List<u8> = [
  0x64, 0x80, 0x15, 0, 0, 0,
  0x07, 0, 0, 0, 0, 0,
  0x65, 0, 2, 0, 0, 0, 0x68, 0x69,
  0x08, 0, 1, 0, 0, 0, 0x78,
]

test "saved items go between the items before and after them" {
  var writer = Writer()
  writer.open_group(100)
  writer.put(7, [])
  writer.add_saved([0x65, 0, 2, 0, 0, 0, 0x68, 0x69])
  writer.put(8, "x")
  writer.close()
  expect writer.finish() == three_leaves
}

test "a pocket that's added twice can be knitted twice, and keeps its unfamiliar items" {
  var writer = Writer()
  writer.open_group(Kind.garment.tag)
  writer.put(Kind.name.tag, "Cardigan")
  writer.add_saved(pocket())
  writer.add_saved(pocket())
  writer.close()
  bytes = writer.finish()

  expect garment.read(bytes).map(view => view.name) == ["Cardigan"]
  cardigan = try garment.read(bytes).first()
  expect cardigan.panels().map(panel => panel.name) == ["pocket", "pocket"]
  for panel in cardigan.panels() {
    plan = knitting.plan(panel, 100)
    expect plan.row_count == 3 and plan.stitch_count == 12
  }

  groups = (try Cursor(bytes).first()).enter().filter(item => item.is_group)
  expect groups.size == 2
  for panel in groups {
    notes = try panel.enter().first_where(item => item.tag == 900)
    note = try notes.enter().first()
    expect note.tag == 901 and note.value == "finish by hand".bytes
  }
}

// Adds the bytes to a garment, inside a new panel if they're only a panel's value.
fn garment_around(saved: [u8], is_value: Bool = false) -> List<u8> {
  var writer = Writer()
  writer.open_group(Kind.garment.tag)
  writer.put(Kind.name.tag, "Scarf")
  if is_value { writer.open_group(Kind.panel.tag) }
  writer.add_saved(saved)
  if is_value { writer.close() }
  writer.close()
  writer.finish()
}

fn first_stitch(bytes: [u8]) -> Stitch? {
  knitting.plan(first_panel(bytes), 100).rows().first()?.stitch(0)
}

test "a panel that's kept with its header is refused wherever it's cut" {
  saved = purl_panel()
  expect saved.size == 60 and first_stitch(garment_around(saved)) == Stitch.purl
  for size in 1..=59 { expect garment_around(saved[..size]) fails :damaged(_) }
}

test "a panel that a cursor found is saved whole, as README.md shows" {
  panels = [Panel { name: "p", instructions: purl_swatch() }]
  var writer = Writer()
  garment.write(edit writer, "B", panels)
  bytes = writer.finish()

  item = try (try Cursor(bytes).first()).enter().first_where(item => item.tag == Kind.panel.tag)
  saved = bytes[item.offset..item.offset + header_size + item.value.size]
  expect item.offset == 13 and saved.size == 60

  writer.open_group(Kind.garment.tag)
  writer.put(Kind.name.tag, "C")
  writer.add_saved(saved)
  writer.close()
  added = writer.finish()

  garment.write(edit writer, "C", panels)
  expect writer.finish() == added and added.size == 73
}

test "a panel's value that's cut between two items is knitted without the rest, as README.md warns" {
  saved = purl_panel()
  expect first_stitch(garment_around(saved[header_size..49], is_value: true)) == Stitch.knit
}

test "joined orders are the same as garments that were written in turn" {
  var writer = Writer()
  garment.write(edit writer, "C", [])
  writer.add_saved(plain("A") + plain("B"))
  garment.write(edit writer, "D", [])
  bytes = writer.finish()
  expect garment.read(bytes).map(view => view.name) == ["C", "A", "B", "D"]

  var in_turn = Writer()
  for name in ["C", "A", "B", "D"] { garment.write(edit in_turn, name, []) }
  expect bytes == in_turn.finish()
}

test "a group is copied by adding its value" {
  group = try Cursor(three_leaves).first()
  var writer = Writer()
  writer.open_group(group.tag)
  writer.add_saved(group.value)
  writer.close()
  expect writer.finish() == three_leaves
}

test "empty bytes add nothing" {
  var writer = Writer()
  writer.add_saved([])
  expect writer.finish().is_empty()

  writer.open_group(100)
  writer.add_saved([])
  writer.close()
  expect writer.finish() == [0x64, 0x80, 0, 0, 0, 0]
}

test "adding inside a leaf is refused, even with empty bytes" {
  var writer = Writer()
  writer.open_leaf(7)
  writer.add_saved(each(pocket(), []))
  writer.close()
  expect writer.finish() fails :saved_in_leaf
}

test "a panel is added even where it doesn't belong" {
  var writer = Writer()
  writer.add_saved(pocket())
  bytes = writer.finish()
  expect bytes == pocket()
  expect garment.read(bytes).first() fails PatternError.misplaced(0)
}

test "a cut-off item is refused, though what follows would make up its length" {
  var writer = Writer()
  writer.put(1, "earlier")
  writer.add_saved([7, 0, 0, 0, 0, 0, 8, 0, 6, 0, 0, 0])
  writer.put(9, [])
  expect writer.finish() fails :damaged(:overrun(6))
}

test "an item can't be added in two halves" {
  var writer = Writer()
  writer.add_saved(three_leaves[..3])
  writer.add_saved(three_leaves[3..])
  expect writer.finish() fails :damaged(:cut_off(0))
}

test "damage inside an unfamiliar group is refused, but a leaf may hold anything" {
  var bytes = copy three_leaves, writer = Writer()
  bytes[22] = 2
  writer.add_saved(bytes)
  expect writer.finish() fails :damaged(:overrun(20))

  bytes[1] = 0  // The group is now a leaf.
  writer = Writer()
  writer.add_saved(bytes)
  expect writer.finish() == bytes
}

test "each saved item may reach the limit, but not pass it" {
  saved = concat([three_leaves[6..], three_leaves, three_leaves])
  var writer = Writer(length_limit: 21)
  writer.add_saved(saved)
  expect writer.finish() == saved

  writer = Writer(length_limit: 20)
  writer.add_saved(saved)
  expect writer.finish() fails :too_long(TooLong { tag: 100, length: 21, limit: 20 })
}

test "saved items count toward the length of the group that they're in" {
  var writer = Writer(length_limit: 26)
  writer.open_group(5)
  writer.add_saved(three_leaves)
  writer.close()
  expect writer.finish() fails :too_long(TooLong { tag: 5, length: 27, limit: 26 })
}

test "an earlier mistake is named first, then an open leaf, then damage, then length" {
  long_then_cut = three_leaves + [0]
  var writer = Writer(length_limit: 20)
  writer.add_saved(long_then_cut)
  expect writer.finish() fails :damaged(:cut_off(27))

  writer = Writer(length_limit: 20)
  writer.open_leaf(7)
  writer.add_saved(long_then_cut)
  expect writer.finish() fails :saved_in_leaf

  writer = Writer(length_limit: 20)
  writer.close()
  writer.add_saved(long_then_cut)
  expect writer.finish() fails :nothing_to_close
}
