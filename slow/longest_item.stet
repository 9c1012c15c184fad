// Tries an item at the length field's real limit, and one that's a byte longer. It needs over 4 GiB
// of memory, so it's run by hand.
import knitpack { Cursor, Writer, header_size, max_length }

// Writes a group of the given length that holds one leaf.
fn write_group(length: Int) -> List<u8> {
  block = List.filled(1 << 20, u8(7))
  leaf_length = length - header_size
  var writer = Writer()
  writer.open_group(1)
  writer.open_leaf(2)
  for done in 0..leaf_length by block.size { writer.append(block.first_items(leaf_length - done)) }
  writer.close()
  writer.close()
  writer.finish()
}

fn check_longest() {
  bytes = write_group(max_length)
  group = Cursor(bytes).first() else panic("the group is missing")
  leaf = group.enter().first() else panic("the leaf is missing")
  if leaf.value.size != max_length - header_size { panic("the leaf has the wrong length") }
  Console.print("read back a group of {group.value.size} bytes")
}

fn main() {
  check_longest()
  _ = write_group(max_length + 1) catch :too_long(item) {
    Console.print("refused a group of {item.length} bytes")
    return
  }

  panic("a group that's too long was accepted")
}
