// Short ways to make the bytes of any item in a test.
import knitpack { Tag, Writer }

pub fn leaf(tag: Tag, value: [u8]) -> List<u8> { item(u16(tag), value) }

// The value needn't be whole items.
pub fn group(tag: Tag, value: [u8]) -> List<u8> { item(u16(tag + 0x8000), value) }

fn item(word: u16, value: [u8]) -> List<u8> {
  concat([word.le_bytes(), u32(value.size).le_bytes(), value])
}

// Returns `depth` groups, each inside the one before.
pub fn nest(depth: Size) -> List<u8> {
  var writer = Writer()
  for _ in 0..depth { writer.open_group(9) }
  for _ in 0..depth { writer.close() }
  writer.finish()
}
