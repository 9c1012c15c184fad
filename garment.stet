// The knitting machine's items. The fields of a leaf follow one another with no padding.
//
//   1  garment      group  a name, then panels. Garments are a buffer's top-level items
//   2  panel        group  a name, then charts, yarn changes and shapings in any order
//   3  name         leaf   text
//   4  chart        leaf   first row u16, width u16, then a symbol for each stitch, row by row
//   5  yarn change  leaf   row u16, carrier u8, then the yarn's name
//   6  shaping      leaf   row u16, left i16, right i16, then a note
//
// Text is UTF-8, and runs to the end of its leaf. An item with any other tag may be anywhere, and
// is skipped.

pub module

import masks
import ./knitpack {
  Cursor, Item, ReadError, Tag, Writer, after_first, cache_line, fault_at, first_value,
  header_reads_back, header_size, max_length, item_bytes, prefetch_distance, starts_with_item,
  stated_length, stated_tag, states_group,
}

part chart, garment_writer, garment_reader, garment_format, proofs/garment

must not panic

pub table Kind | tag: Tag | is_group: Bool {
  garment      | 1        | true
  panel        | 2        | true
  name         | 3        | false
  chart        | 4        | false
  yarn_change  | 5        | false
  shaping      | 6        | false
}

pub data YarnChange { row: u16, carrier: u8, yarn: Str }

// `left` and `right` are the stitches that each edge gains, or loses if they're negative.
pub data Shaping { row: u16, left: i16, right: i16, note: Str }

pub type Instruction = chart(Chart) | yarn_change(YarnChange) | shaping(Shaping)

// A panel to write.
pub data Panel { name: Str, instructions: List<Instruction> }
