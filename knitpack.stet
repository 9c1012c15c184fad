// A nested tag-length-value format. A buffer is a series of items, and each item is:
//
//   2 bytes   the tag in the low 15 bits. The top bit is set if the item is a group
//   4 bytes   the length of the value, which doesn't count these six bytes
//   the rest  the value. A group's value is a series of items, and a leaf's is any bytes
//
// Numbers are little-endian, and there's no padding.

pub module

part cursor, writer, format, proofs/validate, proofs/writer

// Every index and sum has to be proved safe, so no input can crash a program that reads it.
must not panic

pub const header_size = 6
pub const max_length = 0xffff_ffff

const group_bit = 0x8000
const shallow_depth = 16  // `validate` is quickest on groups that are nested no deeper than this.

// No buffer is nearly this long. Saying that some bytes end by this offset shows the prover that
// each offset among them is a Size.
internal const max_offset = Size.largest()

// How many bytes ahead to ask for memory, so that it has arrived when it's needed. This is measured
// with bench/wardrobe.stet, whose walk takes a quarter longer at 1,024 and no less time at 8,192.
internal const prefetch_distance = 3072
internal const cache_line = 64

pub type Tag = Int where 0 <= it < group_bit
pub type Length = Int where 0 <= it <= max_length
