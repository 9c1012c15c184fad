// Stitches, and the charts that are made of them.

part of garment

pub table Stitch | symbol: u8 {
  knit           | '.'
  purl           | '-'
  slip           | 'v'
  yarn_over      | 'o'
  right_decrease | '/'
  left_decrease  | '\\'
}

const stitch_symbols = ascii_set_where(c => Stitch.all.any(stitch => stitch.symbol == c))

// `Chart.new` refuses a byte that isn't a stitch's symbol, so the entries for those are never used.
const stitch_by_symbol = index_stitches()

fn index_stitches() -> [Stitch; 256] {
  var stitches = [Stitch.knit; 256]
  for stitch in Stitch.all { stitches[stitch.symbol] = stitch }
  stitches
}

// A grid of stitches that's repeated across and up its panel, from `first_row` on.
pub type Chart { pub readonly first_row: u16, pub readonly width: u16, pub readonly symbols: [u8] }
  where width > 0
  claim are_symbols(@symbols)
  claim are_whole_rows(@width, @symbols)

pub type ChartError = not_rectangular | unknown_stitch(Size)  // This has the symbol's index.

ChartError is Shown {
  fn text(self) -> Text {
    match self {
      :not_rectangular => "a chart needs one or more whole rows of stitches"
      :unknown_stitch(index) => "symbol {index} of the chart isn't a stitch"
    }
  }
}

// A stitch that isn't known is refused and not skipped, since the machine can't leave one out.
pub fn Chart.new(first_row: u16, width: u16, symbols: [u8]) -> Chart fails ChartError {
  claim succeeds == (are_whole_rows(width, symbols) and are_symbols(symbols))
  claim if succeeds {
    result.first_row == first_row and result.width == width and result.symbols == symbols
  }

  // The shape is judged first, and then the first unknown stitch is named.
  claim (fails :not_rectangular) == (not are_whole_rows(width, symbols))
  claim if fails :unknown_stitch(index) {
    index < symbols.size and not is_symbol(symbols[index]) and are_symbols(symbols[..index])
  }

  claim never allocates
  claim terminates

  if width == 0 or symbols.is_empty() or symbols.size % width != 0 { fail :not_rectangular }
  if not are_stitches(symbols) { fail :unknown_stitch(symbols.skip(0, stitch_symbols)) }
  Chart { first_row, width, symbols }
}

pub fn Chart.height(self) -> Size {
  // There's a row to knit, and no stitch is left over.
  claim result >= 1 and result * @width == @symbols.size

  @symbols.size / @width
}

// Returns none outside the chart. Both numbers count from 0.
pub inline fn Chart.stitch(self, row: Int, column: Int) -> Stitch? {
  claim (result is not none) == (0 <= row < @symbols.size / @width and 0 <= column < @width)
  claim if result is some(stitch) { stitch.symbol == @symbols[row * @width + column] }
  claim never panics
  claim never allocates

  // With the tests apart, the compiler drops the ones that a caller's loops have already made.
  if column >= @width { return none }
  if row >= @height() { return none }
  if row < 0 { return none }
  if column < 0 { return none }
  stitch_by_symbol[@symbols[row * @width + column]]
}

// Tests 256 bytes at a time, with no branch among them, so most charts take one pass. A block that
// would run past the end is moved back, and tests some bytes again.
simd fn are_stitches(symbols: [u8]) -> Bool {
  claim result == are_symbols(symbols)

  if symbols.size < 32 { return symbols.skip(0, stitch_symbols) == symbols.size }

  var is_good = [u8(255); 32], at: Size = 0
  while at < symbols.size {
    // A cursor prefetches only once for each item, which is too little for a long one.
    for line in 0..4 {
      symbols.prefetch(at + prefetch_distance + cache_line * (line + 1))
    }

    for block in 0..8 {
      invariant is_all_good(is_good) == are_symbols(symbols[..min(at + 32 * block, symbols.size)])

      start = min(at + 32 * block, symbols.size - 32)
      test_block(edit is_good, symbols[start..start + 32])
    }

    at = min(at + 256, symbols.size)
  }

  masks.bitmask_x32(k => is_good[k] >= 128) == 0xffff_ffff
}

// Clears the lane of each byte that isn't a stitch.
inline fn test_block(edit is_good: [u8; 32], block: [u8]) {
  require block.size == 32
  claim is_all_good(is_good) == (is_all_good(old is_good) and are_symbols(block))

  for k in 0..32 {
    is_good[k] &= if is_stitch(block[k]) { 255 } else { 0 }
  }
}

// A table of 16 bytes is read by one vector instruction. The symbols all differ in their low four
// bits, apart from a yarn over's.
inline fn is_stitch(byte: u8) -> Bool {
  claim result == is_symbol(byte)

  (byte == symbol_by_low_bits[byte & 15]) | (byte == Stitch.yarn_over.symbol)
}

const symbol_by_low_bits = index_symbols()

fn index_symbols() -> [u8; 16] {
  var symbols = [Stitch.knit.symbol; 16]
  for stitch in Stitch.all {
    if stitch != :yarn_over { symbols[stitch.symbol & 15] = stitch.symbol }
  }

  symbols
}

spec fn is_symbol(byte: u8) -> Bool { Stitch.all.any(stitch => stitch.symbol == byte) }

spec fn are_symbols(bytes: [u8]) -> Bool {
  every byte in bytes { is_symbol(byte) }
}

spec fn are_whole_rows(width: Int, symbols: [u8]) -> Bool {
  width > 0 and symbols.size >= width and symbols.size % width == 0
}

spec fn is_all_good(lanes: [u8; 32]) -> Bool {
  every lane in lanes { lane >= 128 }
}
