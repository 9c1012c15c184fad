// Builds a day's buffer from pieces whose meaning is known, and compares what's read with that.
import knitpack { Writer }
import random { Rng }
import knitpack/garment { PatternError }
import knitpack/orders
import ./days { Reading, group, leaf, my_tag, passes_check, plain, read_day, wrapped }

type Piece =
  | garment(Text)
  | wrapper(List<Piece>)
  | unfamiliar_leaf
  | unfamiliar_group(List<Piece>)
  | leaf_with_my_tag
  | nameless_garment
  | lone_panel

fn bytes_of(pieces: [Piece]) -> List<u8> {
  pieces.flat_map(piece => match piece {
    :garment(name) => plain(name)
    :wrapper(inside) => wrapped(bytes_of(inside))
    :unfamiliar_leaf => leaf(900, "rush")
    :unfamiliar_group(inside) => group(900, bytes_of(inside))
    :leaf_with_my_tag => leaf(my_tag, [])
    :nameless_garment => group(1, [])
    :lone_panel => group(2, leaf(3, "p"))
  })
}

// Most pieces are good, so that most readings get a long way.
fn likely_pieces(edit rng: Rng, depth: Size = 0) -> List<Piece> {
  List.filled_by(rng.below(5), _ => match rng.below(40) {
    0 => Piece.leaf_with_my_tag
    1 => :nameless_garment
    2 => :lone_panel
    3 if depth < 3 => :wrapper(likely_pieces(edit rng, depth + 1))
    4..=7 if depth < 3 => :unfamiliar_group(likely_pieces(edit rng, depth + 1))
    8..=11 => :unfamiliar_leaf
    12..=25 if depth == 0 => :wrapper(likely_pieces(edit rng, depth + 1))
    else => :garment("{rng.below(1000)}")
  })
}

// Gives each garment's name in order, and none for each error.
fn meaning(pieces: [Piece], is_wrapped: Bool = false) -> List<Text?> {
  var answers = List<Text?>()
  for piece in pieces {
    match piece {
      :garment(name) => answers.push(name)
      :wrapper(inside) if not is_wrapped => answers.extend(meaning(inside, true))
      :unfamiliar_leaf | :unfamiliar_group(_) => {}
      :wrapper(_) | :leaf_with_my_tag | :nameless_garment | :lone_panel => answers.push(none)
    }
  }

  answers
}

// What the first `size` bytes of the pieces should be read as.
fn plain_reading(pieces: [Piece], size: Size) -> Reading {
  var whole = pieces.size
  while bytes_of(pieces[..whole]).size > size { whole -= 1 }

  var names = List<Text>()
  for answer in meaning(pieces[..whole]) {
    names.push(answer else return Reading { names, has_error: true })
  }

  Reading { names, has_error: size == 0 or size > bytes_of(pieces[..whole]).size }
}

test "no garment is lost without an error, wherever a day is cut inside an item" (seed: u32) {
  var rng = random.new(seed)
  pieces = likely_pieces(edit rng)
  day = bytes_of(pieces)
  for size in 0..=day.size { expect read_day(day[..size]) == plain_reading(pieces, size) }
}

test "a caller who goes on after errors loses only the items at fault" (seed: u32) {
  var rng = random.new(seed)
  pieces = likely_pieces(edit rng) + [:garment("last")]
  day = bytes_of(pieces)
  var rest = orders.read(day, my_tag)
  for expected in meaning(pieces) {
    if expected is some(name) {
      expect rest.next()?.name == name
    } else {
      expect rest.next() fails PatternError(_)
    }
  }

  expect rest.next() is none
}

// Whether adding the order, and closing all that's open, would let the writer finish.
fn would_finish(take writer: Writer, open_items: Size, order: [u8]) -> Bool {
  var trial = writer
  trial.add_saved(order)
  for _ in 0..open_items { trial.close() }
  _ = trial.finish() catch _ { return false }
  true
}

// Makes a few calls, which may leave items open or be mistakes. Returns how many items are open.
fn use_writer(edit rng: Rng, edit writer: Writer) -> Size {
  var open_items: Size = 0
  for _ in 0..rng.below(4) {
    match rng.below(12) {
      0 => writer.append("a mistake, unless a leaf is open")
      1..=5 => {
        if rng.below(5) == 0 { writer.open_leaf(9) } else { writer.open_group(9) }
        open_items += 1
      }
      else => writer.put(9, "earlier")
    }
  }

  open_items
}

test "an order passes just if the writer would finish, whatever its limit and state" (seed: u32) {
  var rng = random.new(seed)
  inside = likely_pieces(edit rng, 3)
  good = bytes_of([:garment("A"), :wrapper([:garment("B")]), :unfamiliar_group(inside)])

  // The last has its damage in an unfamiliar group, where only the writer looks.
  for order in [good, copy good[..good.size - 1], good + group(900, [0])] {
    for limit in 0..=order.size + 50 {
      var writer = Writer(limit)
      open_items = use_writer(edit rng, edit writer)
      expect passes_check(writer, order) == would_finish(writer, open_items, order)
    }
  }
}
