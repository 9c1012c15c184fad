// Builds a day's buffer from pieces whose meaning is known, and compares what's read with that.
import random { Rng }
import knitpack/garment { PatternError }
import knitpack/orders
import ./days { Reading, group, leaf, my_tag, plain, read_day, wrapped }

type Piece =
  | garment(Text)
  | wrapper(List<Piece>)
  | unfamiliar_leaf
  | unfamiliar_group(List<Piece>)
  | leaf_with_my_tag
  | nameless_garment
  | lone_panel

fn bytes_of(pieces: [Piece]) -> List<u8> {
  pieces.flat_map(piece => match piece {
    :garment(name) => plain(name)
    :wrapper(inside) => wrapped(bytes_of(inside))
    :unfamiliar_leaf => leaf(900, "rush")
    :unfamiliar_group(inside) => group(900, bytes_of(inside))
    :leaf_with_my_tag => leaf(my_tag, [])
    :nameless_garment => group(1, [])
    :lone_panel => group(2, leaf(3, "p"))
  })
}

// Most pieces are good, so that most readings get a long way.
fn likely_pieces(edit rng: Rng, depth: Size = 0) -> List<Piece> {
  List.filled_by(rng.below(5), _ => match rng.below(40) {
    0 => Piece.leaf_with_my_tag
    1 => :nameless_garment
    2 => :lone_panel
    3 if depth < 3 => :wrapper(likely_pieces(edit rng, depth + 1))
    4..=7 if depth < 3 => :unfamiliar_group(likely_pieces(edit rng, depth + 1))
    8..=11 => :unfamiliar_leaf
    12..=25 if depth == 0 => :wrapper(likely_pieces(edit rng, depth + 1))
    else => :garment("{rng.below(1000)}")
  })
}

// Gives each garment's name in order, and none for each error.
fn meaning(pieces: [Piece], is_wrapped: Bool = false) -> List<Text?> {
  var answers = List<Text?>()
  for piece in pieces {
    match piece {
      :garment(name) => answers.push(name)
      :wrapper(inside) if not is_wrapped => answers.extend(meaning(inside, true))
      :unfamiliar_leaf | :unfamiliar_group(_) => {}
      :wrapper(_) | :leaf_with_my_tag | :nameless_garment | :lone_panel => answers.push(none)
    }
  }

  answers
}

// What the first `size` bytes of the pieces should be read as.
fn plain_reading(pieces: [Piece], size: Size) -> Reading {
  var whole = pieces.size
  while bytes_of(pieces[..whole]).size > size { whole -= 1 }

  var names = List<Text>()
  for answer in meaning(pieces[..whole]) {
    names.push(answer else return Reading { names, has_error: true })
  }

  Reading { names, has_error: size == 0 or size > bytes_of(pieces[..whole]).size }
}

test "no garment is lost without an error, wherever a day is cut inside an item" (seed: u32) {
  var rng = random.new(seed)
  pieces = likely_pieces(edit rng)
  day = bytes_of(pieces)
  for size in 0..=day.size { expect read_day(day[..size]) == plain_reading(pieces, size) }
}

test "a caller who goes on after errors loses only the items at fault" (seed: u32) {
  var rng = random.new(seed)
  pieces = likely_pieces(edit rng) + [:garment("last")]
  day = bytes_of(pieces)
  var rest = orders.read(day, my_tag)
  for expected in meaning(pieces) {
    if expected is some(name) {
      expect rest.next()?.name == name
    } else {
      expect rest.next() fails PatternError(_)
    }
  }

  expect rest.next() is none
}
