// Builds a day's buffer from pieces whose meaning is known, and compares what's read with that.
import knitpack { Writer }
import random { Rng }
import knitpack/garment { PatternError }
import knitpack/orders
import ./helpers/days {
  Reading, garment_with, join, my_tag, panel, passes_check, read_day, wrapped,
}
import ./helpers/items { group, leaf }

type Piece =
  | garment(Text)
  | spoiled_garment(Text, Flaw)
  | wrapper(List<Piece>)
  | unfamiliar_leaf
  | unfamiliar_group(List<Piece>)
  | leaf_with_my_tag
  | nameless_garment
  | lone_panel

// Each of these comes after a garment's name and a good panel, so only the inner loops find it.
type Flaw = second_name | nameless_panel | stray_chart | unknown_stitch | bad_note | cut_instruction

fn good_panel() -> List<u8> {
  panel(concat([leaf(5, [0, 0, 1]), leaf(900, []), leaf(4, [0, 0, 1, 0, '-'])]))
}

fn flaw_bytes(flaw: Flaw) -> List<u8> {
  match flaw {
    :second_name => leaf(3, "again")
    :nameless_panel => group(2, [])
    :stray_chart => leaf(4, [0, 0, 1, 0, '-'])
    :unknown_stitch => panel(leaf(5, [0, 0, 1]) + leaf(4, [0, 0, 1, 0, 'x']))
    :bad_note => panel(leaf(6, [0, 0, 0, 0, 0, 0, 0xff]))
    :cut_instruction => panel([5, 0])
  }
}

fn bytes_of(pieces: [Piece]) -> List<u8> {
  pieces.flat_map(piece => match piece {
    :garment(name) => garment_with(name, good_panel())
    :spoiled_garment(name, flaw) => garment_with(name, good_panel() + flaw_bytes(flaw))
    :wrapper(inside) => wrapped(bytes_of(inside))
    :unfamiliar_leaf => leaf(900, "rush")
    :unfamiliar_group(inside) => group(900, bytes_of(inside))
    :leaf_with_my_tag => leaf(my_tag, [])
    :nameless_garment => group(1, [])
    :lone_panel => panel([])
  })
}

// Most pieces are good, so that most readings get a long way.
fn likely_pieces(edit rng: Rng, depth: Size = 0) -> List<Piece> {
  List.filled_by(rng.below(5), _ => match rng.below(40) {
    0 => Piece.leaf_with_my_tag
    1 => :nameless_garment
    2 => :lone_panel
    3 if depth < 3 => :wrapper(likely_pieces(edit rng, depth + 1))
    4..=7 if depth < 3 => :unfamiliar_group(likely_pieces(edit rng, depth + 1))
    8..=11 => :unfamiliar_leaf
    12..=25 if depth == 0 => :wrapper(likely_pieces(edit rng, depth + 1))
    26..=28 => :spoiled_garment("spoiled", Flaw.all[rng.below(Flaw.all.size)])
    else => :garment("{rng.below(1000)}")
  })
}

// Gives each garment's name in order, and none for each error.
fn meaning(pieces: [Piece], is_wrapped: Bool = false) -> List<Text?> {
  var answers = List<Text?>()
  for piece in pieces {
    match piece {
      :garment(name) | :spoiled_garment(name, _) => answers.push(name)
      :wrapper(inside) if not is_wrapped => answers.extend(meaning(inside, true))
      :unfamiliar_leaf | :unfamiliar_group(_) => {}
      :wrapper(_) | :leaf_with_my_tag | :nameless_garment | :lone_panel => answers.push(none)
    }
  }

  answers
}

// What the first `size` bytes of the pieces should be read as.
fn plain_reading(pieces: [Piece], size: Size) -> Reading {
  var whole = pieces.size
  while bytes_of(pieces[..whole]).size > size { whole -= 1 }

  var names = List<Text>()
  for answer in meaning(pieces[..whole]) {
    names.push(answer else return Reading { names, has_error: true })
  }

  Reading { names, has_error: size == 0 or size > bytes_of(pieces[..whole]).size }
}

test "no garment is lost without an error, wherever a day is cut inside an item" (seed: u32) {
  var rng = random.new(seed)
  pieces = likely_pieces(edit rng)
  day = bytes_of(pieces)
  for size in 0..=day.size { expect read_day(day[..size]) == plain_reading(pieces, size) }
}

test "a caller who goes on after errors loses only the items at fault" (seed: u32) {
  var rng = random.new(seed)
  pieces = likely_pieces(edit rng) + [:garment("last")]
  day = bytes_of(pieces)
  var rest = orders.read(day, my_tag)
  for expected in meaning(pieces) {
    if expected is some(name) {
      expect rest.next()?.name == name
    } else {
      expect rest.next() fails PatternError(_)
    }
  }

  expect rest.next() is none
}

// Whether adding the order, and closing all that's open, would let the writer finish.
fn would_finish(take writer: Writer, open_items: Size, order: [u8]) -> Bool {
  var trial = writer
  trial.add_saved(order)
  for _ in 0..open_items { trial.close() }
  _ = trial.finish() catch _ { return false }
  true
}

// Makes a few calls, which may leave items open or be mistakes. Returns how many items are open.
fn use_writer(edit rng: Rng, edit writer: Writer) -> Size {
  var open_items: Size = 0
  for _ in 0..rng.below(4) {
    match rng.below(12) {
      0 => writer.append("a mistake, unless a leaf is open")
      1..=5 => {
        if rng.below(5) == 0 { writer.open_leaf(9) } else { writer.open_group(9) }
        open_items += 1
      }
      else => writer.put(9, "earlier")
    }
  }

  open_items
}

test "an order passes just if the writer would finish, whatever its limit and state" (seed: u32) {
  var rng = random.new(seed)
  inside = likely_pieces(edit rng, 3)
  good = bytes_of([:garment("A"), :wrapper([:garment("B")]), :unfamiliar_group(inside)])

  // The last has its damage in an unfamiliar group, where only the writer looks.
  for order in [good, copy good[..good.size - 1], good + group(900, [0])] {
    for limit in 0..=order.size + 50 {
      var writer = Writer(limit)
      open_items = use_writer(edit rng, edit writer)
      expect passes_check(writer, order) == would_finish(writer, open_items, order)
    }
  }
}

// Says whether the order has a spoiled garment, apart from those in unfamiliar groups.
fn has_spoiled(pieces: [Piece]) -> Bool {
  pieces.any(piece => if piece is :wrapper(inside) {
    has_spoiled(inside)
  } else {
    piece is :spoiled_garment(_, _)
  })
}

test "an order passes just if it has a garment, and nothing in it is wrong" (seed: u32) {
  var rng = random.new(seed)
  for _ in 0..20 {
    pieces = likely_pieces(edit rng)
    (order, answers) = (bytes_of(pieces), meaning(pieces))
    is_good = not answers.is_empty() and not answers.has(none) and not has_spoiled(pieces)
    expect passes_check(Writer(), order) == (is_good and would_finish(Writer(), 0, order))
  }
}

// Reads down to the last instruction, and gives a line for each garment, panel and instruction.
fn describe(buffer: [u8]) -> List<Text> {
  var lines = List<Text>()
  for view in orders.read(buffer, my_tag) {
    lines.push("garment {view.name}")
    for each_panel in view.panels() {
      lines.push("panel {each_panel.name}")
      for instruction in each_panel.instructions() {
        lines.push(match instruction {
          :chart(chart) => "chart {chart.first_row} {chart.width} {chart.symbols.utf8_lossy()}"
          :yarn_change(change) => "{change}"
          :shaping(shaping) => "{shaping}"
        })
      }
    }
  }

  lines
}

test "a day of checked orders reads back as all their garments, whatever is sent" (seed: u32) {
  var rng = random.new(seed), sent = List<List<u8>>()
  for _ in 0..20 {
    var order = bytes_of(likely_pieces(edit rng))
    if not order.is_empty() {
      match rng.below(4) {
        0 => order.truncate(rng.below(order.size))
        1 => order[rng.below(order.size)] ^= u8(1 << rng.below(8))
        else => {}
      }
    }

    sent.push(order)
  }

  sent.insert(rng.below(sent.size), bytes_of([:garment("good")]))
  (day, left_out) = join(sent, rng.between(60, 300))
  var expected = List<Text>()
  for position, order in sent {
    if not left_out.has(position) { expected.extend(describe(order)) }
  }

  expect expected.has("garment good") and describe(day) == expected
}
