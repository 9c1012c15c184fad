// Joins orders into a day's buffer, and reads it.
import ./days { Reading, leaf, plain, read_day, wrapped }

test "every order is read, plain or wrapped, wherever an unfamiliar item is" {
  place: Int? = each(none, 0, 1, 2, 3)
  gaps = List.filled_by(4, gap => if place == gap { leaf(900, "rush") } else { [] })
  day = concat([
    plain("A"),
    gaps[0],
    wrapped(plain("B") + gaps[1] + plain("C")),
    gaps[2],
    wrapped(plain("D")),
    gaps[3],
    plain("E"),
  ])

  expect read_day(day) == Reading { names: ["A", "B", "C", "D", "E"] }
}

test "a cut in a later order is an error, but one between two orders isn't" {
  day = wrapped(plain("A")) + wrapped(plain("B"))
  expect day.size == 38
  expect read_day(day) == Reading { names: ["A", "B"] }
  for size in 20..=37 {
    expect read_day(day[..size]) == Reading { names: ["A"], has_error: true }
  }

  expect read_day(day[..19]) == Reading { names: ["A"] }
}

test "an empty buffer, a leaf with my tag and a wrapper in a wrapper are errors" {
  day: List<u8> = each([], [0x64, 0, 0, 0, 0, 0], wrapped(wrapped(plain("A"))))
  expect read_day(day) == Reading { names: [], has_error: true }
}
