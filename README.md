# knitpack
This Stet package is for programs that exchange patterns for an invented knitting machine. One program writes a pattern as bytes. Another reads those bytes without copying them, checks that the pattern can be knitted, and gets the rows for its machine to knit.

- A **garment** is a whole thing to knit, such as a cardigan. It has a name and any number of panels.
- A **panel** is one flat piece of fabric, such as a sleeve. It has a name and any number of instructions, and is knitted a row at a time on the machine's **bed**, which is a line of needles.
- An **instruction** says what changes on a row. A **yarn change** picks a yarn, and the carrier that feeds it. A **chart** is a grid of stitches to repeat. A **shaping** adds or removes stitches at the edges, so shapings also start the panel (the cast-on) and end it (the cast-off).
- An **item** is how each of those is stored. It has a number called a **tag** that says what it is, a length and a value. A **group** is an item that holds other items, as a garment does, and a **leaf** holds plain bytes. You can add items with tags of your own. They're **unfamiliar** to a reader of garments, which skips them.

Add it to your project with `stet add PATH/TO/THIS/FOLDER knit/knitpack`. demo/main.stet is a whole program to start from, and `stet build demo/main.stet -o tmp/demo && tmp/demo` runs it.

## Writing a garment and getting its rows
This program writes a scarf that has one panel, and reads it back. It then makes the panel's **plan**, which checks the whole panel, and prints each row.
```stet
import knit/knitpack { Writer }
import knit/knitpack/garment { Chart, Panel, Shaping, YarnChange }
import knit/knitpack/knitting

fn main() {
  var writer = Writer()
  garment.write(edit writer, "Scarf", [
    Panel {
      name: "body",
      instructions: [
        :yarn_change(YarnChange { row: 0, carrier: 1, yarn: "red wool" }),
        :shaping(Shaping { row: 0, left: 4, right: 4, note: "cast on" }),
        :chart(Chart(0, 2, ".--.")),  // From row 0 and two stitches wide, so it's two rows high.
        :shaping(Shaping { row: 4, left: -2, right: -2, note: "taper" }),
        :shaping(Shaping { row: 6, left: -2, right: -2, note: "cast off" }),
      ],
    },
  ])

  bytes = writer.finish()

  for scarf in garment.read(bytes) {
    for panel in scarf.panels() {
      // The bed has 100 needles on each side. If this succeeds, no row can fail.
      plan = knitting.plan(panel, 100)
      Console.print("{panel.name}: {plan.row_count} rows, {plan.stitch_count} stitches")
      for row in plan.rows() {
        for shaping in row.shapings() { Console.print(shaping.note) }

        var stitches = ""
        for needle in row.first_needle..=row.last_needle {
          if row.stitch(needle) is some(stitch) { stitches.push_char(Char(stitch.symbol)) }
        }

        Console.print("row {row.number} in {row.yarn}, from needle {row.first_needle}: {stitches}")
      }

      for shaping in plan.cast_off() { Console.print(shaping.note) }
    }
  }
}
```
It prints this, where `.` is a knit stitch and `-` is a purl:
```text
body: 6 rows, 40 stitches
cast on
row 0 in red wool, from needle -4: .-.-.-.-
row 1 in red wool, from needle -4: -.-.-.-.
row 2 in red wool, from needle -4: .-.-.-.-
row 3 in red wool, from needle -4: -.-.-.-.
taper
row 4 in red wool, from needle -2: .-.-
row 5 in red wool, from needle -2: -.-.
cast off
```
If your bytes will be stored or sent anywhere, also read "Losses that give no error".

| Call | What it does |
|-|-|
| `garment.write(edit writer, name, panels)` | Adds a garment to a writer, whose `finish()` then returns the bytes. |
| `garment.read(bytes)` | Returns the garments, to loop over. Each has a `name` and `panels()`. |
| `knitting.plan(panel, needles_per_side)` | Checks the whole panel, and refuses it or returns its plan. With N needles on each side, from 1 to 32,767, the needles are -N to N-1, from left to right. |
| `plan.row_count`, `.stitch_count`, `.leftmost_needle`, `.rightmost_needle` | Describe the knitted rows. |
| `plan.cast_off()` | Returns the cast-off's shapings, to loop over. |
| `plan.rows()` | Returns the rows from row 0, to loop over. |
| `row.number`, `.first_needle`, `.last_needle`, `.carrier`, `.yarn` | Describe a row. |
| `row.shapings()` | Returns the row's shapings in written order, to loop over. Each such loop reads their part of the panel again, so do it once for a row, and not for each needle. |
| `row.stitch(needle)` | Returns the stitch on a needle, or none outside the row. |

- **Shaping.** A panel starts with no stitches. The shapings on a row are added together, and take effect before it's knitted. If the left gains so far total L and the right gains R, the row is on needles -L to R-1. So row 0 casts on. The first later row with exactly no stitches is the cast-off, which ends the panel and isn't knitted.
- **Yarn and charts.** Each holds from its row until the next of its kind, and rows before any chart are plain knit. A chart's first row is knitted first, and its first column is on needle 0. It repeats up and both ways across, so shaping never shifts the pattern. Its stitches never change the width.
- **Order.** The three kinds may be mixed in any way, but each kind must be in row order.

### Why a panel is refused
First comes the first `ReadError` or `PatternError` that the loop over its instructions would give. The rest are cases of `KnitError`, and each but the last has its row.

| Then | Case | Cause |
|-|-|-|
| The first written instruction that's out of place | `out_of_order` | It's on a lower row than the previous of its kind. |
| | `second_chart`, `second_yarn_change` | Its row already has one. |
| The fault on the lowest row, and on one row the first of these | `nothing_cast_on` | Row 0 has no stitches, or fewer. |
| | `no_yarn` | Row 0 has no yarn. |
| | `negative_width` | A row has fewer than no stitches. |
| | `off_the_bed` | A knitted row reaches off the bed. |
| | `no_shared_needle` | A knitted row shares no needle with the row before, so the fabric would drop. |
| | `never_knitted` | A chart or yarn change is on the cast-off row, or any instruction is after it. That includes a shaping that takes stitches away. |
| Last | `never_cast_off` | There's no cast-off. |

## Reading instructions
Any panel can be written and read, whether or not it can be knitted.
```stet
for instruction in panel.instructions() {
  match instruction {
    :yarn_change(change) => Console.print("{panel.name}: use {change.yarn}")
    :chart(chart) => Console.print("{panel.name}: {chart.width} by {chart.height()} chart")
    :shaping(shaping) => Console.print("{panel.name}: {shaping.note} at row {shaping.row}")
  }
}
```
`chart.stitch(row, column)` returns one of a chart's stitches, or none outside it.

A loop over garments, panels or instructions fails when it reaches a bad item, and the error has that item's offset in the buffer. If you mustn't act on part of a bad pattern, loop over all of it once first, which is cheap.

### Going on after an error
You can call `next()` again after it fails. What that gives depends on the error.

| Error | Cause | The next call |
|-|-|-|
| `PatternError`: `malformed`, `misplaced` or `unnamed` | An item is whole, but is wrong for its tag or its place. | Goes on after that item. If it's inside a garment or panel, at or before the name, the whole garment or panel is passed. |
| `ReadError`: `cut_off` or `overrun` | One of the loop's own items is damaged, so there's no telling where the next one starts. | Gives the same error, and so does every later call. It never returns none. |
| The same | A garment or panel is whole, but is damaged inside, at or before its name. | Goes on after that garment or panel. |

So it's always safe to go on after a `PatternError`. If you go on after a `ReadError` too, stop when you get the same one twice in a row. An error in an inner loop doesn't move the loop around it. **What was refused is left out,** so a loop that ends after an error hasn't given you the whole pattern, and shouldn't be knitted as if it had.

## Joining a day's orders
An **order** is one sender's bytes, and a shop can join a day's orders into one buffer. If an order's garments are plain, with nothing around them, a cut exactly between two of them leaves a shorter order, with no error. To notice that, have the sender put them in a **wrapper**, which is one group with a tag of your own. That can be any tag but 1 to 6.

Check each order before you add it, since one bad order could lose the whole day. Then read the day with `orders.read`. **Don't use `garment.read`,** which skips your wrappers with all that's in them.
```stet
import knit/knitpack { Writer }
import knit/knitpack/garment
import knit/knitpack/orders

const wrapper_tag = 100

// This is what a sender does.
fn order_for(name: Str, is_wrapped: Bool) -> List<u8> {
  var writer = Writer()
  if is_wrapped { writer.open_group(wrapper_tag) }
  garment.write(edit writer, name, [])
  if is_wrapped { writer.close() }
  writer.finish()
}

fn main() {
  sent: List<(Str, List<u8>)> = [
    ("Ann", order_for("A", false)),
    ("Bob", copy order_for("B", true)[..18]),    // This has lost its last byte.
    ("Cai", order_for("x".repeat(200), false)),  // This is over the limit.
    ("Dee", [0x01, 0x80, 0, 0, 0, 0]),           // This garment has no name.
    ("Eve", order_for("C", true)),
    ("Fay", order_for("D", false)),
  ]

  var writer = Writer(length_limit: 100)
  for (sender, order) in sent {
    orders.check(writer, order, wrapper_tag) catch reason {
      Console.print("Left out {sender}'s order: {reason}")
      continue
    }

    writer.add_saved(order)
  }

  day = writer.finish()
  for each_garment in orders.read(day, wrapper_tag) { Console.print("Knit {each_garment.name}") }
}
```
It prints:
```text
Left out Bob's order: saved bytes are damaged: the item at byte 0 is longer than the room that's left for it
Left out Cai's order: an item with tag 1 has 206 bytes, but length_limit is 100
Left out Dee's order: the garment or panel at byte 0 doesn't begin with a name
Knit A
Knit C
Knit D
```
Add the orders at the top level, as here. If none passed, the day's buffer is empty, and reading it is an error. **A day's buffer that's cut exactly between two orders still reads as a shorter one,** with no error, even if they're wrapped.

### Why an order is refused
`orders.check(writer, order, wrapper_tag)` doesn't change the writer, and doesn't ask whether a panel can be knitted. It gives the first of these, and offsets count from the start of the order.

| Error | Cause |
|-|-|
| `WriteError` | With the order added, `finish` would refuse, even once any open items were closed. See "Adding saved items". |
| `ReadError`, `PatternError` or `OrderError.empty` | It's the first error from reading the order with `orders.read`, down to its last instruction. |
| `OrderError.no_garment` | That reading gives no garment. |

### Reading the day
`orders.read(buffer, wrapper_tag)` gives every garment in order, plain or wrapped, and skips other unfamiliar items. It gives the errors in "Going on after an error", and goes on or stays in the same way. A wrapper's items count as the loop's own, and offsets count from the start of the whole buffer. It also gives these:

| Error | Cause | The next call |
|-|-|-|
| `PatternError`: `malformed` | An item with your tag is a leaf, at the top level or directly inside a wrapper. | Goes on after that item. |
| `PatternError`: `misplaced` | A wrapper is directly inside a wrapper. | Goes on after the inner one, and all that's in it. |
| `OrderError`: `empty` | The buffer has no bytes. | Gives the same error, and so does every later call. |

Inside a garment or panel, an item with the wrapper's tag is skipped like any unfamiliar item.

## Items of your own
```stet
import knit/knitpack { Cursor, Writer }

fn main() {
  var writer = Writer()
  writer.open_group(100)
  writer.put(101, "hello")
  writer.put(999, "the reader below skips this")
  writer.close()
  bytes = writer.finish()

  for group in Cursor(bytes) {
    for item in group.enter() {
      if item.tag == 101 { Console.print(item.value.utf8_lossy()) }
    }
  }
}
```

| Call | What it does |
|-|-|
| `Writer(length_limit)` | Makes a writer. Leave out the limit unless the receiver needs a lower one than the format's. |
| `writer.put(tag, value)` | Writes a leaf, which is an item that holds bytes. |
| `writer.open_leaf(tag)`, `writer.append(bytes)` | Write a leaf in pieces. |
| `writer.open_group(tag)` | Opens a group, which is an item that holds items. |
| `writer.add_saved(bytes)` | Adds items that were saved. See "Adding saved items". |
| `writer.close()` | Closes the innermost open item. |
| `writer.finish()` | Returns the bytes. It fails if an item is open or was too long, if saved bytes were damaged, or if calls came in the wrong order. No other call of the writer fails. |
| `Cursor(bytes)` | Makes a cursor on the top-level items. Loop over it, or call `next()`. To skip an item, ignore it. |
| `item.tag`, `.is_group`, `.value`, `.offset` | Describe an item. |
| `item.enter()` | Returns a cursor on a group's items, and fails for a leaf. |
| `knitpack.validate(bytes)` | Checks the lengths at every depth, and counts the items. It doesn't look inside leaves. |

The format has no limit on nesting. If you walk untrusted bytes by recursion, give your function a `max_depth`.

## Adding saved items
`writer.add_saved(bytes)` takes any number of whole items, such as a finished buffer or a group's value. It adds them byte for byte where your next item would go, with nothing around them.

**Keep a saved panel whole, with its header,** as below. Then a cut anywhere in it makes `finish` refuse it as `damaged`, unless no bytes are left at all. If you keep only its value, a cut between two of its items can't be noticed, and the panel may be knitted without the rest, with no error. One that loses its only chart is knitted plain. The same goes for a garment or any other group. To keep a panel that you found with a cursor, save `bytes[item.offset..item.offset + knitpack.header_size + item.value.size]`, and not `item.value`.
```stet
import knit/knitpack { Writer }
import knit/knitpack/garment { Kind, Shaping, YarnChange }

fn main() {
  // Save a panel by itself.
  var shop = Writer()
  shop.open_group(Kind.panel.tag)
  shop.put(Kind.name.tag, "pocket")
  garment.write_instruction(edit shop, :yarn_change(YarnChange { row: 0, carrier: 1, yarn: "red" }))
  garment.write_instruction(edit shop, :shaping(Shaping { row: 0, left: 2, right: 2, note: "" }))
  garment.write_instruction(edit shop, :shaping(Shaping { row: 3, left: -2, right: -2, note: "" }))
  shop.close()
  pocket = shop.finish()

  // Put it in a new garment, twice. The garment's name has to come first.
  var writer = Writer()
  writer.open_group(Kind.garment.tag)
  writer.put(Kind.name.tag, "Cardigan")
  writer.add_saved(pocket)
  writer.add_saved(pocket)
  writer.close()
  bytes = writer.finish()

  for cardigan in garment.read(bytes) {
    for panel in cardigan.panels() { Console.print("{cardigan.name}: {panel.name}") }
  }
}
```
Tags mean nothing to it, so it keeps unfamiliar items, and doesn't ask whether a panel is in its right place or can be knitted. `finish` refuses these, as cases of `WriteError`:

| Case | Cause |
|-|-|
| `saved_in_leaf` | A leaf was open, even if the bytes were empty. |
| `damaged` | `validate` refuses the bytes. This holds its error, whose offset counts from the start of those bytes. |
| `too_long` | One of the items is over this writer's `length_limit`. |

Such a refusal is final, and loses the whole buffer. So if you join orders that others sent, call `orders.check` on each one first, as in "Joining a day's orders". `validate` isn't enough, since it doesn't know your writer's limit, or whether the garments can be read.

## The format
A buffer is a series of items. Numbers are little-endian, text is UTF-8, and there's no padding or checksum.

| Bytes | Field |
|-|-|
| 2 | The tag, from 0 to 32,767. The top bit is set for a group. |
| 4 | The value's length, up to 4 GiB less one byte. It doesn't count these six bytes. |
| that many | The value. A group's value is a series of items. |

| Tag | Item | Value |
|-|-|-|
| 1 | garment (group) | A name, then panels |
| 2 | panel (group) | A name, then charts, yarn changes and shapings in any order |
| 3 | name | Text |
| 4 | chart | First row u16, width u16, then a symbol for each stitch, row by row |
| 5 | yarn change | Row u16, carrier u8, then the yarn's name |
| 6 | shaping | Row u16, stitches gained on the left i16 and on the right i16, then a note |

The symbols are `.` knit, `-` purl, `v` slip, `o` yarn over, and `/` and `\` for decreases that lean right and left. A chart needs one or more whole rows, and one with an unknown stitch is refused. `Chart` names the first such stitch.

Other tags are yours, and `garment.read` skips them wherever they are.

## Losses that give no error
**If your bytes can be damaged on the way, send a checksum with them.** The format has none, so nothing notices damage that leaves a good pattern.
- A cut that falls exactly between two top-level items leaves a shorter buffer. Bytes that are added after a cut can be taken for the ones that were lost.
- A changed bit in a tag can make a chart, a whole panel or a wrapper unfamiliar, so that it's skipped.
- Each six zeros read as an empty leaf with tag 0, which is skipped as unfamiliar. But if your wrapper's tag is 0, `orders.read` refuses that leaf as `malformed`, at the top level or directly inside a wrapper.
- The loops, including `orders.read`, and `knitting.plan` never look inside an unfamiliar group, so they miss any damage or garments in there.

`validate` checks only that lengths fit, so a buffer that it accepts can still give a `PatternError`, or be over a writer's `length_limit`.

## What's proved
The compiler proves these for every input.

**What you write reads back.** Items and garments come back with the same values, nesting and order, and saved items are added byte for byte. `finish` refuses exactly when an item is open or too long, saved bytes were damaged, or calls came in the wrong order.

**Any bytes are safe to read.** A cursor stays inside its parent item. Cursors, `validate` and the loops over garments, panels and instructions give what the bytes hold, or the right error and offset for the bad item that they reach. Those three loops go on after an error as described above, and unfamiliar items change only the offsets in their errors.

**You get every row of a panel or none.** `knitting.plan` gives the first reason that applies in "Why a panel is refused", and accepts the panel if none does. Its totals and rows are then what the instructions say, and no row can fail, reach off the bed or drop the fabric.

**Checked orders aren't lost.** `orders.check` refuses just the orders that would stop the writer from finishing, can't be read or have no garment. If you add one or more that pass to a new writer, it finishes, and `orders.read` gives all their garments in order. From any bytes, `orders.read` gives every plain or wrapped garment up to its first error.

**Reading never allocates or hangs,** and nor does planning, getting rows or checking an order.

**No call panics,** short of running out of memory. But your own code panics if it passes a tag, a `length_limit` or a `needles_per_side` that's out of range, or 1 to 6 as a wrapper's tag. So check a number from outside first, as with `knitting.NeedlesPerSide.of(n)`, which gives none for a bad one.

## What's only tested
**That the proofs describe this page is only tested.** They compare the code with separate descriptions of the format and the rows, and take the standard library's claims as given, such as what valid UTF-8 is. Tests tie those descriptions to the tables above, with answers that were worked out by hand and with plain versions of the package. They also check that the proofs' own comparisons notice a difference.

**Some details of errors are only tested.** Those are which `WriteError` each mistake gives, which error and offset `orders.check` and `orders.read` give, how `orders.read` goes on after one, and the words of every message.

**Speed is only tested.** Scripts in test/ check that reading, adding, joining and getting rows take seconds at most for millions of items, and that planning's time doesn't grow with a panel's rows. slow/longest_item.stet tries a 4 GiB item.

## Speed
bench/wardrobe.stet times 10,000 garments, which have 5.2 million items in 224 MB. These times are from one core of a recent Xeon, and bench/unusual.stet times tiny and unusual inputs.

| Job | Time |
|-|-|
| Write it | 85 ms, of which about 30 are the kernel clearing new pages |
| Validate it | 15 ms |
| Walk it with cursors | 15 ms |
| Decode it, and look up every stitch | 110 ms |

A plan reads its panel up to four times, and spends no time on rows that have no shaping. Its rows read it once for each kind of instruction. Planning 65,535 rows among three million items, and getting all 13 million stitches, takes about 140 ms.

Adding a saved buffer of five million items takes about 40 ms, and so does adding a small panel a million times.

A writer of a large buffer uses little more memory than the bytes that it returns, and 16 bytes for each level of nesting. `validate` starts again, by a slower method, if a buffer is damaged, or if its groups are nested more than 16 deep.
