# Reviews

## 2027-01-06, at f6857d3
**No bug found.**

### What was tried
All of it went through a separate program that added the package as a user would.
- 100,000 generated buffers, two in five of them cut or changed, against a separate model in Python. They had odd and invalid UTF-8, nesting on both sides of 16 deep, bad symbols in long charts, row 65,535 and beds of 1 to 32,767 needles a side. The counts, instructions, plans, errors and offsets all matched, also after going on from an error. So did the rows, of which a long or wide panel had only a part compared.
- 100,000 series of the writer's calls against that model, with mistakes, damaged saved bytes, low limits, and `finish` called early or again. The bytes and errors all matched.
- README.md's five examples, which all run.
- Large inputs. Twice as many calls of `add_saved` took twice as long, alone (40 million in 0.4 s) or between other calls. A group of exactly the longest length was accepted, one byte more was refused, and 5 GB was accepted at the top level. Panels with 3 million shapings, or with 40 MB notes and charts, gave their rows in 0.2 s.

### For the owner to decide
None of these breaks a stated rule, but each could hurt a user. The worst is first.
1. **A wrapped order vanishes from the day's buffer.** README.md suggests wrapping an order in a group of your own, to notice a cut. Join the garment A, the garment B wrapped in tag 100, and the garment C with `add_saved`. `finish` and `validate` succeed, and `garment.read` gives A and C with no error. README.md warns of this under "Noticing a lost garment", but not where it tells a shop how to join orders.
2. **One bad order loses the day's buffer, and validating it first isn't always enough.** Add a good order, one that lacks its last byte, and another good one. `finish` refuses for good, and the offset in its error doesn't say which order was at fault (see the open question in NOTES.md). README.md's advice is to `validate` each order. But with `Writer(100)`, a garment with a 200-byte name passes `validate`, and then loses the buffer as `too_long`.
3. **An order that passes `validate` can still stop the others from being read.** Join the garment A, a garment with no name, and the garment C. A `for` loop over the garments gives A and then fails as `unnamed`. Only a caller who goes on with `next()` gets C.
4. **Some damage gives a different garment with no error.** With one bit changed in a chart's tag (4 to 12), a purl row is planned as plain knit. With one changed in a panel's tag (2 to 10), the panel is gone. A buffer that's cut between two garments reads as the first alone. The owner has already settled these as they are.

## 2027-01-06, at 98a62bd
**No bug found.** This review looked where the one above didn't.

### What was tried
- **Known answers.** 5,000 fabrics were chosen stitch by stitch, and their instructions were worked out from them. Each instruction was saved alone, and they were added in mixed order, among copies of themselves in unfamiliar leaves and groups. Every row had shapings of -32,768 and 32,767 that nearly cancel. Each fabric came back exactly on the smallest bed that holds it, and was refused at the right row on the next smaller one.
- **Other ways to call it.** Rows kept in a list and read backward, a row's shapings read twice, a loop copied partway or asked again at its end, and the largest and smallest Ints as needles. A writer put back from a copy after a mistake, and one given its own finished bytes. All gave the right answers, and the compiler refuses to overwrite a buffer that a plan is using.
- **Edges.** Every tag as a group and as a leaf, every byte at every place in charts of 12 sizes from 1 to 513, and lengths that would wrap in 32 bits.
- **Other builds.** All of the above also passed as a release, with `--dev`, `--min` and `--no-avx512`, and as JavaScript. The package's own 95 tests pass as JavaScript and as Wasm. ARM wasn't tried.
- **Reading outside the buffer.** A C caller put a million buffers, three in four of them cut or changed, against an unreadable page at either end. Nothing crashed, and every cut was refused.
- **Time and memory.** Going from 1,000 rows to 65,535 added no time to a panel with five million unfamiliar items and a 50 MB yarn name and note. A million 100-byte buffers from one writer, which had first written 100 MB, took 0.2 s and at most 290 MB.

### For the owner to decide
None of these breaks a stated rule, but each could hurt a user. The worst is first.
1. **README.md's example under "Noticing a lost garment" reads only the first order.** Wrap the garments A and B each in tag 100, and join them with `add_saved`. The example prints A alone, with no error, and does the same if B's last byte is cut off. So neither way of reading garments that README.md shows gets all the wrapped orders from a day's buffer (see item 1 above).
2. **A panel that was saved as a group's value can lose its last instructions and still be knitted.** Take the 57-byte value of a panel that has a name, a yarn change, a cast-on, a cast-off and last a purl chart. Cut it to 46 bytes, just before the chart, and add it inside a new panel. `finish`, `validate` and `plan` succeed, and every row is plain knit. It's the cut between top-level items that the owner has settled, but here it changes a garment. Saved with its header, the panel was refused at every cut that left any bytes.
3. **Closing an item after `still_open` can hide garments.** Open a group with tag 900, forget to close it, and write a garment. `finish` refuses. Close it and finish again, as NOTES.md allows, and `garment.read` gives no garment and no error, since the garment is inside that group.
4. **A small order can keep `knitting.plan` busy.** 20,000 garments, each with one panel that's cast off at row 65,535, are 1.5 MB. Planning them takes 15 s, without asking for any row. That's within rule 10, and 50,000 panels of 200 rows take 0.14 s, so it matters only to a shop that plans strangers' orders.
