# Reviews

## 2027-01-06, at f6857d3
**No bug found.**

### What was tried
All of it went through a separate program that added the package as a user would.
- 100,000 generated buffers, two in five of them cut or changed, against a separate model in Python. They had odd and invalid UTF-8, nesting on both sides of 16 deep, bad symbols in long charts, row 65,535 and beds of 1 to 32,767 needles a side. The counts, instructions, plans, errors and offsets all matched, also after going on from an error. So did the rows, of which a long or wide panel had only a part compared.
- 100,000 series of the writer's calls against that model, with mistakes, damaged saved bytes, low limits, and `finish` called early or again. The bytes and errors all matched.
- README.md's five examples, which all run.
- Large inputs. Twice as many calls of `add_saved` took twice as long, alone (40 million in 0.4 s) or between other calls. A group of exactly the longest length was accepted, one byte more was refused, and 5 GB was accepted at the top level. Panels with 3 million shapings, or with 40 MB notes and charts, gave their rows in 0.2 s.

### For the owner to decide
None of these breaks a stated rule, but each could hurt a user. The worst is first.
1. **A wrapped order vanishes from the day's buffer.** README.md suggests wrapping an order in a group of your own, to notice a cut. Join the garment A, the garment B wrapped in tag 100, and the garment C with `add_saved`. `finish` and `validate` succeed, and `garment.read` gives A and C with no error. README.md warns of this under "Noticing a lost garment", but not where it tells a shop how to join orders.
2. **One bad order loses the day's buffer, and validating it first isn't always enough.** Add a good order, one that lacks its last byte, and another good one. `finish` refuses for good, and the offset in its error doesn't say which order was at fault (see the open question in NOTES.md). README.md's advice is to `validate` each order. But with `Writer(100)`, a garment with a 200-byte name passes `validate`, and then loses the buffer as `too_long`.
3. **An order that passes `validate` can still stop the others from being read.** Join the garment A, a garment with no name, and the garment C. A `for` loop over the garments gives A and then fails as `unnamed`. Only a caller who goes on with `next()` gets C.
4. **Some damage gives a different garment with no error.** With one bit changed in a chart's tag (4 to 12), a purl row is planned as plain knit. With one changed in a panel's tag (2 to 10), the panel is gone. A buffer that's cut between two garments reads as the first alone. The owner has already settled these as they are.
