# Notes

## Open questions
- Is a leaf with the wrapper's tag an error inside a garment or panel too? The loops over panels and instructions have to keep their answers, so there it's skipped like any unfamiliar item. It's an error at the top level and directly inside a wrapper.

## Rules that must always hold
1. What I wrote reads back with the same tags, values and nesting.
2. A cursor never shows me a byte from outside its parent item, and no bytes can crash or hang it.
3. An item that's cut off, or whose length overruns its parent, gives me an error, and never a shorter value or an early end.
4. The writer gives me no bytes while an item is open, or if one was too long for its length field.
5. An item that I don't know is skipped whole, and doesn't change how the rest is read.
6. Reading copies nothing and allocates nothing, and a few million items take seconds at most.
7. If I go on after an error in a loop over garments, panels or instructions, I lose only the item, garment or panel at fault, or else I get the same error on every later call. README.md says which, for each kind of error.
8. I get every row of a panel or none. Once it's accepted no row can fail, and none reaches off the bed.
9. Each row is exactly what the instructions say, however the kinds are mixed and whatever unfamiliar items lie among them.
10. Getting rows allocates nothing, and its time grows with items plus rows, never their product.
11. Saved items that I add come out byte for byte as they were saved, in order, between what I wrote before and what I write after.
12. Adding takes time in proportion to the bytes added, however deeply they're nested and however much I've already written.
13. Reading a day's buffer gives every garment in order, plain or wrapped, or else an error. A cut is noticed unless it falls exactly between two top-level items.
14. If I add only orders that pass `orders.check`, and at least one, my buffer finishes, and reads back as all their garments, in order, with no error.
15. Planning's time grows with a panel's items, and not with its rows.

## Other rules
- After `finish` is refused for an open item, the caller can close it and finish. Any other refusal is final for that writer, and names the first thing that went wrong.
- A writer that has finished is empty, and can be used again.
- `length_limit` doesn't limit the writer's memory. An open item is measured when it closes, and a writer that has refused something still stores what it's given.
- If one call to add saved bytes has several faults, an open leaf is named first, then the damage that `validate` would name, and then the first item that's too long.
- A cursor that fails stays where it is, and fails again if it's asked again. Damage inside a group doesn't stop the group from being skipped.
- If several items are damaged, `validate` may not name the earliest. It checks all of a parent's items before it enters any of them.
- An item with one of the knitting tags is refused, and not skipped, if it's in the wrong place, is a second name, or is a leaf where a group belongs or the reverse.
- A chart needs one or more whole rows, and one with an unknown stitch is refused.
- Names and notes may be empty, as may a garment or a panel. Instructions keep the order that they were written in, and a panel that can't be knitted is written and read like any other. It's only refused when its rows are asked for.
- If the writer has groups open, `orders.check` also refuses an order that would take one of them over the limit, and names the outermost. If it has a leaf open or has already refused something, every order is refused, with the writer's reason.
- An empty wrapper is no error, and nor is a day's buffer that has only unfamiliar items. A wrapper inside an unfamiliar group is skipped with that group.
- The owner has settled that a cut between top-level items is no error, that the loops over garments, panels and instructions go on after a refusal, that there's no checksum and tag 0 is allowed, and that a shaping after the cast-off is refused as `never_knitted`, even if it takes away stitches.
- The owner has also settled that `finish` is refused for good if saved bytes are damaged at any depth, or hold an item over the limit.
