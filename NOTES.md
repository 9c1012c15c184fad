# Notes

## Rules that must always hold
1. What I wrote reads back with the same tags, values and nesting. Saved items that I add come out byte for byte, in order, between what I wrote before and what I write after.
2. The writer gives me no bytes while an item is open, or if one was too long for its length field.
3. No bytes can crash or hang a cursor, or make it show me a byte from outside its parent item. An item that's cut off, or whose length overruns its parent, gives me an error, and never a shorter value or an early end.
4. An item that I don't know is skipped whole. It doesn't change how the rest is read, or any row.
5. If I go on after an error in a loop over garments, panels or instructions, I lose only the item, garment or panel at fault, or else I get the same error on every later call. README.md says which, for each kind of error.
6. I get every row of a panel or none. Once it's accepted, no row can fail or reach off the bed, and each is exactly what the instructions say, however the kinds are mixed.
7. Reading a day's buffer gives every garment in order, plain or wrapped, or else an error. A cut is noticed unless it falls exactly between two top-level items. If I add only orders that pass `orders.check`, and at least one, my buffer finishes, and reads back as all their garments with no error.
8. Time follows the size of the job, and neither reading nor getting rows allocates.
   - Reading copies nothing, and a few million items take seconds at most.
   - Planning's time grows with a panel's items, and not with its rows.
   - The time to get rows grows with items plus rows, never their product.
   - Adding saved items takes time in proportion to their bytes, however deeply they're nested and however much I've already written.

## Other rules
- After `finish` is refused for an open item, the caller can close it and finish. All that was written since it opened is then inside it. Any other refusal is final for that writer, and names the first thing that went wrong.
- A writer that has finished is empty, keeps its `length_limit`, and can be used again.
- `length_limit` doesn't limit the writer's memory. An open item is measured when it closes, and a writer that has refused something still stores what it's given.
- If one call to add saved bytes has several faults, an open leaf is named first, then the damage that `validate` would name, and then the first item that's too long.
- A cursor that fails stays where it is, and fails again if it's asked again. Damage inside a group doesn't stop the group from being skipped.
- A copy of a cursor or a loop keeps its own place, whatever the original does next.
- If several items are damaged, `validate` may not name the earliest. It checks all of a parent's items before it enters any of them.
- An item with one of the knitting tags is refused, and not skipped, if it's in the wrong place, is a second name, or is a leaf where a group belongs or the reverse.
- Names and notes may be empty, as may a garment or a panel.
- If the writer has groups open, `orders.check` also refuses an order that would take one of them over the limit, and names the outermost. If it has a leaf open or has already refused something, every order is refused, with the writer's reason.
- An empty wrapper is no error to read, and nor is a day's buffer that has only unfamiliar items. A wrapper inside an unfamiliar group is skipped with that group.
