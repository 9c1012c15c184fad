# Notes

## Open questions
- Should a buffer that's cut exactly between two top-level items be an error? SPEC.md asks for one when an *item* is cut off, and here none is, so it reads as a shorter buffer, and an empty buffer holds no items. So a lost last garment goes unnoticed, unless the sender and the reader both follow "Noticing a lost garment" in README.md. The alternative is an end marker in the format.
- Should a loop over garments, panels or instructions go on after it refuses an item? SPEC.md doesn't say. It does go on (rule 7), which lets a tool list every fault, but a caller who ignores the error gets a pattern with a piece missing, and one who ignores every error loops forever at a cut. The alternative is for a loop to give its first error on every later call.
- Should the format have a checksum, or at least refuse tag 0? SPEC.md asks only for cuts and overruns to be errors, so it has neither, and other damage can drop a piece of a garment with no error. In an 84-byte garment, 66 of the 672 changes of one bit do that. So does a stretch of zeros, as a crash can leave in a file, if it happens to line up as empty items. Refusing tag 0 would catch those zeros, and a checksum nearly everything, but either one changes the format.

## Rules that must always hold
1. What I wrote reads back with the same tags, values and nesting.
2. A cursor never shows me a byte from outside its parent item, and no bytes can crash or hang it.
3. An item that's cut off, or whose length overruns its parent, gives me an error, and never a shorter value or an early end.
4. The writer gives me no bytes while an item is open, or if one was too long for its length field.
5. An item that I don't know is skipped whole, and doesn't change how the rest is read.
6. Reading copies nothing and allocates nothing, and a few million items take seconds at most.
7. If I go on after an error in a loop over garments, panels or instructions, I lose only the item, garment or panel at fault, or else I get the same error on every later call. README.md says which, for each kind of error.

## Other rules
- After `finish` is refused for an open item, the caller can close it and finish. Any other refusal is final for that writer, and names the first thing that went wrong.
- A writer that has finished is empty, and can be used again.
- `length_limit` doesn't limit the writer's memory. An open item is measured when it closes, and a writer that has refused something still stores what it's given.
- A cursor that fails stays where it is, and fails again if it's asked again. Damage inside a group doesn't stop the group from being skipped.
- If several items are damaged, `validate` may not name the earliest. It checks all of a parent's items before it enters any of them.
- An item with one of the knitting tags is refused, and not skipped, if it's in the wrong place, is a second name, or is a leaf where a group belongs or the reverse.
- A chart needs one or more whole rows, and one with an unknown stitch is refused.
- Names and notes may be empty, as may a garment or a panel. Instructions keep the order that they were written in, and nothing checks that their rows are in order or that they can be knitted.
