# Notes

## Open questions
- Should a buffer that's cut exactly between two top-level items be an error? SPEC.md asks for one when an *item* is cut off, and here none is, so it reads as a shorter buffer, and an empty buffer holds no items. A sender who needs to notice that can put everything in one group.

## Rules that must always hold
1. What I wrote reads back with the same tags, values and nesting.
2. A cursor never shows me a byte from outside its parent item, and no bytes can crash or hang it.
3. An item that's cut off, or whose length overruns its parent, gives me an error, and never a shorter value or an early end.
4. The writer gives me no bytes while an item is open, or if one was too long for its length field.
5. An item that I don't know is skipped whole, and doesn't change how the rest is read.
6. Reading copies nothing and allocates nothing, and a few million items take seconds at most.
