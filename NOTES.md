# Notes

## Open questions
- **How different is "enough"?** SPEC.md gives no number, so the card maker can set one.
- **When does the border "distort" a crystal?** We take the strictest reading: as soon as it could
  make any difference at all.

## Rules that must always hold
1. My snowflake is one piece. No speck of ice floats beside it.
2. Its six arms are exactly alike.
3. The edge of the grid leaves no mark on it: a larger grid would have grown the very same ice.
4. No two people on my list get flakes whose outlines are too alike.
5. Everyone on my list gets a portrait, or I'm told who didn't.
6. The same list, fall and seed give me the same cards again.
7. No file of mine is ever overwritten.
