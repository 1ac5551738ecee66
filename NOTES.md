# Notes

## Open questions
- **How different is "enough"?** SPEC.md gives no number, so the card maker can set one. The default
  of 15% was chosen by eye, and lets the default fall serve a list of 200, given 100 tries for each.
- **Is a bay behind a hairline inlet inside the outline?** One cell can decide it, so two flakes have
  to differ enough whether their holes are filled or left open. That refuses more flakes, and long
  lists take longer.
- **Should a small picture's outline be judged as it's seen?** We judge flakes as the default 1,200
  pixels show them, so that a preview and a print have the same flakes. At 300 pixels, blurred inlets
  left two of 30 cards only 9% apart. The alternative is to let `--pixels` change who gets which flake.
- **When does the border "distort" a crystal?** We take the strictest reading: as soon as it could
  make any difference at all.
- **Is PPM alone enough?** SPEC.md allows SVG or PPM. Refraction is worked out for each pixel, so we
  write PPM. It asks for nothing to hear, so there's no sound.

## Rules that must always hold
1. My snowflake is one piece. No speck of ice floats beside it.
2. Its six arms are exactly alike.
3. The edge of the grid leaves no mark on it: a larger grid would have grown the very same ice.
4. No two people on my list get flakes whose outlines are too alike.
5. Everyone on my list gets a portrait, or I'm told who didn't.
6. The same list, fall and seed give me the same cards again, in a later build too.
7. No file of mine is ever overwritten.

## Other rules
- The list is UTF-8, and any of Unicode's line breaks ends a name, including a lone carriage return.
- A line of only spaces and invisible characters is skipped, and a list with no names is refused.
- Control characters in a reported name are written as escapes, such as `\x1b`.
- A name that's listed twice gets two different flakes.
- A flake comes from the seed and the name. Adding names at the end changes no earlier card. Any
  other edit changes someone else's flake only if it changes which of their tries is accepted first,
  or how many people of the same name come before them.
- A file's name has the card's number, and the letters and digits from the name's first 100 bytes, in
  lower case. A card that gets no flake leaves a gap in the numbers.
- For each try, a stage may be up to 2.5 times longer or shorter, and 20 points damper or drier, with
  gusts of 7 more. A stage that comes to less than one cell of radius may be skipped.
- An outline is the one that the portrait shows, whose edge is a cell thick and closes any inlet
  less than three cells wide. It's the same whatever `--pixels` is.
- Above radius 240, flakes also have to differ enough with inlets of less than five cells closed, and
  above 720, of less than seven, since a portrait of the default size can't be relied on to show them.
- Outlines are compared in patches a 24th of the radius wide. Holes, ridges and colors never make
  two flakes differ enough.
- The grid reaches 100 cells past five times the radius. A flake that the border stops early is still
  judged and saved, and its line of output says so, as it does for a flake that was regrown.
- A flake that gains no ring in 100,000 steps is stopped, and treated in the same way.
- Every portrait shows its flake upright and filling the frame, under one of six color filters.
- A second run into a folder that's in use is refused.
- If a run stops early, the portraits that it has saved stay. One that's killed during a save can also
  leave a hidden `.saving~` file, and the folder doesn't count as empty until that's removed.
