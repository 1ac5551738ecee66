# Notes

## Open questions
None.

## Rules that must always hold
1. My snowflake is one piece. No speck of ice floats beside it.
2. Its six arms are exactly alike.
3. The edge of the grid leaves no mark on it: a larger grid would have grown the very same ice.
4. A new flake differs enough from every flake its folder has ever given, however many runs that took,
   and wherever they were stopped.
5. Everyone on my list gets a portrait, or I'm told who has no picture.
6. The same list, fall, seed and colors give me the same cards again, in a later build too.
7. No portrait, or file of mine, is ever overwritten or removed.
8. Once someone has a flake, their number never changes, and their crystal and colors change only if
   I redo that card.
9. If a run without `--redo` is killed, repeating it with `--continue` ends with the portraits that it
   would have made. A killed redo has either happened or not.
10. A run that's refused changes nothing.
11. My choice of colors never changes who gets which crystal, or who goes without.
12. A run never changes another folder that takes its own folder's place.
13. A flake that was given is never forgotten, in its folder or a whole copy of it. README.md gives
    the cases that the files can't settle.
14. Repeating a list gives everyone the same number, and no two lines share a card.

## Other rules
- The list is UTF-8, and any of Unicode's line breaks ends a name, including a lone carriage return.
- A line of only spaces and invisible characters is skipped, and a list with no names is refused.
- Control characters in a reported name are written as escapes, such as `\x1b`.
- A name that's listed twice gets two different flakes.
- An exact match is of the name and its count: the second `Ann` listed is the folder's second `Ann`.
  A newcomer is counted among the lines with their exact spelling, even those that went to someone
  whose name only looks the same (rule 14).
- Once two spellings have been on one list and got two numbers, each goes to its own from then on.
- "How accents are composed" means Unicode's canonical equivalence.
- A flake comes from the seed and the name. Between two first runs, adding names at the end changes
  no earlier card. Any other edit changes someone else's flake only if it changes which of their tries
  is accepted first, or how many people of the same name come before them.
- A file's name has the card's number, and the letters and digits from the name's first 100 bytes, in
  lower case. A card that gets no flake leaves a gap in the numbers.
- For each try, a stage may be up to 2.5 times longer or shorter, and 20 points damper or drier, with
  gusts of 7 more. A stage that comes to less than one cell of radius may be skipped.
- An outline is the one that the portrait shows, whose edge is a cell thick and closes any inlet
  less than three cells wide. It's the same whatever `--pixels` is.
- Above radius 240, flakes also have to differ enough with inlets of less than five cells closed, and
  above 720, of less than seven, since a portrait of the default size can't be relied on to show them.
- Two flakes have to differ enough both with their holes filled and with them left open.
- Outlines are compared in patches a 24th of the radius wide. Holes, ridges and colors never make
  two flakes differ enough.
- The grid reaches 100 cells past five times the radius. A flake that the border stops early is still
  judged and saved, and its line of output says so, as it does for a flake that was regrown.
- A flake that gains no ring in 100,000 steps is stopped, and treated in the same way.
- Every portrait shows its flake upright and filling the frame, under one of six color filters.
  `--colors` changes only the filter, and not the direction of the light.
- A run's `--colors` goes to every flake that it gives, whether the card is new, missed earlier or
  redone. A removed portrait is redrawn in the colors that it had, whatever `--colors` says (rule 8).
- A folder from before `--colors` counts as `mixed`.
- Everyone on the list has their number, and a first run's options are recorded, before any flake is
  grown. Both stand even if the run then stops early.
- A flake is given at the moment that its portrait appears. If a run stops before that, the flake
  counts for nothing, and a redo hasn't happened.
- A redo that finds no flake leaves that card to the next `--continue`, even if its portrait is gone.
- A file that has a new portrait's name only stops a run that has a flake to save there. So one that
  blocks a redo doesn't stop a plain `--continue`.
- A link in a given portrait's place is followed wherever it leads, but only to see that there's a
  nonempty file. One that can't be followed for lack of permission counts as broken. A folder in a
  portrait's place stops the run with exit 3.
- A link in the record's place is refused.
- Any option but `--redo` may be repeated, and its last value counts. `--redo 1 --redo 1` is refused too.
- The program's leftovers are hidden files named `.….saving~` or `.snowflake-draft-N~`. A folder that
  has nothing else counts as empty. A draft's N is random.
