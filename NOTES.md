# Notes

## Open questions
None.

## Rules that must always hold
1. My snowflake is one piece. No speck of ice floats beside it.
2. Its six arms are exactly alike.
3. The edge of the grid leaves no mark on it: a larger grid would have grown the very same ice.
4. A new flake differs enough from every flake its folder has ever given. None is forgotten, in the
   folder or a whole copy of it, however many runs there were and wherever they were stopped.
   README.md gives the two cases that a copy's files can't decide.
5. Everyone on my list gets a portrait, or I'm told who has no picture.
6. The same list, fall, seed and colors give me the same cards again, in a later build too.
7. No portrait, or file of mine, is ever overwritten or removed.
8. Everyone has a card of their own. No two lines share one, repeating a list gives everyone the same
   number, and once someone has a flake, their number never changes. Their crystal and colors change
   only if I redo that card.
9. If a run without `--redo` is killed, repeating it with `--continue` ends with the portraits that it
   would have made. A killed redo has either happened or not.
10. A run that's refused changes nothing.
11. My choice of colors never changes who gets which crystal, or who goes without.
12. A run never changes another folder that takes its own folder's place.

## Other rules
### The list
- The list is UTF-8, and any of Unicode's line breaks ends a name, including a lone carriage return.
- A line of only spaces and invisible characters is skipped, and a list with no names is refused.
- A name that's listed twice is two people, who get different flakes. An exact match is of the name and
  its count, so the second `Ann` listed is the folder's second `Ann`. A newcomer is counted among the
  lines with their exact spelling, even those that went to someone whose name only looks the same.
- Two names differ only in "how accents are composed" if Unicode calls them canonically equivalent.
- Control characters in a reported name are written as escapes, such as `\x1b`.

### Flakes
- A flake comes from the seed and the name. Between two first runs, adding names at the end changes
  no earlier card. Any other edit changes someone else's flake only if it changes which of their tries
  is accepted first, or how many people of the same name come before them.
- For each try, a stage may be up to 2.5 times longer or shorter, and 20 points damper or drier, with
  gusts of 7 more. A stage that comes to less than one cell of radius may be skipped.
- The grid reaches 100 cells past five times the radius. A flake that the border stops early, or that
  stops gaining rings, is still judged and saved, and its line of output says so.
- Every portrait shows its flake upright and filling the frame.

### Outlines
- An outline is the one that the portrait shows, whose edge is a cell thick and closes any inlet
  less than three cells wide. It's the same whatever `--pixels` is.
- Two flakes have to differ enough both with their holes filled and with them left open. Above radius
  240, they also have to with inlets of less than five cells closed, and above 720, of less than seven,
  since a portrait of the default size can't be relied on to show them.
- Outlines are compared in patches a 24th of the radius wide. Holes, ridges and colors never make
  two flakes differ enough.

### The folder
- A file's name has the card's number, and the letters and digits from the name's first 100 bytes, in
  lower case. A card that gets no flake leaves a gap in the numbers.
- Everyone on the list has their number, and a first run's options are recorded, before any flake is
  grown. Both stand even if the run then stops early.
- A flake is given at the moment that its portrait appears. If a run stops before that, the flake
  counts for nothing, and a redo hasn't happened.
- A run's `--colors` goes to every flake that it gives, whether the card is new, missed earlier or
  redone.
- A redo that finds no flake leaves that card to the next `--continue`, even if its portrait is gone.
  `--redo 1 --redo 1` counts as two redos, and is refused.
- A file that has a new portrait's name only stops a run that has a flake to save there. So one that
  blocks a redo doesn't stop a plain `--continue`.
- A link in a given portrait's place is followed wherever it leads, but only to see that there's a
  nonempty file. One that can't be followed for lack of permission counts as broken. A folder in a
  portrait's place stops the run with exit 3.
- A link in the record's place is refused.
- The program's leftovers are hidden files named `.….saving~` or `.snowflake-draft-N~`, where N is
  random. A folder that has nothing else counts as empty.
