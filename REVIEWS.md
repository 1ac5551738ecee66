# Reviews

## 2027-01-08, at 16d3ab9

### Bug: a copy of a folder forgets a flake that was given
A run is killed, the folder is backed up, the run is repeated, and the backup is brought up to date.

    printf 'Ann\nBo\n' > list
    tmp/main list --out cards
    tmp/main list --out cards --continue --redo 2 &
    until [ -e cards/.snowflake-draft-3~ ] || ! kill -0 $!; do :; done; kill $!; wait
    cp -a cards/. copy
    tmp/main list --out cards --continue --redo 2    # 002-bo.2.ppm, on try 2
    cp -a cards/. copy
    tmp/main list --out copy --continue

Before the last line, `copy` has every file of `cards`, byte for byte, and the killed run's leftover.

- **Right:** `002-bo.2.ppm, kept`, as `cards` prints. README.md says that a folder can be copied whole.
  By NOTES.md, a flake is given once its portrait appears, counts from then on (rule 4), and changes
  only by a redo (rule 8).
- **Seen:** `002-bo.ppm, kept`, with exit 0 and no warning. Bo is back on the flake that was turned
  down, and the record is saved without the new one (2,962 bytes become 2,003).
- `--redo 2` then stops with exit 3 at the program's own `002-bo.2.ppm`. With that file moved away, it
  gives the very same picture again as a new flake. `cards` gives `002-bo.3.ppm, on try 3`.
- If it's a first run that's killed at its last card, the copy stops with exit 3:
  `"copy/002-bo.ppm": it already exists`.

It's rare, since the kill has to come during the save of what is still the folder's last flake. The
original folder is unharmed, and no picture is lost.

### For the owner to decide
These were all seen, and may be what you want.
- **An empty portrait, or a broken link in its place, prints `kept` with exit 0**, though that person
  has no picture. Should it be reported?
- **A name that looks the same can become a second person.** `Zoë`, retyped as `e` with a combining
  mark, got `002-zoë.ppm` and a new flake beside `001-zoë.ppm`. Should such spellings count as one?
- **`--colors` is ignored for a redraw, with no word of it.** After `rm cards/*`, `--continue --colors
  aurora` gives the old colors and exit 0. That follows rule 8, but it's a natural way to try to match
  a set to new paper. Should the line say so?
- **Removing a killed redo's leftover can make the redo happen.** With `.snowflake-draft-N~` deleted by
  hand, the next `--continue` printed `002-bo.2.ppm, redrawn`, for a portrait that had never appeared.
- **Small pictures and tiny crystals can trace under 15% apart.** Of `Guest 1` to `Guest 60` at
  `--seed 11`, redrawn at 300 pixels, 12 pairs did. Cards 15 and 56 came to 6.4%, where README.md had
  9%. None did at 600 pixels. At the default size, radius-20 hexagons traced 14.2% to 14.5% from larger
  flakes in their folders. The three pairs that I looked at are still easy to tell apart.

### Tried, with no fault found
- **Colors:** 30 cards under each filter print the same lines, and 30 of those 180 pictures are
  `mixed`'s own. The six filters look as README.md says.
- **Outlines,** by my own flood tracer: 60 default cards, eight other falls, and folders that mix radii
  from 30 to 1,000. At 600 pixels or more, no such pair was under 15%.
- **Interruptions:** 200 first runs, each sent two kills or interrupts at random moments, ended with the
  same pictures and record. Of four runs at once, three were refused. Full output gives exit 3.
- **Folders:** one reached by a link or `..`, one inside another, odd file names in one, and a record
  that's a link to another folder's, which is refused.
- **Input:** names like paths or the program's own files, emoji, other scripts, NUL, 5,000 letters, and
  the program's own output. Extreme seeds, tries and lengths, and bad falls. Records with 200,000 names,
  1,398 flakes or a fall of 20,000 stages all continue.

I didn't retry the border against a larger grid, or a picture of 10,000 pixels.
