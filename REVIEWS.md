# Reviews

The three bugs below are fixed, and the questions are settled as README.md and NOTES.md say. A draft's
number is now random, so the first command has to wait for `cards/.snowflake-draft-*~`.

## 2027-01-08, at 16d3ab9

### Bug: a copy of a folder forgets a flake that was given
A run is killed, the folder is backed up, the run is repeated, and the backup is brought up to date.

    printf 'Ann\nBo\n' > list
    tmp/main list --out cards
    tmp/main list --out cards --continue --redo 2 &
    until [ -e cards/.snowflake-draft-3~ ] || ! kill -0 $!; do :; done; kill $!; wait
    cp -a cards/. copy
    tmp/main list --out cards --continue --redo 2    # 002-bo.2.ppm, on try 2
    cp -a cards/. copy
    tmp/main list --out copy --continue

Before the last line, `copy` has every file of `cards`, byte for byte, and the killed run's leftover.

- **Right:** `002-bo.2.ppm, kept`, as `cards` prints. README.md says that a folder can be copied whole.
  By NOTES.md, a flake is given once its portrait appears, counts from then on (rule 4), and changes
  only by a redo (rule 8).
- **Seen:** `002-bo.ppm, kept`, with exit 0 and no warning. Bo is back on the flake that was turned
  down, and the record is saved without the new one (2,962 bytes become 2,003).
- `--redo 2` then stops with exit 3 at the program's own `002-bo.2.ppm`. With that file moved away, it
  gives the very same picture again as a new flake. `cards` gives `002-bo.3.ppm, on try 3`.
- If it's a first run that's killed at its last card, the copy stops with exit 3:
  `"copy/002-bo.ppm": it already exists`.

It's rare, since the kill has to come during the save of what is still the folder's last flake. The
original folder is unharmed, and no picture is lost.

### For the owner to decide
These were all seen, and may be what you want.
- **An empty portrait, or a broken link in its place, prints `kept` with exit 0**, though that person
  has no picture. Should it be reported?
- **A name that looks the same can become a second person.** `Zoë`, retyped as `e` with a combining
  mark, got `002-zoë.ppm` and a new flake beside `001-zoë.ppm`. Should such spellings count as one?
- **`--colors` is ignored for a redraw, with no word of it.** After `rm cards/*`, `--continue --colors
  aurora` gives the old colors and exit 0. That follows rule 8, but it's a natural way to try to match
  a set to new paper. Should the line say so?
- **Removing a killed redo's leftover can make the redo happen.** With `.snowflake-draft-N~` deleted by
  hand, the next `--continue` printed `002-bo.2.ppm, redrawn`, for a portrait that had never appeared.
- **Small pictures and tiny crystals can trace under 15% apart.** Of `Guest 1` to `Guest 60` at
  `--seed 11`, redrawn at 300 pixels, 12 pairs did. Cards 15 and 56 came to 6.4%, where README.md had
  9%. None did at 600 pixels. At the default size, radius-20 hexagons traced 14.2% to 14.5% from larger
  flakes in their folders. The three pairs that I looked at are still easy to tell apart.

### Tried, with no fault found
- **Colors:** 30 cards under each filter print the same lines, and 30 of those 180 pictures are
  `mixed`'s own. The six filters look as README.md says.
- **Outlines,** by my own flood tracer: 60 default cards, eight other falls, and folders that mix radii
  from 30 to 1,000. At 600 pixels or more, no such pair was under 15%.
- **Interruptions:** 200 first runs, each sent two kills or interrupts at random moments, ended with the
  same pictures and record. Of four runs at once, three were refused. Full output gives exit 3.
- **Folders:** one reached by a link or `..`, one inside another, odd file names in one, and a record
  that's a link to another folder's, which is refused.
- **Input:** names like paths or the program's own files, emoji, other scripts, NUL, 5,000 letters, and
  the program's own output. Extreme seeds, tries and lengths, and bad falls. Records with 200,000 names,
  1,398 flakes or a fall of 20,000 stages all continue.

I didn't retry the border against a larger grid, or a picture of 10,000 pixels.

## 2027-01-08, at 31fd79a

A second review, of what the first didn't try. The code is the same, so the bug above is still open.

### Bug: a run whose folder is replaced overwrites the new folder's record
A run is still going when its folder is deleted, and another list is started under the same name.

    seq -f 'Guest %g' 30 > guests
    printf 'Ann\nBo\n' > list
    tmp/main guests --out cards &
    sleep 0.5; rm -r cards
    tmp/main list --out cards    # 001-ann.ppm and 002-bo.ppm
    wait
    tmp/main list --out cards --continue

- **Right:** one of the two runs stops, or is refused. If Ann and Bo got their flakes, the last line
  prints `001-ann.ppm, kept` and `002-bo.ppm, kept`. By README.md, two runs can't use one folder. By
  NOTES.md, a given flake always counts (rule 4), and its owner keeps it and their number (rule 8).
- **Seen:** every run exits 0, with no warning. The folder has two cards numbered 001 and two numbered
  002, and its record has lost Ann and Bo. The last line prints `031-ann.ppm, on try 2` and
  `032-bo.ppm, on try 2`, which are new flakes. That happened five times of six. In the other, the
  guests' run stopped with exit 3.
- `mv cards old` in place of `rm -r cards` does the same.
- It doesn't take two runs. A finished folder loses its record too, if it's moved into the place of
  `cards` during the run, or if `--out` is a link that's pointed at it meanwhile.

No picture is lost, but the forgotten ones can no longer be kept or redrawn.

### Bug: joining or sorting lists gives someone a second number and flake
These lists start with a byte order mark, as a spreadsheet's UTF-8 export often does.

    printf '\357\273\277Ann\r\nBo\r\n' > family
    printf '\357\273\277Cy\r\nDee\r\n' > late
    tmp/main family --out cards
    tmp/main late --out cards --continue    # 003-cy.ppm and 004-dee.ppm
    cat family late | tmp/main --out cards --continue

- **Right:** `003-cy.ppm, kept`. Cy's line is the same, byte for byte, as when it got its flake, and
  the mark is no part of a name. People are recognized wherever they stand in the list (rule 8).
- **Seen:** the other three are kept, but Cy gets `005-cy.ppm`, a new flake, with exit 0.
- Sorting one such list does the same: after a run on Cy, Ann and Bo, `sort` turned `001-cy.ppm` into
  `004-cy.ppm`.

The first portrait stays, and nothing is lost.

### For the owner to decide
These were all seen, and may be what you want.
- **`--redo 1 --redo 2` redoes only card 2.** Card 1 prints `kept`, with exit 0. Should it redo both,
  or be refused?
- **Repeating a killed redo can redo twice.** If the kill came after `001-ann.2.ppm` appeared, the
  repeat gives `001-ann.3.ppm`. Rule 9 allows that, but README.md just says to repeat a killed run.
- **A name pasted with an invisible character is another person.** `Ann` with a zero-width space, and
  `Bo` between direction marks, got new numbers and flakes. This goes with `Zoë` above.
- **A fall that can't serve the list is slow to give up.** Four names with `--fall arid` took nearly
  four minutes, and each `--continue` spends over a minute on each missed card, on the same tries.
- **A UTF-16 list with no byte order mark is accepted,** and gives `001-a-n-n.ppm`. One that has the
  mark is refused.

### Tried, with no fault found
- **The border:** a scratch build whose grid is over twice as wide saved the same pictures and records,
  for five falls at eight radii from 1 to 400, and for `wet` and the default at 1,000.
- **Size:** 10,000 pixels took 9 seconds and 300 MB, and shows the same flake as 1,200. The default
  fall serves all of 200 names.
- **Interruptions:** 100 later runs that mix redraws, newcomers, namesakes and missed cards took 266
  kills, and ended with the same pictures, record and shortfalls. Runs also recover when a limit on
  file size cuts a portrait or the record short.
- **Records:** one cut at every length, or with a bit flipped in any byte, is refused and left alone.
  A folder made by the build from before `--colors` redraws identically.
- **Folders:** a redo in a copy made of hard links leaves the original alone. A folder that's only
  moved during a run gives exit 3 and can be continued, and a file of mine that arrives during one stays.
- **Lists** from a pipe, a link and `/dev/stdin`, and malformed options.

I didn't try dry air against the border above radius 400, a full disk, or a folder that I may not write.
