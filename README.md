# A Snowflake's Fall

Grows a different snowflake for each name on a list, and saves its portrait, as if seen under a
microscope, as a PPM picture. Vapor diffuses over a hexagonal grid and freezes onto the crystal, in
the manner of Gravner and Griffeath's model. A flake that's too like an earlier one is grown again.

    stet build -o tmp/snowflake
    printf 'Ann\nBo Li\nZoë\n' > tmp/list.txt
    tmp/snowflake tmp/list.txt --out tmp/cards
    tmp/snowflake tmp/list.txt --out tmp/stars --fall dry,wet:3 --seed 7

The first run saves `001-ann.ppm`, `002-bo-li.ppm` and `003-zoë.ppm` in tmp/cards, and prints their
names. The folder has to be new or empty. With no list, the names are read from standard input.

## Describing a fall
A fall is its stages, from the crystal's center outward, with commas between them. Each is `arid` (5),
`dry` (20), `mild` (50), `damp` (72), `wet` (92) or any humidity from 0 to 100. `damp:3` adds three
times as much to the radius as `damp` does. Each card gets its own variation of the stages.

| `--fall` | Grows |
|-|-|
| `dry,damp:2,dry,wet:2,35` (the default) | broad branches with plates at their ends |
| `wet` | ferns |
| `dry,wet:3` | a plate with six feathers |
| `wet,arid,wet,arid,wet,arid` | branches in tiers |
| `arid` | a plain hexagon, so only one card can have it |

| Option | Default | |
|-|-|-|
| `--seed` | 1 | Another seed gives other flakes and colors. |
| `--min-difference` | 15 | Lay two outlines on each other, at the same size. Of the area that either covers, at least this percentage must be covered by only one. |
| `--tries` | 100 | How many flakes to grow for a card before giving up on it. |
| `--radius` | 240 | The crystal's radius in cells, up to 1,000. Larger ones have finer detail. Small ones look more alike: at 100, the default fall serves only about 9 cards. |
| `--pixels` | 1200 | The picture's width and height, up to 10,000. |

With the defaults, 60 cards take half a minute on four cores, and 200 about three minutes, since
later cards need more tries. Dry air and large crystals are slower: one arid flake takes 2 seconds,
or 15 at radius 500, and over four minutes at 1,000.

The exit code is 0 if everyone got a flake. It's 1 if some didn't, and they're named on standard
error. It's 2 for a bad option, list or folder, and 3 if a picture or a line couldn't be written.

## What's proved, and what's tested
**Proved**
- A crystal's ice is exactly the same after a sixth of a turn, and in a mirror.
- All of its ice is joined to the center through ice. Growth only ever tries to freeze air that
  touches the crystal, so the check for that can't stop a run.
- Growth ends. This rests on a limit that's checked at every step: a flake that gains no ring in
  100,000 steps is stopped. That a flake reaches its full radius first is only tested.
- The outlines of any two crystals that a run photographs differ by at least `--min-difference`, as
  the program traces them. That its tracing matches the pictures is only tested.
- A card gets the earliest of its own tries that differs enough from all the flakes before it. It
  goes without only if all `--tries` of them are too like one.
- Cards are saved or reported in the list's order, none of them twice, and in a run that reaches the
  end, none is left out. A miss is reported with its card's number and name. A card's file is given
  the portrait of the crystal that was accepted for it. Reading the list, spelling a file's name and
  drawing the portrait are only tested.
- Once the options have been read, the exit code is 0 only if every card got a portrait. That each
  name on the list becomes a card is only tested.
- Files are only written by a call that refuses to replace one.

**Only tested**
- The border leaves no mark. Growth stops before the vapor at the border could change at all, and
  tests compare the ice, cell for cell, with a larger grid's and with a plain model that has no border,
  for branched flakes out to radius 100.
- The driest air grows a flake to the default radius on the real grid.
- The traced outlines agree with a plain count of cells on grown flakes, and one cell that closes off
  a bay doesn't make a flake different.
- The saved pictures differ enough, when a separate tracer floods their backgrounds. That's tried on 8
  cards, on 60 by the slow check below, on a pair at radius 700, and on drawn bays out to radius
  1,000, all at the default `--pixels`. A smaller picture can blur an inlet that the program counts as
  open: at 300 pixels, two outlines came out only 9% apart.
- Each name on the list gets one card, whatever its line ends with, and a blank line gets none.
- A branched flake's portrait shows all of its ice and no more than an edge around it, in one piece,
  with six arms that match to within a pixel.
- The same input gives the same pictures, on one core or several, and from one build to the next:
  five crystals and eleven portraits are compared with saved checksums.
- Reading and varying a fall, the optics, the PPM files, the other messages and exit codes, and two
  runs into one folder.

**Checked at run time**
- Indexes, arithmetic and the range of a cell's vapor. It isn't proved that none of these checks can
  fail. One that did would stop the run with exit code 101.

One check is too slow for `stet test --scripts`. Run it after a change to growth, outlines or optics:

    stet build -o tmp/snowflake
    PROGRAM=$PWD/tmp/snowflake stet run slow/sixty-cards.stet
