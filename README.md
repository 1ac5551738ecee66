# A Snowflake's Fall

This command is for a card maker who wants a different snowflake for everyone on her list. It grows a
snow crystal for each name, and saves its portrait, as if seen under a microscope, as a PPM picture. A
flake that's too like an earlier one is grown again. The crystals form as vapor diffuses over a
hexagonal grid and freezes, in the manner of Gravner and Griffeath's model.

## Making cards
From the top of this project, build the program, write a list with one name on each line, and choose a
folder for the portraits:

    stet build -o tmp/snowflake
    printf 'Ann\nBo Li\nZoë\n' > tmp/list.txt
    tmp/snowflake tmp/list.txt --out tmp/cards

That saves three portraits in tmp/cards, and prints their names:

    001-ann.ppm
    002-bo-li.ppm
    003-zoë.ppm

The folder has to be new or empty, unless you're continuing it, as described below. If you name no
list, the names are read from standard input. Anyone who gets no portrait is named on standard error.

## Describing a fall
A crystal's shape comes from the air that it falls through, which you describe with `--fall`:

    tmp/snowflake tmp/list.txt --out tmp/stars --fall dry,wet:3 --seed 7

This time two flakes come out too like an earlier one at first, and their lines say so:

    001-ann.ppm
    002-bo-li.ppm, on try 3
    003-zoë.ppm, on try 2

A fall is a list of stages, from the crystal's center outward, with commas between them. Each is
`arid` (5), `dry` (20), `mild` (50), `damp` (72), `wet` (92) or any humidity from 0 to 100. `damp:3`
adds three times as much to the radius as `damp` does. Each card gets its own variation of the stages.

| `--fall` | Grows |
|-|-|
| `dry,damp:2,dry,wet:2,35` (the default) | broad branches with plates at their ends |
| `wet` | ferns |
| `dry,wet:3` | a plate with six feathers |
| `wet,arid,wet,arid,wet,arid` | branches in tiers |
| `arid` | a plain hexagon, so only one card can have it |

## Choosing colors
Each portrait is taken through one of six color filters. To give every card the same one, name it:

    tmp/snowflake tmp/list.txt --out tmp/red --colors cranberry

| `--colors` | Background | Glints on the ice |
|-|-|-|
| `midnight` | navy blue | cream and sky blue |
| `glacier` | teal blue | white and cornflower blue |
| `twilight` | deep purple | peach and pale blue |
| `aurora` | dark sea green | mint and lilac |
| `cranberry` | wine red | pale gold and lavender |
| `sapphire` | royal blue | white and pink |
| `mixed` (the default) | one of those six for each card, by chance | |

Only the color filter changes, and not the crystal, the framing or the direction of the light. So to
see a first run's cards in another color, repeat it in a new folder with another `--colors`.

## Adding names and redoing a card
When your list changes, run it again into the same folder with `--continue`. To give someone another
flake, add `--redo` with their card's number.

    echo Cy >> tmp/list.txt
    tmp/snowflake tmp/list.txt --out tmp/cards --continue --redo 2

That keeps two cards, redoes one and adds one:

    001-ann.ppm, kept
    002-bo-li.2.ppm, on try 2
    003-zoë.ppm, kept
    004-cy.ppm

Give `--continue` your whole list as it now stands. People are recognized by their names, and keep
their numbers. Options default to the first run's, and any that you give apply to this run alone. If a
run is killed, repeat it with `--continue`, but see "Limits and rare cases" first if it was a redo.

| A card that | Gets | And prints |
|-|-|-|
| has its portrait, even a retouched one | nothing new | `001-ann.ppm, kept` |
| is new, or was missed earlier | a flake unlike any that the folder has ever given | `004-cy.ppm` |
| is named by `--redo`, of which a run takes only one | another such flake, beside its old files | `002-bo-li.2.ppm, on try 2` |
| has had its portrait removed | the same flake in the same colors, at this run's `--pixels` | `001-ann.ppm, redrawn` |
| is no longer listed | nothing, though its flake still counts | no line |
| has an empty file in its place, or a link that doesn't lead to a nonempty file | nothing, until you remove that or redo the card | no line, but is named on standard error |

Every run keeps a record in its folder, in the hidden file `.snowflake-record`. So move or copy the
folder whole.

## Other options
| Option | Default | What it does |
|-|-|-|
| `--seed` | 1 | Another seed gives other flakes, and another mix of colors. |
| `--min-difference` | 15 | Lay two outlines on each other, at the same size. Of the area that either covers, at least this percentage must be covered by only one. |
| `--tries` | 100 | At most this many flakes are grown for a card. |
| `--radius` | 240 | This is the crystal's radius in cells, up to 1,000. Larger ones have finer detail. Small ones look more alike: at 100, the default fall serves only about 9 cards. |
| `--pixels` | 1200 | This is the picture's width and height, up to 10,000. |

If you give an option twice, its last value counts, but a second `--redo` is refused.

## Exit codes
| Code | Meaning |
|-|-|
| 0 | Everyone on the list has a portrait. |
| 1 | Some cards got no flake or have an empty portrait or a broken link, or a redo got no new one. They're named on standard error. |
| 2 | Nothing was done, because of a bad option, list or `--redo`, or a folder that isn't empty, has files but no sound record to continue, or is in use by another run. |
| 3 | A picture, the record or a line couldn't be written, as when a file of yours has a new portrait's name, or the folder was taken away. |

## Limits and rare cases
### Time
With the defaults, 60 cards take half a minute on four cores, and 200 about three minutes, since
later cards need more tries. Dry air and large crystals are slower: one arid flake takes 2 seconds,
or 15 at radius 500, and over four minutes at 1,000.

A fall that can't serve the list is slow to give up, since every run grows all the tries of each card
that goes without. Keeping 200 cards takes a hundredth of a second, and redrawing them all takes about
45 seconds.

### Names
The list has to be UTF-8. A UTF-16 list with no byte order mark can pass for that, and then gives names
such as `001-a-n-n.ppm`.

Exact names are matched first. Each line that's left, in the list's order, goes to the lowest-numbered
person from an earlier run who has no line yet, and whose name looks the same. They keep the folder's
spelling. Any other line is a newcomer, so a first run gives each spelling its own card.

Names look the same only if they differ in nothing but invisible characters (Unicode's default
ignorable ones, such as a byte order mark, a zero-width space or a direction mark), spaces at either
end, or how accents are composed. `Zoe` isn't `Zoë`, `ann` isn't `Ann`, and a letter from another
alphabet is another letter.

### Files in a portrait's place
Any file with something in it counts as a retouched portrait, even one that's cut short or isn't a
picture at all. The program doesn't look inside it.

### A killed redo
Repeating a killed redo may redo the card again, so first run `--continue` without `--redo`, and see
which portrait it names. A portrait is first written as a hidden draft, `.snowflake-draft-N~`, which
that run clears away. If you remove a draft yourself, a flake whose portrait never appeared can count
as given.

### Backups and earlier versions
Folders from earlier versions can be continued. But the versions that numbered their drafts 1, 2, 3 and
so on can't read a record that this one has saved.

A backup that you copy the folder over again answers as the original does, whatever a killed run left
in it. There are two cases where the files can't decide whether the folder's last flake was given:
- **One of those versions saved the record last,** and that flake's `.snowflake-draft-N~` is there.
  The flake then counts if anything has its portrait's name, even a file of yours, and is forgotten if
  you've removed the portrait.
- **A run was killed just after a portrait appeared, and that very run's draft is still there.** That
  takes a copy made while it was saving, or a network disk that renames in two steps. The flake then
  counts only if its portrait is untouched. Continue the original before you change that portrait, and
  copy it again.

### A folder that's replaced during a run
If a run's folder is moved, removed or replaced, or its `--out` link is pointed elsewhere, the run
stops with exit 3, at the latest when its current card is done. It holds on to the folder that it
opened, so at no instant can it change the other one, though a card that it was just saving may still
land in its own. A change before it has opened the folder, or after its last card, goes unnoticed. So
does copying other files over those in the folder, which is still the same folder.

## What's proved, and what's tested
### Proved
The compiler proves these for every input.
- A crystal's ice is exactly the same after a sixth of a turn, and in a mirror.
- All of its ice is joined to the center through ice.
- Growth ends. This rests on a limit that's checked at every step: a flake that gains no ring in
  100,000 steps is stopped. That a flake reaches its full radius first is only tested.
- A new flake's outline, as the program traces it, differs by at least this run's `--min-difference`
  from every other of the run, and from every one in the record that the run read.
- A new flake is the earliest of its card's tries that differs enough. A card goes without only if all
  `--tries` of them are too like an earlier flake.
- Given the same earlier flakes, `--colors` never changes whether a card gets a flake, which crystal
  it gets, or the direction of the light. A new flake is drawn with the filter that you chose.
- Everyone in the record that the run read keeps their number. Anyone who has a flake there gets no
  other unless `--redo` names their card. That `--redo` does give another is only tested.
- A line that names someone exactly gets their card, and any other line gets a card whose name looks
  the same. No two lines share a card, given that lines with the same name are counted apart.
- A new portrait is drawn from the crystal that was accepted for its card. It only appears once a
  record with that flake and all the earlier ones has been saved.
- A redrawn portrait is grown from one of that card's recorded flakes. That it's the latest one is
  only tested.
- Each card is kept, redrawn, given a flake, or reported by its number and name. That happens once for
  each, in the list's order, unless the run stops early.
- Once the options have been read, the exit code is 0 only if every card's portrait was saved or found.
  A card is only kept after a check that its portrait isn't empty or a broken link.
- Apart from making the folder, a run changes files only through the one folder that it opened.
- Outside that folder, it reads the contents of no file but the list. It may look up another file's
  kind and size, as it does for a link's target.
- No file but `.snowflake-record` is ever replaced. None is removed unless its name starts with
  `.snowflake-draft-`, apart from a save's own `.saving~` files.

Those rules rely on three jobs that are only tested:
- **Remembering between runs.** The proofs cover one run. They don't say that the next one reads back
  the same people, options and flakes.
- **Drawing and tracing.** Tests check that a picture shows its crystal and colors, and that the traced
  outline is the one in the picture.
- **Names and files.** Tests cover finding each name on the list, counting namesakes, telling which
  names look the same, spelling a file's name, and telling whether a portrait is there, empty or a
  broken link.

### Only tested
- The border leaves no mark. Growth stops before the vapor at the border could change at all, and
  tests compare the ice, cell for cell, with a larger grid's and with a plain model that has no border,
  for branched flakes out to radius 100.
- The driest air grows a flake to the default radius on the real grid.
- The traced outlines agree with a plain count of cells on grown flakes, and one cell that closes off
  a bay doesn't make a flake different.
- The saved pictures differ enough, when a separate tracer floods their backgrounds. That's tried on 8
  cards, on 60 by the slow check below, on a pair at radius 700, and on drawn bays out to radius
  1,000, all at the default `--pixels`. A smaller picture can blur an inlet that the program counts as
  open: at 300 pixels, two outlines came out only 6% apart. A tiny crystal can fall just short too: a
  hexagon of radius 20 came out 14% from a larger flake.
- Each name on the list gets one card, whatever its line ends with, and a blank line gets none.
- A branched flake's portrait shows all of its ice and no more than an edge around it, in one piece,
  with six arms that match to within a pixel.
- The same input gives the same pictures, on one core or several, and from one build to the next:
  five crystals and eleven portraits are compared with saved checksums.
- A whole run prints the same lines under each `--colors`, and a card that `mixed` gives that filter
  has the very same picture. A folder from before `--colors` continues as `mixed`.
- Tests also cover reading and varying a fall, the optics, the PPM files, the other messages and exit
  codes, and two runs into one folder.
- The lines, exit codes and portraits of 150 runs, with removals, redos, other colors and
  spellings, empty portraits and files in the way, agree with a plain model. Refusals change nothing, a
  second `--redo` is refused, and a damaged record is noticed.
- A leftover line goes to the lowest-numbered person whose name looks the same, and repeating a list
  gives the same numbers.
- A run stops if its folder is taken away, which is tried before each of its file operations.
- A backup knows what was given, wherever a run and its repeat were killed.
- First runs, later runs and redos recover from simulated kills, power cuts and disk
  errors, and the built program from real kills.

### Checked at run time
The program checks its indexes, its arithmetic, the range of a cell's vapor, and that flakes are asked
for in the order that they were grown ahead. It isn't proved that none of these checks can fail. One
that did would stop the run with exit code 101.

## Working on the program
Start at `run` in src/main.stet, which is the whole command in a few lines. The other files in src/
each have one job.

| Job | Files |
|-|-|
| Reading the options and the list | options.stet, cards.stet |
| Dealing with each card in turn | serving.stet, saving.stet |
| Wording the output, and the exit codes | report.stet, exits.stet |
| Keeping the folder, and giving a flake safely | folder.stet, delivery.stet |
| Remembering flakes, and recognizing people | record.stet, matching.stet |
| Finding a flake that differs enough | snowfall.stet, album.stet, outline.stet |
| Growing a crystal | fall.stet, air.stet, growth.stet, vapor.stet, crystal.stet, hex.stet |
| Photographing it | relief.stet, microscope.stet, portrait.stet |

A file's tests are beside it. Those in src/command/ run the whole command on a simulated machine, and
the scripts in test/ run the built program. NOTES.md has the rules that a change has to keep. To check
one, run:

    stet prove --thorough
    stet test --thorough --scripts

Two checks are too slow for `stet test --scripts`. Run the first after a change to growth, outlines or
optics, and the second after a change to the record:

    stet build -o tmp/snowflake
    PROGRAM=$PWD/tmp/snowflake stet run slow/sixty-cards.stet
    PROGRAM=$PWD/tmp/snowflake slow/two-hundred-kept.sh
