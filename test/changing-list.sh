#!/bin/sh
# Lists are joined, retyped and pasted, and the built program still knows who is who.
set -eu

# check LIST EXIT LINES OPTION...
check() {
  list=$1 exit=$2 lines=$3
  shift 3
  printf "$list" | "$PROGRAM" --out cards "$@" > printed 2> errors && code=0 || code=$?
  printf "$lines" | diff - printed
  test $code = $exit
}

mark='\357\273\277' accent='\314\210' no_width='\342\200\213' soft_hyphen='\302\255'
left_to_right='\342\200\216' right_to_left='\342\200\217'
first='--fall dry,wet:3 --seed 7 --radius 120 --pixels 60'

family="${mark}Ann\r\nBo\r\nZoë\r\n" late="${mark}Cy\r\nDee\r\n"
check "$family" 0 '001-ann.ppm\n002-bo.ppm, on try 2\n003-zoë.ppm\n' $first
check "$late" 0 '004-cy.ppm\n005-dee.ppm\n' --continue
check "$family$late" 0 \
  '001-ann.ppm, kept\n002-bo.ppm, kept\n003-zoë.ppm, kept\n004-cy.ppm, kept\n005-dee.ppm, kept\n' \
  --continue
check "Zoe$accent\nAnn $no_width\n${left_to_right}Bo$right_to_left\nD${soft_hyphen}ee\n" 0 \
  '003-zoë.2.ppm, on try 2\n001-ann.ppm, kept\n002-bo.ppm, kept\n005-dee.ppm, kept\n' \
  --continue --redo 3
check "Cy$no_width\nCy\nZoe\nann\n" 0 \
  '006-cy.ppm\n004-cy.ppm, kept\n007-zoe.ppm\n008-ann.ppm, on try 5\n' --continue
check 'Ann\nBo\n' 2 '' --continue --redo 1 --redo 2
grep -q 'a run redoes one card' errors
: > cards/001-ann.ppm
check 'Ann\nBo\nEve\n' 1 '002-bo.ppm, kept\n009-eve.ppm\n' --continue
grep -q 001-ann.ppm errors

# A first run gives each spelling a card.
rm -r cards
check "Zoë\nZoe$accent\n${mark}Cy\nCy\n" 0 \
  "001-zoë.ppm\n002-zoe$accent.ppm\n003-cy.ppm\n004-cy.ppm\n" $first

# A link counts as a portrait if it leads to a file with something in it, even outside the folder.
echo retouched > outside
ln -sf ../outside "cards/001-zoë.ppm"
ln -sf ../missing cards/003-cy.ppm
ln -sf 004-cy.ppm cards/loop
rm cards/004-cy.ppm
ln -s loop cards/004-cy.ppm
check "Zoë\n${mark}Cy\nCy\n" 1 '001-zoë.ppm, kept\n' --continue
test "$(grep -c 'card [34], .*-cy.ppm .* removing it allows a redraw' errors)" = 2
