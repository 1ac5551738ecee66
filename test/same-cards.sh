#!/bin/sh
# The same list, fall and seed give the cards that an earlier build gave. If this fails and the test
# "fingerprint" passes, each try still grows the same ice, but is drawn or judged differently.
set -eu

printf 'Ann\nBo Li\nAnn\n' | "$PROGRAM" --out plain > printed
printf 'Ann\nBo\nCy\nDee\nEve\nFay\nGus\nHal\n' |
  "$PROGRAM" --out stars --fall dry,wet:3 --seed 7 --radius 100 --pixels 200 > printed

cksum plain/* stars/* > sums
diff - sums <<END
4176040653 4320017 plain/001-ann.ppm
4016553695 4320017 plain/002-bo-li.ppm
1820533334 4320017 plain/003-ann.ppm
1779085004 120015 stars/001-ann.ppm
659429440 120015 stars/002-bo.ppm
216386104 120015 stars/003-cy.ppm
3682960620 120015 stars/004-dee.ppm
1041455136 120015 stars/005-eve.ppm
2515442194 120015 stars/006-fay.ppm
3109635786 120015 stars/007-gus.ppm
3830370233 120015 stars/008-hal.ppm
END

# If the record's bytes change, check that older folders still open, and that their outlines can
# still be compared with new ones.
test "$(cksum < stars/.snowflake-record)" = '1690423922 7722'
