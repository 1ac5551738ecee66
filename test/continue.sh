#!/bin/sh
# Continues a folder with the built program, through real kills and moves.
set -eu

printf 'Ann\nBo\nCy\nDee\nEve\nFay\nGus\nHal\n' > list
options='--fall dry,wet:3 --seed 7 --radius 100 --pixels 300'
"$PROGRAM" list --out whole $options > printed

# Each run is killed a little later than the last, and the folder moves in between.
mkdir cards
for delay in 0.01 0.03 0.05 0.07 0.1 0.13 0.16 0.2 0.25 0.3; do
  mv cards "cards-$delay"
  "$PROGRAM" list --out "cards-$delay" --continue $options > printed &
  sleep "$delay"
  kill -9 $! 2> /dev/null || true
  wait $! 2> /dev/null || test $? = 137
  mv "cards-$delay" cards
done
"$PROGRAM" list --out cards --continue $options > printed
diff -r -x '.*.saving~' whole cards

# Every portrait comes back from the record alone.
rm cards/*
"$PROGRAM" list --out cards --continue --seed 8 --fall arid --colors aurora > printed
test "$(grep -c ', redrawn$' printed)" = 8
diff -r -x '.*.saving~' whole cards
