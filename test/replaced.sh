#!/bin/sh
# A run whose folder is taken away stops, and leaves alone the folder that now has its name.
set -eu

seq -f 'Guest %g' 30 > guests
printf 'Ann\nBo\n' > list
options='--radius 120 --pixels 60 --min-difference 1'
"$PROGRAM" list --out finished $options > printed

remove() { rm -r cards; "$PROGRAM" list --out cards $options > printed; }
move() { mv cards old; cp -a finished cards; }
relink() { cp -a finished other; ln -sfn other cards; }

for change in remove move relink; do
  rm -rf cards old other
  if [ $change = relink ]; then mkdir old; ln -s old cards; fi
  "$PROGRAM" guests --out cards $options > guests-printed 2> errors &
  until [ -e cards/001-guest-1.ppm ]; do kill -0 $!; done
  kill -STOP $!
  $change || true  # The checks below would fail, and the run mustn't be left stopped.
  kill -CONT $!
  wait $! && code=0 || code=$?

  diff -r finished cards/
  test $code = 3
  grep -q 'removed or replaced' errors
  "$PROGRAM" list --out cards --continue > printed
  printf '001-ann.ppm, kept\n002-bo.ppm, kept\n' | diff - printed
done
