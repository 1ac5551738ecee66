#!/bin/sh
# Runs the built program, $PROGRAM, at its real size. It starts in an empty folder.
set -eu

printf 'Ann\nBo Li\nZoë\nAnn\nCy\nDee\n' > list
"$PROGRAM" list --out cards > printed
test "$(ls cards | wc -l)" = 6
test "$(cut -d, -f1 printed)" = "$(ls cards)"
for picture in cards/*; do
  test "$(head -n 2 "$picture" | tr '\n' ' ')" = 'P6 1200 1200 '
  test "$(wc -c < "$picture")" = $((17 + 3 * 1200 * 1200))
done

# The pictures don't depend on the number of cores, or on names that come later in the list.
head -n 2 list | STET_CORES=1 "$PROGRAM" --out again > printed
cmp cards/001-ann.ppm again/001-ann.ppm
cmp cards/002-bo-li.ppm again/002-bo-li.ppm

# The largest crystal in the largest picture.
echo Ann | "$PROGRAM" --out large --fall wet --radius 1000 --pixels 10000 > printed
test "$(cat printed)" = 001-ann.ppm
test "$(wc -c < large/001-ann.ppm)" = $((19 + 3 * 10000 * 10000))
rm -r large
