#!/bin/sh
# 200 default cards, all kept, take under two seconds. README.md says how to run it.
set -eu

folder=$(mktemp -d)
trap 'rm -r "$folder"' EXIT
cd "$folder"

seq -f 'Name %g' 200 > list
"$PROGRAM" list --out cards > printed
timeout 2 "$PROGRAM" list --out cards --continue > printed
test "$(grep -c ', kept$' printed)" = 200
