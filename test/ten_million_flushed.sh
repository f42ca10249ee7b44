#!/bin/sh
# Welds up to ten million triangles with a flush after each batch, with and without a tolerance.
# The benchmark fails on a wrong answer.
set -eu

folder=$(mktemp -d)
trap 'rm -r "$folder"' EXIT
stet build bench/main.stet -o "$folder/bench"
"$folder/bench" flushing > "$folder/report"
cat "$folder/report"

# Each should take a few seconds at most, and no longer than it does with a tolerance. The limits
# leave room for a slow, busy machine.
awk '
  $4 < 30000 && $4 < 2 * $6 + 1000 && $6 < 90000 && $10 < 0.2 { passed++ }
  END { exit !(NR == 8 && passed == 8) }
' "$folder/report"
