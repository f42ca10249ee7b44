#!/bin/sh
# Welds ten million triangles within each of the benchmark's tolerances, and drops what collapses.
# The benchmark fails on a wrong answer.
set -eu

folder=$(mktemp -d)
trap 'rm -r "$folder"' EXIT
stet build bench/main.stet -o "$folder/bench"
"$folder/bench" within > "$folder/report"
cat "$folder/report"

# Each weld should take about ten seconds at most, and each drop under one. The limits leave room for a
# slow, busy machine. Only the three jobs whose cells are crowded may waste many comparisons.
awk '
  { most_wasted = $1 == "packed:" ? 125 : $1 == "shaken_wide:" ? 30 : $1 == "doubled:" ? 3.5 : 0.15 }
  $2 == 10000000 && $4 < 90000 && $6 < 10000 && $10 < most_wasted { passed++ }
  END { exit !(NR == 12 && passed == 12) }
' "$folder/report"
