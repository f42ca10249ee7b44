#!/bin/sh
# Welds ten million triangles within each of the benchmark's tolerances, and drops what collapses.
# The benchmark fails on a wrong answer. ten_million_lattice.sh has its other two jobs.
set -eu

folder=$(mktemp -d)
trap 'rm -r "$folder"' EXIT
stet build bench/main.stet -o "$folder/bench"
for job in seams tiny huge doubled shaken shaken_shuffled shaken_batches shaken_singly shaken_wide \
  shaken_tight; do
  "$folder/bench" $job 1
done > "$folder/report"
cat "$folder/report"

# Each weld should take ten seconds at most, and each drop under one. The limits leave room for a
# slow, busy machine. Only the two jobs whose cells are crowded may waste many comparisons.
awk '
  { most_wasted = $1 == "shaken_wide:" ? 30 : $1 == "doubled:" ? 3.5 : 0.15 }
  $2 == 10000000 && $4 < 90000 && $6 < 10000 && $10 < most_wasted { passed++ }
  END { exit !(NR == 10 && passed == 10) }
' "$folder/report"
