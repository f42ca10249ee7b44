#!/bin/sh
# Like ten_million_within.sh, for the two slowest jobs, where every corner becomes a vertex.
set -eu

folder=$(mktemp -d)
trap 'rm -r "$folder"' EXIT
stet build bench/main.stet -o "$folder/bench"
for job in sparse packed; do "$folder/bench" $job 1; done > "$folder/report"
cat "$folder/report"

# Each weld should take about ten seconds, and each drop under one. The limits leave room for a
# slow, busy machine. Only the job whose cells are crowded may waste many comparisons.
awk '
  { most_wasted = $1 == "packed:" ? 125 : 0.15 }
  $2 == 10000000 && $4 < 90000 && $6 < 10000 && $10 < most_wasted { passed++ }
  END { exit !(NR == 2 && passed == 2) }
' "$folder/report"
