#!/bin/sh
# Does each of the benchmark's jobs on ten million triangles. The benchmark fails on a wrong answer.
set -eu

folder=$(mktemp -d)
trap 'rm -r "$folder"' EXIT
stet build bench/main.stet -o "$folder/bench"
"$folder/bench" > "$folder/report"
cat "$folder/report"

# Each should take under a second. The limit leaves room for a slow, busy machine.
awk '
  $2 == 10000000 && $4 < 20000 && $6 < 0.1 { passed++ }
  END { exit !(NR == 8 && passed == 8) }
' "$folder/report"
