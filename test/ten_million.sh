#!/bin/sh
# Welds ten million triangles in each of the benchmark's ways. The benchmark fails on a wrong mesh.
set -eu

folder=$(mktemp -d)
trap 'rm -r "$folder"' EXIT
stet build bench/main.stet -o "$folder/bench"
"$folder/bench" > "$folder/report"
cat "$folder/report"

# Each should take a second or two. The limit leaves room for a slow, busy machine.
awk '
  $2 == 10000000 && $6 < 20 && $8 < 0.1 { passed++ }
  END { exit !(NR == 4 && passed == 4) }
' "$folder/report"
