#!/bin/sh
# Does each of the benchmark's jobs on ten million triangles. The benchmark fails on a wrong answer.
set -eu

folder=$(mktemp -d)
trap 'rm -r "$folder"' EXIT
stet build bench/main.stet -o "$folder/bench"
"$folder/bench" > "$folder/report"
cat "$folder/report"

# Each should take under a second, or with a tolerance about ten at most. The limits leave room for
# a slow, busy machine.
awk '
  { most_ms = $1 ~ /_within:$/ ? 90000 : 20000 }
  $2 == 10000000 && $4 < most_ms && $6 < 0.1 { passed++ }
  END { exit !(NR == 12 && passed == 12) }
' "$folder/report"
