#!/bin/sh
# Compares the welder with a plain one on several numbers of cores. The program fails if they differ.
set -eu

folder=$(mktemp -d)
trap 'rm -r "$folder"' EXIT
stet build testing/compare.stet -o "$folder/compare"

# Even the count of wasted comparisons is the same on any number.
for cores in 1 2 3 4; do
  STET_CORES=$cores "$folder/compare" > "$folder/$cores"
  cmp "$folder/1" "$folder/$cores"
done

cat "$folder/1"

# The others have points that were made to collide, and many vertices that are joined several times.
awk '
  $2 == "within" { tolerant++; next }
  $2 == "flushed" { flushed += $6 < 0.2 * $4; next }
  $6 < ($1 == "sheet" ? 0.02 : 0.1) * $4 { passed++ }
  END { exit !(NR == 18 && passed == 12 && tolerant == 3 && flushed == 3) }
' "$folder/1"
