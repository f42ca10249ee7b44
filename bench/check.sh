#!/bin/sh
# Does one share of the benchmark's jobs, and fails on a wrong answer or a job that's over its limits.
# All of them would take minutes in one script, so each test/ten_million_*.sh asks for a share.
set -eu

folder=$(mktemp -d)
trap 'rm -r "$folder"' EXIT
stet build bench/main.stet -o "$folder/bench"
"$folder/bench" check "$1" "$(ls test/ten_million_*.sh | wc -l | tr -d ' ')"
