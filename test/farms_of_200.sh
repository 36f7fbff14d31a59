#!/bin/sh
# A farm of 200 turbines has to take a few seconds at most, including finding its crossings. Each of
# these takes about one. It's a script because tests aren't optimized.
set -eu

work=$(mktemp -d)
trap 'rm -rf "$work"' EXIT
stet build bench/farms.stet -o "$work/farms"
"$work/farms" 200 1 > "$work/results"
cat "$work/results"

# Each line ends with "slowest N ms".
awk '$(NF - 1) > 5000 { is_slow = 1 } END { exit is_slow || NR != 10 }' "$work/results"
