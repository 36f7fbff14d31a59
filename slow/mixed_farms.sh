#!/bin/sh
# Cables drawn farms whose turbines aren't all alike, and fails unless they do just as README.md
# says. Run it from the project's top. It takes about ten minutes.
set -eu

work=$(mktemp -d)
trap 'rm -rf "$work"' EXIT
stet build bench/mixed.stet -o "$work/mixed"

# Each run takes a number of rows of eight turbines, and a number of farms.
{ "$work/mixed" 5 100; "$work/mixed" 10 100; "$work/mixed" 25 10; } > "$work/results"
cat "$work/results"

cut -d';' -f1 "$work/results" > "$work/outcomes"
diff - "$work/outcomes" <<RECORDS
40, one socket, crossings allowed, 0 spare: 100 full, at most 0 left out
40, one socket, crossings allowed, 2 spare: 100 full, at most 0 left out
40, one socket, crossings forbidden, 0 spare: 59 full, at most 2 left out
40, one socket, crossings forbidden, 2 spare: 99 full, at most 1 left out
40, two sizes, crossings allowed, 0 spare: 100 full, at most 0 left out
40, two sizes, crossings allowed, 2 spare: 100 full, at most 0 left out
40, two sizes, crossings forbidden, 0 spare: 42 full, at most 1 left out
40, two sizes, crossings forbidden, 2 spare: 100 full, at most 0 left out
80, one socket, crossings allowed, 0 spare: 100 full, at most 0 left out
80, one socket, crossings allowed, 2 spare: 100 full, at most 0 left out
80, one socket, crossings forbidden, 0 spare: 13 full, at most 5 left out
80, one socket, crossings forbidden, 2 spare: 42 full, at most 4 left out
80, two sizes, crossings allowed, 0 spare: 100 full, at most 0 left out
80, two sizes, crossings allowed, 2 spare: 100 full, at most 0 left out
80, two sizes, crossings forbidden, 0 spare: 2 full, at most 2 left out
80, two sizes, crossings forbidden, 2 spare: 100 full, at most 0 left out
200, one socket, crossings allowed, 0 spare: 10 full, at most 0 left out
200, one socket, crossings allowed, 2 spare: 10 full, at most 0 left out
200, one socket, crossings forbidden, 0 spare: 0 full, at most 20 left out
200, one socket, crossings forbidden, 2 spare: 0 full, at most 19 left out
200, two sizes, crossings allowed, 0 spare: 2 full, at most 1 left out
200, two sizes, crossings allowed, 2 spare: 10 full, at most 0 left out
200, two sizes, crossings forbidden, 0 spare: 0 full, at most 4 left out
200, two sizes, crossings forbidden, 2 spare: 8 full, at most 3 left out
RECORDS
