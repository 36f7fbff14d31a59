#!/bin/sh
# Cables drawn farms with crossings forbidden, and fails unless they do just as README.md says. Run
# it from the project's top. It takes about six minutes.
set -eu

work=$(mktemp -d)
trap 'rm -rf "$work"' EXIT
stet build bench/farms.stet -o "$work/farms"
{ "$work/farms" 80 100; "$work/farms" 200 20; "$work/farms" 1000 1; } > "$work/results"
cat "$work/results"

cut -d';' -f1 "$work/results" > "$work/outcomes"
diff - "$work/outcomes" <<RECORDS
uneven rows, 0 spare: 100 full, at most 0 left out, cost 91%
uneven rows, 2 spare: 100 full, at most 0 left out, cost 97%
scattered, 0 spare: 98 full, at most 1 left out, cost 90%
scattered, 2 spare: 100 full, at most 0 left out, cost 98%
scattered, three sockets, 0 spare: 99 full, at most 1 left out, cost 97%
scattered, three sockets, 2 spare: 100 full, at most 0 left out, cost 99%
a strip, 0 spare: 86 full, at most 5 left out, cost 93%
a strip, 2 spare: 100 full, at most 0 left out, cost 99%
an L, 0 spare: 88 full, at most 4 left out, cost 91%
an L, 2 spare: 100 full, at most 0 left out, cost 98%
uneven rows, 0 spare: 9 full, at most 4 left out, cost 96%
uneven rows, 2 spare: 19 full, at most 1 left out, cost 99%
scattered, 0 spare: 12 full, at most 3 left out, cost 92%
scattered, 2 spare: 20 full, at most 0 left out, cost 98%
scattered, three sockets, 0 spare: 12 full, at most 3 left out, cost 97%
scattered, three sockets, 2 spare: 20 full, at most 0 left out, cost 100%
a strip, 0 spare: 3 full, at most 7 left out, cost 93%
a strip, 2 spare: 12 full, at most 3 left out, cost 100%
an L, 0 spare: 7 full, at most 5 left out, cost 93%
an L, 2 spare: 18 full, at most 2 left out, cost 99%
uneven rows, 0 spare: 0 full, at most 72 left out, cost -
uneven rows, 2 spare: 0 full, at most 74 left out, cost -
scattered, 0 spare: 0 full, at most 25 left out, cost -
scattered, 2 spare: 0 full, at most 7 left out, cost -
scattered, three sockets, 0 spare: 0 full, at most 25 left out, cost -
scattered, three sockets, 2 spare: 0 full, at most 19 left out, cost -
a strip, 0 spare: 0 full, at most 34 left out, cost -
a strip, 2 spare: 0 full, at most 30 left out, cost -
an L, 0 spare: 0 full, at most 26 left out, cost -
an L, 2 spare: 0 full, at most 23 left out, cost -
RECORDS
