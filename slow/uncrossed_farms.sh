#!/bin/sh
# Cables drawn farms with crossings forbidden, and fails unless they do just as README.md says. Run
# it from the project's top. It takes about six minutes.
set -eu

work=$(mktemp -d)
trap 'rm -rf "$work"' EXIT
stet build bench/farms.stet -o "$work/farms"

# Each run takes a number of turbines, which begins its records, and a number of farms.
{ "$work/farms" 80 100; "$work/farms" 200 20; "$work/farms" 1000 1; } > "$work/results"
cat "$work/results"

cut -d';' -f1 "$work/results" > "$work/outcomes"
diff - "$work/outcomes" <<RECORDS
80, uneven rows, 0 spare: 100 full, at most 0 left out, cost 91%
80, uneven rows, 2 spare: 100 full, at most 0 left out, cost 97%
80, scattered, 0 spare: 98 full, at most 1 left out, cost 90%
80, scattered, 2 spare: 100 full, at most 0 left out, cost 98%
80, scattered, three sockets, 0 spare: 99 full, at most 1 left out, cost 97%
80, scattered, three sockets, 2 spare: 100 full, at most 0 left out, cost 99%
80, a strip, 0 spare: 86 full, at most 5 left out, cost 93%
80, a strip, 2 spare: 100 full, at most 0 left out, cost 99%
80, an L, 0 spare: 88 full, at most 4 left out, cost 91%
80, an L, 2 spare: 100 full, at most 0 left out, cost 98%
200, uneven rows, 0 spare: 9 full, at most 4 left out, cost 96%
200, uneven rows, 2 spare: 19 full, at most 1 left out, cost 99%
200, scattered, 0 spare: 12 full, at most 3 left out, cost 92%
200, scattered, 2 spare: 20 full, at most 0 left out, cost 98%
200, scattered, three sockets, 0 spare: 12 full, at most 3 left out, cost 97%
200, scattered, three sockets, 2 spare: 20 full, at most 0 left out, cost 100%
200, a strip, 0 spare: 3 full, at most 7 left out, cost 93%
200, a strip, 2 spare: 12 full, at most 3 left out, cost 100%
200, an L, 0 spare: 7 full, at most 5 left out, cost 93%
200, an L, 2 spare: 18 full, at most 2 left out, cost 99%
1000, uneven rows, 0 spare: 0 full, at most 72 left out, cost -
1000, uneven rows, 2 spare: 0 full, at most 74 left out, cost -
1000, scattered, 0 spare: 0 full, at most 25 left out, cost -
1000, scattered, 2 spare: 0 full, at most 7 left out, cost -
1000, scattered, three sockets, 0 spare: 0 full, at most 25 left out, cost -
1000, scattered, three sockets, 2 spare: 0 full, at most 19 left out, cost -
1000, a strip, 0 spare: 0 full, at most 34 left out, cost -
1000, a strip, 2 spare: 0 full, at most 30 left out, cost -
1000, an L, 0 spare: 0 full, at most 26 left out, cost -
1000, an L, 2 spare: 0 full, at most 23 left out, cost -
RECORDS
