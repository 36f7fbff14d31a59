#!/bin/sh
# Connects the benchmark's fields of 10,000 nodes, and fails if one leaves out more nodes or costs
# more than its record. Run it from the project's top. It takes about two minutes.
set -eu

work=$(mktemp -d)
trap 'rm -rf "$work"' EXIT
stet build bench/main.stet -o "$work/bench"
"$work/bench" 10000 | tee "$work/results"

status=0
while IFS='|' read -r name most_unattached highest_cost; do
  line=$(grep "^$name  *cost " "$work/results")
  cost=$(echo "$line" | sed 's/.* cost \([0-9]*\),.*/\1/')
  unattached=$(echo "$line" | sed 's/.* \([0-9]*\) unattached.*/\1/')
  if [ "$unattached" -gt "$most_unattached" ] || [ "$cost" -gt "$highest_cost" ]; then
    echo "$name is worse than its record of $most_unattached unattached, at $highest_cost"
    status=1
  fi
done <<RECORDS
branches of 10|0|42734399
branches of 100|0|9471130
no load limit|0|6499117
depth of 5|0|30960963
mixed loads and cables|0|43659754
5% spare at the hub|0|24080456
room for half|5000|9166419
strings with dead ends|2817|12713597
hub links only nearby|312|12986558
mesh with a depth limit|0|6923160
mesh with 10% spare|0|6582793
RECORDS
exit $status
