#!/bin/sh
# A farm of 200 turbines with a link between every two has to take under 10 seconds, including
# finding its crossings. It's a script because tests aren't optimized.
set -eu

work=$(mktemp -d)
trap 'rm -rf "$work"' EXIT
stet build bench/dense.stet -o "$work/dense"

# Takes a limit in seconds, a layout, its pricing and any limit on its cost. A busy machine can
# double a time, so a run that's too slow gets two more tries.
check() {
  seconds=$1 layout=$2 pricing=$3 highest_cost=${4:-}
  for _ in 1 2 3; do
    timeout "$seconds" "$work/dense" "$layout" "$pricing" > "$work/result" || continue
    echo "$layout, $pricing: $(cat "$work/result")"
    read -r unattached _ _ cost _ < "$work/result"
    [ "$unattached" -eq 0 ] && [ "$cost" -le "${highest_cost:-$cost}" ]
    return
  done

  echo "$layout, $pricing: didn't finish in $seconds s"
  return 1
}

# These costs are 2% above what a search of minutes once found.
check 10 rows plain 216221680
check 10 rows quoted 197250598

for shape in uneven_rows square strip corner; do
  check 10 "$shape" plain
  check 10 "$shape" quoted
done

# Going around a pipeline takes a second search. Going over it would cost more than this.
check 20 uneven_rows pipeline 999999999
