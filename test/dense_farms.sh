#!/bin/sh
# A farm of 200 turbines with a link between every two has to take under 10 seconds, including
# finding its crossings. It's a script because tests aren't optimized.
set -eu

work=$(mktemp -d)
trap 'rm -rf "$work"' EXIT
stet build bench/dense.stet -o "$work/dense"

# Takes a farm, its pricing and any limit on its cost. A busy machine can double a time, so a run
# that's too slow gets two more tries.
check() {
  for _ in 1 2 3; do
    timeout "$seconds" "$work/dense" "$1" "$2" > "$work/result" || continue
    echo "$1, $2: $(cat "$work/result")"
    read -r unattached _ _ cost _ < "$work/result"
    [ "$unattached" -eq 0 ] && [ "$cost" -le "${3:-$cost}" ]
    return
  done

  echo "$1, $2: didn't finish in $seconds s"
  return 1
}

seconds=10

# These are 2% above what a search of minutes once found.
check rows plain 216221680
check rows quoted 197250598

for layout in uneven_rows square strip corner; do
  check "$layout" plain
  check "$layout" quoted
done

# Going around a pipeline takes a second search. Going over it would cost more than this.
seconds=20
check uneven_rows pipeline 999999999
