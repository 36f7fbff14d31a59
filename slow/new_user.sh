#!/bin/sh
# Adds the package to a new project, and releases README.md's example there. A user has neither our
# cache nor proofs/found/, so a proof that only just passes here can fail for them. Run it from the
# project's top. It takes about two minutes.
set -eu

package=$PWD
work=$(mktemp -d)
trap 'rm -rf "$work"' EXIT
export STET_CACHE="$work/cache"

block_of() { awk -v fence="\`\`\`$1" '$0 == fence { on = 1; next } /^```/ { on = 0 } on' "$package/README.md"; }

stet new "$work/user" tool empty > /dev/null
cd "$work/user"
stet add "$package" local/branchtree > "$work/report" 2>&1 || { cat "$work/report"; exit 1; }
if grep "unproved guard" "$work/report"; then exit 1; fi

rm -f src/main.tests test/*
block_of stet > src/main.stet
block_of text > "$work/expected"
stet release
out/main | diff "$work/expected" -
