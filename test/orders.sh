#!/bin/sh
# Checks that a crowded sheet and its revision are the same in any order, on one core or four.
set -e

work=$(mktemp -d)
trap 'rm -rf "$work"' EXIT
stet build bench/orders.stet -o "$work/orders"
STET_CORES=1 "$work/orders" > "$work/one"
STET_CORES=4 "$work/orders" > "$work/four"
cat "$work/one"
diff "$work/one" "$work/four"
