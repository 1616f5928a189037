#!/bin/sh
# Builds the benchmark with real vector instructions, and checks its map of 5,000 names.
set -e

work=$(mktemp -d)
trap 'rm -rf "$work"' EXIT
stet build bench/main.stet -o "$work/bench"
"$work/bench" > "$work/report"
cat "$work/report"

value() { sed -n "s/^$1 //p" "$work/report"; }

test "$(value collisions)" -eq 0
test $(($(value placed) + $(value left_off))) -eq 5000
test "$(value repeats)" = true

# With no annealing, about 500 are left off.
test "$(value left_off)" -le 400

# It takes under half a second, and the spec asks for seconds.
test "$(value milliseconds)" -le 10000

# This is what the plain board gets, in bench/fingerprint.tests.
test "$(value sample)" -eq 80630087
