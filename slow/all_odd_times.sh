#!/bin/sh
# As test/odd_times.sh does, for every mix of spread, rivers and giant labels.
set -e

work=$(mktemp -d)
trap 'rm -rf "$work"' EXIT
stet build bench/odd_times.stet -o "$work/odd_times"
"$work/odd_times" --all
