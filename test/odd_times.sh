#!/bin/sh
# Checks that a map's shape can't make it take far longer than an ordinary map of its size.
set -e

work=$(mktemp -d)
trap 'rm -rf "$work"' EXIT
stet build bench/odd_times.stet -o "$work/odd_times"
"$work/odd_times"
