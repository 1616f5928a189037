#!/bin/sh
# Labels the atlas with real vector instructions and threads, which the tests don't use. Every build
# must print what was recorded from the plain search (`grid_place`), which tries one move at a time.
set -e

work=$(mktemp -d)
trap 'rm -rf "$work"' EXIT
stet build bench/atlas.stet -o "$work/atlas"
stet build bench/atlas.stet --no-avx512 -o "$work/narrow"

check() {
  "$@" > "$work/report"
  diff test/atlas.expected "$work/report"
}

check "$work/atlas"
check env STET_CORES=1 "$work/atlas"
check env STET_CORES=3 "$work/narrow"
