#!/bin/sh
# Checks that a sheet that is given back stays as it is, and that revising one is quick.
set -e

work=$(mktemp -d)
trap 'rm -rf "$work"' EXIT
stet build bench/revisions.stet -o "$work/revisions"
"$work/revisions"
