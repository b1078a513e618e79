#!/bin/sh
# Runs the archive load on real threads and on one core. The digest is the one that the package gave
# before it had an index, when every call made a pass over the slots.
set -e
folder=$(mktemp -d)
trap 'rm -rf "$folder"' EXIT
stet build bench/archive.stet -o "$folder/archive"
test "$("$folder/archive" 2)" = 48dd2e60d71ebacf
test "$(STET_CORES=1 "$folder/archive" 2)" = 48dd2e60d71ebacf
