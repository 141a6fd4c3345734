#!/bin/sh
# Catches up and combines on a 64 MiB table, on real threads, with overlays and then with full pages.
# The benchmark checks every number and every clash against its own account.
set -eu
mkdir -p tmp
stet build bench/merging/main.stet -o tmp/merging

expect() {
  for cores in 1 4; do
    answers=$(STET_CORES=$cores tmp/merging 64 "$1" 1 | sed 's/.*: //' | uniq)
    if [ "$answers" != "$2 clashes, 0 wrong answers" ]; then
      echo "$1 numbers a page on $cores cores gave $answers" >&2
      exit 1
    fi
  done
}

expect 3 296
expect 100 264729
