#!/bin/sh
# Applies a scenario to a 64 MiB table in ten sections and takes it back, on real threads, with
# overlays and then with full pages. The benchmark checks the whole base after each section.
set -eu
mkdir -p tmp
stet build bench/sections/main.stet -o tmp/sections

expect() {
  for cores in 1 4; do
    answer=$(STET_CORES=$cores tmp/sections 64 "$1" 10)
    if [ "$answer" != "$2 lines, 0 wrong answers" ]; then
      echo "$1 numbers a page on $cores cores gave $answer" >&2
      exit 1
    fi
  done
}

expect 3 48362
expect 100 831240
