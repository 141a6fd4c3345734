#!/bin/sh
# Tests run parallel loops on one thread, so this runs them on real ones. The checksums are those of
# the package as it was before it used sheets or threads.
set -eu
mkdir -p tmp
stet build bench/modeler/main.stet -o tmp/modeler

expect() {
  for cores in 1 4; do
    answers=$(STET_CORES=$cores tmp/modeler 64 50 "$1" | sed 's/.*: //' | tr '\n' ' ')
    if [ "$answers" != "$2 " ]; then
      echo "$1 on $cores cores gave $answers" >&2
      exit 1
    fi
  done
}

expect by_page "3077581 112963478657 33275135 6683333810 61432 12525117220 6473264 615871 51"
expect shuffled "3078007 96019759207 33225953 5359687362 61444 12300754753 6469191 614587 51"
