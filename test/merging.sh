#!/bin/sh
# Catches up and combines on a 64 MiB table, on real threads, with overlays and then with full pages.
# The benchmark checks every number and every clash against its own account.
set -eu
. test/shared/on_cores.sh
build_bench merging

expect_output tmp/merging 64 3 1 <<END
combine: 296 clashes, 0 wrong answers
catch_up: 296 clashes, 0 wrong answers
END

expect_output tmp/merging 64 100 1 <<END
combine: 264729 clashes, 0 wrong answers
catch_up: 264729 clashes, 0 wrong answers
END
