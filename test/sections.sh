#!/bin/sh
# Applies a scenario to a 64 MiB table in ten sections and takes it back, on real threads, with
# overlays and then with full pages. The benchmark checks the whole base after each section.
set -eu
. test/shared/on_cores.sh
build_bench sections

expect_output tmp/sections 64 3 10 <<END
48362 lines, 0 wrong answers
END

expect_output tmp/sections 64 100 10 <<END
831240 lines, 0 wrong answers
END
