#!/bin/sh
# Fills, reads, compares, applies and resets 50 scenarios on a 64 MiB table, on real threads. The
# checksums are those of the package as it was before it used sheets or threads.
set -eu
. test/shared/on_cores.sh
build_bench modeler

expect_output tmp/modeler 64 50 by_page <<END
start and fill: 3077581
read at random: 112963478657
compare: 33275135
total: 6683333810
apply, start and fill: 61432
read old and new: 12525117220
compare old and new: 6473264
reset and fill: 615871
discard: 51
END

expect_output tmp/modeler 64 50 shuffled <<END
start and fill: 3078007
read at random: 96019759207
compare: 33225953
total: 5359687362
apply, start and fill: 61444
read old and new: 12300754753
compare old and new: 6469191
reset and fill: 614587
discard: 51
END
