#!/bin/sh
# A built program's account is less than the most memory that its whole process ever held.
set -eu
mkdir -p tmp/peak

# Its arguments are the table's size in MiB and the number of scenarios.
expect_under_peak() {
  cat > tmp/peak/main.stet <<END
import line_overlays { Table }

fn main() {
  var table = Table.new(List.filled($1 << 20, u8(1)))
  for _ in 0..$2 { _ = table.start() }
  Console.print("{table.memory().bytes()}")
}
END

  stet build tmp/peak/main.stet -o tmp/peak/main
  account=$(/usr/bin/time -f %M -o tmp/peak/kib tmp/peak/main)
  peak=$(($(cat tmp/peak/kib) * 1024))
  if [ "$account" -ge "$peak" ]; then
    echo "$2 scenarios on $1 MiB account for $account bytes, but the process peaked at $peak" >&2
    exit 1
  fi
}

expect_under_peak 1024 2000
expect_under_peak 64 100000
