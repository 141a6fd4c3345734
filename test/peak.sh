#!/bin/sh
# A built program's account is less than the most memory that its whole process ever held.
set -eu
mkdir -p tmp
stet build bench/idle/main.stet -o tmp/idle

expect_under_peak() {
  account=$(/usr/bin/time -f %M -o tmp/idle.peak tmp/idle "$1" "$2")
  peak=$(($(cat tmp/idle.peak) * 1024))
  if [ "$account" -ge "$peak" ]; then
    echo "$2 scenarios on $1 MiB account for $account bytes, but the process peaked at $peak" >&2
    exit 1
  fi
}

expect_under_peak 1024 2000
expect_under_peak 64 100000
