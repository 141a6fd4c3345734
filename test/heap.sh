#!/bin/sh
# In built code, the account is just what the table holds on the heap, after every kind of call.
set -eu
mkdir -p tmp
stet build --lib c test/heap/heap.stet -o tmp/heap
cc -O2 -iquote tmp/heap test/heap/host.c tmp/heap/heap_rt.c tmp/heap/libheap.a -pthread \
  -o tmp/count_heap
tmp/count_heap
