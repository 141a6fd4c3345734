// Runs heap.stet with an allocator that counts the bytes that are asked of it.
#include "heap.h"
#include <stdatomic.h>
#include <stddef.h>
#include <stdlib.h>

// This goes before each block, and leaves it aligned as malloc's are.
typedef union {
  size_t size;
  max_align_t alignment;
} Header;

static atomic_size_t held;

static void *count_in(Header *header, size_t size) {
  if (header == NULL) abort();
  header->size = size;
  held += size;
  return header + 1;
}

static Header *count_out(void *block) {
  if (block == NULL) return NULL;
  Header *header = (Header *)block - 1;
  held -= header->size;
  return header;
}

static void *allocate(size_t size) { return count_in(malloc(sizeof(Header) + size), size); }

static void *allocate_zeros(size_t size) {
  return count_in(calloc(1, sizeof(Header) + size), size);
}

static void *resize(void *block, size_t size) {
  return count_in(realloc(count_out(block), sizeof(Header) + size), size);
}

static void release(void *block) { free(count_out(block)); }

int64_t heap_Host_held(void) { return (int64_t)held; }

int main(void) {
  static const heap_Allocator counting = {allocate, allocate_zeros, resize, release};
  heap_use_allocator(&counting);
  return heap_is_account_exact() ? 0 : 1;
}
