// Counts the library's allocations, for the C tests.
#ifndef ALLOCATIONS_H
#define ALLOCATIONS_H

#include <stdlib.h>
#include "washchart.h"

static size_t allocations;

static void *counted_allocate(size_t size) { return allocations++, malloc(size); }
static void *counted_zeros(size_t size) { return allocations++, calloc(1, size); }
static void *counted_resize(void *old, size_t size) { return allocations++, realloc(old, size); }

// Call this before making a machine.
static void count_allocations(void) {
  static const washchart_Allocator counting = {
    .allocate = counted_allocate, .allocate_zeros = counted_zeros,
    .resize = counted_resize, .release = free,
  };
  washchart_use_allocator(&counting);
}

#endif
