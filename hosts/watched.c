// The allocator for watched.stet. It looks for the token in each block that's given back to it.
#define _GNU_SOURCE
#include "watched.h"
#include <malloc.h>
#include <stdio.h>
#include <stdlib.h>
#include <string.h>

static bool is_watching;
static int escapes;

void watched_Allocator_watch(bool is_on) { is_watching = is_on; }

// A new block is all zeros, so it only has the token if the library put it there.
static void *allocate(size_t size) {
  void *block = malloc(size);
  return block ? memset(block, 0, malloc_usable_size(block)) : NULL;
}

static void release(void *block) {
  if (is_watching && block && memmem(block, malloc_usable_size(block), "s3cr3t", 6)) escapes++;
  free(block);
}

// This always moves the block, as any allocator may.
static void *resize(void *block, size_t size) {
  void *moved = allocate(size);
  if (!moved || !block) return moved;
  size_t old_size = malloc_usable_size(block);
  memcpy(moved, block, old_size < size ? old_size : size);
  release(block);
  return moved;
}

static const watched_Allocator allocator = {allocate, allocate, resize, release};

int main(void) {
  watched_use_allocator(&allocator);
  bool is_wiped = watched_read_two_and_wipe();
  printf("two reads and a wipe: %d freed blocks had the token\n", escapes);
  int earlier = escapes;
  for (int seed = 0; seed < 2000; seed++) watched_make_random_calls(seed);
  printf("random calls: %d freed blocks had the token\n", escapes - earlier);
  return !is_wiped || escapes > 0;
}
