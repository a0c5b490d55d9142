// Measures what a sorter takes, and fails if that's more than README.md promises.
#include "probe.h"
#include <alloca.h>
#include <pthread.h>
#include <stdio.h>
#include <stdlib.h>
#include <string.h>

enum { record_limit = 200, stack_limit = 10 * 1024, count = 100000, paint = 0xa5 };

static size_t blocks, heap_bytes;

// The thread's stack is the upper half, so running over its end is measured too.
static _Alignas(4096) unsigned char stack[1 << 20];
static unsigned char *const stack_end = stack + sizeof stack / 2;
static unsigned char *volatile stack_in_use;

static void *note(size_t size, void *block) {
  blocks += 1;
  heap_bytes += size;
  return block;
}

static void *allocate(size_t size) { return note(size, malloc(size)); }
static void *allocate_zeros(size_t size) { return note(size, calloc(size, 1)); }
static void *resize(void *block, size_t size) { return note(size, realloc(block, size)); }

static uint64_t next_random(void) {
  static uint64_t state = 1;
  state ^= state << 13;
  state ^= state >> 7;
  return state ^= state << 17;
}

// Clusters inside clusters take the radix sort to its full depth.
static void *sort_clusters(void *sorter) {
  // This leaves only the promised stack, since a call may ask for more than it then writes to.
  stack_in_use = alloca((unsigned char *)__builtin_frame_address(0) - stack_end - stack_limit);
  for (int added = 0; added < count; added++) {
    uint64_t offset = next_random() >> next_random() % 64;
    probe_Held_add(sorter, (int64_t)(offset ^ (uint64_t)INT64_MIN));
  }

  if (probe_Held_count_sorted(sorter) != count) abort();
  return NULL;
}

// Runs a job on a painted stack, and returns how much of the paint it wore off.
static size_t stack_bytes_of(void *(*job)(void *), void *argument) {
  pthread_attr_t attributes;
  pthread_t thread;
  memset(stack, paint, sizeof stack);
  if (pthread_attr_init(&attributes) || pthread_attr_setstack(&attributes, stack_end, sizeof stack / 2)) abort();
  if (pthread_create(&thread, &attributes, job, argument) || pthread_join(thread, NULL)) abort();

  unsigned char *deepest = stack;
  while (*deepest == paint) deepest++;
  return stack_in_use - deepest;
}

int main(void) {
  static const probe_Allocator counting = {allocate, allocate_zeros, resize, free};
  probe_use_allocator(&counting);

  probe_Held sorter;
  probe_Held_new(count, INT64_MIN, INT64_MAX, &sorter);
  size_t promised = probe_Held_bytes(&sorter);
  size_t stack_bytes = stack_bytes_of(sort_clusters, &sorter);
  probe_drop_Held(&sorter);

  printf("record: %zu bytes, which has to be under %d\n", sizeof sorter, record_limit);
  printf("stack: %zu bytes, which has to be under %d\n", stack_bytes, stack_limit);
  printf("heap: %zu bytes in %zu blocks, which has to be %zu in 1\n", heap_bytes, blocks, promised);
  return !(sizeof sorter < record_limit && stack_bytes < stack_limit && blocks == 1 && heap_bytes == promised);
}
