// Measures what a sorter takes, and fails if that's more than README.md promises.
#include "probe.h"
#include <alloca.h>
#include <pthread.h>
#include <stdbool.h>
#include <stdio.h>
#include <stdlib.h>
#include <string.h>

enum { record_limit = 200, count = 100000, paint = 0xa5 };

// All that a tight sorter may use beside its buffer, and its tables' share, which costs.tests checks.
enum { tight_limit = 10500, table_limit = 1800 };

static size_t blocks, heap_bytes, stack_limit;
static int range_bits;

enum { lowest_first, highest_first, highest_first_iterator, readings };
static const char *const reading_names[] = {"lowest first", "highest first", "highest-first iterator"};
static int reading;

// The thread's stack is the upper half, so running over its end is measured too.
static _Alignas(4096) unsigned char stack[1 << 20];
static unsigned char *const stack_end = stack + sizeof stack / 2;
static unsigned char *volatile stack_in_use;

static void *note(size_t size, void *block) {
  blocks += 1;
  heap_bytes += size;
  return block;
}

static void *allocate(size_t size) { return note(size, malloc(size)); }
static void *allocate_zeros(size_t size) { return note(size, calloc(size, 1)); }
static void *resize(void *block, size_t size) { return note(size, realloc(block, size)); }

static uint64_t next_random(void) {
  static uint64_t state = 1;
  state ^= state << 13;
  state ^= state >> 7;
  return state ^= state << 17;
}

static int64_t number_at(uint64_t offset) { return (int64_t)(offset ^ (uint64_t)INT64_MIN); }

// Clusters inside clusters take the radix sort to its full depth.
static void *sort_clusters(void *sorter) {
  // This leaves only the promised stack, since a call may ask for more than it then writes to.
  stack_in_use = alloca((unsigned char *)__builtin_frame_address(0) - stack_end - stack_limit);
  for (int added = 0; added < count; added++) {
    uint64_t offset = next_random() >> (64 - range_bits) >> next_random() % range_bits;
    probe_Handle_add(sorter, number_at(offset));
  }

  int64_t found = reading == lowest_first ? probe_Handle_count_sorted(sorter)
    : reading == highest_first ? probe_Handle_count_highest_first(sorter)
    : probe_Handle_count_by_iterator((probe_HandleTaken){sorter});
  if (found != count) abort();
  return NULL;
}

// Runs a job on a painted stack, and returns how much of the paint it wore off.
static size_t stack_bytes_of(void *(*job)(void *), void *argument) {
  pthread_attr_t attributes;
  pthread_t thread;
  memset(stack, paint, sizeof stack);
  if (pthread_attr_init(&attributes) || pthread_attr_setstack(&attributes, stack_end, sizeof stack / 2)) abort();
  if (pthread_create(&thread, &attributes, job, argument) || pthread_join(thread, NULL)) abort();

  unsigned char *deepest = stack;
  while (*deepest == paint) deepest++;
  return stack_in_use - deepest;
}

// Sorts with only `stack_limit` bytes of stack, and returns whether all was as promised.
static int fits(const char *name, bool is_tight, int width, size_t limit) {
  stack_limit = limit;
  range_bits = width;
  blocks = heap_bytes = 0;

  probe_Handle sorter;
  probe_Handle_new(count, INT64_MIN, number_at(UINT64_MAX >> (64 - width)), is_tight, &sorter);
  size_t promised = probe_Handle_bytes(&sorter);
  size_t stack_bytes = stack_bytes_of(sort_clusters, &sorter);
  if (reading != highest_first_iterator) probe_drop_Handle(&sorter);

  printf("%s, %s\n", name, reading_names[reading]);
  printf("  record: %zu bytes, which has to be under %d\n", sizeof sorter, record_limit);
  printf("  stack: %zu bytes, which has to be under %zu\n", stack_bytes, stack_limit);
  printf("  heap: %zu bytes in %zu blocks, which has to be %zu in 1\n", heap_bytes, blocks, promised);
  return sizeof sorter < record_limit && stack_bytes < stack_limit && blocks == 1 && heap_bytes == promised;
}

int main(void) {
  static const probe_Allocator counting = {allocate, allocate_zeros, resize, free};
  probe_use_allocator(&counting);

  size_t tight_stack = tight_limit - record_limit - table_limit;
  for (reading = 0; reading < readings; reading++) {
    if (!(fits("ordinary", false, 64, 10 * 1024)
      && fits("tight, with gaps", true, 64, tight_stack)
      && fits("tight, with counts", true, 16, tight_stack))) return 1;
  }

  return 0;
}
