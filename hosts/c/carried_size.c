// A new image that takes README.md's steps, with a size that didn't survive the swap. It calls the
// code of README.md's example, which test/hosts.sh copies out.
#undef NDEBUG
#include <assert.h>
#include <stdlib.h>
#include <string.h>

#include "parked_writes.h"

// The example's `main` isn't run here, and has no `return` at its end.
#pragma GCC diagnostic push
#pragma GCC diagnostic ignored "-Wreturn-type"
#define main example_main
#include "update.c"
#undef main
#pragma GCC diagnostic pop

static void an_erased_size_gets_a_no(size_t carried_size) {
  memset(&kept, 0, sizeof kept);
  park(&kept.queue);
  assert(!may_take_over(carried_size));
  go_on(&kept.queue);

  memset(&kept, 0xff, sizeof kept);
  assert(!may_take_over(carried_size));
}

// Only a table gets a yes, and only with a size that holds it and that its memory really has.
static void expect_answer(size_t carried_size, bool is_table) {
  bool is_good_size = sizeof kept.queue <= carried_size && carried_size <= sizeof kept;
  assert(may_take_over(carried_size) == (is_table && is_good_size));
}

static void try_sizes(bool is_table) {
  static uint8_t before[sizeof kept];
  memcpy(before, &kept, sizeof kept);

  for (size_t size = 0; size <= 2 * sizeof kept; size++) expect_answer(size, is_table);

  // Sizes around each power of two, the true one with a bit flipped, and random ones of each width.
  for (int bit = 0; bit < 64; bit++) {
    for (int step = -1; step <= 1; step++) expect_answer((1ull << bit) + step, is_table);
    expect_answer(sizeof kept.queue ^ (1ull << bit), is_table);
    for (int round = 0; round < 1000; round++) {
      uint64_t drawn = 0;
      for (int byte = 0; byte < 8; byte++) drawn = drawn << 8 | (uint8_t)rand();
      expect_answer(drawn >> bit, is_table);
    }
  }

  assert(memcmp(before, &kept, sizeof kept) == 0);
}

static void any_size_gets_an_answer_whatever_the_memory_holds(void) {
  memset(&kept, 0, sizeof kept);
  try_sizes(false);
  memset(&kept, 0xff, sizeof kept);
  try_sizes(false);
  for (size_t at = 0; at < sizeof kept; at++) ((uint8_t *)&kept)[at] = rand();
  try_sizes(false);

  park(&kept.queue);
  try_sizes(true);
  go_on(&kept.queue);
}

int main(void) {
  any_size_gets_an_answer_whatever_the_memory_holds();
  an_erased_size_gets_a_no(1ull << 48);
  an_erased_size_gets_a_no(0xdeadbeefdeadbeef);
  an_erased_size_gets_a_no(UINT64_MAX);
}
