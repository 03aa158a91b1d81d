// A new image that takes README.md's steps, with a size that didn't survive the swap. It calls the
// code of README.md's first example, which test/hosts.sh copies out.
#undef NDEBUG
#include <assert.h>
#include <string.h>

#include "parked_writes.h"

// The example's `main` isn't run here, and has no `return` at its end.
#pragma GCC diagnostic push
#pragma GCC diagnostic ignored "-Wreturn-type"
#define main example_main
#include "readme_1.c"
#undef main
#pragma GCC diagnostic pop

static void an_erased_size_gets_a_no(size_t carried_size) {
  memset(&kept, 0, sizeof kept);
  park(&kept.queue);
  assert(!may_take_over(carried_size));
  go_on(&kept.queue);

  memset(&kept, 0xff, sizeof kept);
  assert(!may_take_over(carried_size));
}

int main(void) {
  an_erased_size_gets_a_no(1ull << 48);
  an_erased_size_gets_a_no(0xdeadbeefdeadbeef);
  an_erased_size_gets_a_no(UINT64_MAX);
}
