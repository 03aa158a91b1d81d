// The table that the tests of a swap hand over: it's frozen, and has three writes parked.
#include "calls.h"

// Sets up a table, clearing nothing beyond it, then freezes it and parks three writes.
static void park(drain_Queue *queue) {
  drain_Queue_new(queue);
  assert(drain_Queue_freeze(queue, 500).kind == drain_NothingOrRefusal_ok);
  accepted(drain_Queue_submit_write(queue, 1, 0, 8, no_dependencies));
  accepted(drain_Queue_submit_write(queue, 2, 4, 8, no_dependencies));
  accepted(drain_Queue_submit_write(queue, 3, 100, 8, no_dependencies));
}

// Resumes the table that `park` left, and runs its writes. The second overlaps the first.
static void go_on(drain_Queue *queue) {
  assert(drain_Queue_status(queue, 0) == drain_Status_drained);
  assert(drain_Queue_resume(queue).kind == drain_NothingOrRefusal_ok);

  uint64_t first = assert_issues_write(queue, 1, 0);
  uint64_t third = assert_issues_write(queue, 3, 100);
  assert_nothing_to_issue(queue);
  complete(queue, third);
  assert_nothing_to_issue(queue);
  complete(queue, first);

  uint64_t second = assert_issues_write(queue, 2, 4);
  assert_nothing_to_issue(queue);
  complete(queue, second);
  assert_nothing_to_issue(queue);
}
