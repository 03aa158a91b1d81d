// The table that the tests of a swap hand over: it's frozen, and has three writes parked.
#undef NDEBUG
#include <assert.h>

#include "drain.h"

static const uint64_t first_blocks[] = {[1] = 0, [2] = 4, [3] = 100, [4] = 0};
static const drain_U64Slice no_dependencies = {0};

static uint64_t accepted(drain_U64OrRefusal result) {
  assert(result.kind == drain_U64OrRefusal_ok);
  return result.ok;
}

// Sets up a table, clearing nothing beyond it, then freezes it and parks three writes.
static void park(drain_Queue *queue) {
  drain_Queue_new(queue);
  assert(drain_Queue_freeze(queue, 500).kind == drain_NothingOrRefusal_ok);
  for (int tag = 1; tag <= 3; tag++) {
    accepted(drain_Queue_submit_write(queue, tag, first_blocks[tag], 8, no_dependencies));
  }
}

static uint64_t issue(drain_Queue *queue, uint64_t tag) {
  drain_JobOrNone next = drain_Queue_issue_next(queue);
  drain_Command command = next.value.command;
  assert(next.is_some && command.kind == drain_Kind_write && command.tag == tag);
  assert(command.first_block == first_blocks[tag] && command.block_count == 8);
  return next.value.ticket;
}

static void complete(drain_Queue *queue, uint64_t ticket) {
  assert(!drain_Queue_issue_next(queue).is_some);
  assert(drain_Queue_complete(queue, ticket).kind == drain_CommandOrRefusal_ok);
}

// Resumes the table that `park` left, and runs its writes. The second overlaps the first.
static void go_on(drain_Queue *queue) {
  assert(drain_Queue_status(queue, 0) == drain_Status_drained);
  assert(drain_Queue_resume(queue).kind == drain_NothingOrRefusal_ok);

  uint64_t first = issue(queue, 1), third = issue(queue, 3);
  complete(queue, third);
  complete(queue, first);
  complete(queue, issue(queue, 2));
  assert(!drain_Queue_issue_next(queue).is_some);
}
