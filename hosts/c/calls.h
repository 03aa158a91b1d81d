// Calls that the C tests expect to succeed. Each asserts that it did, and returns the answer.
#pragma once
#undef NDEBUG
#include <assert.h>

#include "drain.h"

static const drain_U64Slice no_dependencies = {0};

// Takes the result of a submission, and returns its ticket.
static inline uint64_t accepted(drain_U64OrRefusal result) {
  assert(result.kind == drain_U64OrRefusal_ok);
  return result.ok;
}

static inline drain_Job issue_next(drain_Queue *queue) {
  drain_JobOrNone next = drain_Queue_issue_next(queue);
  assert(next.is_some);
  return next.value;
}

static inline drain_Command complete(drain_Queue *queue, uint64_t ticket) {
  drain_CommandOrRefusal done = drain_Queue_complete(queue, ticket);
  assert(done.kind == drain_CommandOrRefusal_ok);
  return done.ok;
}

// Issues the next command, which has to have this ticket.
static inline drain_Command assert_issues_ticket(drain_Queue *queue, uint64_t ticket) {
  drain_Job job = issue_next(queue);
  assert(job.ticket == ticket);
  return job.command;
}

// Issues the next command, which has to be this write of 8 blocks, and returns its ticket.
static inline uint64_t assert_issues_write(drain_Queue *queue, uint64_t tag, uint64_t first_block) {
  drain_Job job = issue_next(queue);
  assert(job.command.kind == drain_Kind_write && job.command.tag == tag);
  assert(job.command.first_block == first_block && job.command.block_count == 8);
  return job.ticket;
}

static inline void assert_nothing_to_issue(drain_Queue *queue) {
  assert(!drain_Queue_issue_next(queue).is_some);
}
