// Times a command from submission to completion, at a light load and on a full table, and then a
// failure that drops a full table.
#include <stdio.h>
#include <stdlib.h>
#include <time.h>

#include "drain.h"

enum { COMMANDS = 1 << 20, FAILURES = 1 << 10 };

static drain_Queue queue;
static const drain_U64Slice no_dependencies = {0};

static double nanoseconds(void) {
  struct timespec time;
  clock_gettime(CLOCK_MONOTONIC, &time);
  return time.tv_sec * 1e9 + time.tv_nsec;
}

static uint64_t submit(bool is_write, uint64_t block) {
  drain_U64OrRefusal result = is_write
                                  ? drain_Queue_submit_write(&queue, 0, block, 8, no_dependencies)
                                  : drain_Queue_submit_read(&queue, 0, block, 8, no_dependencies);
  if (result.kind != drain_U64OrRefusal_ok) abort();
  return result.ok;
}

static void hurry(uint64_t ticket) {
  if (drain_Queue_hurry(&queue, ticket).kind != drain_NothingOrRefusal_ok) abort();
}

static uint64_t issue(void) {
  drain_JobOrNone next = drain_Queue_issue_next(&queue);
  if (!next.is_some) abort();
  return next.value.ticket;
}

static void complete(uint64_t ticket) {
  if (drain_Queue_complete(&queue, ticket).kind != drain_CommandOrRefusal_ok) abort();
}

// The device holds `depth` commands. Each turn completes one, and submits and issues another.
static void time_steady(const char *name, int depth, bool is_write) {
  uint64_t held[drain_capacity] = {0}, *ticket = held;
  drain_Queue_new(&queue);
  double start = nanoseconds();
  for (uint64_t turn = 0; turn < COMMANDS; turn++) {
    if (*ticket) complete(*ticket);
    submit(is_write, turn * 8);
    *ticket = issue();
    if (++ticket == held + depth) ticket = held;
  }

  printf("%-42s %6.0f ns a command\n", name, (nanoseconds() - start) / COMMANDS);
}

// The table stays full of writes that haven't been issued, so every call has its longest scan.
static void time_backlog(const char *name, int stride) {
  drain_Queue_new(&queue);
  for (uint64_t turn = 0; turn < drain_capacity; turn++) submit(true, turn * stride);
  double start = nanoseconds();
  for (uint64_t turn = drain_capacity; turn < drain_capacity + COMMANDS; turn++) {
    complete(issue());
    submit(true, turn * stride);
  }

  printf("%-42s %6.0f ns a command\n", name, (nanoseconds() - start) / COMMANDS);
}

// The table stays full of reads that haven't been issued, of which `urgent_count` are urgent.
static void time_urgent(const char *name, int urgent_count) {
  drain_Queue_new(&queue);
  for (int i = 0; i < drain_capacity; i++) {
    uint64_t ticket = submit(false, 0);
    if (i < urgent_count) hurry(ticket);
  }

  double start = nanoseconds();
  for (int turn = 0; turn < COMMANDS; turn++) {
    complete(issue());
    hurry(submit(false, 0));
  }

  printf("%-42s %6.0f ns a command\n", name, (nanoseconds() - start) / COMMANDS);
}

// A write fails with the table full behind it, either of flushes, or of writes to the same blocks
// that each name the one before.
static void time_failure(const char *name, bool is_chain) {
  double failing = 0, collecting = 0;
  drain_Queue_new(&queue);
  for (int turn = 0; turn < FAILURES; turn++) {
    submit(true, 0);
    uint64_t write = issue(), last = write;
    for (int i = 1; i < drain_capacity; i++) {
      drain_U64OrRefusal result =
          is_chain ? drain_Queue_submit_write(&queue, 0, 0, 8, (drain_U64Slice){&last, 1})
                   : drain_Queue_submit_flush(&queue, 0, no_dependencies);
      if (result.kind != drain_U64OrRefusal_ok) abort();
      last = result.ok;
    }

    double start = nanoseconds();
    if (drain_Queue_fail(&queue, write).kind != drain_NothingOrRefusal_ok) abort();
    double middle = nanoseconds();
    for (int i = 0; i < drain_capacity; i++) {
      if (!drain_Queue_collect(&queue).is_some) abort();
    }

    failing += middle - start;
    collecting += nanoseconds() - middle;
  }

  printf("%-42s %6.0f ns to fail, %.0f ns to collect each\n", name, failing / FAILURES,
         collecting / FAILURES / drain_capacity);
}

int main(void) {
  time_steady("reads, 32 on the device", 32, false);
  time_steady("writes, 32 on the device", 32, true);
  time_steady("writes, a full table on the device", drain_capacity, true);
  time_backlog("writes, a full table ready to issue", 8);
  time_backlog("writes, a full table for the same blocks", 0);
  time_urgent("urgent reads, past a full table", 1);
  time_urgent("urgent reads, a full table of them", drain_capacity);
  time_failure("a write with a full table of flushes", false);
  time_failure("a write with a full table in one chain", true);
}
