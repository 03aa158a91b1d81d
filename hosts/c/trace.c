// Makes a fixed series of calls, and prints a hash of each answer and of the table's bytes after
// each call. test/layout.sh compares that with its record, so changing the calls changes the record.
#include <inttypes.h>
#include <stdio.h>
#include <stdlib.h>

#include "drain.h"

enum { TURNS = 24 * drain_capacity };

// This starts as zeros, so the bytes that the library never writes are the same in each run.
static union {
  drain_Queue queue;
  uint64_t words[sizeof(drain_Queue) / 8];
} table;

static uint64_t hash, now = 1ull << 40;
static uint64_t given[TURNS], held[drain_capacity];
static size_t given_count, held_count, times_full, times_stuck, times_hurried, times_collected[3];

static uint64_t mix(uint64_t bits) {
  bits = (bits ^ bits >> 32) * 0x9e3779b97f4a7c15;
  return bits ^ bits >> 29;
}

// C libraries differ in what `rand` gives.
static uint64_t draw(void) {
  static uint64_t count;
  return mix(mix(++count));
}

static void record(uint64_t value) { hash = mix(hash + value + 1); }

// Cases are recorded by name, since it's what a stored number means that has to stay the same.
static void record_command(drain_Command command) {
  record(command.kind == drain_Kind_read);
  record(command.kind == drain_Kind_write);
  record(command.tag);
  record(command.first_block);
  record(command.block_count);
}

// Most ranges are close together, so that they overlap, and the rest use every bit.
static void submit(void) {
  uint64_t tag = draw(), kind = draw() % 8;
  bool is_wide = draw() % 8 == 0;
  uint64_t first_block = is_wide ? draw() : draw() % 1024;
  uint32_t block_count = is_wide ? draw() : draw() % 8;
  drain_U64Slice after = {0};
  if (given_count > 8 && draw() % 4 == 0) {
    after = (drain_U64Slice){&given[given_count - 2 - draw() % 6], 2};
  }

  drain_U64OrRefusal result =
      kind == 0 ? drain_Queue_submit_flush(&table.queue, tag, after)
                : (kind < 4 ? drain_Queue_submit_read : drain_Queue_submit_write)(
                      &table.queue, tag, first_block, block_count, after);
  if (result.kind == drain_U64OrRefusal_ok) {
    record(given[given_count++] = result.ok);
  } else if (result.failed == drain_Refusal_full) {
    times_full++;
  } else {
    record(result.failed == drain_Refusal_failed_dependency);
  }
}

static void issue(void) {
  drain_JobOrNone next = drain_Queue_issue_next(&table.queue);
  if (!next.is_some) return;
  record(held[held_count++] = next.value.ticket);
  record_command(next.value.command);
}

static void complete(void) {
  if (held_count == 0) return;
  size_t at = draw() % held_count;
  drain_CommandOrRefusal done = drain_Queue_complete(&table.queue, held[at]);
  if (done.kind == drain_CommandOrRefusal_ok) record_command(done.ok);
  held[at] = held[--held_count];
}

static void fail(void) {
  if (held_count == 0) return;
  size_t at = draw() % held_count;
  record(drain_Queue_fail(&table.queue, held[at]).kind == drain_NothingOrRefusal_ok);
  held[at] = held[--held_count];
}

static void cancel(void) {
  if (given_count < 32) return;
  uint64_t ticket = given[given_count - 1 - draw() % 32];
  record(drain_Queue_cancel(&table.queue, ticket).kind == drain_NothingOrRefusal_ok);
}

static void hurry(void) {
  if (given_count < 32) return;
  uint64_t ticket = given[given_count - 1 - draw() % 32];
  bool is_accepted = drain_Queue_hurry(&table.queue, ticket).kind == drain_NothingOrRefusal_ok;
  times_hurried += is_accepted;
  record(is_accepted);
}

static void collect(void) {
  drain_EndedOrNone next = drain_Queue_collect(&table.queue);
  if (!next.is_some) return;
  times_collected[next.value.end]++;
  record(next.value.job.ticket);
  record_command(next.value.job.command);
  record(next.value.end == drain_End_failed);
  record(next.value.end == drain_End_cancelled);
  record(next.value.cause);
}

static void record_state(void) {
  drain_Status status = drain_Queue_status(&table.queue, now);
  record(status == drain_Status_running);
  record(status == drain_Status_drained);

  drain_StuckOrNone stuck = drain_Queue_next_stuck(&table.queue, now, 0);
  if (stuck.is_some) {
    times_stuck++;
    record(stuck.value.job.ticket);
    record(stuck.value.is_issued);
  }

  for (size_t at = 0; at < sizeof table.words / 8; at++) record(table.words[at]);
}

int main(void) {
  drain_Queue_new(&table.queue);
  record_state();

  // The table fills and empties in turn.
  for (int turn = 0; turn < TURNS; turn++, now++) {
    uint64_t choice = draw() % 100, submit_share = turn / (4 * drain_capacity) % 2 ? 10 : 60;
    if (choice < submit_share) {
      submit();
    } else if (choice == 97) {
      record(drain_Queue_freeze(&table.queue, now + 20).kind == drain_NothingOrRefusal_ok);
    } else if (choice > 97) {
      record(drain_Queue_resume(&table.queue).kind == drain_NothingOrRefusal_ok);
    } else if (choice == 96) {
      fail();
    } else if (choice > 93) {
      cancel();
    } else if (choice > 85) {
      collect();
    } else if (choice > 81) {
      hurry();
    } else if (choice % 2 == 0) {
      issue();
    } else {
      complete();
    }

    record_state();
  }

  if (times_full == 0 || times_stuck == 0 || times_hurried == 0) abort();
  for (int end = 0; end < 3; end++) {
    if (times_collected[end] == 0) abort();
  }

  printf("%zu %016" PRIx64 "\n", sizeof table, hash);
}
