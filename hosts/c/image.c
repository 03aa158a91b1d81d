// A pretend firmware image, which test/swap.sh builds with several builds of the library. A file
// stands for the memory that lasts across a swap, and the table is at its start.
#undef NDEBUG
#include <assert.h>
#include <fcntl.h>
#include <stdio.h>
#include <string.h>
#include <sys/mman.h>
#include <unistd.h>

#include "calls.h"
#include "drain.h"
#include "parked_writes.h"

enum { MEMORY_SIZE = 1 << 16 };
_Static_assert(sizeof(drain_Queue) <= MEMORY_SIZE, "the table has to fit");

static void *map_memory(const char *path, int protection) {
  int file = open(path, O_RDWR | O_CREAT, 0600);
  assert(file >= 0 && ftruncate(file, MEMORY_SIZE) == 0);
  void *memory = mmap(NULL, MEMORY_SIZE, protection, MAP_SHARED, file, 0);
  assert(memory != MAP_FAILED);
  return memory;
}

// Moves a drained table to another address.
static void take_over(drain_Queue *queue, const drain_Queue *handed_over) {
  memcpy(queue, handed_over, sizeof *queue);
  assert(drain_can_take_over((drain_Bytes){(const uint8_t *)queue, sizeof *queue}));
  assert(drain_Queue_status(queue, 0) == drain_Status_drained);
  assert_nothing_to_issue(queue);
}

// Takes over the table that `park` left, and runs its writes.
static void resume(const drain_Queue *handed_over) {
  static drain_Queue queue;
  take_over(&queue, handed_over);
  go_on(&queue);
}

// Sets up a table whose drain stalls, then cancels two commands and fails the hung write.
static void rescue(drain_Queue *queue) {
  drain_Queue_new(queue);
  uint64_t hung = accepted(drain_Queue_submit_write(queue, 1, 0, 8, no_dependencies));
  uint64_t flush = accepted(drain_Queue_submit_flush(queue, 2, no_dependencies));
  assert_issues_write(queue, 1, 0);

  assert(drain_Queue_freeze(queue, 500).kind == drain_NothingOrRefusal_ok);
  accepted(drain_Queue_submit_read(queue, 3, 0, 8, (drain_U64Slice){&hung, 1}));
  accepted(drain_Queue_submit_write(queue, 4, 0, 8, no_dependencies));
  uint64_t parked = accepted(drain_Queue_submit_write(queue, 5, 100, 8, no_dependencies));
  assert(drain_Queue_status(queue, 501) == drain_Status_stalled);

  assert(drain_Queue_cancel(queue, flush).kind == drain_NothingOrRefusal_ok);
  assert(drain_Queue_cancel(queue, parked).kind == drain_NothingOrRefusal_ok);
  assert(drain_Queue_fail(queue, hung).kind == drain_NothingOrRefusal_ok);
}

static drain_Ended collect_one(drain_Queue *queue, uint64_t tag, drain_End end) {
  drain_EndedOrNone next = drain_Queue_collect(queue);
  assert(next.is_some && next.value.job.command.tag == tag && next.value.end == end);
  assert((next.value.cause == next.value.job.ticket) == (end != drain_End_dropped));
  return next.value;
}

// Takes over the table that `rescue` left, collects what ended, and runs the one write that didn't.
static void collect(const drain_Queue *handed_over) {
  static drain_Queue queue;
  take_over(&queue, handed_over);
  uint64_t hung = collect_one(&queue, 1, drain_End_failed).job.ticket;
  collect_one(&queue, 2, drain_End_cancelled);
  assert(collect_one(&queue, 3, drain_End_dropped).cause == hung);
  collect_one(&queue, 5, drain_End_cancelled);
  assert(!drain_Queue_collect(&queue).is_some);
  assert(drain_Queue_status(&queue, 501) == drain_Status_drained);

  assert(drain_Queue_resume(&queue).kind == drain_NothingOrRefusal_ok);
  uint64_t write = assert_issues_write(&queue, 4, 0);
  assert_nothing_to_issue(&queue);
  complete(&queue, write);
  assert_nothing_to_issue(&queue);
}

// Sets up a table, freezes it and fills it with parked writes, and then a read that it hurries.
static void hurry(drain_Queue *queue) {
  drain_Queue_new(queue);
  assert(drain_Queue_freeze(queue, 500).kind == drain_NothingOrRefusal_ok);
  for (int tag = 1; tag < drain_capacity; tag++) {
    accepted(drain_Queue_submit_write(queue, tag, tag, 1, no_dependencies));
  }

  uint64_t read = accepted(drain_Queue_submit_read(queue, drain_capacity, 1000, 1, no_dependencies));
  assert(drain_Queue_hurry(queue, read).kind == drain_NothingOrRefusal_ok);
  assert(drain_Queue_status(queue, 0) == drain_Status_drained);
}

// Takes over the table that `hurry` left, and issues the read and then the writes.
static void release(const drain_Queue *handed_over) {
  static drain_Queue queue;
  take_over(&queue, handed_over);
  assert(drain_Queue_resume(&queue).kind == drain_NothingOrRefusal_ok);
  for (uint64_t turn = 0; turn < drain_capacity; turn++) {
    assert(issue_next(&queue).command.tag == (turn == 0 ? drain_capacity : turn));
  }

  assert_nothing_to_issue(&queue);
}

int main(int count, char **words) {
  if (count == 2 && strcmp(words[1], "number") == 0) {
    printf("%d\n", drain_layout_number);
  } else if (count == 3 && strcmp(words[1], "park") == 0) {
    park(map_memory(words[2], PROT_READ | PROT_WRITE));
  } else if (count == 3 && strcmp(words[1], "ask") == 0) {
    // This offers all of the memory, including whatever an earlier image left past the table.
    drain_Bytes memory = {map_memory(words[2], PROT_READ), MEMORY_SIZE};
    puts(drain_can_take_over(memory) ? "yes" : "no");
  } else if (count == 3 && strcmp(words[1], "resume") == 0) {
    resume(map_memory(words[2], PROT_READ));
  } else if (count == 3 && strcmp(words[1], "rescue") == 0) {
    rescue(map_memory(words[2], PROT_READ | PROT_WRITE));
  } else if (count == 3 && strcmp(words[1], "collect") == 0) {
    collect(map_memory(words[2], PROT_READ));
  } else if (count == 3 && strcmp(words[1], "hurry") == 0) {
    hurry(map_memory(words[2], PROT_READ | PROT_WRITE));
  } else if (count == 3 && strcmp(words[1], "release") == 0) {
    release(map_memory(words[2], PROT_READ));
  } else {
    fputs("usage: image number | image park|ask|resume|rescue|collect|hurry|release FILE\n", stderr);
    return 2;
  }
}
